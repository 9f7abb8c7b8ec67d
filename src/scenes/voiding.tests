// Rulings that void a line, or a whole race.
import server/scenarios { anonymous, power_loss, start }
import /src/fake_camera { Shot }
import /src/fake_finish { Finish }
import /src/main { with_server }
import ./helpers/races { all_eight, clean_race, expected_lines }
import ./helpers/replies { is_refused, lines_in, rows_on, sheet }
import ./helpers/requests {
  camera, giving, go_back, history_of, official, rule, upload_by_hand, upload_finish, upload_shot,
}

test "a race that was timed by the wrong clock can be voided, and stays on record" with scenarios {
  with_server(() => {
    (judge, station) = (official(), camera())
    early = Shot { ..clean_race(1), start_micros: 9_000_000 }
    first = upload_shot(station, early)
    expect sheet(first)[0] == "1 lane 1 9.06 9.055"

    voided = rule(judge, 0, giving("void", [8, 7, 6, 5, 4, 3, 2, 1]))
    expect voided.status() == 201 and voided.int_at("revision") == 1
    expect sheet(voided) == List.filled_by(8, at => "lane {at + 1} void")
    for _ in 0..2 {
      expect anonymous().get("/races/1").body == voided.body
      page = anonymous().get("/")
      expect page.body.contains("Race 1<small> Judges' ruling</small></caption>")
      expect rows_on(page).map(row => row.join("|"))
        == List.filled_by(8, at => "|{at + 1}|Runner {at + 1}|Void|")
      expect history_of(judge).map(it => it.results) == [first, voided].map(lines_in)
      expect judge.get("/races/1/scan").bytes() == early.file()
      expect is_refused(upload_shot(station, clean_race(1)), 409, "already_resolved")
      power_loss()
      start([])
    }
  })
}

test "a lane that was added by mistake can be voided, and going back restores it" with scenarios {
  with_server(() => {
    judge = official()
    _ = upload_shot(camera(), clean_race(1))
    added = rule(judge, 0, `{"lane": 9, "athlete": "Ida", "column": 100}`)
    expect sheet(added)[0] == "1 lane 9 9.75 9.750"
    expect is_refused(go_back(judge, 1, to: 0), 422, "removed_lanes")
    expect rule(judge, 1, `{"lane": 9, "status": "void", "column": 100}`).status() == 400

    voided = rule(judge, 1, `{"lane": 9, "status": "void"}, {"lane": 2, "status": "disqualified"}`)
    expect voided.status() == 201
    expect sheet(voided)[..2] == ["1 lane 1 9.76 9.755", "2 lane 3 9.77 9.765"]
    expect sheet(voided)[7..] == ["lane 2 disqualified", "lane 9 void"]
    expect lines_in(go_back(judge, 2, to: 1)) == lines_in(added)
  })
}

test "a void line stays void when it's renamed, and counts again once it has a column"
    with scenarios {
  with_server(() => {
    judge = official()
    _ = upload_by_hand(camera(), clean_race(1), all_eight[..3])
    items = `{"lane": 1, "status": "void"}, {"lane": 2, "column": 120}, {"lane": 3, "column": 130},`
      + `{"lane": 9, "athlete": "Ida", "status": "void"}`
    voided = rule(judge, 0, items)
    expect voided.status() == 201 and lines_in(voided).map(line => line.lane) == [2, 3, 1, 9]

    renamed = rule(judge, 1, `{"lane": 1, "athlete": " Ann "}`, reason: " Misspelled ")
    expect renamed.text_at("results.2.athlete") == "Ann" and sheet(renamed)[2] == "lane 1 void"
    expect history_of(judge)[2].reason == " Misspelled "

    timed = rule(judge, 2, `{"lane": 1, "column": 110}`)
    expect timed.text_at("results.0.athlete") == "Ann" and sheet(timed)[0] == "1 lane 1 9.76 9.755"
  })
}

test "whichever lines are voided, the rest stand as if those had never run" (
  seed: u64,
  is_void: [Bool; 5],
) with scenarios {
  finish = fake_finish.of_seed(seed)
  var voided: List<Int> = [finish.lanes[0].lane]
  for at, drawn in finish.lanes[1..] {
    if is_void[at] { voided.push(drawn.lane) }
  }

  rest = Finish { ..finish, lanes: finish.lanes.filter(drawn => not voided.has(drawn.lane)) }
  with_server(() => {
    (judge, race) = (official(), finish.recording.race)
    first = upload_finish(camera(), finish)
    reply = rule(judge, 0, giving("void", voided), race)
    expect reply.status() == 201
    expect lines_in(reply).filter(line => not voided.has(line.lane)) == expected_lines(rest)
    expect sheet(reply).filter(line => line.ends_with("void"))
      == voided.sorted().map(lane => "lane {lane} void")
    expect history_of(judge, race).map(it => it.results) == [first, reply].map(lines_in)
  })
}
