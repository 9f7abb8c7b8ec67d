// Rulings that go back to an earlier revision.
import tasks
import server/scenarios { anonymous, power_loss, start, wait }
import /src/main { with_server }
import ./helpers/disk { damage_scan }
import ./helpers/races {
  after_protest, all_eight, clean_columns, clean_race, clean_times, protest, with_torso,
}
import ./helpers/replies {
  blames, is_accepted, is_bad_request, is_refused, lines_in, rows_on, sheet,
}
import ./helpers/requests {
  camera, go_back, history_of, official, rule, upload_by_hand, upload_final, upload_shot,
}

test "going back is a ruling, and can itself be overturned" with scenarios {
  with_server(() => {
    start(["OFFICIAL_NAME=kim"])
    (judge, station) = (official(), camera())
    first = upload_shot(station, clean_race(1))
    protested = rule(official("kim"), 0, protest)
    before = history_of(judge)
    screen = anonymous().stream("/events")
    expect screen.next(1s).contains("changed")

    back = go_back(judge, 1, to: 0)
    expect back.status() == 201 and back.int_at("revision") == 2
    expect lines_in(back) == lines_in(first)
    expect sheet(back)[..3] == ["1 lane 1 9.76 9.755", "2 lane 2 9.76 9.760", "3 lane 3 9.77 9.765"]
    expect screen.next(100ms).contains("changed")
    page = anonymous().get("/")
    expect not page.body.contains("DQ")
    expect page.body.contains("Race 1<small> Judges' ruling</small></caption>")
    expect rows_on(page)[0] == ["1", "1", "Runner 1", "9.76", "(9.755)"]
    revisions = history_of(judge)
    expect revisions[..2] == before
    expect revisions.map(it => (it.revision, it.official else "-", it.reason else "-"))
      == [(0, "-", "-"), (1, "kim", "Protest upheld"), (2, "judge", "Appeal upheld")]

    expect is_refused(go_back(judge, 1, to: 0), 409, "stale_revision")
    again = go_back(judge, 2, to: 1)
    expect again.status() == 201 and again.int_at("revision") == 3
    expect sheet(again) == after_protest

    power_loss()
    start([])
    expect anonymous().get("/races/1").body == again.body
    expect history_of(judge).map(it => it.results) == [first, protested, back, again].map(lines_in)
    repeat = upload_shot(station, clean_race(1))
    expect repeat.status() == 200 and repeat.body == again.body
  })
}

test "going back undoes several rulings, and the next one starts from there" with scenarios {
  with_server(() => {
    judge = official()
    _ = upload_shot(camera(), clean_race(1))
    renamed = rule(judge, 0, `{"lane": 2, "athlete": "Bo Eklund"}`)
    expect rule(judge, 1, `{"lane": 8, "status": "did_not_start"}`).status() == 201
    third = rule(judge, 2, `{"lane": 2, "athlete": "Bo Ek"}, {"lane": 4, "column": 100}`)
    expect sheet(third)[0] == "1 lane 4 9.75 9.750"

    back = go_back(judge, 3, to: 1)
    expect back.int_at("revision") == 4 and lines_in(back) == lines_in(renamed)
    expect back.text_at("results.1.athlete") == "Bo Eklund"
    expect sheet(back)[3] == "4 lane 4 9.77 9.770" and back.int_at("results.3.column") == 140
    expect sheet(back)[7] == "8 lane 8 9.79 9.790"

    next = rule(judge, 4, `{"lane": 1, "status": "disqualified"}`)
    expect sheet(next)[0] == "1 lane 2 9.76 9.760"
    expect next.text_at("results.0.athlete") == "Bo Eklund"
  })
}

test "a race that's read by hand goes back without its scan, but never to being unread"
    with scenarios {
  with_server(() => {
    judge = official()
    _ = upload_by_hand(camera(), clean_race(1))
    expect rule(judge, 0, clean_columns.join(",")).status() == 201
    protested = rule(judge, 1, protest)
    damage_scan(1, :deleted)

    expect is_refused(go_back(judge, 2, to: 0), 422, "unread_lanes")
    expect anonymous().get("/races/1").body == protested.body

    back = go_back(judge, 2, to: 1)
    expect is_accepted(back, clean_times) and back.int_at("revision") == 3
    expect sheet(back)[0] == "1 lane 1 9.76 9.755" and back.int_at("results.0.column") == 110
  })
}

test "going back can't remove a lane that a ruling added" with scenarios {
  with_server(() => {
    judge = official()
    _ = upload_shot(camera(), with_torso(clean_race(1), 1, none), all_eight[1..])
    added = rule(judge, 0, `{"lane": 1, "athlete": "Ann Lee", "column": 110}`)
    protested = rule(judge, 1, protest)

    refused = go_back(judge, 2, to: 0)
    expect blames(refused, "removed_lanes", "lane 1")
    expect anonymous().get("/races/1").body == protested.body
    expect lines_in(go_back(judge, 2, to: 1)) == lines_in(added)
  })
}

test "a refusal to go back changes nothing" with scenarios {
  with_server(() => {
    (judge, station) = (official(), camera())
    _ = upload_shot(station, clean_race(1))
    expect go_back(judge, 0, to: 0).status() == 400
    protested = rule(judge, 0, protest)

    bad_ends: List<Text> = [
      `"reason": "Why", "back_to": 1`,
      `"reason": "Why", "back_to": 2`,
      `"reason": "Why", "back_to": -1`,
      `"reason": "Why", "back_to": 0.5`,
      `"reason": "Why", "back_to": "0"`,
      `"reason": "Why", "back_to": null`,
      `"reason": " ", "back_to": 0`,
      `"back_to": 0`,
      `"reason": "Why", "back_to": 0, "lanes": [{"lane": 2, "column": 121}]`,
      `"reason": "Why", "back_to": 0, "lanes": []`,
      `"reason": "Why", "back_to": 0, "lanes": null`,
      `"reason": "Why", "back_to": null, "lanes": [{"lane": 2, "column": 121}]`,
      `"reason": "Why"`,
    ]
    for fields in bad_ends {
      expect judge.post("/races/1/rulings", "\{\"revision\": 1, {fields}\}").status() == 400
    }

    // The range goes by the revision that's quoted, and not by the race's.
    expect go_back(judge, 0, to: 0).status() == 400
    expect is_refused(go_back(judge, 9, to: 5), 409, "stale_revision")

    for client in [anonymous(), station] { expect go_back(client, 1, to: 0).status() == 401 }
    expect go_back(judge, 1, to: 0, race: 2).status() == 404
    expect anonymous().get("/races/1").body == protested.body
  })
}

test "a ruling's kind is checked before the revision that it goes back to" with scenarios {
  with_server(() => {
    judge = official()
    _ = upload_final(camera(), 1)
    for rest in ["", `, "back_to": 3, "lanes": [{"lane": 2, "column": 121}]`] {
      reply = judge.post("/races/1/rulings", "\{\"revision\": 0, \"reason\": \"Why\"{rest}\}")
      expect is_bad_request(reply, "needs either lanes or back_to, and not both")
    }

    expect is_bad_request(
      go_back(judge, 0, to: 3),
      "can only go back to a revision before the one that it quotes",
    )
  })
}

test "of officials who go back or rule on one revision at once, just one succeeds" with scenarios {
  with_server(() => {
    start(["OFFICIAL_NAME=kim"])
    (judge, kim) = (official(), official("kim"))
    first = upload_final(camera(), 1)
    protested = rule(kim, 0, protest)
    expect rule(kim, 1, `{"lane": 2, "athlete": "Bo Eklund"}`).status() == 201
    before = history_of(judge)

    replies = simulate(only: [], () => tasks.map_index(3, i => match i {
      0 => go_back(judge, 2, to: 0)
      1 => go_back(kim, 2, to: 1)
      else => rule(kim, 2, `{"lane": 4, "status": "disqualified"}`)
    }))

    expect replies.map(reply => reply.status()).sorted() == [201, 409, 409]
    winner = replies.find_where(reply => reply.status() == 201) else panic("one succeeded")
    if winner < 2 {
      expect lines_in(replies[winner]) == [first, protested].map(lines_in)[winner]
    }

    expect anonymous().get("/races/1").body == replies[winner].body
    after = history_of(judge)
    expect after.size == 4 and after[..3] == before
  })
}

test "whatever fails, going back is kept once, and erases nothing" with scenarios {
  set_time_limit(120s)
  with_server(() => {
    judge = official()
    first = upload_final(camera(), 1)
    protested = rule(judge, 0, protest)
    reply = simulate(() => go_back(judge, 1, to: 0))
    wait(10s)
    power_loss()
    start([])

    // An official who got no reply sends the ruling again.
    stored = anonymous().get("/races/1")
    if reply.end is :status(201) { expect stored.body == reply.body }
    expect go_back(judge, 1, to: 0).status()
      == if stored.body == protested.body { 201 } else { 409 }
    expect history_of(judge).map(it => it.results) == [first, protested, first].map(lines_in)
  })
}
