// Rulings that amend a race's lanes, and the history that they make.
import tasks
import server/scenarios { anonymous, power_loss, start, wait }
import /src/main { with_server }
import ./helpers/disk { damage_scan }
import ./helpers/races { after_protest, all_eight, clean_race, protest, with_torso }
import ./helpers/replies { is_bad_request, is_refused, lines_in, names_field, rows_on, sheet }
import ./helpers/requests {
  camera, history_of, log_in, official, picture, rule, upload_by_hand, upload_final, upload_shot,
}

test "a ruling gives a new revision, and the next has to quote it" with scenarios {
  with_server(() => {
    start(["OFFICIAL_NAME=kim"])
    (judge, kim, station) = (official(), official("kim"), camera())
    (first, other) = (upload_shot(station, clean_race(1)), upload_shot(station, clean_race(2)))
    wait(1m)
    ruled = rule(kim, 0, protest)
    expect ruled.status() == 201 and ruled.int_at("revision") == 1
    expect sheet(ruled) == after_protest
    expect ruled.text_at("resolved_at") == first.text_at("resolved_at")
    expect anonymous().get("/races/1").body == ruled.body
    expect anonymous().get("/races/2").body == other.body

    for revision in [0, 2, -1] {
      expect is_refused(rule(kim, revision, protest), 409, "stale_revision")
    }

    again = rule(judge, 1, `{"lane": 1, "column": 101}`)
    expect again.status() == 201 and again.int_at("revision") == 2
    expect sheet(again)[..4] == [
      "1 lane 1 9.76 9.751",
      "=2 lane 2 9.76 9.760",
      "=2 lane 3 9.76 9.760",
      "4 lane 4 9.77 9.770",
    ]
  })
}

test "a ruling adds and renames lanes, and a repeat is still compared with the upload"
    with scenarios {
  with_server(() => {
    (judge, station, clean) = (official(), camera(), with_torso(clean_race(1), 1, none))
    _ = upload_shot(station, clean, all_eight[1..])
    items = `{"lane": 1, "athlete": "Ann Lee", "column": 110}, {"lane": 2, "athlete": "Bo Eklund"},`
      + `{"lane": 8, "status": "did_not_start"}`
    ruled = rule(judge, 0, items)
    expect sheet(ruled)[..2] == ["1 lane 1 9.76 9.755", "2 lane 2 9.76 9.760"]
    expect ruled.text_at("results.0.athlete") == "Ann Lee"
    expect ruled.text_at("results.1.athlete") == "Bo Eklund"
    expect sheet(ruled)[7] == "lane 8 did_not_start"
    expect rows_on(anonymous().get("/"))[7] == ["", "8", "Runner 8", "DNS", ""]

    damage_scan(1, :deleted)
    expect picture(judge, "from=0&to=9").status() == 503
    expect rule(judge, 1, `{"lane": 8, "column": 180}`).status() == 503
    corrected = ["1:Ann Lee", "2:Bo Eklund"] + all_eight[2..]
    expect is_refused(upload_shot(station, clean, corrected), 409, "already_resolved")
    again = upload_shot(station, clean, all_eight[1..])
    expect again.status() == 200 and again.body == ruled.body
    expect judge.get("/races/1/scan").bytes() == clean.file()
    expect picture(judge, "from=0&to=9").status() == 200
  })
}

test "a ruling may have the longest reason, and the longest name in every lane" with scenarios {
  with_server(() => {
    _ = upload_final(camera(), 1)
    name = " {`\u0061`.repeat(400)} "
    items = List.filled_by(255, at => "\{\"lane\":{at + 1},\"athlete\":\"{name}\",\"column\":7\}")
    reply = rule(official(), 0, items.join(","), reason: "é".repeat(500))
    expect reply.status() == 201 and reply.int_at("results.size") == 255
    expect reply.text_at("results.254.athlete") == "a".repeat(400)
  })
}

test "a refused ruling changes nothing" with scenarios {
  with_server(() => {
    judge = official()
    first = upload_shot(camera(), clean_race(1))
    for column in [600, -1, 1 << 32, Int.max_value()] {
      items = `{"lane": 1, "status": "disqualified"}, ` + "\{\"lane\": 2, \"column\": {column}\}"
      expect is_refused(rule(judge, 0, items), 422, "bad_column")
    }

    bad_items: List<Text> = [
      "",
      `{"lane": 1}`,
      `{"lane": 1, "time": "9.58"}`,
      `{"lane": 1, "column": 110, "time": "9.58"}`,
      `{"lane": 1, "status": "finished"}`,
      `{"lane": 1, "status": "unread"}`,
      `{"lane": 1, "column": 110, "status": "disqualified"}`,
      `{"lane": 1, "column": 110.5}`,
      `{"lane": 1, "column": "110"}`,
      `{"lane": 1, "athlete": "Ann", "column": null}`,
      `{"lane": 1, "athlete": " "}`,
      "\{\"lane\": 1, \"athlete\": \"{"é".repeat(200)}a\"\}",
      `{"lane": 1, "athlete": "Ann"}, {"lane": 1, "column": 110}`,
      `{"lane": 9, "column": 110}`,
      `{"lane": 9, "athlete": "Ann"}`,
      `{"lane": 0, "athlete": "Ann", "column": 110}`,
      `{"lane": 256, "athlete": "Ann", "column": 110}`,
      `{"column": 110}`,
    ]
    for items in bad_items { expect rule(judge, 0, items).status() == 400 }

    bad_starts: List<Text> = [
      `"reason": "Why"`,
      `"revision": 0`,
      `"revision": 0, "reason": " \n"`,
      "\"revision\": 0, \"reason\": \"{"é".repeat(500)}a\"",
      `"revision": 0, "reason": "Why", "official": "kim"`,
    ]
    for fields in bad_starts {
      expect judge.post("/races/1/rulings", "\{{fields}, \"lanes\": [{protest}]\}").status() == 400
    }

    for items in [protest, ""] { expect rule(judge, 0, items, race: 2).status() == 404 }
    expect anonymous().get("/races/1").body == first.body
  })
}

test "a ruling with several faults is refused for each in turn" with scenarios {
  with_server(() => {
    (judge, station) = (official(), camera())
    _ = upload_by_hand(station, clean_race(1))
    damage_scan(1, :deleted)
    items = `{"lane": 1, "column": 600}, {"lane": 9, "column": 100}`
    expect names_field(rule(judge, 3, items, reason: " "), "reason")
    expect is_refused(rule(judge, 3, items), 503, "scan_lost")

    expect upload_by_hand(station, clean_race(1)).status() == 200
    expect is_refused(rule(judge, 3, items), 409, "stale_revision")
    expect is_bad_request(
      rule(judge, 0, items),
      "lane 9 is new, so it needs an athlete and an outcome",
    )
    expect is_refused(rule(judge, 0, `{"lane": 1, "column": 600}`), 422, "bad_column")
    expect is_refused(rule(judge, 0, `{"lane": 1, "column": 599}`), 422, "unread_lanes")
    expect anonymous().get("/races/1").int_at("revision") == 0
  })
}

test "the history has every revision, and keeps the name of an official who's removed"
    with scenarios {
  with_server(() => {
    start(["OFFICIAL_NAME=kim"])
    (judge, station) = (official(), camera())
    first = upload_shot(station, clean_race(1))
    _ = upload_final(station, 2)
    wait(1m)
    by_kim = rule(official("kim"), 0, protest)
    wait(1m)
    expect rule(judge, 0, protest, race: 2).status() == 201
    by_judge = rule(judge, 1, `{"lane": 1, "column": 101}`)

    revisions = history_of(judge)
    expect revisions.map(it => it.results) == [first, by_kim, by_judge].map(lines_in)
    expect revisions.map(it => (it.revision, it.official else "-", it.reason else "-"))
      == [(0, "-", "-"), (1, "kim", "Protest upheld"), (2, "judge", "Protest upheld")]
    for at in 1..3 { expect 1m <= revisions[at].at - revisions[at - 1].at < 2m }
    reply = judge.get("/races/1/history")
    expect reply.text_at("revisions.0.at") == first.text_at("resolved_at")
    expect reply.json_at("revisions.0.official") == "null"
    expect reply.json_at("revisions.0.reason") == "null"
    expect judge.get("/races/3/history").status() == 404

    power_loss()
    start(["REMOVE_OFFICIAL=kim"])
    expect log_in("a long password", "kim").status() == 401
    expect anonymous().get("/races/1").body == by_judge.body
    expect judge.get("/races/1/history").body == reply.body
  })
}

test "of two officials who rule on one revision at once, just one succeeds" with scenarios {
  with_server(() => {
    start(["OFFICIAL_NAME=kim"])
    names: List<Text> = ["judge", "kim"]
    (judges, station) = (names.map(name => official(name)), camera())
    _ = upload_final(station, 1)

    // A repeat replaces the scan meanwhile.
    replies = simulate(only: [], () => tasks.map_index(3, i => {
      if i == 2 { return upload_final(station, 1) }
      rule(judges[i], 0, "\{\"lane\": 3, \"column\": {i}\}")
    }))

    expect replies.map(reply => reply.status()).sorted() == [200, 201, 409]
    winner = if replies[0].status() == 201 { 0 } else { 1 }
    expect anonymous().get("/races/1").body == replies[winner].body
    expect history_of(judges[0]).map(it => it.official) == [none, names[winner]]
  })
}

test "whatever fails, an accepted ruling is kept, and none is saved twice" with scenarios {
  set_time_limit(120s)
  with_server(() => {
    judge = official()
    first = upload_final(camera(), 1)
    reply = simulate(() => rule(judge, 0, protest))
    wait(10s)
    power_loss()
    start([])

    // An official who got no reply sends the ruling again.
    stored = anonymous().get("/races/1")
    if reply.end is :status(201) { expect stored.body == reply.body }
    expect rule(judge, 0, protest).status() == if stored.body == first.body { 201 } else { 409 }
    latest = anonymous().get("/races/1")
    expect sheet(latest)[0] == "1 lane 3 9.76 9.760" and sheet(latest)[3] == "lane 1 disqualified"
    expect history_of(judge).map(it => it.results) == [first, latest].map(lines_in)
  })
}
