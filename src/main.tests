// These tests run the real server on a simulated network, disk and clock.
import json
import multipart
import tasks
import server/access_test { Customer }
import server/http { Response, SignedIn }
import server/request_search
import server/scenarios { anonymous, power_loss, start, wait, write_file }
import server/verbs { Verbs }
import ./fake_camera { Shot }
import ./fake_finish { Finish }
import ./ranking { Crossing, Entry, Run }
import ./scenes/helpers/disk { damage_scan }
import ./scenes/helpers/races {
  after_protest, all_eight, clean_columns, clean_race, clean_times, expected_lines, final_lines,
  protest, with_torso,
}
import ./scenes/helpers/replies { blames, is_accepted, is_refused, lines_in, rows_on, sheet }
import ./scenes/helpers/requests {
  camera, go_back, history_of, holder_of, new_key, official, rule, upload_by_hand, upload_final,
  upload_finish, upload_shot,
}

const judge_settings: List<Str> = ["OFFICIAL_NAME=judge", "OFFICIAL_PASSWORD=a long password"]

pub fn with_server(scene: fn()) { scenarios.run(main, settings: judge_settings, scene) }

// Stores what a build that didn't look for bad light made of a change of light at column 50.
fn misjudge(station: SignedIn<Text>, form: multipart.Form) -> Response {
  crossing = Crossing { column: 50, time: 9_725 }
  standings =
    ranking.rank([Run { entry: Entry { lane: 1, athlete: "Ann" }, outcome: :finished(crossing) }])
  folder = database.upload_folder()
  attachments.create_many(
    station,
    "camera",
    folder,
    [form.files[0].content],
    database,
    (stored, tx, files) => {
      stored.races.insert(1, state.Race(0, tx.now, files[0], standings))
      http.empty(201)
    },
  )
}

fn add_earlier_routes(edit router: http.Router<Text>) {
  officials.add_routes(edit router)
  router.with(
    http.Options { caller_kinds: ["team_key"] },
    group => group.write("POST /races", misjudge),
  )
}

fn serve_earlier_build() {
  with saved_state.Store = database.open() {
    members.add_admin_from_env("OFFICIAL_NAME", "OFFICIAL_PASSWORD", database, officials.role)
    http_config = http.Config { staff_role: officials.role }
    http.serve(
      "127.0.0.1",
      scenarios.port,
      http_config,
      sign_in,
      http.coded_errors,
      add_earlier_routes,
      store: database.upkeep(),
    )
  }
}

fn either_build() -> u8 {
  if Env.get("BUILD") != "earlier" { return main() }
  serve_earlier_build() catch _ { return 1 }
  0
}

// Runs a build that misjudges every upload, until the scene starts today's with "BUILD=this".
pub fn with_earlier_build(scene: fn()) {
  scenarios.run(either_build, settings: judge_settings + ["BUILD=earlier"], scene)
}

// The build before rulings wrote this folder. Race 1 is the clean race, and race 2 is the final.
const before_rulings = embed "../test/before_rulings/"

// Starts the server on a folder that an earlier build wrote. A scene can't check a password that a
// real server hashed, so `adding` has to name an official whom that folder doesn't have.
pub fn with_old_data(folder: [(Str, [u8])], adding: Str, scene: fn()) {
  scenarios.run(main, autostart: false, settings: judge_settings, () => {
    for (name, contents) in folder { write_file("data/{name}", contents) }
    start(["OFFICIAL_NAME={adding}"])
    scene()
  })
}

test "races that were stored before there were rulings read as they did" with scenarios {
  with_old_data(before_rulings, adding: "kim", () => {
    clean = anonymous().get("/races/1")
    expect clean.text_at("resolved_at") == "2027-01-07T13:36:05.884Z"
    expect clean.int_at("revision") == 0
    for at, time in clean_times { expect clean.text_at("results.{at}.raw_time") == time }
    stored = anonymous().get("/races/2")
    for at, line in final_lines { expect stored.json_at("results.{at}") == line }

    kim = official("kim")
    expect kim.get("/races/1/scan").bytes() == clean_race(1).file()
    again = upload_final(holder_of(kim.post("/keys", new_key)), 2)
    expect again.status() == 200 and again.body == stored.body
  })
}

test "a race that was stored before there were rulings can be ruled on" with scenarios {
  with_old_data(before_rulings, adding: "kim", () => {
    kim = official("kim")
    expect history_of(kim).map(it => it.results) == [lines_in(anonymous().get("/races/1"))]
    ruled = rule(kim, 0, protest)
    expect ruled.int_at("revision") == 1 and sheet(ruled) == after_protest
    power_loss()
    start([])
    expect anonymous().get("/races/1").body == ruled.body
  })
}

// The build before `back_to` wrote this folder. It has the clean race, and kim's protest.
const before_going_back = embed "../test/before_going_back/"

test "a ruling that an earlier build stored reads as it did, and can be overturned" with scenarios {
  with_old_data(before_going_back, adding: "judge", () => {
    expect sheet(anonymous().get("/races/1")) == after_protest
    judge = official()
    expect history_of(judge).map(it => it.official else "-") == ["-", "kim"]

    back = go_back(judge, 1, to: 0)
    expect is_accepted(back, clean_times) and back.int_at("revision") == 2
    expect lines_in(back) == lines_in(upload_shot(camera(), clean_race(2)))
  })
}

// The build before `void` wrote this folder. It has the clean race without lane 1, which that build
// accepted, and a ruling that gives each of that build's statuses.
const before_voiding = embed "../test/before_voiding/"

test "a race that an earlier build stored without its winner stands, until it's ruled on"
    with scenarios {
  with_old_data(before_voiding, adding: "judge", () => {
    stored = anonymous().get("/races/1")
    expect sheet(stored)[0] == "1 lane 2 9.76 9.760"
    expect sheet(stored)[4..]
      == ["lane 6 disqualified", "lane 7 did_not_start", "lane 8 did_not_finish"]
    expect history_of(official())[0].results.filter_map(line => copy line.raw_time)
      == clean_times[1..]

    again = upload_shot(camera(), clean_race(1), all_eight[1..])
    expect again.status() == 200 and again.body == stored.body

    voided = rule(official(), 1, giving("void", [2]))
    expect sheet(voided)[0] == "1 lane 3 9.77 9.765" and sheet(voided)[3] == "lane 2 void"
    power_loss()
    start([])
    expect anonymous().get("/races/1").body == voided.body
  })
}

test "going back is a ruling, and can itself be overturned" with scenarios {
  with_server(() => {
    start(["OFFICIAL_NAME=kim"])
    (judge, station) = (official(), camera())
    first = upload_shot(station, clean_race(1))
    protested = rule(official("kim"), 0, protest)
    before = history_of(judge)
    screen = anonymous().stream("/events")
    expect screen.next(1s).contains("changed")

    back = go_back(judge, 1, to: 0)
    expect back.status() == 201 and back.int_at("revision") == 2
    expect lines_in(back) == lines_in(first)
    expect sheet(back)[..3] == ["1 lane 1 9.76 9.755", "2 lane 2 9.76 9.760", "3 lane 3 9.77 9.765"]
    expect screen.next(100ms).contains("changed")
    page = anonymous().get("/")
    expect not page.body.contains("DQ")
    expect page.body.contains("Race 1<small> Judges' ruling</small></caption>")
    expect rows_on(page)[0] == ["1", "1", "Runner 1", "9.76", "(9.755)"]
    revisions = history_of(judge)
    expect revisions[..2] == before
    expect revisions.map(it => (it.revision, it.official else "-", it.reason else "-"))
      == [(0, "-", "-"), (1, "kim", "Protest upheld"), (2, "judge", "Appeal upheld")]

    expect is_refused(go_back(judge, 1, to: 0), 409, "stale_revision")
    again = go_back(judge, 2, to: 1)
    expect again.status() == 201 and again.int_at("revision") == 3
    expect sheet(again) == after_protest

    power_loss()
    start([])
    expect anonymous().get("/races/1").body == again.body
    expect history_of(judge).map(it => it.results) == [first, protested, back, again].map(lines_in)
    repeat = upload_shot(station, clean_race(1))
    expect repeat.status() == 200 and repeat.body == again.body
  })
}

test "going back undoes several rulings, and the next one starts from there" with scenarios {
  with_server(() => {
    judge = official()
    _ = upload_shot(camera(), clean_race(1))
    renamed = rule(judge, 0, `{"lane": 2, "athlete": "Bo Eklund"}`)
    expect rule(judge, 1, `{"lane": 8, "status": "did_not_start"}`).status() == 201
    third = rule(judge, 2, `{"lane": 2, "athlete": "Bo Ek"}, {"lane": 4, "column": 100}`)
    expect sheet(third)[0] == "1 lane 4 9.75 9.750"

    back = go_back(judge, 3, to: 1)
    expect back.int_at("revision") == 4 and lines_in(back) == lines_in(renamed)
    expect back.text_at("results.1.athlete") == "Bo Eklund"
    expect sheet(back)[3] == "4 lane 4 9.77 9.770" and back.int_at("results.3.column") == 140
    expect sheet(back)[7] == "8 lane 8 9.79 9.790"

    next = rule(judge, 4, `{"lane": 1, "status": "disqualified"}`)
    expect sheet(next)[0] == "1 lane 2 9.76 9.760"
    expect next.text_at("results.0.athlete") == "Bo Eklund"
  })
}

test "a race that's read by hand goes back without its scan, but never to being unread"
    with scenarios {
  with_server(() => {
    judge = official()
    _ = upload_by_hand(camera(), clean_race(1))
    expect rule(judge, 0, clean_columns.join(",")).status() == 201
    protested = rule(judge, 1, protest)
    damage_scan(1, :deleted)

    expect is_refused(go_back(judge, 2, to: 0), 422, "unread_lanes")
    expect anonymous().get("/races/1").body == protested.body

    back = go_back(judge, 2, to: 1)
    expect is_accepted(back, clean_times) and back.int_at("revision") == 3
    expect sheet(back)[0] == "1 lane 1 9.76 9.755" and back.int_at("results.0.column") == 110
  })
}

test "going back can't remove a lane that a ruling added" with scenarios {
  with_server(() => {
    judge = official()
    _ = upload_shot(camera(), with_torso(clean_race(1), 1, none), all_eight[1..])
    added = rule(judge, 0, `{"lane": 1, "athlete": "Ann Lee", "column": 110}`)
    protested = rule(judge, 1, protest)

    refused = go_back(judge, 2, to: 0)
    expect blames(refused, "removed_lanes", "lane 1")
    expect anonymous().get("/races/1").body == protested.body
    expect lines_in(go_back(judge, 2, to: 1)) == lines_in(added)
  })
}

test "a refusal to go back changes nothing" with scenarios {
  with_server(() => {
    (judge, station) = (official(), camera())
    _ = upload_shot(station, clean_race(1))
    expect go_back(judge, 0, to: 0).status() == 400
    protested = rule(judge, 0, protest)

    bad_ends: List<Text> = [
      `"reason": "Why", "back_to": 1`,
      `"reason": "Why", "back_to": 2`,
      `"reason": "Why", "back_to": -1`,
      `"reason": "Why", "back_to": 0.5`,
      `"reason": "Why", "back_to": "0"`,
      `"reason": "Why", "back_to": null`,
      `"reason": " ", "back_to": 0`,
      `"back_to": 0`,
      `"reason": "Why", "back_to": 0, "lanes": [{"lane": 2, "column": 121}]`,
      `"reason": "Why", "back_to": 0, "lanes": []`,
      `"reason": "Why", "back_to": 0, "lanes": null`,
      `"reason": "Why", "back_to": null, "lanes": [{"lane": 2, "column": 121}]`,
      `"reason": "Why"`,
    ]
    for fields in bad_ends {
      expect judge.post("/races/1/rulings", "\{\"revision\": 1, {fields}\}").status() == 400
    }

    // The range goes by the revision that's quoted, and not by the race's.
    expect go_back(judge, 0, to: 0).status() == 400
    expect is_refused(go_back(judge, 9, to: 5), 409, "stale_revision")

    for client in [anonymous(), station] { expect go_back(client, 1, to: 0).status() == 401 }
    expect go_back(judge, 1, to: 0, race: 2).status() == 404
    expect anonymous().get("/races/1").body == protested.body
  })
}

test "of officials who go back or rule on one revision at once, just one succeeds" with scenarios {
  with_server(() => {
    start(["OFFICIAL_NAME=kim"])
    (judge, kim) = (official(), official("kim"))
    first = upload_final(camera(), 1)
    protested = rule(kim, 0, protest)
    expect rule(kim, 1, `{"lane": 2, "athlete": "Bo Eklund"}`).status() == 201
    before = history_of(judge)

    replies = simulate(only: [], () => tasks.map_index(3, i => match i {
      0 => go_back(judge, 2, to: 0)
      1 => go_back(kim, 2, to: 1)
      else => rule(kim, 2, `{"lane": 4, "status": "disqualified"}`)
    }))

    expect replies.map(reply => reply.status()).sorted() == [201, 409, 409]
    winner = replies.find_where(reply => reply.status() == 201) else panic("one succeeded")
    if winner < 2 {
      expect lines_in(replies[winner]) == [first, protested].map(lines_in)[winner]
    }

    expect anonymous().get("/races/1").body == replies[winner].body
    after = history_of(judge)
    expect after.size == 4 and after[..3] == before
  })
}

test "whatever fails, going back is kept once, and erases nothing" with scenarios {
  set_time_limit(120s)
  with_server(() => {
    judge = official()
    first = upload_final(camera(), 1)
    protested = rule(judge, 0, protest)
    reply = simulate(() => go_back(judge, 1, to: 0))
    wait(10s)
    power_loss()
    start([])

    // An official who got no reply sends the ruling again.
    stored = anonymous().get("/races/1")
    if reply.end is :status(201) { expect stored.body == reply.body }
    expect go_back(judge, 1, to: 0).status()
      == if stored.body == protested.body { 201 } else { 409 }
    expect history_of(judge).map(it => it.results) == [first, protested, first].map(lines_in)
  })
}

// Returns the items of a ruling that gives each of these lanes a status.
fn giving(status: Str, lanes: [Int]) -> Text {
  lanes.map(lane => json.object().put("lane", lane).put("status", status).finish()).join(",")
}

test "a race that was timed by the wrong clock can be voided, and stays on record" with scenarios {
  with_server(() => {
    (judge, station) = (official(), camera())
    early = Shot { ..clean_race(1), start_micros: 9_000_000 }
    first = upload_shot(station, early)
    expect sheet(first)[0] == "1 lane 1 9.06 9.055"

    voided = rule(judge, 0, giving("void", [8, 7, 6, 5, 4, 3, 2, 1]))
    expect voided.status() == 201 and voided.int_at("revision") == 1
    expect sheet(voided) == List.filled_by(8, at => "lane {at + 1} void")
    for _ in 0..2 {
      expect anonymous().get("/races/1").body == voided.body
      page = anonymous().get("/")
      expect page.body.contains("Race 1<small> Judges' ruling</small></caption>")
      expect rows_on(page).map(row => row.join("|"))
        == List.filled_by(8, at => "|{at + 1}|Runner {at + 1}|Void|")
      expect history_of(judge).map(it => it.results) == [first, voided].map(lines_in)
      expect judge.get("/races/1/scan").bytes() == early.file()
      expect is_refused(upload_shot(station, clean_race(1)), 409, "already_resolved")
      power_loss()
      start([])
    }
  })
}

test "a lane that was added by mistake can be voided, and going back restores it" with scenarios {
  with_server(() => {
    judge = official()
    _ = upload_shot(camera(), clean_race(1))
    added = rule(judge, 0, `{"lane": 9, "athlete": "Ida", "column": 100}`)
    expect sheet(added)[0] == "1 lane 9 9.75 9.750"
    expect is_refused(go_back(judge, 1, to: 0), 422, "removed_lanes")
    expect rule(judge, 1, `{"lane": 9, "status": "void", "column": 100}`).status() == 400

    voided = rule(judge, 1, `{"lane": 9, "status": "void"}, {"lane": 2, "status": "disqualified"}`)
    expect voided.status() == 201
    expect sheet(voided)[..2] == ["1 lane 1 9.76 9.755", "2 lane 3 9.77 9.765"]
    expect sheet(voided)[7..] == ["lane 2 disqualified", "lane 9 void"]
    expect lines_in(go_back(judge, 2, to: 1)) == lines_in(added)
  })
}

test "whichever lines are voided, the rest stand as if those had never run" (
  seed: u64,
  is_void: [Bool; 5],
) with scenarios {
  finish = fake_finish.of_seed(seed)
  var voided: List<Int> = [finish.lanes[0].lane]
  for at, drawn in finish.lanes[1..] {
    if is_void[at] { voided.push(drawn.lane) }
  }

  rest = Finish { ..finish, lanes: finish.lanes.filter(drawn => not voided.has(drawn.lane)) }
  with_server(() => {
    (judge, race) = (official(), finish.recording.race)
    first = upload_finish(camera(), finish)
    reply = rule(judge, 0, giving("void", voided), race)
    expect reply.status() == 201
    expect lines_in(reply).filter(line => not voided.has(line.lane)) == expected_lines(rest)
    expect sheet(reply).filter(line => line.ends_with("void"))
      == voided.sorted().map(lane => "lane {lane} void")
    expect history_of(judge, race).map(it => it.results) == [first, reply].map(lines_in)
  })
}

fn set_up_meet(_name: Str) -> Customer {
  (judge, station) = (official(), camera())
  _ = upload_final(station, 1)
  Customer { people: [judge, station] }
}

test "no sequence of requests breaks a rule or panics" (seed: request_search.Seed) with scenarios {
  set_time_limit(5m)
  request_search.run(with_server, seed, set_up_meet)
}
