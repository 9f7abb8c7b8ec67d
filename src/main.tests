// These tests run the real server on a simulated network, disk and clock.
import json
import multipart
import server/access_test { Customer }
import server/http { Response, SignedIn }
import server/request_search
import server/scenarios { anonymous, power_loss, start, write_file }
import server/verbs { Verbs }
import ./fake_camera { Shot }
import ./fake_finish { Finish }
import ./ranking { Crossing, Entry, Run }
import ./scenes/helpers/races {
  after_protest, all_eight, clean_race, clean_times, expected_lines, final_lines, protest,
}
import ./scenes/helpers/replies { is_accepted, is_refused, lines_in, rows_on, sheet }
import ./scenes/helpers/requests {
  camera, go_back, history_of, holder_of, new_key, official, rule, upload_final, upload_finish,
  upload_shot,
}

const judge_settings: List<Str> = ["OFFICIAL_NAME=judge", "OFFICIAL_PASSWORD=a long password"]

pub fn with_server(scene: fn()) { scenarios.run(main, settings: judge_settings, scene) }

// Stores what a build that didn't look for bad light made of a change of light at column 50.
fn misjudge(station: SignedIn<Text>, form: multipart.Form) -> Response {
  crossing = Crossing { column: 50, time: 9_725 }
  standings =
    ranking.rank([Run { entry: Entry { lane: 1, athlete: "Ann" }, outcome: :finished(crossing) }])
  folder = database.upload_folder()
  attachments.create_many(
    station,
    "camera",
    folder,
    [form.files[0].content],
    database,
    (stored, tx, files) => {
      stored.races.insert(1, state.Race(0, tx.now, files[0], standings))
      http.empty(201)
    },
  )
}

fn add_earlier_routes(edit router: http.Router<Text>) {
  officials.add_routes(edit router)
  router.with(
    http.Options { caller_kinds: ["team_key"] },
    group => group.write("POST /races", misjudge),
  )
}

fn serve_earlier_build() {
  with saved_state.Store = database.open() {
    members.add_admin_from_env("OFFICIAL_NAME", "OFFICIAL_PASSWORD", database, officials.role)
    http_config = http.Config { staff_role: officials.role }
    http.serve(
      "127.0.0.1",
      scenarios.port,
      http_config,
      sign_in,
      http.coded_errors,
      add_earlier_routes,
      store: database.upkeep(),
    )
  }
}

fn either_build() -> u8 {
  if Env.get("BUILD") != "earlier" { return main() }
  serve_earlier_build() catch _ { return 1 }
  0
}

// Runs a build that misjudges every upload, until the scene starts today's with "BUILD=this".
pub fn with_earlier_build(scene: fn()) {
  scenarios.run(either_build, settings: judge_settings + ["BUILD=earlier"], scene)
}

// The build before rulings wrote this folder. Race 1 is the clean race, and race 2 is the final.
const before_rulings = embed "../test/before_rulings/"

// Starts the server on a folder that an earlier build wrote. A scene can't check a password that a
// real server hashed, so `adding` has to name an official whom that folder doesn't have.
pub fn with_old_data(folder: [(Str, [u8])], adding: Str, scene: fn()) {
  scenarios.run(main, autostart: false, settings: judge_settings, () => {
    for (name, contents) in folder { write_file("data/{name}", contents) }
    start(["OFFICIAL_NAME={adding}"])
    scene()
  })
}

test "races that were stored before there were rulings read as they did" with scenarios {
  with_old_data(before_rulings, adding: "kim", () => {
    clean = anonymous().get("/races/1")
    expect clean.text_at("resolved_at") == "2027-01-07T13:36:05.884Z"
    expect clean.int_at("revision") == 0
    for at, time in clean_times { expect clean.text_at("results.{at}.raw_time") == time }
    stored = anonymous().get("/races/2")
    for at, line in final_lines { expect stored.json_at("results.{at}") == line }

    kim = official("kim")
    expect kim.get("/races/1/scan").bytes() == clean_race(1).file()
    again = upload_final(holder_of(kim.post("/keys", new_key)), 2)
    expect again.status() == 200 and again.body == stored.body
  })
}

test "a race that was stored before there were rulings can be ruled on" with scenarios {
  with_old_data(before_rulings, adding: "kim", () => {
    kim = official("kim")
    expect history_of(kim).map(it => it.results) == [lines_in(anonymous().get("/races/1"))]
    ruled = rule(kim, 0, protest)
    expect ruled.int_at("revision") == 1 and sheet(ruled) == after_protest
    power_loss()
    start([])
    expect anonymous().get("/races/1").body == ruled.body
  })
}

// The build before `back_to` wrote this folder. It has the clean race, and kim's protest.
const before_going_back = embed "../test/before_going_back/"

test "a ruling that an earlier build stored reads as it did, and can be overturned" with scenarios {
  with_old_data(before_going_back, adding: "judge", () => {
    expect sheet(anonymous().get("/races/1")) == after_protest
    judge = official()
    expect history_of(judge).map(it => it.official else "-") == ["-", "kim"]

    back = go_back(judge, 1, to: 0)
    expect is_accepted(back, clean_times) and back.int_at("revision") == 2
    expect lines_in(back) == lines_in(upload_shot(camera(), clean_race(2)))
  })
}

// The build before `void` wrote this folder. It has the clean race without lane 1, which that build
// accepted, and a ruling that gives each of that build's statuses.
const before_voiding = embed "../test/before_voiding/"

test "a race that an earlier build stored without its winner stands, until it's ruled on"
    with scenarios {
  with_old_data(before_voiding, adding: "judge", () => {
    stored = anonymous().get("/races/1")
    expect sheet(stored)[0] == "1 lane 2 9.76 9.760"
    expect sheet(stored)[4..]
      == ["lane 6 disqualified", "lane 7 did_not_start", "lane 8 did_not_finish"]
    expect history_of(official())[0].results.filter_map(line => copy line.raw_time)
      == clean_times[1..]

    again = upload_shot(camera(), clean_race(1), all_eight[1..])
    expect again.status() == 200 and again.body == stored.body

    voided = rule(official(), 1, giving("void", [2]))
    expect sheet(voided)[0] == "1 lane 3 9.77 9.765" and sheet(voided)[3] == "lane 2 void"
    power_loss()
    start([])
    expect anonymous().get("/races/1").body == voided.body
  })
}

// Returns the items of a ruling that gives each of these lanes a status.
fn giving(status: Str, lanes: [Int]) -> Text {
  lanes.map(lane => json.object().put("lane", lane).put("status", status).finish()).join(",")
}

test "a race that was timed by the wrong clock can be voided, and stays on record" with scenarios {
  with_server(() => {
    (judge, station) = (official(), camera())
    early = Shot { ..clean_race(1), start_micros: 9_000_000 }
    first = upload_shot(station, early)
    expect sheet(first)[0] == "1 lane 1 9.06 9.055"

    voided = rule(judge, 0, giving("void", [8, 7, 6, 5, 4, 3, 2, 1]))
    expect voided.status() == 201 and voided.int_at("revision") == 1
    expect sheet(voided) == List.filled_by(8, at => "lane {at + 1} void")
    for _ in 0..2 {
      expect anonymous().get("/races/1").body == voided.body
      page = anonymous().get("/")
      expect page.body.contains("Race 1<small> Judges' ruling</small></caption>")
      expect rows_on(page).map(row => row.join("|"))
        == List.filled_by(8, at => "|{at + 1}|Runner {at + 1}|Void|")
      expect history_of(judge).map(it => it.results) == [first, voided].map(lines_in)
      expect judge.get("/races/1/scan").bytes() == early.file()
      expect is_refused(upload_shot(station, clean_race(1)), 409, "already_resolved")
      power_loss()
      start([])
    }
  })
}

test "a lane that was added by mistake can be voided, and going back restores it" with scenarios {
  with_server(() => {
    judge = official()
    _ = upload_shot(camera(), clean_race(1))
    added = rule(judge, 0, `{"lane": 9, "athlete": "Ida", "column": 100}`)
    expect sheet(added)[0] == "1 lane 9 9.75 9.750"
    expect is_refused(go_back(judge, 1, to: 0), 422, "removed_lanes")
    expect rule(judge, 1, `{"lane": 9, "status": "void", "column": 100}`).status() == 400

    voided = rule(judge, 1, `{"lane": 9, "status": "void"}, {"lane": 2, "status": "disqualified"}`)
    expect voided.status() == 201
    expect sheet(voided)[..2] == ["1 lane 1 9.76 9.755", "2 lane 3 9.77 9.765"]
    expect sheet(voided)[7..] == ["lane 2 disqualified", "lane 9 void"]
    expect lines_in(go_back(judge, 2, to: 1)) == lines_in(added)
  })
}

test "whichever lines are voided, the rest stand as if those had never run" (
  seed: u64,
  is_void: [Bool; 5],
) with scenarios {
  finish = fake_finish.of_seed(seed)
  var voided: List<Int> = [finish.lanes[0].lane]
  for at, drawn in finish.lanes[1..] {
    if is_void[at] { voided.push(drawn.lane) }
  }

  rest = Finish { ..finish, lanes: finish.lanes.filter(drawn => not voided.has(drawn.lane)) }
  with_server(() => {
    (judge, race) = (official(), finish.recording.race)
    first = upload_finish(camera(), finish)
    reply = rule(judge, 0, giving("void", voided), race)
    expect reply.status() == 201
    expect lines_in(reply).filter(line => not voided.has(line.lane)) == expected_lines(rest)
    expect sheet(reply).filter(line => line.ends_with("void"))
      == voided.sorted().map(lane => "lane {lane} void")
    expect history_of(judge, race).map(it => it.results) == [first, reply].map(lines_in)
  })
}

fn set_up_meet(_name: Str) -> Customer {
  (judge, station) = (official(), camera())
  _ = upload_final(station, 1)
  Customer { people: [judge, station] }
}

test "no sequence of requests breaks a rule or panics" (seed: request_search.Seed) with scenarios {
  set_time_limit(5m)
  request_search.run(with_server, seed, set_up_meet)
}
