// Starts the real server on a simulated network, disk and clock. The tests that do so are called
// scenes. They're in scenes/, with a file for each subject, and share the code in scenes/helpers/.
import multipart
import server/access_test { Customer }
import server/http { Response, SignedIn }
import server/request_search
import server/scenarios { start, write_file }
import server/verbs { Verbs }
import ./ranking { Crossing, Entry, Run }
import ./scenes/helpers/races { protest }
import ./scenes/helpers/requests { camera, go_back, official, rule, upload_final }

const judge_settings: List<Str> = ["OFFICIAL_NAME=judge", "OFFICIAL_PASSWORD=a long password"]

pub fn with_server(scene: fn()) { scenarios.run(main, settings: judge_settings, scene) }

// Starts the server on a folder that an earlier build wrote. A scene can't check a password that a
// real server hashed, so `adding` has to name an official whom that folder doesn't have.
pub fn with_old_data(folder: [(Str, [u8])], adding: Str, scene: fn()) {
  scenarios.run(main, autostart: false, settings: judge_settings, () => {
    for (name, contents) in folder { write_file("data/{name}", contents) }
    start(["OFFICIAL_NAME={adding}"])
    scene()
  })
}

// Stores what a build that didn't look for bad light made of a change of light at column 50.
fn misjudge(station: SignedIn<Text>, form: multipart.Form) -> Response {
  crossing = Crossing { column: 50, time: 9_725 }
  standings =
    ranking.rank([Run { entry: Entry { lane: 1, athlete: "Ann" }, outcome: :finished(crossing) }])
  folder = database.upload_folder()
  attachments.create_many(
    station,
    "camera",
    folder,
    [form.files[0].content],
    database,
    (stored, tx, files) => {
      stored.races.insert(1, state.Race(0, tx.now, files[0], standings))
      http.empty(201)
    },
  )
}

fn add_earlier_routes(edit router: http.Router<Text>) {
  officials.add_routes(edit router)
  router.with(
    http.Options { caller_kinds: ["team_key"] },
    group => group.write("POST /races", misjudge),
  )
}

fn serve_earlier_build() {
  with saved_state.Store = database.open() {
    members.add_admin_from_env("OFFICIAL_NAME", "OFFICIAL_PASSWORD", database, officials.role)
    http_config = http.Config { staff_role: officials.role }
    http.serve(
      "127.0.0.1",
      scenarios.port,
      http_config,
      sign_in,
      http.coded_errors,
      add_earlier_routes,
      store: database.upkeep(),
    )
  }
}

fn either_build() -> u8 {
  if Env.get("BUILD") != "earlier" { return main() }
  serve_earlier_build() catch _ { return 1 }
  0
}

// Runs a build that misjudges every upload, until the scene starts today's with "BUILD=this".
pub fn with_earlier_build(scene: fn()) {
  scenarios.run(either_build, settings: judge_settings + ["BUILD=earlier"], scene)
}

// The search takes these requests as its examples, so there's one of each kind of ruling.
fn set_up_meet(_name: Str) -> Customer {
  (judge, station) = (official(), camera())
  for race in [u16(1), 2] { _ = upload_final(station, race) }
  _ = rule(judge, 0, protest, race: 2)
  _ = go_back(judge, 1, to: 0, race: 2)
  Customer { people: [judge, station] }
}

test "no sequence of requests breaks a rule or panics" (seed: request_search.Seed) with scenarios {
  set_time_limit(5m)
  request_search.run(with_server, seed, set_up_meet)
}
