// Receives a race from the camera station, and stores its result together with its scan file.
import error
import multipart
import server/attachments
import server/http { Request, Response, SignedIn }
import server/verbs { Verbs }
import ./forms { Form }
import ./results
import ./scans
import ./state { database, Race, State }
import ./verdicts { Verdict }

// The form is held twice while it's parsed, and the decoded picture once.
const max_upload_bytes = 128 << 20
pub const max_upload_memory = 3 * max_upload_bytes + scans.max_pixels

pub fn add_routes(edit router: http.Router<Text>) {
  options = http.Options {
    caller_kinds: ["team_key"],  // The only team is the camera station.
    max_body: max_upload_bytes,
    memory: max_upload_memory,
    cpu: 10s,
    time_limit: 120s,
  }

  router.with(options, group => group.write("POST /races", upload))
}

fn upload(camera: SignedIn<Text>, request: Request, body: http.Later<multipart.Form>) -> Response {
  judge_and_keep(camera, request, forms.read(body))
}

fn judge_and_keep(camera: SignedIn<Text>, request: Request, form: Form) -> Response {
  claim before attachments.create_many(_, _, _, contents, _, _) {
    contents.size == 1 and form.parts.files.size == 1 and contents[0] == form.parts.files[0].content
  }

  stored = database.state()
  verdict = request.compute(() => verdicts.of_repeat(form, stored) else verdicts.of_form(form))
  attachments.create_many(
    camera,
    "camera",
    database.upload_folder(),
    [form.file()],
    database,
    (state, tx, files) => record(edit state, verdict, files[0], tx.now),
  )
}

// A station that got no reply sends the same race again, so that gets the current result. Its file
// always replaces the kept one, which may have been lost or damaged. The store then frees that one.
fn record(edit state: State, verdict: Verdict, scan: attachments.File, now: Moment) -> Response {
  claim if not (old state).races.has(verdict.race) { succeeds and result.status == 201 }
  claim if succeeds {
    state.races.row(verdict.race) is some(kept)
      and kept.standings == verdict.standings
      and identical(kept.scan, scan)
      and result == http.json_of(result.status, results.view_of(verdict.race, state))
  }

  claim state.races.differs_only_at((old state).races, verdict.race)
  claim identical(state.rulings, (old state).rulings)

  number = verdict.race
  if state.races.get(number) is some(first) {
    // The verdict may not be a repeat's. A different upload for this race is judged and then comes
    // here, and another may have been stored meanwhile. Only inside the change is the answer final.
    if first.scan.sha256 != scan.sha256 or first.standings != verdict.standings {
      fail error.conflict(
        "race {number} was resolved from another upload",
        code: "already_resolved",
      )
    }

    restored = Race(first.arrival, first.resolved_at, scan, first.standings)
    state.races.put(number, restored)
    return http.json_of(200, results.view_of(number, state))
  }

  race = Race(arrival: state.races.size(), resolved_at: now, scan, standings: verdict.standings)
  state.races.insert(number, race)
  http.json_of(201, results.view_of(number, state))
}
