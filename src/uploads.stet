// Receives a race from the camera station, and stores its result together with its scan file.
import error
import multipart
import server/attachments
import server/http { Request, Response, SignedIn }
import server/verbs { Verbs }
import ./judging { Refusal }
import ./ranking { Athlete, Entry, Lane, Standing }
import ./results
import ./scans { RaceNumber }
import ./state { database, Race, State }

// The form is held twice while it's parsed, and the decoded picture once.
const max_upload_bytes = 128 << 20
const max_upload_memory = 3 * max_upload_bytes + scans.max_pixels

pub fn add_routes(edit router: http.Router<Text>) {
  options = http.Options {
    caller_kinds: ["team_key"],  // The only team is the camera station.
    max_body: max_upload_bytes,
    memory: max_upload_memory,
    cpu: 10s,
    time_limit: 120s,
  }

  router.with(options, group => group.write("POST /races", upload))
}

fn upload(camera: SignedIn<Text>, request: Request, form: multipart.Form) -> Response {
  (number, entries) = read_fields(form.fields)
  [file] = form.files else fail invalid("scan", "has to be the form's one file")
  if file.header.field_name != "scan" { fail invalid("scan", "has to be the form's one file") }

  standings = request.compute(() => judge(number, file.content, entries))
  folder = database.upload_folder()
  attachments.create_many(
    camera,
    "camera",
    folder,
    [file.content],
    database,
    (state, tx, files) => {
      race = Race(arrival: state.races.size(), resolved_at: tx.now, scan: files[0], standings)
      record(edit state, number, race)
    },
  )
}

fn invalid(field: Str, reason: Literal) -> error.Error {
  error.with_field(error.bad_request("{reason}"), field)
}

fn read_fields(fields: multipart.Fields) -> (RaceNumber, List<Entry>) {
  // If a misspelled field were skipped, an athlete would be left out of the result.
  for (name, _) in fields.all {
    if name != "race" and name != "lane" { fail invalid(name, "isn't a text field of this form") }
  }

  number = parse_race(fields.get("race") else "")
    else fail invalid("race", "has to be a number from 1 to 65535")
  entries = fields.get_all("lane").map(text => {
    parse_entry(text) else fail invalid(
      "lane",
      "has to be like 4:Ann Lee, with a lane up to 255 and a name up to 400 bytes",
    )
  })

  if entries.is_empty() { fail invalid("lane", "is needed for each athlete") }
  (number, entries)
}

fn parse_race(text: Str) -> RaceNumber? { RaceNumber.of(try text.trim().to_int()) }

// Reads a lane assignment, such as "4:Ann Lee".
fn parse_entry(text: Str) -> Entry? {
  (lane, athlete) = text.cut(':')
  Entry {
    lane: try Lane.of(try lane.trim().to_int()),
    athlete: try Athlete.of((try athlete).trim()),
  }
}

fn judge(number: RaceNumber, file: [u8], entries: [Entry]) -> List<Standing> {
  scan = scans.decode(file) catch flaw { fail error.new(422, "{flaw.reason}", code: "bad_scan") }
  if scan.race != number {
    fail error.new(422, "the scan is of race {scan.race}, not race {number}", code: "wrong_race")
  }

  judging.resolve(scan, entries) catch refusal { fail error_for(refusal) }
}

fn error_for(refusal: Refusal) -> error.Error {
  match refusal {
    :repeated(lane) => error.new(422, "lane {lane} is assigned twice", code: "repeated_lane")
    :not_in_scan(lane) => error.new(422, "the scan has no lane {lane}", code: "missing_lane")
    :cut_off(lane) => error.new(422, "the scan cuts off a torso in lane {lane}", code: "cut_off")
  }
}

// A station that got no reply sends the same race again, so that gets the first result.
fn record(edit state: State, number: RaceNumber, race: Race) -> Response {
  if state.races.get(number) is some(first) {
    if first.scan.sha256 != race.scan.sha256 or first.standings != race.standings {
      fail error.conflict(
        "race {number} was resolved from another upload",
        code: "already_resolved",
      )
    }

    return http.json_of(200, results.view_of(number, first))
  }

  state.races.insert(number, race)
  http.json_of(201, results.view_of(number, race))
}
