// Sends the built server the largest race that its limits allow, kills it, and checks that the
// result and the scan were kept, also after a repeat. Then it asks for the largest picture, and
// makes the largest ruling and a long history, goes back over all of it, and voids every lane. The
// environment has the server in PROGRAM and its address in URL.
import exec
import json { Json }
import multipart { Part }
import settings
import web
import /src/fake_camera { Patch, Shot }
import /src/fake_viewer

data Session is Json { token: Text }
data Key is Json { key: Text }
data Line is Json { place: Int, lane: Int, raw_time: Text }
data Result is Json { results: List<Line> }
data Revision is Json { revision: Int }
data History is Json { revisions: List<Revision> }

const lanes = 255
const lane_rows = 16
const columns = (1 << 28) / (lanes * lane_rows)

// Noise can't be packed, so this much of it makes a file of almost 128 MiB.
const noisy_pixels = 127 << 20

fn start() -> exec.Child {
  program = settings.program("PROGRAM") else panic("PROGRAM isn't set")
  options = exec.Start {
    output: :pipe,
    error: :inherit,
    settings: [
      exec.EnvVar { name: "OFFICIAL_NAME", value: "judge" },
      exec.EnvVar { name: "OFFICIAL_PASSWORD", value: "a long password" },
    ],
    overrides: exec.any_environment(),
  }

  :started(server) = exec.start(program, options) else panic("the server didn't start")
  if Exec.stream(server, :output)?.next() is none { panic("the server didn't start") }
  server
}

// Everyone finishes at the very end, so every pixel is searched. The last lane wins.
fn largest_scan() -> List<u8> {
  var patches = List<Patch>()
  for lane in 1..=lanes {
    patches.push(Patch { lane, column: columns - 10 - lane, columns: 10, row: 4, rows: 6 })
  }

  shot = Shot { columns_per_second: 1_000, start_micros: 0, lanes, lane_rows, columns, patches }
  var picture = shot.picture()
  for at in 0..noisy_pixels { picture[at] += u8(at % 7) }
  shot.file_with(picture)
}

// The form names the lanes from 1 to `named`.
fn form_of(file: [u8], named: Int) -> multipart.EncodedForm {
  var assignments = List<Text>()
  for lane in 1..=named { assignments.push("{lane}:{"a".repeat(400)}") }
  var parts: List<Part> = [:field("race", "1"), :file("scan", "race.scan", "", file)]
  for assignment in assignments { parts.push(:field("lane", assignment)) }
  multipart.encode(parts)
}

fn post_of(form: multipart.EncodedForm) -> web.Request {
  web.Request { method: "POST", body: :bytes(form.content_type, form.body), timeout: 120s }
}

fn upload(camera: web.Client, file: [u8]) -> Result {
  form = form_of(file, lanes)
  json.decode<Result>(camera.request("/races", post_of(form)).body)
}

// Only the slowest lane is named, so all the rest are searched as unnamed ones.
fn check_unnamed_lanes(camera: web.Client, file: [u8]) {
  form = form_of(file, named: 1)
  :response(reply) = camera.send("/races", post_of(form)) else panic("no reply")
  if reply.status != 422 or not reply.body.contains("lane 2 isn't in the form") {
    panic("the unnamed lanes weren't noticed")
  }
}

fn is_kept(judge: web.Client, file: [u8]) -> Bool {
  judge.request("/races/1/scan", web.Request { max_body: file.size, timeout: 120s }).body == file
}

// The winner's torso is in the last lane, 265 columns before the end.
fn check_largest_picture(judge: web.Client) {
  width = 10_000_000 / (lanes * lane_rows)
  path: Url = "/races/1/picture?from={columns - width}&to={columns}"
  rows =
    fake_viewer.rows_of(judge.request(path, web.Request { max_body: 11 << 20, timeout: 120s }).body)
  if rows.size != lanes * lane_rows or rows[0].size != width {
    panic("the picture's size is wrong")
  }

  if rows[rows.size - 10][width - 266..width - 264] != [150, 40] { panic("the picture is wrong") }
}

// `decision` is the JSON of the ruling's `lanes` or `back_to`. Its reason is the longest allowed.
fn send_ruling(judge: web.Client, revision: Int, decision: Str) -> web.Response {
  body = "\{\"revision\":{revision},\"reason\":\"{"r".repeat(1_000)}\",{decision}\}"
  post = web.Request { method: "POST", body: :bytes("application/json", body), timeout: 120s }
  judge.request("/races/1/rulings", post)
}

// Returns the new result, in which everyone has to have a time.
fn rule(judge: web.Client, revision: Int, decision: Str) -> Result {
  json.decode<Result>(send_ruling(judge, revision, decision).body)
}

fn amending(items: [Text]) -> Text { "\"lanes\":[{items.join(",")}]" }

// The first ruling reverses the order, and the rest only make the history long.
fn check_largest_rulings(judge: web.Client) {
  name = `\u0062`.repeat(400)
  items = List.filled_by(lanes, at => {
    "\{\"lane\":{at + 1},\"athlete\":\"{name}\",\"column\":{columns - lanes + at}\}"
  })

  result = rule(judge, 0, amending(items))
  if result.results.size != lanes { panic("the ruling lost a lane") }
  for index, line in result.results {
    if line.place != index + 1 or line.lane != index + 1 { panic("the ruling's order is wrong") }
  }

  for revision in 1..1_000 {
    _ = rule(judge, revision, amending([`{"lane":1,"athlete":"Ann"}`]))
  }

  reply = judge.request("/races/1/history", web.Request { max_body: 200 << 20, timeout: 120s })
  if json.decode<History>(reply.body).revisions.size != 1_001 { panic("a revision is missing") }
}

fn check_going_back(judge: web.Client, uploaded: Result) {
  if rule(judge, 1_000, `"back_to":0`) != uploaded {
    panic("going back didn't give the upload's result")
  }
}

fn check_voiding(judge: web.Client) {
  items = List.filled_by(lanes, at => "\{\"lane\":{at + 1},\"status\":\"void\"\}")
  _ = send_ruling(judge, 1_001, amending(items))
  if judge.request("/", web.Request {}).body.utf8()?.count("<td>Void</td>") != lanes {
    panic("the page doesn't show every lane as void")
  }
}

fn main() {
  url = settings.url("URL") else panic("URL isn't set")
  var server = start()
  var judge = web.Client { site: web.site(url) }, camera = web.Client { site: web.site(url) }
  session = judge.post_json<Session>("/login", `{"name":"judge","password":"a long password"}`)
  judge.auth = web.bearer_from_secret(copy session.token, url)
  key = judge.post_json<Key>("/keys", `{"label":"camera","password":"a long password"}`)
  camera.auth = web.bearer_from_secret(copy key.key, url)

  file = largest_scan()
  check_unnamed_lanes(camera, file)
  result = upload(camera, file)
  if result.results.size != lanes { panic("a lane is missing") }
  if result.results[0].raw_time != "1:05.528" { panic("the winner's time is wrong") }
  for index, line in result.results {
    if line.place != index + 1 or line.lane != lanes - index { panic("the order is wrong") }
  }

  _ = exec.stop(server, :kill, 0s)
  server = start()
  if judge.get_json<Result>("/races/1") != result { panic("the result is lost") }
  if not is_kept(judge, file) { panic("the scan is lost") }
  if upload(camera, file) != result { panic("a repeat changed the result") }
  if not is_kept(judge, file) { panic("a repeat lost the scan") }
  if judge.request("/", web.Request {}).body.utf8()?.contains("1:05.53") != true {
    panic("the page doesn't show the race")
  }

  check_largest_picture(judge)
  check_largest_rulings(judge)
  check_going_back(judge, result)
  check_voiding(judge)
  if exec.stop(server, :term, 10s) is not :exited(0) { panic("the server didn't stop cleanly") }
}
