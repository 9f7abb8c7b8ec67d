// The clients that the scenes act as, and the requests that they send.
import json
import multipart { Part }
import server/scenarios { Reply, TestClient, anonymous, as_user }
import /src/fake_camera { Shot }
import /src/fake_finish { Finish }
import /src/history { History }
import ./races { all_eight, final, finalists }

pub fn log_in(password: Str, name: Str = "judge") -> Reply {
  anonymous().post("/login", json.object().put("name", name).put("password", password).finish())
}

pub fn official(name: Str = "judge") -> TestClient {
  as_user(name).with_login(log_in("a long password", name))
}

pub const new_key = `{"label":"finish line","password":"a long password"}`

pub fn holder_of(key: Reply) -> TestClient {
  as_user("camera").with_header("authorization", "Bearer {key.text_at("key")}")
}

pub fn camera() -> TestClient { holder_of(official().post("/keys", new_key)) }

pub fn post_form(client: TestClient, parts: [Part]) -> Reply {
  form = multipart.encode(parts) catch _ { panic("the form can't be encoded") }
  client.with_header("content-type", form.content_type).call_with_bytes("POST", "/races", form.body)
}

pub fn upload(
  client: TestClient,
  race: Str,
  lanes: [Text],
  file: [u8],
  reads: [Str] = [],
) -> Reply {
  var parts: List<Part> = [:field("race", race), :file("scan", "race.scan", "", file)]
  for lane in lanes { parts.push(:field("lane", lane)) }
  for method in reads { parts.push(:field("read", method)) }
  post_form(client, parts)
}

pub fn upload_final(client: TestClient, race: u16) -> Reply {
  upload(client, "{race}", finalists, final(race).file())
}

pub fn upload_shot(client: TestClient, shot: Shot, lanes: [Text] = all_eight) -> Reply {
  upload(client, "{shot.race}", lanes, shot.file())
}

pub fn upload_by_hand(client: TestClient, shot: Shot, lanes: [Text] = all_eight) -> Reply {
  upload(client, "{shot.race}", lanes, shot.file(), ["by_hand"])
}

pub fn upload_finish(client: TestClient, finish: Finish) -> Reply {
  lanes = finish.lanes.map(drawn => "{drawn.lane}:Runner {drawn.lane}")
  upload(client, "{finish.recording.race}", lanes, finish.recording.file())
}

pub fn picture(client: TestClient, query: Str, race: Int = 1) -> Reply {
  client.get("/races/{race}/picture?{query}")
}

// `items` is the JSON of the ruling's lanes, without its brackets.
pub fn rule(
  client: TestClient,
  revision: Int,
  items: Str,
  race: Int = 1,
  reason: Str = "Protest upheld",
) -> Reply {
  body = "\{\"revision\":{revision},\"reason\":{json.quote(reason)},\"lanes\":[{items}]\}"
  client.post("/races/{race}/rulings", body)
}

// Returns the items of a ruling that gives each of these lanes a status.
pub fn giving(status: Str, lanes: [Int]) -> Text {
  lanes.map(lane => json.object().put("lane", lane).put("status", status).finish()).join(",")
}

pub fn go_back(client: TestClient, revision: Int, to: Int, race: Int = 1) -> Reply {
  body = json.object().put("revision", revision).put("reason", "Appeal upheld").put("back_to", to)
  client.post("/races/{race}/rulings", body.finish())
}

pub fn history_of(client: TestClient, race: Int = 1) -> List<history.Revision> {
  json.decode<History>(client.get("/races/{race}/history").body).revisions
}
