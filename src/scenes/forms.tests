// Which forms an upload may be, and how the others are refused.
import multipart { Part }
import server/scenarios { Reply, TestClient, anonymous, count_files_containing }
import /src/main { with_server }
import ./helpers/races { all_eight, clean_race, clean_times, final, finalists }
import ./helpers/replies { is_accepted, is_bad_request, is_refused, names_field }
import ./helpers/requests { camera, official, post_form, rule, upload, upload_shot }

// Returns a text field as it's sent, after its boundary. Unlike a `Part`, it can have any bytes.
fn raw_field(name: [u8], value: [u8]) -> List<u8> {
  concat([`Content-Disposition: form-data; name="`, name, "\"\r\n\r\n", value])
}

fn raw_lane_in(charset: [u8], value: [u8]) -> List<u8> {
  concat(["Content-Type: text/plain; charset=", charset, "\r\n", raw_field("lane", value)])
}

// Uploads the clean race, with these parts and then the other lanes' fields.
fn upload_raw(
  client: TestClient,
  parts: [List<u8>],
  other_lanes: [Text] = all_eight[1..],
) -> Reply {
  header = "Content-Disposition: form-data; name=\"scan\"; filename=\"a\"\r\n\r\n"
  others = [raw_field("race", "1"), concat([header, clean_race(1).file()])]
  body = (parts + others + other_lanes.map(lane => raw_field("lane", lane))).flat_map(
    part => concat(["--edge\r\n", part, "\r\n"])
  )
  client.with_header("content-type", "multipart/form-data; boundary=edge")
    .call_with_bytes("POST", "/races", concat([body, "--edge--\r\n"]))
}

test "a form may use the last race number, spaces, and any name up to 400 bytes" with scenarios {
  with_server(() => {
    longest = "é".repeat(200)
    lanes: List<Text> = [" 1 : Ann: the Elder ", "02:{longest}", "4:Di"]
    reply = upload(camera(), " 65535 ", lanes, final(65_535).file())
    expect reply.status() == 201 and reply.int_at("results.size") == 3
    expect reply.text_at("results.0.athlete") == longest
    expect reply.text_at("results.2.athlete") == "Ann: the Elder"
  })
}

test "a name's limit is 400 bytes without its spaces, in a form and in a ruling" with scenarios {
  with_server(() => {
    (station, longest) = (camera(), "a".repeat(400))
    accepted = upload_shot(station, clean_race(1), ["1: {longest} "])
    expect accepted.status() == 201 and accepted.text_at("results.0.athlete") == longest

    expect is_bad_request(
      upload_shot(station, clean_race(2), ["1: {longest}a "]),
      "lane: has to be like 4:Ann Lee, with a lane up to 255 and a name up to 400 bytes",
    )

    expect is_bad_request(
      rule(official(), 0, "\{\"lane\": 1, \"athlete\": \" {longest}a \"\}"),
      "lanes[0].athlete: has to be a name of up to 400 bytes",
    )
  })
}

test "a malformed form is refused, and its field is named" with scenarios {
  with_server(() => {
    (station, file) = (camera(), final(1).file())
    for race in ["", "0", "65536", "one"] {
      expect names_field(upload(station, race, finalists, file), "race")
    }

    for lane in ["Ann", "1", "1: ", "0:Ann", "256:Ann", "1:{"a".repeat(401)}"] {
      expect names_field(upload(station, "1", ["2:Bo", lane], file), "lane")
    }

    expect names_field(upload(station, "1", [], file), "lane")
    fields: List<Part> = [:field("race", "1"), :field("lane", "1:Ann")]
    scan = Part.file("scan", "a", "", file)
    expect names_field(post_form(station, fields), "scan")
    expect names_field(post_form(station, fields + [scan, scan]), "scan")
    expect names_field(post_form(station, fields + [:file("photo", "a", "", file)]), "scan")
    expect names_field(post_form(station, fields + [scan, :field("lanes", "2:Bo")]), "lanes")
    expect post_form(station, fields + [scan, :field("race", "2")]).status() == 400
    expect anonymous().get("/races/1").status() == 404
  })
}

test "a missing scan is named before a bad `read`, unless the lanes are a stored race's"
    with scenarios {
  with_server(() => {
    station = camera()
    fields: List<Part> = [:field("race", "1"), :field("lane", "1:Ann"), :field("read", "camera")]
    expect names_field(post_form(station, fields), "scan")
    expect upload_shot(station, clean_race(1), ["1:Ann"]).status() == 201
    expect names_field(post_form(station, fields), "read")
    expect names_field(post_form(station, fields + [:field("lane", "2:Bo")]), "scan")
  })
}

test "a name that isn't UTF-8 is refused in plain words" with scenarios {
  with_server(() => {
    station = camera()
    refused = upload_raw(station, [raw_field("lane", concat(["1:Di N", [0xfa, 0xf1], "ez"]))])
    expect names_field(refused, "lane")
    expect refused.text_at("message") == "lane: the text has to be UTF-8"
    expect anonymous().get("/races/1").status() == 404
    expect count_files_containing("FINS") == 0

    accepted = upload_raw(station, [raw_field("lane", "1:Di Núñez")])
    expect is_accepted(accepted, clean_times)
      and accepted.text_at("results.0.athlete") == "Di Núñez"
  })
}

test "a name may be in Latin-1 if its part says so, and is then the same as in UTF-8"
    with scenarios {
  with_server(() => {
    station = camera()
    lane = raw_lane_in("ISO-8859-1", concat(["1:Di N", [0xfa, 0xf1], "ez"]))
    first = upload_raw(station, [lane], other_lanes: [])
    expect first.status() == 201 and first.text_at("results.0.athlete") == "Di Núñez"
    again = upload_shot(station, clean_race(1), ["1:Di Núñez"])
    expect again.status() == 200 and again.body == first.body
  })
}

test "a form that's over the reader's limits is refused in plain words" with scenarios {
  with_server(() => {
    (parts, message) = each(
      (List.filled(1_000, raw_field("lane", "1:Ann")), "the form has too many parts"),
      (List.filled(1, raw_field("x".repeat(9_000), "")), "a part's headers are too large"),
    )

    reply = upload_raw(camera(), parts)
    expect is_refused(reply, 413, "too_large")
    expect reply.text_at("message") == message
  })
}

// Whether the words have something like "Reader.finish" in them.
fn names_code(message: Str) -> Bool {
  bytes = message.bytes
  any at in 1..bytes.size - 1 {
    bytes[at] == '.' and bytes[at - 1].is_letter() and bytes[at + 1].is_letter()
  }
}

type FieldName = race | lane | read | other

type OddPart =
  | field(FieldName, value: List<u8>)
  | in_charset(charset: List<u8>, value: List<u8>)
  | long_header(size: u16)
  | many(count: u16)
  | junk(List<u8>)

test "however a form is malformed, its refusal names none of the program's code" (odd: OddPart)
    with scenarios {
  parts: List<List<u8>> = match odd {
    :field(name, value) => [raw_field(name.name, value)]
    :in_charset(charset, value) => [raw_lane_in(charset, value)]
    :long_header(size) => [concat(["X: {"x".repeat(size)}\r\n", raw_field("lane", "1:Ann")])]
    :many(count) => List.filled(count, raw_field("lane", "1:Ann"))
    :junk(bytes) => [bytes]
  }

  with_server(() => {
    reply = upload_raw(camera(), parts)
    if reply.status() == 201 { return }
    expect reply.status() is 400 | 413 | 422 and not names_code(reply.text_at("message"))
    if odd is :field(name, value) and value.utf8() is none {
      expect names_field(reply, name.name) and reply.text_at("message").contains("UTF-8")
    }
  })
}
