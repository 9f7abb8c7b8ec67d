// Reads the camera station's form, and words every refusal of a malformed one.
import error
import multipart
import server/http
import ./ranking { Athlete, Entry, Lane }
import ./scans { RaceNumber }

// Whether a text such as "4:Ann Lee" says that this athlete is in this lane.
spec fn assigns(text: Str, entry: Entry) -> Bool {
  text.cut(':') is (lane, some(athlete))
    and parsed_int(lane.trim()) == entry.lane
    and athlete.trim() == entry.athlete.bytes
}

pub spec fn names_race(fields: multipart.Fields, number: Int) -> Bool {
  opaque

  any (name, text) in fields.all { name == "race" and parsed_int(text.trim()) == number }
}

// Whether the entries are the form's lanes, with none left out or made up.
pub spec fn names_lanes(fields: multipart.Fields, entries: [Entry]) -> Bool {
  opaque

  (every (name, text) in fields.all {
    name == "race"
      or name == "read"
      or (name == "lane" and any entry in entries { assigns(text, entry) })
  })
    and every entry in entries {
      any (name, text) in fields.all { name == "lane" and assigns(text, entry) }
    }
}

pub spec fn asks_for_hand(fields: multipart.Fields) -> Bool {
  opaque

  any (name, text) in fields.all { name == "read" and text == "by_hand" }
}

// A form whose race and lanes have been read. Its file and its `read` are only checked when they're
// asked for. If both are bad, a form that may be a repeat is refused for `read`, and any other for
// its file.
pub type Form {
  pub readonly parts: multipart.Form,
  pub readonly race: RaceNumber,
  pub readonly entries: List<Entry>,
}
  claim names_race(@parts.fields, @race) and names_lanes(@parts.fields, @entries)
  claim @entries.size > 0

pub fn read(body: http.Later<multipart.Form>) -> Form {
  parts = body.read() catch e { fail in_plain_words(e) }
  (race, entries) = read_fields(parts.fields)
  Form { parts, race, entries }
}

pub fn Form.file(self) -> [u8] {
  claim if succeeds { @parts.files.size == 1 and result == @parts.files[0].content }

  [file] = @parts.files else fail invalid("scan", "has to be the form's one file")
  if file.header.field_name != "scan" { fail invalid("scan", "has to be the form's one file") }
  file.content
}

pub fn Form.is_by_hand(self) -> Bool {
  claim if succeeds { result == asks_for_hand(@parts.fields) }

  method = @parts.fields.get("read") else return false
  if method != "by_hand" { fail invalid("read", "can only be by_hand") }
  true
}

fn read_fields(fields: multipart.Fields) -> (RaceNumber, List<Entry>) {
  claim if succeeds {
    names_race(fields, result.0) and names_lanes(fields, result.1) and result.1.size > 0
  }

  // If a misspelled field were skipped, an athlete would be left out of the result.
  for (name, _) in fields.all {
    if name != "race" and name != "lane" and name != "read" {
      fail invalid(name, "isn't a text field of this form")
    }
  }

  number = parse_race(fields.get("race") else "")
    else fail invalid("race", "has to be a number from 1 to 65535")
  entries = fields.get_all("lane").map(text => {
    parse_entry(text) else fail invalid(
      "lane",
      "has to be like 4:Ann Lee, with a lane up to 255 and a name up to 400 bytes",
    )
  })

  if entries.is_empty() { fail invalid("lane", "is needed for each athlete") }
  (number, entries)
}

fn parse_race(text: Str) -> RaceNumber? { RaceNumber.of(try text.trim().to_int()) }

// Reads a lane assignment, such as "4:Ann Lee".
fn parse_entry(text: Str) -> Entry? {
  claim if result is some(entry) { assigns(text, entry) }
  claim every entry: Entry {
    if assigns(text, entry) { result == entry }
  }

  (lane, athlete) = text.cut(':')
  Entry {
    lane: try Lane.of(try lane.trim().to_int()),
    athlete: try Athlete.of((try athlete).trim()),
  }
}

fn invalid(field: Str, reason: Literal) -> error.Error {
  error.with_field(error.bad_request("{reason}"), field)
}

// Some of multipart's refusals end with advice for a programmer. Only that tells them apart.
fn in_plain_words(refusal: error.Error) -> error.Error {
  message = refusal.public_message()
  if message.ends_with("(Reader.finish_as_bytes accepts any bytes)") {
    error.with_field(error.bad_request("the text has to be UTF-8"), error.field_of(refusal))
  } else if message.ends_with("(Reader.max_parts)") {
    error.new(413, "the form has too many parts")
  } else if message.ends_with("(Reader.max_header_bytes)") {
    error.new(413, "a part's headers are too large")
  } else {
    refusal
  }
}
