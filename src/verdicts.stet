// Reads the camera station's form, and judges the race in it.
import codec
import error
import multipart
import sha256
import ./judging { Refusal }
import ./ranking { Athlete, Entry, Lane, Standing }
import ./scans { RaceNumber }
import ./state { State }

// A race's result. Other modules can only get one from `of_form` or `of_repeat`.
pub type Verdict { pub readonly race: RaceNumber, pub readonly standings: List<Standing> }
  claim ranking.is_result(@standings)

// Whether a text such as "4:Ann Lee" says that this athlete is in this lane.
spec fn assigns(text: Str, entry: Entry) -> Bool {
  text.cut(':') is (lane, some(athlete))
    and parsed_int(lane.trim()) == entry.lane
    and athlete.trim() == entry.athlete.bytes
}

spec fn names_race(fields: multipart.Fields, number: Int) -> Bool {
  opaque

  any (name, text) in fields.all { name == "race" and parsed_int(text.trim()) == number }
}

// Whether the entries are the form's lanes, with none left out or made up.
spec fn names_lanes(fields: multipart.Fields, entries: [Entry]) -> Bool {
  opaque

  (every (name, text) in fields.all {
    name == "race"
      or name == "read"
      or (name == "lane" and any entry in entries { assigns(text, entry) })
  })
    and every entry in entries {
      any (name, text) in fields.all { name == "lane" and assigns(text, entry) }
    }
}

spec fn asks_for_hand(fields: multipart.Fields) -> Bool {
  opaque

  any (name, text) in fields.all { name == "read" and text == "by_hand" }
}

// Whether the file is a scan of this race, and each line is what it shows in that lane, in good
// light, with no rival left out. If it's to be read by hand, each line is unread instead.
spec fn is_shown_by(file: [u8], number: RaceNumber, by_hand: Bool, standings: [Standing]) -> Bool {
  opaque

  scans.decode(file) returns scan
    and scan.race == number
    and if by_hand {
      every standing in standings { standing.run.outcome is :unread }
    } else {
      judging.has_every_rival(scan, standings) and every standing in standings {
        judging.is_true_to(scan, standing.run) and not judging.is_timed_by_light(scan, standing.run)
      }
    }
}

spec fn is_result_of(form: multipart.Form, number: RaceNumber, standings: [Standing]) -> Bool {
  opaque

  names_race(form.fields, number)
    and names_lanes(form.fields, standings.map(standing => standing.run.entry))
    and form.files.size == 1
    and is_shown_by(form.files[0].content, number, asks_for_hand(form.fields), standings)
}

pub fn of_form(form: multipart.Form) -> Verdict {
  claim if succeeds { is_result_of(form, result.race, result.standings) }

  (race, entries) = read_fields(form.fields)
  standings = judge(race, scan_in(form), entries, is_by_hand(form.fields))
  proof any_order_names_lanes(form.fields, entries, standings.map(standing => standing.run.entry))
  Verdict { race, standings }
}

// Returns the first upload's result, if the form has the same file, lanes and `read`. That file
// isn't judged again, since the rules may have changed since it was accepted.
pub fn of_repeat(form: multipart.Form, state: State) -> Verdict? {
  claim if succeeds and result is some(verdict) {
    state.races.row(verdict.race) is some(first)
      and verdict.standings == first.standings
      and names_race(form.fields, verdict.race)
      and names_lanes(form.fields, first.standings.map(standing => standing.run.entry))
      and asks_for_hand(form.fields) == not ranking.is_all_read(first.standings)
      and form.files.size == 1
      and codec.hex(sha256.sha256(form.files[0].content)) == first.scan.sha256
  }

  (race, entries) = read_fields(form.fields)
  first = try state.races.get(race)
  stored = first.standings.map(standing => standing.run.entry)
  has_same_lanes = entries.size == stored.size
    and entries.all(entry => stored.has(entry))
    and stored.all(entry => entries.has(entry))
  was_by_hand = first.standings.any(standing => standing.run.outcome is :unread)
  if not has_same_lanes or is_by_hand(form.fields) != was_by_hand { return none }
  if codec.hex(sha256.sha256(scan_in(form))) != first.scan.sha256 { return none }
  Verdict { race, standings: first.standings }
}

proof fn any_order_names_lanes(fields: multipart.Fields, entries: [Entry], reordered: [Entry]) {
  require names_lanes(fields, entries), is_permutation(reordered, entries)
  claim names_lanes(fields, reordered)
}

fn invalid(field: Str, reason: Literal) -> error.Error {
  error.with_field(error.bad_request("{reason}"), field)
}

fn scan_in(form: multipart.Form) -> [u8] {
  [file] = form.files else fail invalid("scan", "has to be the form's one file")
  if file.header.field_name != "scan" { fail invalid("scan", "has to be the form's one file") }
  file.content
}

fn read_fields(fields: multipart.Fields) -> (RaceNumber, List<Entry>) {
  claim if succeeds {
    names_race(fields, result.0) and names_lanes(fields, result.1)
  }

  // If a misspelled field were skipped, an athlete would be left out of the result.
  for (name, _) in fields.all {
    if name != "race" and name != "lane" and name != "read" {
      fail invalid(name, "isn't a text field of this form")
    }
  }

  number = parse_race(fields.get("race") else "")
    else fail invalid("race", "has to be a number from 1 to 65535")
  entries = fields.get_all("lane").map(text => {
    parse_entry(text) else fail invalid(
      "lane",
      "has to be like 4:Ann Lee, with a lane up to 255 and a name up to 400 bytes",
    )
  })

  if entries.is_empty() { fail invalid("lane", "is needed for each athlete") }
  (number, entries)
}

fn is_by_hand(fields: multipart.Fields) -> Bool {
  claim if succeeds { result == asks_for_hand(fields) }

  method = fields.get("read") else return false
  if method != "by_hand" { fail invalid("read", "can only be by_hand") }
  true
}

fn parse_race(text: Str) -> RaceNumber? { RaceNumber.of(try text.trim().to_int()) }

// Reads a lane assignment, such as "4:Ann Lee".
fn parse_entry(text: Str) -> Entry? {
  claim if result is some(entry) { assigns(text, entry) }
  claim every entry: Entry {
    if assigns(text, entry) { result == entry }
  }

  (lane, athlete) = text.cut(':')
  Entry {
    lane: try Lane.of(try lane.trim().to_int()),
    athlete: try Athlete.of((try athlete).trim()),
  }
}

fn judge(number: RaceNumber, file: [u8], entries: [Entry], by_hand: Bool) -> List<Standing> {
  claim if succeeds { is_shown_by(file, number, by_hand, result) }
  claim if succeeds {
    is_permutation(result.map(standing => standing.run.entry), entries)
  }

  claim if succeeds and entries.size > 0 { ranking.is_result(result) }
  claim if scans.decode(file) returns scan and scan.race == number {
    succeeds
      == if by_hand {
        judging.leave_unread(entries) succeeds
      } else {
        judging.resolve(scan, entries) succeeds
      }
  }

  scan = scans.decode(file) catch flaw { fail error.new(422, "{flaw.reason}", code: "bad_scan") }
  if scan.race != number {
    fail error.new(422, "the scan is of race {scan.race}, not race {number}", code: "wrong_race")
  }

  (if by_hand {
    judging.leave_unread(entries)
  } else {
    judging.resolve(scan, entries)
  }) catch refusal {
    fail error_for(refusal)
  }
}

fn error_for(refusal: Refusal) -> error.Error {
  match refusal {
    :repeated(lane) => error.new(422, "lane {lane} is assigned twice", code: "repeated_lane")
    :not_in_scan(lane) => error.new(422, "the scan has no lane {lane}", code: "missing_lane")
    :cut_off(lane) => error.new(422, "the scan cuts off a torso in lane {lane}", code: "cut_off")
    :bad_light(column) => error.new(
      422,
      "column {column} may be light, since it covers most of the lanes",
      code: "bad_light",
    )
    :unnamed(lane) => error.new(
      422,
      "lane {lane} isn't in the form, but has a torso that beat or tied a named lane's",
      code: "unnamed_lane",
    )
  }
}
