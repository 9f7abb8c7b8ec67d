// Decides the result that an upload stands for, and words the refusals of a race that can't be
// judged.
import error
import multipart
import ./forms { Form }
import ./judging { Refusal }
import ./light
import ./ranking { Entry, Standing }
import ./repeats
import ./scans { RaceNumber }
import ./state { State }
import ./unnamed_lanes

// A race's result. Other modules can only get one from `of_form` or `of_repeat`.
pub type Verdict { pub readonly race: RaceNumber, pub readonly standings: List<Standing> }
  claim ranking.is_result(@standings)

// Whether the file is a scan of this race, and each line is what it shows in that lane, in good
// light, with no rival left out. If it's to be read by hand, each line is unread instead.
spec fn is_shown_by(file: [u8], number: RaceNumber, by_hand: Bool, standings: [Standing]) -> Bool {
  opaque

  scans.decode(file) returns scan
    and scan.race == number
    and if by_hand {
      every standing in standings { standing.run.outcome is :unread }
    } else {
      unnamed_lanes.flatters_nobody(scan, standings) and every standing in standings {
        judging.is_true_to(scan, standing.run) and not light.is_timed_by_light(scan, standing.run)
      }
    }
}

spec fn is_result_of(parts: multipart.Form, number: RaceNumber, standings: [Standing]) -> Bool {
  opaque

  forms.names_race(parts.fields, number)
    and forms.names_lanes(parts.fields, standings.map(standing => standing.run.entry))
    and parts.files.size == 1
    and is_shown_by(parts.files[0].content, number, forms.asks_for_hand(parts.fields), standings)
}

// Returns the first upload's result, if the form repeats it. That file isn't judged again, since
// the rules may have changed since it was accepted.
pub fn of_repeat(form: Form, state: State) -> Verdict? {
  claim if succeeds and result is some(verdict) {
    state.races.row(verdict.race) is some(first)
      and verdict.standings == first.standings
      and forms.names_race(form.parts.fields, verdict.race)
      and repeats.is_same_upload(form.parts, first)
  }

  first = try state.races.get(form.race)
  if not repeats.is_repeat(form, first) { return none }
  Verdict { race: form.race, standings: first.standings }
}

pub fn of_form(form: Form) -> Verdict {
  claim if succeeds { is_result_of(form.parts, result.race, result.standings) }

  standings = judge(form.race, form.file(), form.entries, form.is_by_hand())
  Verdict { race: form.race, standings }
}

fn judge(number: RaceNumber, file: [u8], entries: [Entry], by_hand: Bool) -> List<Standing> {
  claim if succeeds { is_shown_by(file, number, by_hand, result) }
  claim if succeeds {
    is_permutation(result.map(standing => standing.run.entry), entries)
  }

  claim if succeeds and entries.size > 0 { ranking.is_result(result) }
  claim if scans.decode(file) returns scan and scan.race == number {
    succeeds
      == if by_hand {
        judging.leave_unread(entries) succeeds
      } else {
        judging.resolve(scan, entries) succeeds
      }
  }

  scan = scans.decode(file) catch flaw { fail error.new(422, "{flaw.reason}", code: "bad_scan") }
  if scan.race != number {
    fail error.new(422, "the scan is of race {scan.race}, not race {number}", code: "wrong_race")
  }

  if by_hand {
    return judging.leave_unread(entries) catch refusal { fail error_for(refusal) }
  }

  judging.resolve(scan, entries) catch refusal { fail error_for(refusal) }
}

fn error_for(refusal: Refusal) -> error.Error {
  match refusal {
    :repeated(lane) => error.new(422, "lane {lane} is assigned twice", code: "repeated_lane")
    :not_in_scan(lane) => error.new(422, "the scan has no lane {lane}", code: "missing_lane")
    :cut_off(lane) => error.new(422, "the scan cuts off a torso in lane {lane}", code: "cut_off")
    :bad_light(column) => error.new(
      422,
      "column {column} may be light, since it covers most of the lanes",
      code: "bad_light",
    )
    :unnamed(lane) => error.new(
      422,
      "lane {lane} isn't in the form, but has a torso that beat or tied a named lane's",
      code: "unnamed_lane",
    )
  }
}
