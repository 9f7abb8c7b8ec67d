// Turns a scan and its lane assignments into a result.
must not panic

import ./light
import ./ranking { Crossing, Entry, Lane, Run, Standing }
import ./scans { Band, Scan }
import ./timing { Column }
import ./torso

// Why a race can't be judged from this upload.
pub type Refusal =
  | repeated(Lane)
  | not_in_scan(Lane)
  | cut_off(Lane)
  | bad_light(Column)
  | unnamed(Lane)

// Whether this is what the scan shows in the athlete's lane, and no torso that it cuts off could
// change that.
pub spec fn is_true_to(scan: Scan, run: Run) -> Bool {
  any band in scan.bands {
    band.lane == run.entry.lane and match run.outcome {
      :finished(Crossing { column, time }) => time == scan.timebase.time_of(column)
        and torso.shows_torso(scan, band, column)
        and torso.is_clear_before(scan, band, column)
      :did_not_finish => torso.is_clear_before(scan, band, scan.columns)
      :disqualified | :did_not_start | :unread | :void => false
    }
  }
}

// Whether a torso in these rows beat or tied the athlete, and the scan doesn't cut off their first.
spec fn has_rival(scan: Scan, band: Band, run: Run) -> Bool {
  run.crossing() is some(crossing)
    and not torso.is_cut_off(scan, band)
    and any column in 0..Int(scan.columns) {
      torso.shows_torso(scan, band, column) and scan.timebase.time_of(column) <= crossing.time
    }
}

// Whether everyone who beat or tied a finisher is in the result too.
pub spec fn has_every_rival(scan: Scan, standings: [Standing]) -> Bool {
  every band in scan.bands {
    if (any standing in standings { has_rival(scan, band, standing.run) }) {
      any standing in standings { standing.run.entry.lane == band.lane }
    }
  }
}

// Whether the scan has no rows for this lane, or cuts off what may be a torso in it.
spec fn is_unclear(scan: Scan, lane: Lane) -> Bool {
  scan.bands.all(band => band.lane != lane)
    or any band in scan.bands { band.lane == lane and torso.is_cut_off(scan, band) }
}

fn run_of(scan: Scan, entry: Entry) -> Run fails Refusal {
  claim if succeeds { result.entry == entry and is_true_to(scan, result) }
  claim if fails refusal {
    refusal is :not_in_scan(lane) | :cut_off(lane) and lane == entry.lane and is_unclear(scan, lane)
  }

  band = scan.bands.first_where(band => band.lane == entry.lane)
    else fail Refusal.not_in_scan(entry.lane)
  match torso.find(scan, band) {
    :crossed(column) => {
      Run { entry, outcome: :finished(Crossing { column, time: scan.timebase.time_of(column) }) }
    }
    :nobody => Run { entry, outcome: :did_not_finish }
    :cut_off => fail Refusal.cut_off(entry.lane)
  }
}

fn runs_of(scan: Scan, entries: [Entry]) -> List<Run> fails Refusal {
  claim if succeeds {
    result.map(run => run.entry) == entries
      and (every run in result { is_true_to(scan, run) })
      and every at, run in result { run_of(scan, entries[at]) returns same and same == run }
  }

  claim if fails refusal {
    refusal is :not_in_scan(lane) | :cut_off(lane)
      and entries.any(entry => entry.lane == lane)
      and is_unclear(scan, lane)
  }

  entries.map(entry => run_of(scan, entry))
}

// Whether this lane isn't named, and a torso in it beat or tied a named lane's.
spec fn is_left_out(scan: Scan, entries: [Entry], lane: Int) -> Bool {
  (every entry in entries { entry.lane != lane }) and any band in scan.bands {
    band.lane == lane and any entry in entries {
      run_of(scan, entry) returns run and has_rival(scan, band, run)
    }
  }
}

spec fn is_fair_refusal(scan: Scan, entries: [Entry], refusal: Refusal) -> Bool {
  match refusal {
    :repeated(lane) => entries.count(entry => entry.lane == lane) > 1
    :not_in_scan(lane) | :cut_off(lane) =>
      entries.any(entry => entry.lane == lane) and is_unclear(scan, lane)
    :bad_light(column) =>
      runs_of(scan, entries) returns runs and light.is_first_doubtful(scan, runs, column)
    :unnamed(lane) => is_left_out(scan, entries, lane)
      and every lower in 1..lane { not is_left_out(scan, entries, lower) }
  }
}

fn refuse_repeated_lanes(entries: [Entry]) fails Refusal {
  for entry in entries {
    if entries.count(other => other.lane == entry.lane) > 1 { fail Refusal.repeated(entry.lane) }
  }
}

// Whether these rows aren't a named lane's, and leaving them out would flatter a finisher.
fn is_unnamed_rival(scan: Scan, band: Band, runs: [Run]) -> Bool {
  require scan.bands.has(band)
  claim result
    == ((every run in runs { run.entry.lane != band.lane })
      and any run in runs { has_rival(scan, band, run) })

  if runs.any(run => run.entry.lane == band.lane) { return false }
  :crossed(column) = torso.find(scan, band) else return false
  time = scan.timebase.time_of(column)
  runs.any(run => run.crossing() is some(crossing) and time <= crossing.time)
}

proof fn rivals_are_left_out(scan: Scan, entries: [Entry], runs: [Run]) {
  require runs.size == entries.size
  require every at, run in runs { run_of(scan, entries[at]) returns same and same == run }
  claim every lane: Int {
    is_left_out(scan, entries, lane)
      == any band in scan.bands { band.lane == lane and is_unnamed_rival(scan, band, runs) }
  }
}

pub fn resolve(scan: Scan, entries: [Entry]) -> List<Standing> fails Refusal {
  claim if succeeds {
    is_permutation(result.map(standing => standing.run.entry), entries)
  }

  claim if succeeds {
    every entry in entries { entries.count(other => other.lane == entry.lane) <= 1 }
  }

  claim if succeeds {
    every standing in result { is_true_to(scan, standing.run) }
  }

  claim if succeeds {
    every standing in result { not light.is_timed_by_light(scan, standing.run) }
  }

  claim if succeeds { has_every_rival(scan, result) }
  claim if succeeds { ranking.is_ranked(result) }
  claim if succeeds and entries.size > 0 { ranking.is_result(result) }
  claim if fails refusal { is_fair_refusal(scan, entries, refusal) }

  refuse_repeated_lanes(entries)
  runs = runs_of(scan, entries)
  if light.first_doubtful_column(scan, runs) is some(column) { fail Refusal.bad_light(column) }

  proof rivals_are_left_out(scan, entries, runs)
  rivals = scan.bands.filter(band => is_unnamed_rival(scan, band, runs))
  if rivals.map(band => band.lane).min() is some(lowest) { fail Refusal.unnamed(lowest) }

  standings = ranking.rank(runs)
  proof permutation_map(standings.map(standing => standing.run), runs, run => run.entry)
  prove standings.map(standing => standing.run).map(run => run.entry)
    == standings.map(standing => standing.run.entry)
  standings
}

// Returns the result of a race that the officials will read by hand.
pub fn leave_unread(entries: [Entry]) -> List<Standing> fails Refusal {
  claim if succeeds {
    is_permutation(result.map(standing => standing.run.entry), entries)
  }

  claim if succeeds {
    every standing in result { standing.run.outcome is :unread }
  }

  claim if succeeds and entries.size > 0 { ranking.is_result(result) }
  claim if fails refusal {
    refusal is :repeated(lane) and entries.count(entry => entry.lane == lane) > 1
  }

  refuse_repeated_lanes(entries)
  ranking.rank(entries.map(entry => Run { entry, outcome: :unread }))
}
