// Turns a scan and its lane assignments into a result.
must not panic

import ./light
import ./ranking { Crossing, Entry, Lane, Run, Standing }
import ./scans { Scan }
import ./timing { Column }
import ./torso
import ./unnamed_lanes

// Why a race can't be judged from this upload.
pub type Refusal =
  | repeated(Lane)
  | not_in_scan(Lane)
  | cut_off(Lane)
  | bad_light(Column)
  | unnamed(Lane)

// Whether this is what the scan shows in the athlete's lane, and no torso that it cuts off could
// change that.
pub spec fn is_true_to(scan: Scan, run: Run) -> Bool {
  any band in scan.bands {
    band.lane == run.entry.lane and match run.outcome {
      :finished(Crossing { column, time }) => time == scan.timebase.time_of(column)
        and torso.shows_torso(scan, band, column)
        and torso.is_clear_before(scan, band, column)
      :did_not_finish => torso.is_clear_before(scan, band, scan.columns)
      :disqualified | :did_not_start | :unread | :void => false
    }
  }
}

// Whether the scan has no rows for this lane, or cuts off what may be a torso in it.
spec fn is_unclear(scan: Scan, lane: Lane) -> Bool {
  scan.bands.all(band => band.lane != lane)
    or any band in scan.bands { band.lane == lane and torso.is_cut_off(scan, band) }
}

fn run_of(scan: Scan, entry: Entry) -> Run fails Refusal {
  claim if succeeds { result.entry == entry and is_true_to(scan, result) }
  claim if fails refusal {
    refusal is :not_in_scan(lane) | :cut_off(lane) and lane == entry.lane and is_unclear(scan, lane)
  }

  band = scan.bands.first_where(band => band.lane == entry.lane)
    else fail Refusal.not_in_scan(entry.lane)
  match torso.find(scan, band) {
    :crossed(column) => {
      Run { entry, outcome: :finished(Crossing { column, time: scan.timebase.time_of(column) }) }
    }
    :nobody => Run { entry, outcome: :did_not_finish }
    :cut_off => fail Refusal.cut_off(entry.lane)
  }
}

fn runs_of(scan: Scan, entries: [Entry]) -> List<Run> fails Refusal {
  claim if succeeds {
    result.map(run => run.entry) == entries and every run in result { is_true_to(scan, run) }
  }

  claim if fails refusal {
    refusal is :not_in_scan(lane) | :cut_off(lane)
      and entries.any(entry => entry.lane == lane)
      and is_unclear(scan, lane)
  }

  entries.map(entry => run_of(scan, entry))
}

spec fn is_fair_refusal(scan: Scan, entries: [Entry], refusal: Refusal) -> Bool {
  match refusal {
    :repeated(lane) => entries.count(entry => entry.lane == lane) > 1
    :not_in_scan(lane) | :cut_off(lane) =>
      entries.any(entry => entry.lane == lane) and is_unclear(scan, lane)
    :bad_light(column) =>
      runs_of(scan, entries) returns runs and light.is_first_doubtful(scan, runs, column)
    :unnamed(lane) =>
      runs_of(scan, entries) returns runs and unnamed_lanes.is_lowest_needed(scan, runs, lane)
  }
}

fn refuse_repeated_lanes(entries: [Entry]) fails Refusal {
  for entry in entries {
    if entries.count(other => other.lane == entry.lane) > 1 { fail Refusal.repeated(entry.lane) }
  }
}

// Returns the camera's reading of a race. The first rule that refuses it gives the reason.
pub fn resolve(scan: Scan, entries: [Entry]) -> List<Standing> fails Refusal {
  claim if succeeds {
    is_permutation(result.map(standing => standing.run.entry), entries)
  }

  claim if succeeds {
    every entry in entries { entries.count(other => other.lane == entry.lane) <= 1 }
  }

  claim if succeeds {
    every standing in result { is_true_to(scan, standing.run) }
  }

  claim if succeeds {
    every standing in result { not light.is_timed_by_light(scan, standing.run) }
  }

  claim if succeeds { unnamed_lanes.flatters_nobody(scan, result) }
  claim if succeeds { ranking.is_ranked(result) }
  claim if succeeds and entries.size > 0 { ranking.is_result(result) }
  claim if fails refusal { is_fair_refusal(scan, entries, refusal) }

  refuse_repeated_lanes(entries)
  runs = runs_of(scan, entries)
  if light.first_doubtful_column(scan, runs) is some(column) { fail Refusal.bad_light(column) }
  if unnamed_lanes.lowest_needed(scan, runs) is some(lane) { fail Refusal.unnamed(lane) }
  ranking.rank(runs)
}

// Returns the result of a race that the officials will read by hand.
pub fn leave_unread(entries: [Entry]) -> List<Standing> fails Refusal {
  claim if succeeds {
    is_permutation(result.map(standing => standing.run.entry), entries)
  }

  claim if succeeds {
    every standing in result { standing.run.outcome is :unread }
  }

  claim if succeeds and entries.size > 0 { ranking.is_result(result) }
  claim if fails refusal {
    refusal is :repeated(lane) and entries.count(entry => entry.lane == lane) > 1
  }

  refuse_repeated_lanes(entries)
  ranking.rank(entries.map(entry => Run { entry, outcome: :unread }))
}
