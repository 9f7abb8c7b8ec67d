// The rule on lanes that a form leaves out. An unnamed lane may be ignored, unless a torso in it
// beat or tied a named lane's, since that athlete would then get too good a place.
must not panic

import ./ranking { Lane, Run, Standing }
import ./scans { Band, Scan }
import ./torso

// Whether a torso in these rows beat or tied the athlete, and the scan doesn't cut off their first.
spec fn beats_or_ties(scan: Scan, band: Band, run: Run) -> Bool {
  run.crossing() is some(crossing)
    and not torso.is_cut_off(scan, band)
    and any column in 0..Int(scan.columns) {
      torso.shows_torso(scan, band, column) and scan.timebase.time_of(column) <= crossing.time
    }
}

// What the rule is for: everyone who beat or tied a finisher is in the result too.
pub spec fn flatters_nobody(scan: Scan, standings: [Standing]) -> Bool {
  every band in scan.bands {
    if (any standing in standings { beats_or_ties(scan, band, standing.run) }) {
      any standing in standings { standing.run.entry.lane == band.lane }
    }
  }
}

// Whether these rows aren't a named lane's, and a torso in them beat or tied a named lane's.
spec fn breaks_rule(scan: Scan, band: Band, runs: [Run]) -> Bool {
  (every run in runs { run.entry.lane != band.lane })
    and any run in runs { beats_or_ties(scan, band, run) }
}

pub spec fn is_lowest_needed(scan: Scan, runs: [Run], lane: Int) -> Bool {
  (any band in scan.bands { band.lane == lane and breaks_rule(scan, band, runs) })
    and every band in scan.bands { band.lane >= lane or not breaks_rule(scan, band, runs) }
}

// Returns the lowest lane that the form should have named, if there is one.
pub fn lowest_needed(scan: Scan, runs: [Run]) -> Lane? {
  claim match result {
    some(lane) => is_lowest_needed(scan, runs, lane)
    none => every band in scan.bands { not breaks_rule(scan, band, runs) }
  }

  scan.bands.filter(band => is_needed(scan, band, runs)).map(band => band.lane).min()
}

fn is_needed(scan: Scan, band: Band, runs: [Run]) -> Bool {
  require scan.bands.has(band)
  claim result == breaks_rule(scan, band, runs)

  if runs.any(run => run.entry.lane == band.lane) { return false }
  :crossed(column) = torso.find(scan, band) else return false
  time = scan.timebase.time_of(column)
  runs.any(run => run.crossing() is some(crossing) and time <= crossing.time)
}
