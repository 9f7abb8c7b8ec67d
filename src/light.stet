// The rule on bad light. A flash or a change of light can look like a torso, but it covers nearly
// all of the line, where athletes leave much of it bare. So no time is taken from such a column.
must not panic

import ./coverage { count_covered, covered_before }
import ./ranking { Run }
import ./scans { Band, Scan }
import ./timing { Column }

spec fn covered_in(scan: Scan, band: Band, column: Int) -> Int {
  (top, bottom) = (Int(band.first_row), Int(band.first_row) + band.rows)
  if column < 0 or column >= scan.columns or bottom > scan.background.size { return 0 }
  covered_before(scan.column(column)[top..bottom], scan.background[top..bottom], band.rows)
}

// Whether three quarters or more of the rows of all the scan's lanes are covered in this column.
spec fn is_mostly_covered(scan: Scan, column: Int) -> Bool {
  covered = scan.bands.sum(band => covered_in(scan, band, column))
  4 * covered >= 3 * scan.bands.sum(band => Int(band.rows))
}

// Whether the athlete's time comes from a column that may only show a flash or a change of light.
pub spec fn is_timed_by_light(scan: Scan, run: Run) -> Bool {
  run.crossing() is some(crossing) and is_mostly_covered(scan, crossing.column)
}

// Whether this column would give one of the runs its time, and is mostly covered.
spec fn is_doubtful(scan: Scan, runs: [Run], column: Int) -> Bool {
  is_mostly_covered(scan, column) and any run in runs { run.crossing()?.column == column }
}

pub spec fn is_first_doubtful(scan: Scan, runs: [Run], column: Int) -> Bool {
  is_doubtful(scan, runs, column)
    and every earlier in 0..column { not is_doubtful(scan, runs, earlier) }
}

// Returns the earliest column that breaks the rule, if any does.
pub fn first_doubtful_column(scan: Scan, runs: [Run]) -> Column? {
  require runs.all(run => run.crossing() is not some(crossing) or crossing.column < scan.columns)
  claim match result {
    some(column) => is_first_doubtful(scan, runs, column)
    none => every run in runs { not is_timed_by_light(scan, run) }
  }

  columns = runs.filter_map(run => run.crossing()?.column)
  columns.filter(column => has_bad_light(scan, column)).min()
}

fn has_bad_light(scan: Scan, column: Int) -> Bool {
  require 0 <= column < scan.columns
  claim result == is_mostly_covered(scan, column)

  var covered = 0, rows = 0
  for at, band in scan.bands {
    invariant covered == scan.bands[..at].sum(done => covered_in(scan, done, column))

    (top, bottom) = (Int(band.first_row), Int(band.first_row) + band.rows)
    covered += count_covered(scan.column(column)[top..bottom], scan.background[top..bottom])
    rows += band.rows
  }

  4 * covered >= 3 * rows
}
