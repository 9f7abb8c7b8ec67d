// Finds the column where an athlete's torso reaches the line.
//
// From above, a torso is wider than a head, an arm or a leg, and it stays on the line for longer
// than a camera's flash does. So a torso is whatever covers a quarter of a lane for a hundredth of
// a second. In a lane of 1.22 m that's 30 cm across, and at a sprint about 12 cm from front to
// back. Light can do that too, and light.stet has the rule that tells it apart.
must not panic

import ./coverage { covered_before, is_covered }
import ./scans { Band, Scan }
import ./timing { Column }

// Whether a quarter of a lane is covered, in the stretch of its rows that ends at `end`. The
// stretch is a 32nd of a lane longer than that, so that a stripe on a vest doesn't hide a torso.
spec fn is_wide_before(pixels: [u8], background: [u8], end: Int) -> Bool {
  start = end - (pixels.size + 3) / 4 - pixels.size / 32
  covered = covered_before(pixels, background, end) - covered_before(pixels, background, start)
  covered * 4 >= pixels.size
}

spec fn has_wide_stretch(pixels: [u8], background: [u8]) -> Bool {
  any end in 1..=pixels.size { is_wide_before(pixels, background, end) }
}

// Takes one lane's part of a column, and the same part of the background.
fn is_torso_wide(pixels: [u8], background: [u8]) -> Bool {
  require pixels.size == background.size
  claim result == has_wide_stretch(pixels, background)

  needed = pixels.size.ceil_div(4)
  stretch = needed + pixels.size / 32
  var covered = 0
  for row in 0..pixels.size {
    invariant covered
      == covered_before(pixels, background, row) - covered_before(pixels, background, row - stretch)
    invariant every end in 1..=row { not is_wide_before(pixels, background, end) }

    if is_covered(pixels[row], background[row]) { covered += 1 }
    if row >= stretch and is_covered(pixels[row - stretch], background[row - stretch]) {
      covered -= 1
    }

    if covered >= needed { return true }
  }

  false
}

spec fn is_wide_at(scan: Scan, band: Band, column: Int) -> Bool {
  (top, bottom) = (Int(band.first_row), Int(band.first_row) + band.rows)
  0 <= column < scan.columns
    and bottom <= scan.background.size
    and has_wide_stretch(scan.column(column)[top..bottom], scan.background[top..bottom])
}

spec fn torso_columns(scan: Scan) -> Int { (scan.timebase.columns_per_second + 99) / 100 }

// Whether the lane shows a torso's width for a hundredth of a second, from this column on.
pub spec fn shows_torso(scan: Scan, band: Band, column: Int) -> Bool {
  every later in column..column + torso_columns(scan) { is_wide_at(scan, band, later) }
}

// Whether a torso could have reached the line at this column, which may be before the scan's first.
// Anything may have been on the line while the camera wasn't recording.
spec fn may_be_torso(scan: Scan, band: Band, column: Int) -> Bool {
  every later in column..column + torso_columns(scan) {
    later < 0 or later >= scan.columns or is_wide_at(scan, band, later)
  }
}

// Whether no torso that the scan has any part of could have reached the line before column `end`.
pub spec fn is_clear_before(scan: Scan, band: Band, end: Int) -> Bool {
  every column in 1 - torso_columns(scan)..end { not may_be_torso(scan, band, column) }
}

// Whether what may be a torso was already on the line when the scan started, or the scan ends too
// soon to tell if something is the first one. Either a time or "did not finish" could then be
// false.
pub spec fn is_cut_off(scan: Scan, band: Band) -> Bool {
  is_wide_at(scan, band, 0)
    or (is_wide_at(scan, band, scan.columns - 1)
      and every column in 0..scan.columns { not shows_torso(scan, band, column) })
}

pub type Sighting = crossed(Column) | nobody | cut_off

pub fn find(scan: Scan, band: Band) -> Sighting {
  require scan.bands.has(band)
  claim (result is :cut_off) == is_cut_off(scan, band)
  claim if result is :crossed(column) {
    shows_torso(scan, band, column) and is_clear_before(scan, band, column)
  }

  claim if result is :nobody { is_clear_before(scan, band, scan.columns) }

  (top, bottom) = (Int(band.first_row), Int(band.first_row) + band.rows)
  columns_needed = scan.timebase.columns_per_second.ceil_div(100)
  var start = 0
  for column in 0..Int(scan.columns) {
    invariant 0 <= start <= column < start + columns_needed
    invariant column == 0 or not is_wide_at(scan, band, 0)

    // The columns since `start` are all wide enough, and no torso began before them.
    invariant every wide in start..column { is_wide_at(scan, band, wide) }
    invariant column == 0 or is_clear_before(scan, band, start)  // not even before the scan

    if not is_torso_wide(scan.column(column)[top..bottom], scan.background[top..bottom]) {
      start = column + 1
    } else if column == 0 {
      return :cut_off  // However soon it leaves the line, it may be the end of a torso.
    } else if column + 1 - start == columns_needed {
      prove shows_torso(scan, band, start)
      return :crossed(start)
    }
  }

  if start < scan.columns { :cut_off } else { :nobody }
}
