// Makes up awkward finishes whose results are known, for the tests. The lanes have any widths and
// numbers, with clutter between them, and the track's shade changes from row to row.
import random { Rng }
import ./fake_camera { Recording, Strip }

// Where a lane's torso was drawn, if it has one, and that column's time in thousandths.
pub data Drawn { lane: u8, column: Int?, time: Int? }

// `lanes` is in the order of their rows.
pub data Finish { recording: Recording, lanes: List<Drawn> }

pub fn of_seed(seed: u64) -> Finish {
  var rng = random.new(seed)
  var recording = empty_track(edit rng), lanes = List<Drawn>()
  for strip in copy recording.strips {
    column = draw_lane(edit recording, strip, edit rng)
    lanes.push(Drawn { lane: strip.lane, column, time: column.map(at => time_of(recording, at)) })
  }

  Finish { recording, lanes }
}

// A finisher's place is one more than the number who were faster.
pub fn Finish.place_of(self, drawn: Drawn) -> Int? {
  own = try drawn.time
  1 + @lanes.count(other => other.time is some(theirs) and theirs < own)
}

// How many columns each torso was drawn in.
pub fn Finish.torso_columns(self) -> Int { columns_per_hundredth(@recording.columns_per_second) }

// Counts up to the column, so as to share no formula with the service.
fn time_of(recording: Recording, column: Int) -> Int {
  (start, rate) = (Int(recording.start_micros), Int(recording.columns_per_second))
  var time = start / 1_000
  while (time * 1_000 - start) * rate < column * 1_000_000 { time += 1 }
  time
}

fn columns_per_hundredth(columns_per_second: Int) -> Int { columns_per_second.ceil_div(100) }

fn empty_track(edit rng: Rng) -> Recording {
  var numbers = List.filled_by(255, index => u8(index + 1))
  rng.shuffle(edit numbers)
  var strips = List<Strip>(), rows = rng.below(20)
  for lane in numbers[..1 + rng.below(6)] {
    width = 16 + rng.below(60)
    strips.push(Strip { lane, first_row: u16(rows), rows: u16(width) })
    rows += width + rng.below(2) * rng.below(30)
  }

  background = List.filled_by(rows, _ => u8(rng.below(256)))
  rate = 1_000 + rng.below(2_000)
  columns = 6 * columns_per_hundredth(rate)
  var picture = List<u8>()
  for _ in 0..columns {
    for row, shade in background {
      is_in_lane = strips.any(strip => strip.first_row <= row < strip.first_row + strip.rows)
      picture.push(if is_in_lane { with_noise(shade, edit rng) } else { covering(shade, edit rng) })
    }
  }

  Recording {
    race: u16(1 + rng.below(65_535)),
    columns_per_second: u16(rate),
    start_micros: u64(rng.below(10.pow(7 + rng.below(4)))),
    columns: u32(columns),
    strips,
    background,
    picture,
  }
}

// Draws a flash that's just too short to be a torso and an arm that's just too narrow. Then it
// usually draws the smallest torso, and returns its column. Those are close, so ties are common.
fn draw_lane(edit recording: Recording, strip: Strip, edit rng: Rng) -> Int? {
  (top, rows) = (Int(strip.first_row), Int(strip.rows))
  (length, width) = (columns_per_hundredth(recording.columns_per_second), rows.ceil_div(4))
  row = top + (rng.choice([0, rng.below(rows - width), rows - width]) else panic("no rows"))
  cover(edit recording, (1, length - 1), (top, rows), edit rng)
  cover(edit recording, (length + 1, 3 * length), (row, width - 1), edit rng)
  if rng.below(4) == 0 { return none }

  column = 3 * length + rng.below(length)
  cover(edit recording, (column, length), (row, width), edit rng)
  column
}

// `columns` and `rows` are each a start and a count.
fn cover(edit recording: Recording, columns: (Int, Int), rows: (Int, Int), edit rng: Rng) {
  for column in columns.0..columns.0 + columns.1 {
    for row in rows.0..rows.0 + rows.1 {
      shade = covering(recording.background[row], edit rng)
      recording.picture[column * recording.background.size + row] = shade
    }
  }
}

// Returns a shade that's within 31 of the track's.
fn with_noise(track: u8, edit rng: Rng) -> u8 { u8((track + rng.below(63) - 31).clamp(0, 255)) }

// Returns a shade that's 32 or more from the track's.
fn covering(track: u8, edit rng: Rng) -> u8 {
  contrast = 32 + rng.below(96)
  u8(if track < 128 { track + contrast } else { track - contrast })
}

fn lane_rows(recording: Recording) -> List<Int> {
  recording.strips.flat_map(strip => List.filled_by(strip.rows, at => strip.first_row + at))
}

fn is_covered(recording: Recording, column: Int, row: Int) -> Bool {
  (
    Int(recording.picture[column * recording.background.size + row]) - recording.background[row]
  ).abs() > 31
}

// Whether at most a quarter of this column's lane rows show the track.
pub fn hides_track(recording: Recording, column: Int) -> Bool {
  rows = lane_rows(recording)
  rows.count(row => not is_covered(recording, column, row)) <= rows.size / 4
}

// Adds up to three spells of light to a finish, in the middle of its scan. Each of their columns
// has just enough rows covered to hide the track, or one row too few.
pub fn with_light(finish: Finish, seed: u64) -> Recording {
  var rng = random.new(seed), recording = copy finish.recording, rows = lane_rows(finish.recording)
  length = finish.torso_columns()
  for _ in 0..=rng.below(3) {
    start = 2 * length + rng.below(2 * length)
    for column in start..=start + rng.below(length) {
      rng.shuffle(edit rows)
      uncovered = rows.filter(row => not is_covered(recording, column, row))
      spared = rows.size / 4 + rng.below(2)
      for at in spared..uncovered.size {
        cover(edit recording, (column, 1), (uncovered[at], 1), edit rng)
      }
    }
  }

  recording
}
