// Converts a scan's column to a time, and writes times as a results sheet does.
must not panic

// A camera that's slower than this couldn't tell one thousandth from the next.
pub type ColumnsPerSecond = Int where 1_000 <= it <= 65_535

// How long after the gun a scan starts. A day is longer than any track race.
pub type StartMicros = Int where 0 <= it <= 86_400_000_000

pub type Column = Int where 0 <= it < 1 << 32

// A time since the gun. The bound is far above the last column of the latest, slowest scan.
pub type Thousandths = Int where 0 <= it < 1 << 40

// Says when each column of a scan was recorded.
pub data Timebase { start_micros: StartMicros, columns_per_second: ColumnsPerSecond }

// Whether `column` had been recorded by `micros` after the gun. This is exact, with no division.
spec fn is_recorded_by(timebase: Timebase, column: Int, micros: Int) -> Bool {
  column * 1_000_000 <= (micros - timebase.start_micros) * timebase.columns_per_second
}

// Returns the raw time of a column, which is the first whole thousandth that isn't before it.
pub fn Timebase.time_of(self, column: Column) -> Thousandths {
  claim is_recorded_by(self, column, result * 1_000)
  claim not is_recorded_by(self, column, (result - 1) * 1_000)

  // A tick divides both a microsecond and a column, so nothing is rounded until the end.
  ticks = @start_micros * @columns_per_second + column * 1_000_000
  ticks.ceil_div(@columns_per_second * 1_000)
}

pub fn official_hundredths(raw: Thousandths) -> Size {
  claim raw <= result * 10 < raw + 10

  raw.ceil_div(10)
}

pub proof fn nobody_is_timed_faster_than_they_ran(timebase: Timebase, column: Column) {
  claim is_recorded_by(timebase, column, official_hundredths(timebase.time_of(column)) * 10_000)
}

pub proof fn a_later_column_is_never_earlier(timebase: Timebase, earlier: Column, later: Column) {
  require earlier <= later
  claim timebase.time_of(earlier) <= timebase.time_of(later)
  claim official_hundredths(timebase.time_of(earlier))
    <= official_hundredths(timebase.time_of(later))
}

// The seconds that a reader takes "9", "1:40" or "1:00:05" to mean.
spec fn seconds_read(text: [u8]) -> Int? {
  decreases text.size

  colon = text.size - 3
  if colon < 0 or text[colon] != ':' { return parsed_int(text) }
  (try seconds_read(text[..colon])) * 60 + (try parsed_int(text[colon + 1..]))
}

// Whether the text is this many seconds, a point, and this fraction in `digits` digits.
spec fn reads_as(text: [u8], seconds: Int, fraction: Int, digits: Int) -> Bool {
  point = text.size - digits - 1
  0 <= point < text.size
    and text[point] == '.'
    and seconds_read(text[..point]) == seconds
    and parsed_int(text[point + 1..]) == fraction
}

// Whether the text is this raw time, rounded up to the hundredth.
pub spec fn reads_as_official(text: Str, raw: Int) -> Bool {
  hundredths = (raw + 9) / 10
  reads_as(text.bytes, hundredths / 100, hundredths % 100, digits: 2)
}

pub spec fn reads_as_raw(text: Str, raw: Int) -> Bool {
  reads_as(text.bytes, raw / 1_000, raw % 1_000, digits: 3)
}

// Writes the official time, such as "9.58" or "1:40.91".
pub fn official_text(raw: Thousandths) -> Text {
  claim reads_as_official(result, raw)

  hundredths = official_hundredths(raw)
  "{seconds_text(hundredths / 100)}.{(hundredths % 100).zero_pad(2)}"
}

// Writes the raw time, such as "9.572".
pub fn raw_text(raw: Thousandths) -> Text {
  claim reads_as_raw(result, raw)

  "{seconds_text(raw / 1_000)}.{(raw % 1_000).zero_pad(3)}"
}

fn seconds_text(total: Size) -> Text {
  claim seconds_read(result.bytes) == total

  (hours, minutes, seconds) = (total / 3_600, total / 60 % 60, total % 60)
  if hours > 0 { return "{hours}:{minutes.zero_pad(2)}:{seconds.zero_pad(2)}" }
  if minutes > 0 { return "{minutes}:{seconds.zero_pad(2)}" }
  "{seconds}"
}
