// Decodes a scan file. FORMAT.md describes its bytes.
must not panic

import crc
import cursor { Cursor }
import ./ranking { Lane }
import ./timing { ColumnsPerSecond, StartMicros, Timebase }

// That's over four minutes of a thousand rows, at a thousand columns a second.
pub const max_pixels = 1 << 28

// With fewer rows, an arm couldn't be told from a torso.
const min_lane_rows = 16

const signature = "FINS"
const repeat_bit = 0x8000

pub type RaceNumber = Int where 1 <= it <= 65_535

// The rows that show one lane.
pub data Band { lane: Lane, first_row: u16, rows: u16 }

pub type Scan {
  pub readonly race: RaceNumber,
  pub readonly timebase: Timebase,
  pub readonly bands: List<Band>,
  pub readonly columns: u32,
  pub readonly background: List<u8>,
  pixels: List<u8>,
}
  claim @pixels.size == @columns * @background.size
  claim every band in @bands { band.first_row + band.rows <= @background.size }

pub fn Scan.column(self, index: Int) -> [u8] {
  require 0 <= index < @columns
  claim result.size == @background.size

  @pixels[index * @background.size..(index + 1) * @background.size]
}

pub table Flaw | reason: Literal {
  not_a_scan   | "the file isn't a scan"
  version      | "the scan's version isn't 1"
  checksum     | "the scan's checksum doesn't match, so it's damaged or incomplete"
  truncated    | "the scan has less data than its header says"
  race         | "the scan's race number is 0"
  rate         | "the scan has fewer than 1,000 columns a second"
  start        | "the scan starts more than a day after the gun"
  empty        | "the scan has no columns or no lanes"
  too_large    | "the scan has more than 2^28 pixels"
  lanes        | "the scan's lanes must have their own numbers, and 16 or more rows each, in order"
  block        | "a block of the scan's pixels is empty or too long"
  extra_bytes  | "the scan has more data than its header says"
}

pub fn decode(file: [u8]) -> Scan fails Flaw {
  var reader = cursor.new(checked_contents(file))
  scan = read_scan(edit reader) catch cursor.Error(_) { fail Flaw.truncated }
  if not reader.is_at_end() { fail Flaw.extra_bytes }
  scan
}

// Returns what lies between the version and the checksum.
fn checked_contents(file: [u8]) -> [u8] {
  if not file.starts_with(signature) { fail Flaw.not_a_scan }
  (start, end) = (signature.size + 1, file.size - 4)
  if end < start { fail Flaw.truncated }
  if file[signature.size] != 1 { fail Flaw.version }
  if file.be32(end) != crc.crc32(0, file[..end]) { fail Flaw.checksum }
  file[start..end]
}

fn read_scan(edit reader: Cursor) -> Scan {
  race = RaceNumber.of(reader.be16()) else fail Flaw.race
  columns_per_second = ColumnsPerSecond.of(reader.be16()) else fail Flaw.rate
  start_micros = StartMicros.of(reader.be64()) else fail Flaw.start
  rows = reader.be16()
  columns = reader.be32()
  pixel_count = Int(rows) * columns
  if pixel_count > max_pixels { fail Flaw.too_large }

  bands = read_bands(edit reader, rows)
  if columns == 0 or bands.is_empty() { fail Flaw.empty }

  background = unpack(edit reader, rows)
  pixels = unpack(edit reader, pixel_count)
  timebase = Timebase { start_micros, columns_per_second }
  Scan { race, timebase, bands, columns, background, pixels }
}

fn read_bands(edit reader: Cursor, scan_rows: u16) -> List<Band> {
  claim if succeeds {
    every band in result { band.first_row + band.rows <= scan_rows }
  }

  var bands = List<Band>(), next_free_row = 0
  for _ in 0..reader.u8() {
    lane = Lane.of(reader.u8()) else fail Flaw.lanes
    first_row = reader.be16()
    rows = reader.be16()
    end = Int(first_row) + rows
    if rows < min_lane_rows or first_row < next_free_row or end > scan_rows { fail Flaw.lanes }
    if bands.any(band => band.lane == lane) { fail Flaw.lanes }
    bands.push(Band { lane, first_row, rows })
    next_free_row = end
  }

  bands
}

fn unpack(edit reader: Cursor, size: Int) -> List<u8> {
  require 0 <= size <= max_pixels
  claim if succeeds { result.size == size }

  var pixels = List<u8>()
  pixels.reserve(size)
  while pixels.size < size {
    head = Int(reader.be16())
    count = head % repeat_bit
    if count == 0 or count > size - pixels.size { fail Flaw.block }
    if head >= repeat_bit {
      pixels.grow_by(count, reader.u8())
    } else {
      pixels.extend(reader.bytes(count))
    }
  }

  pixels
}
