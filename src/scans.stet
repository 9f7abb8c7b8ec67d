// Decodes a scan file. FORMAT.md describes its bytes.
must not panic

import crc
import cursor { Cursor }
import ./ranking { Lane }
import ./scan_format
import ./timing { ColumnsPerSecond, StartMicros, Timebase }

// That's over four minutes of a thousand rows, at a thousand columns a second.
pub const max_pixels = 1 << 28

// With fewer rows, an arm couldn't be told from a torso.
const min_lane_rows = 16

const signature = "FINS"
pub const race_number_at = 5  // after the signature and the version
const repeat_bit = 0x8000

pub type RaceNumber = Int where 1 <= it <= 65_535

// The rows that show one lane.
pub data Band { lane: Lane, first_row: u16, rows: u16 }

pub type Scan {
  pub readonly race: RaceNumber,
  pub readonly timebase: Timebase,
  pub readonly bands: List<Band>,
  pub readonly columns: u32,
  pub readonly background: List<u8>,
  pixels: List<u8>,
}
  claim @columns > 0
  claim @bands.size <= 255
  claim @pixels.size == @columns * @background.size
  claim every band in @bands { band.first_row + band.rows <= @background.size }

pub fn Scan.column(self, index: Int) -> [u8] {
  require 0 <= index < @columns
  claim result.size == @background.size
  claim every row in 0..result.size { result[row] == @pixels[index * @background.size + row] }

  @pixels[index * @background.size..(index + 1) * @background.size]
}

pub table Flaw | reason: Literal {
  not_a_scan   | "the file isn't a scan"
  version      | "the scan's version isn't 1"
  checksum     | "the scan's checksum doesn't match, so it's damaged or incomplete"
  truncated    | "the scan has less data than its header says"
  race         | "the scan's race number is 0"
  rate         | "the scan has fewer than 1,000 columns a second"
  start        | "the scan starts more than a day after the gun"
  empty        | "the scan has no columns or no lanes"
  too_large    | "the scan has more than 2^28 pixels"
  lanes        | "the scan's lanes must have their own numbers, and 16 or more rows each, in order"
  block        | "a block of the scan's pixels is empty or too long"
  extra_bytes  | "the scan has more data than its header says"
}

// Whether these are the first lanes in a file's table of them.
spec fn are_listed(bands: [Band], lanes: [u8]) -> Bool {
  every index, band in bands {
    band.lane == scan_format.lane_number(lanes, index)
      and band.first_row == scan_format.first_row(lanes, index)
      and band.rows == scan_format.lane_rows(lanes, index)
  }
}

// Whether every field and pixel of the scan is what a file's body says.
spec fn Scan.is_from(self, body: [u8]) -> Bool {
  @race == scan_format.race(body)
    and @timebase.columns_per_second == scan_format.columns_per_second(body)
    and @timebase.start_micros == scan_format.start_micros(body)
    and @columns == scan_format.columns(body)
    and @bands.size == scan_format.lane_count(scan_format.lane_table(body))
    and are_listed(@bands, scan_format.lane_table(body))
    and (scan_format.background(body) is some(empty) and @background == empty.pixels)
    and (scan_format.picture(body) is some(picture) and @pixels == picture.pixels)
}

pub fn decode(file: [u8]) -> Scan fails Flaw {
  claim succeeds == scan_format.is_valid(file)
  claim if succeeds { result.is_from(scan_format.body_of(file)) }

  var reader = cursor.new(checked_contents(file))
  scan = read_scan(edit reader) catch cursor.Error(_) { fail Flaw.truncated }
  if not reader.is_at_end() { fail Flaw.extra_bytes }
  scan
}

// Returns what lies between the version and the checksum.
fn checked_contents(file: [u8]) -> [u8] {
  claim succeeds == scan_format.is_sealed(file)
  claim if succeeds { result == scan_format.body_of(file) }

  if not file.starts_with(signature) { fail Flaw.not_a_scan }
  (start, end) = (signature.size + 1, file.size - 4)
  if end < start { fail Flaw.truncated }
  if file[signature.size] != 1 { fail Flaw.version }
  if file.be32(end) != crc.crc32(0, file[..end]) { fail Flaw.checksum }
  file[start..end]
}

fn read_scan(edit reader: Cursor) -> Scan {
  claim (succeeds and reader.is_at_end()) == scan_format.is_valid_body(old reader.rest)
  claim if succeeds { result.is_from(old reader.rest) }

  race = RaceNumber.of(reader.be16()) else fail Flaw.race
  columns_per_second = ColumnsPerSecond.of(reader.be16()) else fail Flaw.rate
  start_micros = StartMicros.of(reader.be64()) else fail Flaw.start
  rows = reader.be16()
  columns = reader.be32()
  pixel_count = Int(rows) * columns
  if pixel_count > max_pixels { fail Flaw.too_large }

  bands = read_bands(edit reader, rows)
  if columns == 0 or bands.is_empty() { fail Flaw.empty }

  background = unpack(edit reader, rows)
  pixels = unpack(edit reader, pixel_count)
  timebase = Timebase { start_micros, columns_per_second }
  Scan { race, timebase, bands, columns, background, pixels }
}

fn read_bands(edit reader: Cursor, scan_rows: u16) -> List<Band> {
  claim if succeeds {
    every band in result { band.first_row + band.rows <= scan_rows }
  }

  spec lanes = old reader.rest
  claim succeeds == scan_format.is_valid_table(lanes, scan_rows)
  claim if succeeds {
    result.size == scan_format.lane_count(lanes)
      and are_listed(result, lanes)
      and reader.rest == scan_format.after_lanes(lanes)
  }

  var bands = List<Band>(), next_free_row = 0
  for index in 0..Int(reader.u8()) {
    invariant 1 + 5 * index <= lanes.size and reader.rest == lanes[1 + 5 * index..]
    invariant bands.size == index and are_listed(bands, lanes)
    invariant every done in 0..index { scan_format.is_valid_lane(lanes, done, scan_rows) }
    invariant next_free_row
      == if bands.last() is some(last) { last.first_row + last.rows } else { 0 }

    prove if scan_format.is_valid_table(lanes, scan_rows) {
      scan_format.is_valid_lane(lanes, index, scan_rows)
    }

    lane = Lane.of(reader.u8()) else fail Flaw.lanes
    first_row = reader.be16()
    rows = reader.be16()
    end = Int(first_row) + rows
    if rows < min_lane_rows or first_row < next_free_row or end > scan_rows { fail Flaw.lanes }
    if bands.any(band => band.lane == lane) { fail Flaw.lanes }
    bands.push(Band { lane, first_row, rows })
    next_free_row = end
  }

  bands
}

fn unpack(edit reader: Cursor, size: Int) -> List<u8> {
  require 0 <= size <= max_pixels
  claim if succeeds { result.size == size }
  claim match scan_format.unpacked(old reader.rest, size, []) {
    some(found) => succeeds and result == found.pixels and reader.rest == found.rest
    none => fails
  }

  var pixels = List<u8>()
  pixels.reserve(size)
  while pixels.size < size {
    invariant scan_format.unpacked(reader.rest, size, pixels)
      == scan_format.unpacked(old reader.rest, size, [])

    head = Int(reader.be16())
    count = head % repeat_bit
    if count == 0 or count > size - pixels.size { fail Flaw.block }
    if head >= repeat_bit {
      pixels.grow_by(count, reader.u8())
    } else {
      pixels.extend(reader.bytes(count))
    }
  }

  pixels
}
