// FORMAT.md, written for the prover. None of this runs, and it shares no code or limits with the
// decoder, so that one slip can't change both.
import crc

pub spec fn is_valid(file: [u8]) -> Bool { is_sealed(file) and is_valid_body(body_of(file)) }

// Whether the file has the right signature, version and checksum.
pub spec fn is_sealed(file: [u8]) -> Bool {
  file.size >= 9
    and file[..4] == "FINS".bytes
    and file[4] == 1
    and number(file, file.size - 4, 4) == crc.crc32_of(0, file[..file.size - 4])
}

// What lies between the version and the checksum.
pub spec fn body_of(file: [u8]) -> [u8] {
  if file.size < 9 { [] } else { file[5..file.size - 4] }
}

pub spec fn is_valid_body(body: [u8]) -> Bool {
  race(body) >= 1
    and columns_per_second(body) >= 1_000
    and start_micros(body) <= 24 * 60 * 60 * 1_000_000
    and columns(body) >= 1
    and rows(body) * columns(body) <= 1 << 28
    and lane_count(lane_table(body)) >= 1
    and is_valid_table(lane_table(body), rows(body))
    and picture(body) is some(found)
    and found.rest.size == 0
}

// ## The header

spec fn number(bytes: [u8], at: Int, size: Int) -> Int {
  if 0 <= at <= at + size <= bytes.size { big_endian(bytes[at..at + size]) } else { 0 }
}

spec fn bytes_from(bytes: [u8], at: Int) -> [u8] {
  if 0 <= at <= bytes.size { bytes[at..] } else { [] }
}

pub spec fn race(body: [u8]) -> Int { number(body, 0, 2) }
pub spec fn columns_per_second(body: [u8]) -> Int { number(body, 2, 2) }
pub spec fn start_micros(body: [u8]) -> Int { number(body, 4, 8) }
pub spec fn rows(body: [u8]) -> Int { number(body, 12, 2) }
pub spec fn columns(body: [u8]) -> Int { number(body, 14, 4) }

// ## The lanes

// The body from its count of lanes on.
pub spec fn lane_table(body: [u8]) -> [u8] { bytes_from(body, 18) }

pub spec fn lane_count(lanes: [u8]) -> Int { number(lanes, 0, 1) }
pub spec fn lane_number(lanes: [u8], index: Int) -> Int { number(lanes, 1 + 5 * index, 1) }
pub spec fn first_row(lanes: [u8], index: Int) -> Int { number(lanes, 2 + 5 * index, 2) }
pub spec fn lane_rows(lanes: [u8], index: Int) -> Int { number(lanes, 4 + 5 * index, 2) }
pub spec fn after_lanes(lanes: [u8]) -> [u8] { bytes_from(lanes, 1 + 5 * lane_count(lanes)) }

pub spec fn is_valid_lane(lanes: [u8], index: Int, scan_rows: Int) -> Bool {
  lane_number(lanes, index) >= 1
    and lane_rows(lanes, index) >= 16
    and first_row(lanes, index) + lane_rows(lanes, index) <= scan_rows
    and every earlier in 0..index {
      lane_number(lanes, earlier) != lane_number(lanes, index)
        and first_row(lanes, earlier) + lane_rows(lanes, earlier) <= first_row(lanes, index)
    }
}

pub spec fn is_valid_table(lanes: [u8], scan_rows: Int) -> Bool {
  lanes.size >= 1 + 5 * lane_count(lanes)
    and every index in 0..lane_count(lanes) { is_valid_lane(lanes, index, scan_rows) }
}

// ## The pixels

// Some pixels, and the bytes that follow their blocks.
pub spec data Unpacked { pixels: List<u8>, rest: List<u8> }

pub spec fn first_block(bytes: [u8]) -> Unpacked? {
  claim if result is some(block) { block.pixels.size >= 1 }

  if bytes.size < 3 { return none }
  count = (Int(bytes[0]) % 128) * 256 + bytes[1]
  if count == 0 { return none }
  if bytes[0] >= 128 {
    return Unpacked { pixels: repeated_byte(bytes[2], count), rest: bytes[3..] }
  }

  if bytes.size < 2 + count { return none }
  Unpacked { pixels: bytes[2..2 + count], rest: bytes[2 + count..] }
}

// Adds blocks to the pixels that are `done` until there are `size`, which has to end a block.
pub spec fn unpacked(bytes: [u8], size: Int, done: [u8]) -> Unpacked? {
  decreases size - done.size

  if done.size > size { return none }
  if done.size == size { return Unpacked { pixels: done, rest: bytes } }
  block = try first_block(bytes)
  unpacked(block.rest, size, done + block.pixels)
}

pub spec fn background(body: [u8]) -> Unpacked? {
  unpacked(after_lanes(lane_table(body)), rows(body), [])
}

pub spec fn picture(body: [u8]) -> Unpacked? {
  unpacked((try background(body)).rest, rows(body) * columns(body), [])
}
