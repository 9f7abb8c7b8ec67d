import codec
import ./fake_camera { BlockSize }
import ./fake_finish

// This is written out by hand from FORMAT.md, without its checksum.
fn sample() -> List<u8> {
  hex = [
    "46494e53 01",                // FINS, version 1
    "0007 07d0",                  // race 7, at 2,000 columns a second
    "0000000000895440",           // from 9 s
    "0021 00000002",              // 33 rows and 2 columns
    "02",                         // two lanes:
    "04 0000 0010",               // lane 4 has rows 0 to 15
    "03 0011 0010",               // lane 3 has rows 17 to 32
    "8021 64",                    // a background of 100
    "8022 65 0002 0102 801e 66",  // 34 pixels of 101, then 1 and 2, then 30 of 102
  ]
  codec.from_hex(hex.join("").replace(" ", "")) else panic("the sample isn't hex")
}

fn sealed(contents: [u8]) -> List<u8> { concat([contents, crc.crc32(0, contents).be_bytes()]) }

// The sample with other bytes at one place, and a checksum that matches.
fn patched(at: Int, bytes: [u8]) -> List<u8> {
  var contents = sample()
  for offset, byte in bytes { contents[at + offset] = byte }
  sealed(contents)
}

test "every field of a scan is read" {
  scan = decode(sealed(sample()))
  expect scan.race == 7 and scan.columns == 2
  expect scan.timebase == Timebase { start_micros: 9_000_000, columns_per_second: 2_000 }
  expect scan.bands
    == [Band { lane: 4, first_row: 0, rows: 16 }, Band { lane: 3, first_row: 17, rows: 16 }]
  expect scan.background == List.filled(33, u8(100))
  expect scan.column(0) == List.filled(33, u8(101))
  expect scan.column(1) == concat([[101, 1, 2], List.filled(30, u8(102))])
}

test "a header that breaks the format is refused" {
  expect decode(patched(0, "J")) fails :not_a_scan
  expect decode(patched(4, [2])) fails :version
  expect decode(patched(5, [0, 0])) fails :race
  expect decode(patched(7, [0x03, 0xe7])) fails :rate
  expect decode(patched(7, [0x03, 0xe8])).timebase.columns_per_second == 1_000
  expect decode(patched(9, [each(1, 0xff)])) fails :start
  expect decode(patched(19, [0, 0, 0, 0])) fails :empty
  expect decode(patched(19, [0xff, 0xff, 0xff, 0xff])) fails :too_large
  expect decode(patched(23, [0])) fails :empty
}

test "lanes that are unnumbered, repeated, narrow, overlapping or off the picture are refused" {
  expect decode(patched(24, [0])) fails :lanes
  expect decode(patched(29, [4])) fails :lanes
  expect decode(patched(27, [0, 15])) fails :lanes
  expect decode(patched(30, [0, 15])) fails :lanes
  expect decode(patched(30, [0, 18])) fails :lanes
}

test "pixels have to fill the picture exactly" {
  expect decode(patched(34, [0x80, 0])) fails :block
  expect decode(patched(34, [0x80, 34])) fails :block
  expect decode(patched(44, [0x80, 31])) fails :block
  expect decode(patched(44, [0x80, 29])) fails :truncated
  expect decode(sealed(concat([sample(), [0]]))) fails :extra_bytes
}

test "a file that's cut short is refused, even with a new checksum" {
  file = sealed(sample())
  expect decode(file[..each(0..file.size)]) fails _
  expect decode(sealed(file[..each(0..file.size - 4)])) fails _
}

test "a file with any bit flipped is refused" {
  var file = sealed(sample())
  file[each(0..file.size)] ^= u8(1) << each(0..8)
  expect decode(file) fails _
}

test "a recording decodes exactly, wherever its blocks end" (seed: u64, max_block: BlockSize) {
  var recording = fake_finish.of_seed(seed).recording

  // Noise doesn't repeat, so this adds some pixels that do, across the ends of columns.
  rows = recording.background.size
  for at in rows / 2..rows * 3 { recording.picture[at] = u8(at / 50 % 256) }

  scan = decode(recording.file(max_block))
  expect scan.race == recording.race and scan.columns == recording.columns
  expect scan.timebase.start_micros == Int(recording.start_micros)
  expect scan.timebase.columns_per_second == recording.columns_per_second
  expect scan.bands.map(band => (u8(band.lane), band.first_row, band.rows))
    == recording.strips.map(strip => (strip.lane, strip.first_row, strip.rows))
  expect scan.background == recording.background
  for index, column in recording.picture.chunks(rows).list() { expect scan.column(index) == column }
}
