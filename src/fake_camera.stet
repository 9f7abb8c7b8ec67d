// Draws made-up finishes and writes them as scan files, for the tests. It follows FORMAT.md, and
// shares no code with the decoder.
import crc

pub const track_shade: u8 = 150

// A rectangle of one shade. Its rows count from the top of its lane.
pub data Patch { lane: Int, column: Int, columns: Int, row: Int, rows: Int, shade: u8 = 40 }

pub data Shot {
  race: u16 = 1,
  columns_per_second: u16 = 2_000,
  start_micros: u64 = 9_500_000,
  lanes: u8 = 4,
  lane_rows: u16 = 64,
  columns: u32 = 1_200,
  track: u8 = track_shade,
  patches: List<Patch> = [],
}

// An athlete in a lane of 64 rows, whose arm and head reach the line before their torso does.
pub fn runner(lane: Int, torso_column: Int) -> List<Patch> {
  [
    Patch { lane, column: torso_column - 70, columns: 80, row: 19, rows: 5, shade: 90 },
    Patch { lane, column: torso_column - 30, columns: 30, row: 28, rows: 8, shade: 70 },
    Patch { lane, column: torso_column, columns: 50, row: 21, rows: 22 },
    Patch { lane, column: torso_column + 50, columns: 90, row: 33, rows: 8, shade: 220 },
  ]
}

pub fn Shot.rows(self) -> Int { Int(@lanes) * @lane_rows }

// Returns the pixels of every column. A patch may lie partly before or after the scan.
pub fn Shot.picture(self) -> List<u8> {
  var pixels = List.filled(@rows() * @columns, @track)
  for patch in @patches {
    for column in max(patch.column, 0)..min(patch.column + patch.columns, @columns) {
      top = column * @rows() + (patch.lane - 1) * @lane_rows + patch.row
      for at in top..top + patch.rows { pixels[at] = patch.shade }
    }
  }

  pixels
}

pub fn Shot.file(self) -> List<u8> { @file_with(@picture()) }

// Returns a file with this shot's header and the given pixels.
pub fn Shot.file_with(self, take picture: List<u8>) -> List<u8> {
  var strips = List<Strip>()
  for index in 0..@lanes {
    strips.push(Strip { lane: index + 1, first_row: index * @lane_rows, rows: @lane_rows })
  }

  Recording {
    race: @race,
    columns_per_second: @columns_per_second,
    start_micros: @start_micros,
    columns: @columns,
    strips,
    background: List.filled(@rows(), @track),
    picture,
  }.file()
}

// The rows that show one lane.
pub data Strip { lane: u8, first_row: u16, rows: u16 }

// All that a file holds, with the lanes laid out in any way and on any background.
pub data Recording {
  race: u16,
  columns_per_second: u16,
  start_micros: u64,
  columns: u32,
  strips: List<Strip>,
  background: List<u8>,
  picture: List<u8>,
}

// Returns what the camera would have recorded from column `start` up to `end`, with the same
// header.
pub fn Recording.cropped(self, start: Int, end: Int) -> Recording {
  rows = @background.size
  Recording { ..self, columns: u32(end - start), picture: @picture[start * rows..end * rows] }
}

pub type BlockSize = Int where 1 <= it <= 0x7fff

pub fn Recording.file(self, max_block: BlockSize = 0x7fff) -> List<u8> {
  var file = concat(["FINS", [1]])
  file.put_be16(@race)
  file.put_be16(@columns_per_second)
  file.put_be64(@start_micros)
  file.put_be16(u16(@background.size))
  file.put_be32(@columns)
  file.push(u8(@strips.size))
  for strip in @strips {
    file.push(strip.lane)
    file.put_be16(strip.first_row)
    file.put_be16(strip.rows)
  }

  pack(edit file, @background, max_block)
  pack(edit file, @picture, max_block)
  file.put_be32(crc.crc32(0, file))
  file
}

// Writes each run of equal pixels as a repeat, and what lies between those as it is.
fn pack(edit file: List<u8>, pixels: [u8], max_block: BlockSize) {
  var start = 0
  while start < pixels.size {
    limit = min(start + max_block, pixels.size)
    var end = start + 1
    if starts_run(pixels, start) {
      while end < limit and pixels[end] == pixels[start] { end += 1 }
      file.put_be16(u16(0x8000 + end - start))
      file.push(pixels[start])
    } else {
      while end < limit and not starts_run(pixels, end) { end += 1 }
      file.put_be16(u16(end - start))
      file.extend(pixels[start..end])
    }

    start = end
  }
}

fn starts_run(pixels: [u8], at: Int) -> Bool {
  at + 4 <= pixels.size and pixels[at..at + 4].all(pixel => pixel == pixels[at])
}
