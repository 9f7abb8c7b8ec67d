// Reads an uncompressed gray PNG, for the tests. It panics at a file that breaks the standard, and
// shares no code with the writer.
import crc
import cursor { Cursor }

// Returns the picture's rows, from the top.
pub fn rows_of(png: [u8]) -> List<List<u8>> {
  var file = cursor.new(png)
  if file.be64() != 0x8950_4e47_0d0a_1a0a { panic("the signature is wrong") }
  var header = cursor.new(chunk(edit file, "IHDR"))
  width = Int(header.be32())
  height = Int(header.be32())
  if header.rest != [8, 0, 0, 0, 0] { panic("it isn't plain 8-bit gray") }

  lines = inflate(chunk(edit file, "IDAT"))
  if not chunk(edit file, "IEND").is_empty() or not file.is_at_end() { panic("it ends badly") }
  if lines.size != (width + 1) * height { panic("its size is wrong") }
  lines.chunks(width + 1).map(line => if line[0] == 0 { copy line[1..] } else { panic("a filter") })
}

fn chunk(edit file: Cursor, kind: Str) -> List<u8> {
  size = Int(file.be32())
  named = copy file.bytes(4 + size)
  if not named.starts_with(kind) or file.be32() != crc.crc32(0, named) { panic("a bad chunk") }
  copy named[4..]
}

fn inflate(zlib: [u8]) -> List<u8> {
  var stream = cursor.new(zlib), bytes = List<u8>()
  if stream.be16() != 0x7801 { panic("the zlib header is wrong") }
  loop {
    kind = stream.u8()
    size = Int(stream.le16())
    if kind > 1 or stream.le16() != 0xffff - size { panic("a bad block") }
    bytes.extend(stream.bytes(size))
    if kind == 1 { break }
  }

  var sum = 1, sum_of_sums = 0
  for byte in bytes {
    sum += byte
    sum_of_sums += sum
  }

  if stream.be16() != sum_of_sums % 65_521 or stream.be16() != sum % 65_521 { panic("a bad sum") }
  if not stream.is_at_end() { panic("the stream has extra bytes") }
  bytes
}
