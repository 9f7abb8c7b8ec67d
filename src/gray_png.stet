// Writes an 8-bit gray PNG, without compressing it.
import crc

const signature: [u8; 8] = [0x89, 'P', 'N', 'G', '\r', '\n', 0x1a, '\n']
const max_block_bytes = 65_535

// `pixels` has each row in turn, from the top.
pub fn encode(pixels: [u8], width: Int) -> List<u8> {
  require width > 0, pixels.size > 0, pixels.size % width == 0

  var header = List<u8>()
  header.put_be32(u32(width))
  header.put_be32(u32(pixels.size / width))
  header.extend([8, 0, 0, 0, 0])  // 8 bits of gray, with the usual methods and no interlacing

  var lines = List<u8>()
  for row in pixels.chunks(width) {
    lines.push(0)  // The row isn't filtered.
    lines.extend(row)
  }

  var file = concat([signature])
  put_chunk(edit file, "IHDR", header)
  put_chunk(edit file, "IDAT", stored_in_zlib(lines))
  put_chunk(edit file, "IEND", [])
  file
}

fn put_chunk(edit file: List<u8>, kind: Str, contents: [u8]) {
  file.put_be32(u32(contents.size))
  file.extend(kind)
  file.extend(contents)
  file.put_be32(crc.crc32(crc.crc32(0, kind), contents))
}

// Returns a zlib stream (RFC 1950) whose blocks hold the bytes as they are.
fn stored_in_zlib(bytes: [u8]) -> List<u8> {
  var stream: List<u8> = [0x78, 0x01]
  for start in 0..bytes.size by max_block_bytes {
    end = min(start + max_block_bytes, bytes.size)
    stream.push(if end == bytes.size { 1 } else { 0 })  // whether this block is the last
    stream.put_le16(u16(end - start))
    stream.put_le16(~u16(end - start))
    stream.extend(bytes[start..end])
  }

  stream.put_be32(adler32(bytes))
  stream
}

fn adler32(bytes: [u8]) -> u32 {
  var low: u32 = 1, high: u32 = 0
  for byte in bytes {
    low = (low + byte) % 65_521
    high = (high + low) % 65_521
  }

  (high << 16) | low
}
