import codec
import random
import ./fake_viewer

test "a small picture has the bytes that Python's zlib gives it" {
  expected = "89504e470d0a1a0a0000000d4948445200000003000000020800000000b81f39c60000001349"
    + "4441547801010800f7ff0000289600ff010206e701c16b01c6200000000049454e44ae426082"
  expect codec.hex(encode([0, 40, 150, 255, 1, 2], width: 3)) == expected
}

// With its filter byte, a row of 65,534 pixels just fills a block.
test "a picture reads back, wherever its blocks end" {
  (width, height) = (each(1, 255, 65_533, 65_534, 65_535), each(1, 2, 5))
  var rng = random.new(1)
  pixels = List.filled_by(width * height, _ => u8(rng.below(256)))
  rows = fake_viewer.rows_of(encode(pixels, width))
  expect rows.size == height and rows.flat_map(row => copy row) == pixels
}
