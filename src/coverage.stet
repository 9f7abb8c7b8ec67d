// Tells which pixels show something on the line, and not the bare track.
must not panic

// A pixel has to differ from the background by this much, so that the sensor's noise is ignored.
const min_contrast = 32

pub fn is_covered(pixel: u8, background: u8) -> Bool {
  (Int(pixel) - background).abs() >= min_contrast
}

// How many of the rows before `end` are covered.
pub spec fn covered_before(pixels: [u8], background: [u8], end: Int) -> Int {
  if end <= 0 or end > pixels.size or end > background.size { return 0 }
  is_last_covered = (Int(pixels[end - 1]) - background[end - 1]).abs() >= 32
  covered_before(pixels, background, end - 1) + if is_last_covered { 1 } else { 0 }
}

pub fn count_covered(pixels: [u8], background: [u8]) -> Int {
  require pixels.size == background.size
  claim result == covered_before(pixels, background, pixels.size)
  claim 0 <= result <= pixels.size

  var covered = 0
  for row in 0..pixels.size {
    if is_covered(pixels[row], background[row]) { covered += 1 }
  }

  covered
}
