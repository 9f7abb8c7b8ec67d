import random
import ./fake_camera { Patch, Shot, runner, track_shade }

// At 2,000 columns a second in a lane of 64 rows, a torso takes 20 columns and 16 rows.
fn sighting(patches: [Patch], columns_per_second: u16 = 2_000) -> Sighting {
  scan = scans.decode(Shot { lanes: 3, columns: 400, columns_per_second, patches }.file())
  find(scan, scan.bands[1])
}

const smallest_torso = Patch { lane: 2, column: 100, columns: 20, row: 10, rows: 16 }

test "the torso is timed, and not the arm or the head that leads it" {
  expect sighting(runner(2, 200)) == :crossed(200)
  expect sighting(runner(2, 10)) == :crossed(10)
  expect sighting(runner(2, 400)) == :nobody
}

test "a torso is a quarter of a lane wide, anywhere in the lane" {
  row = each(0, 10, 48)
  expect sighting([Patch { ..smallest_torso, row }]) == :crossed(100)
  expect sighting([Patch { ..smallest_torso, row, rows: 15 }]) == :nobody
}

test "a torso lasts a hundredth of a second, so a flash isn't one" {
  flash = Patch { lane: 2, column: 50, columns: 19, row: 0, rows: 64, shade: 255 }
  expect sighting([flash]) == :nobody
  expect sighting([flash, smallest_torso]) == :crossed(100)
  expect sighting([flash], columns_per_second: 1_900) == :crossed(50)
  expect sighting([flash], columns_per_second: 1_901) == :nobody
}

test "a vest may be lighter or darker than the track" {
  expect sighting([Patch { ..smallest_torso, shade: each(118, 182) }]) == :crossed(100)
  expect sighting([Patch { ..smallest_torso, shade: each(119, 181) }]) == :nobody
}

test "a stripe doesn't hide a torso, but two limbs don't add up to one" {
  half = Patch { ..smallest_torso, rows: 8 }
  expect sighting([half, Patch { ..half, row: 20 }]) == :crossed(100)
  expect sighting([half, Patch { ..half, row: 21 }]) == :nobody
}

test "only the lane's own first torso counts" {
  expect sighting(runner(1, 100) + runner(3, 100)) == :nobody
  expect sighting(runner(2, 300) + runner(2, 100)) == :crossed(100)
}

test "a torso that the scan cuts off gets no verdict" {
  expect sighting(runner(2, each(0, -10))) == :cut_off
  expect sighting(runner(2, 1)) == :crossed(1)
  expect sighting(runner(2, 380)) == :crossed(380)
  expect sighting(runner(2, each(381, 399))) == :cut_off
}

test "a noisy picture decodes exactly, and its noise doesn't move a crossing" {
  shot = Shot { lanes: 1, columns: 300, patches: runner(1, 123) }
  var rng = random.new(each(1, 2, 3))
  picture = shot.picture().map(pixel => u8(pixel + rng.below(41) - 20))
  scan = scans.decode(shot.file_with(picture))
  for column in 0..300 {
    expect scan.column(column) == picture[column * 64..(column + 1) * 64]
  }

  expect find(scan, scan.bands[0]) == :crossed(123)
}
