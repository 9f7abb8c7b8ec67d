import ./fake_camera { Shot }

test "a picture may have ten million pixels, once it has stopped at the scan's end" {
  scan = scans.decode(Shot { lanes: 8, lane_rows: 125, columns: 10_001 }.file())
  expect picture_of(scan, 0, 10_000) fails error.Error { status: 400, .. }
  expect picture_of(scan, 0, 9_999).be32(16) == 10_000  // That's where a PNG has its width.
  expect picture_of(scan, 1, 50_000).be32(16) == 10_000
}
