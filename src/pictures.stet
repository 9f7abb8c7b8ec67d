// Shows the officials some of a race's columns, so that they can read the finish themselves.
import error
import server/http { Request, Response, Staff }
import server/verbs { Verbs }
import ./gray_png
import ./kept_scans
import ./scans { RaceNumber, Scan }
import ./state { database }

const max_pixels = 10_000_000

pub fn add_routes(edit router: http.Router<Text>) {
  router.with(kept_scans.examining, group => group.read("GET /races/:number/picture", show))
}

// Both ends are included.
data Columns is http.Query { from: Int, to: Int }

fn show(
  _: Staff<Text>,
  request: Request,
  number: RaceNumber,
  query: http.Later<Columns>,
) -> Response {
  database.state().refuse_unknown_race(number)
  Columns { from, to } = query.read()
  if not 0 <= from <= to {
    fail error.bad_request("from has to be 0 or more, and no more than to")
  }

  http.bytes(
    200,
    "image/png",
    kept_scans.examine(request, number, scan => picture_of(scan, from, to)),
  )
}

fn picture_of(scan: Scan, from: Int, to: Int) -> List<u8> {
  require 0 <= from <= to

  last = Int(scan.columns) - 1
  if from > last { fail error.bad_request("the scan's last column is {last}") }
  (width, height) = (min(to, last) - from + 1, scan.background.size)
  if width * height > max_pixels {
    fail error.bad_request("a picture of this scan can have up to {max_pixels / height} columns")
  }

  var pixels = List.filled(width * height, u8(0))
  for x in 0..width {
    for y, pixel in scan.column(from + x) { pixels[y * width + x] = pixel }
  }

  gray_png.encode(pixels, width)
}
