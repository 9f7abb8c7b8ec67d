// Gives the officials a race's scan file, exactly as it was uploaded, to hear a protest.
import codec
import error
import io
import sha256
import server/attachments
import server/http { Request, Staff }
import server/verbs { Verbs }
import ./scans { RaceNumber, Scan }
import ./state { database }
import ./uploads

// The limits for a route that calls `examine`. It needs no more than the scan's upload did.
pub const examining = http.Options { memory: uploads.max_upload_memory, cpu: 10s, time_limit: 120s }

pub fn add_routes(edit router: http.Router<Text>) {
  router.stream("GET /races/:number/scan", download)
}

fn download(_: Staff<Text>, edit out: http.Stream, number: RaceNumber, request: Request) {
  database.state().refuse_unknown_race(number)
  (media_type, name) = ("application/octet-stream", "race-{number}.scan")
  loop {
    scan = kept_scan(number)
    attachments.send(request, database.upload_folder(), scan, media_type, name, edit out) catch e {
      if out.status() != 0 { fail e }  // The download has begun, and can only be cut short.

      // A repeat of the upload may have replaced this copy just before it was opened.
      if kept_scan(number) != scan { continue }
      if e.cause is :damaged { fail scan_lost(number) }  // A missing file has that cause too.
      fail e
    }

    return
  }
}

// Decodes a stored race's scan, and returns what `look` makes of it. It fails with 503 if the file
// is lost, damaged or can't be read.
pub fn examine<T: Copy + Owned>(
  request: Request,
  number: RaceNumber,
  look: pure fn(Scan) -> T fails error.Error,
) -> T {
  file = read_scan(request, number)
  request.compute(() => look(scans.decode(file) catch _ {
    panic("a kept scan was decoded before")
  }))
}

// server/attachments can send a file, but has no call that returns its bytes or its name. So this
// looks in its folder for a file that starts with bytes that have the scan's SHA-256.
fn read_scan(request: Request, number: RaceNumber) -> List<u8> {
  folder: Path = "{database.upload_folder().path}/blobs"
  loop {
    kept = kept_scan(number)
    names = io.list_names(folder) catch e {
      if e.reason is :missing { fail scan_lost(number) }
      fail error.new(503, "the scans can't be listed")
    }

    var has_read_all = true
    for name in names {
      found = read_if_race("{folder}/{name}", number, kept.blob.size) catch e {
        // The store has a folder here too, and frees files. Any other may be this race's scan.
        if e.reason is not :is_folder | :missing { has_read_all = false }
        none
      }

      file = found else continue
      if request.compute(() => codec.hex(sha256.sha256(file))) == kept.sha256 { return file }
    }

    if kept_scan(number) != kept { continue }  // A repeat has replaced the copy meanwhile.
    if has_read_all { fail scan_lost(number) }
    fail error.new(503, "a file that may be the scan of race {number} can't be read")
  }
}

// A 503's own message is usually only logged, but an official has to know that waiting won't help.
fn scan_lost(number: RaceNumber) -> error.Error {
  error.with_public_reason(
    error.new(
      503,
      "the scan of race {number} is missing or damaged, so the station has to repeat the upload",
      code: "scan_lost",
    )
  )
}

// Returns a file's first `size` bytes, if it has that many and its header names this race.
fn read_if_race(path: Path, number: RaceNumber, size: Int) -> List<u8>? {
  file = io.open(path)
  if file.read_exact(scans.race_number_at, 2)?.be16(0) != number { return none }
  file.read_exact(0, size)
}

fn kept_scan(number: RaceNumber) -> attachments.File { database.state().race(number).scan }
