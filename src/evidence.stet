// Gives the officials a race's scan file, exactly as it was uploaded, to hear a protest.
import codec
import error
import io
import sha256
import server/attachments
import server/http { Request, Staff }
import server/verbs { Verbs }
import ./scans { RaceNumber, Scan }
import ./state { database }
import ./uploads

// The limits for a route that calls `examine`. It needs no more than the scan's upload did.
pub const examining = http.Options { memory: uploads.max_upload_memory, cpu: 10s, time_limit: 120s }

pub fn add_routes(edit router: http.Router<Text>) {
  router.stream("GET /races/:number/scan", download)
}

fn download(_: Staff<Text>, edit out: http.Stream, number: RaceNumber, request: Request) {
  (media_type, name) = ("application/octet-stream", "race-{number}.scan")
  loop {
    scan = kept_scan(number)
    attachments.send(request, database.upload_folder(), scan, media_type, name, edit out) catch e {
      // A repeat of the upload may have replaced this copy just before it was opened.
      if out.status() == 0 and kept_scan(number) != scan { continue }
      fail e
    }

    return
  }
}

// Decodes a race's kept scan, and returns what `look` makes of it. It fails with 404 if there's no
// such race, and with 503 if its file is lost or damaged.
pub fn examine<T: Copy + Owned>(
  request: Request,
  number: RaceNumber,
  look: pure fn(Scan) -> T fails error.Error,
) -> T {
  file = read_scan(request, number)
  request.compute(() => look(scans.decode(file) catch _ {
    panic("a kept scan was decoded before")
  }))
}

// server/attachments can send a file, but has no call that returns its bytes or its name. So this
// looks in its folder for a file that starts with bytes that have the scan's SHA-256.
fn read_scan(request: Request, number: RaceNumber) -> List<u8> {
  folder: Path = "{database.upload_folder().path}/blobs"
  loop {
    kept = kept_scan(number)
    names = io.list_names(folder) catch _ { fail error.new(503, "the scans can't be listed") }
    for name in names {
      // A file that can't be read may be another race's, or one that has just been freed.
      file =
        (read_if_race("{folder}/{name}", number, kept.blob.size) catch _ { none }) else continue
      if request.compute(() => codec.hex(sha256.sha256(file))) == kept.sha256 { return file }
    }

    // Otherwise a repeat has replaced the copy meanwhile.
    if kept_scan(number) == kept { fail error.new(503, "the scan of race {number} is lost") }
  }
}

// Returns a file's first `size` bytes, if it has that many and its header names this race.
fn read_if_race(path: Path, number: RaceNumber, size: Int) -> List<u8>? {
  file = io.open(path)
  if file.read_exact(scans.race_number_at, 2)?.be16(0) != number { return none }
  file.read_exact(0, size)
}

fn kept_scan(number: RaceNumber) -> attachments.File {
  error.found(database.state().races.get(number)).scan
}
