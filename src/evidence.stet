// Gives the officials a race's scan file, exactly as it was uploaded, to hear a protest.
import codec
import error
import sha256
import server/attachments
import server/blobs
import server/http { Request, Staff }
import server/verbs { Verbs }
import ./scans { RaceNumber, Scan }
import ./state { database }
import ./uploads

// The limits for a route that calls `examine`. It needs no more than the scan's upload did.
pub const examining = http.Options { memory: uploads.max_upload_memory, cpu: 10s, time_limit: 120s }

pub fn add_routes(edit router: http.Router<Text>) {
  router.stream("GET /races/:number/scan", download)
}

fn download(_: Staff<Text>, edit out: http.Stream, number: RaceNumber, request: Request) {
  (media_type, name) = ("application/octet-stream", "race-{number}.scan")
  loop {
    scan = kept_scan(number)
    attachments.send(request, database.upload_folder(), scan, media_type, name, edit out) catch e {
      // A repeat of the upload may have replaced this copy just before it was opened.
      if out.status() == 0 and kept_scan(number) != scan { continue }
      fail e
    }

    return
  }
}

// Decodes a race's kept scan, and returns what `look` makes of it. It fails with 404 if there's no
// such race, and with 503 if its file is lost or damaged.
pub fn examine<T: Copy + Owned>(
  request: Request,
  number: RaceNumber,
  look: pure fn(Scan) -> T fails error.Error,
) -> T {
  file = read_file(number)
  kept = kept_scan(number)
  request.compute(() => {
    if codec.hex(sha256.sha256(file)) != kept.sha256 {
      fail error.new(503, "the scan of race {number} isn't the file that was uploaded")
    }

    look(scans.decode(file) catch _ { panic("a scan was decoded before it was kept") })
  })
}

fn read_file(number: RaceNumber) -> List<u8> {
  loop {
    scan = kept_scan(number)
    var file = List<u8>()
    file.reserve(scan.blob.size)
    blobs.read(
      database.upload_folder(),
      scan.blob,
      0,
      scan.blob.size,
      part => file.extend(part),
    ) catch e {
      if kept_scan(number) != scan { continue }  // A repeat has just replaced this copy.
      fail e
    }

    return file
  }
}

fn kept_scan(number: RaceNumber) -> attachments.File {
  error.found(database.state().races.get(number)).scan
}
