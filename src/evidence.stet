// Gives the officials a race's scan file, exactly as it was uploaded, to hear a protest.
import error
import server/attachments
import server/http { Request, Staff }
import server/verbs { Verbs }
import ./scans { RaceNumber }
import ./state { database }

pub fn add_routes(edit router: http.Router<Text>) {
  router.stream("GET /races/:number/scan", download)
}

fn download(_: Staff<Text>, edit out: http.Stream, number: RaceNumber, request: Request) {
  (media_type, name) = ("application/octet-stream", "race-{number}.scan")
  loop {
    scan = kept_scan(number)
    attachments.send(request, database.upload_folder(), scan, media_type, name, edit out) catch e {
      // A repeat of the upload may have replaced this copy just before it was opened.
      if out.status() == 0 and kept_scan(number) != scan { continue }
      fail e
    }

    return
  }
}

fn kept_scan(number: RaceNumber) -> attachments.File {
  error.found(database.state().races.get(number)).scan
}
