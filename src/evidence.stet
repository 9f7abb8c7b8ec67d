// Gives the officials a race's scan file, exactly as it was uploaded, to hear a protest.
import server/attachments
import server/http { Request, Staff }
import server/verbs { Verbs }
import ./kept_scans
import ./scans { RaceNumber }
import ./state { database }

pub fn add_routes(edit router: http.Router<Text>) {
  router.stream("GET /races/:number/scan", download)
}

fn download(_: Staff<Text>, edit out: http.Stream, number: RaceNumber, request: Request) {
  database.state().refuse_unknown_race(number)
  (media_type, name) = ("application/octet-stream", "race-{number}.scan")
  loop {
    scan = kept_scans.current_copy(number)
    attachments.send(request, database.upload_folder(), scan, media_type, name, edit out) catch e {
      if out.status() != 0 { fail e }  // The download has begun, and can only be cut short.

      // A repeat of the upload may have replaced this copy just before it was opened.
      if kept_scans.current_copy(number) != scan { continue }

      // A missing file has that cause too.
      if e.cause is :damaged { fail kept_scans.lost(number) }
      fail e
    }

    return
  }
}
