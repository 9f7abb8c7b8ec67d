// Gives the officials a race's scan file, exactly as it was uploaded, to hear a protest.
import error
import server/attachments
import server/http { Request, Staff }
import server/verbs { Verbs }
import ./scans { RaceNumber }
import ./state { database }

pub fn add_routes(edit router: http.Router<Text>) {
  router.stream("GET /races/:number/scan", download)
}

fn download(_: Staff<Text>, edit out: http.Stream, number: RaceNumber, request: Request) {
  race = error.found(database.state().races.get(number))
  (media_type, name) = ("application/octet-stream", "race-{number}.scan")
  attachments.send(request, database.upload_folder(), race.scan, media_type, name, edit out)
}
