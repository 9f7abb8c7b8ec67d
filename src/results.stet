// The results as JSON, which anyone may read.
import error
import json { Json }
import server/http { Anyone }
import server/verbs { Verbs }
import ./scans { RaceNumber }
import ./state { database }

pub fn add_routes(edit router: http.Router<Text>) { router.read("GET /races/:number", show) }

data RaceView is Json { race: Int, resolved_at: Moment }

fn show(_: Anyone, number: RaceNumber) -> RaceView {
  race = error.found(database.state().races.get(number))
  RaceView { race: number, resolved_at: race.resolved_at }
}
