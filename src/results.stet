// The results as JSON, which anyone may read.
import error
import json { Json }
import server/http { Anyone }
import server/verbs { Verbs }
import ./ranking { Standing }
import ./scans { RaceNumber }
import ./state { database, Race }
import ./timing

pub fn add_routes(edit router: http.Router<Text>) { router.read("GET /races/:number", show) }

pub type Status = finished | did_not_finish

// `column` is where to look in the scan, if there's a protest.
pub data LaneView {
  place: Int?,
  lane: Int,
  athlete: Text,
  status: Status,
  time: Text?,
  raw_time: Text?,
  dead_heat: Bool,
  column: Int?,
}

pub LaneView is Json { writes_null = true }

pub data RaceView { race: Int, resolved_at: Moment, scan_sha256: Text, results: List<LaneView> }
pub RaceView is Json

pub fn view_of(number: RaceNumber, race: Race) -> RaceView {
  RaceView {
    race: number,
    resolved_at: race.resolved_at,
    scan_sha256: race.scan.sha256,
    results: race.standings.map(standing => lane_view(standing, race.standings)),
  }
}

fn lane_view(standing: Standing, all: [Standing]) -> LaneView {
  Standing { run, place } = standing
  LaneView {
    place,
    lane: run.entry.lane,
    athlete: run.entry.athlete,
    status: if run.crossing is none { :did_not_finish } else { :finished },
    time: run.crossing.map(crossing => timing.official_text(crossing.time)),
    raw_time: run.crossing.map(crossing => timing.raw_text(crossing.time)),
    dead_heat: place is not none and all.count(other => other.place == place) > 1,
    column: run.crossing?.column,
  }
}

fn show(_: Anyone, number: RaceNumber) -> RaceView {
  view_of(number, error.found(database.state().races.get(number)))
}
