// The results as JSON, which anyone may read.
import error
import json { Json }
import server/http { Anyone }
import server/saved_state
import server/verbs { Verbs }
import ./ranking { Outcome, Standing }
import ./scans { RaceNumber }
import ./state { database, Race, State }
import ./timing

pub fn add_routes(edit router: http.Router<Text>) { router.read("GET /races/:number", show) }

pub type Status = finished | disqualified | did_not_start | did_not_finish | unread

table status_of(outcome: Outcome) -> Status {
  :finished(_)    => :finished
  :disqualified   => :disqualified
  :did_not_start  => :did_not_start
  :did_not_finish => :did_not_finish
  :unread         => :unread
}

// `column` is where to look in the scan, if there's a protest.
pub data LaneView {
  place: Int?,
  lane: Int,
  athlete: Text,
  status: Status,
  time: Text?,
  raw_time: Text?,
  dead_heat: Bool,
  column: Int?,
}

pub LaneView is Json { writes_null = true }

pub data RaceView { race: Int, resolved_at: Moment, scan_sha256: Text, results: List<LaneView> }
pub RaceView is Json

// Whether the line says what was stored. A dead heat is told by its thousandths, as in the rules,
// where the code goes by the places.
pub spec fn is_line_of(line: LaneView, standing: Standing, all: [Standing]) -> Bool {
  line.place == standing.place
    and line.lane == standing.run.entry.lane
    and line.athlete == standing.run.entry.athlete
    and line.column == standing.run.crossing()?.column
    and match (standing.run.crossing(), line.time, line.raw_time) {
      (some(crossing), some(time), some(raw_time)) => line.status is :finished
        and timing.reads_as_official(time, crossing.time)
        and timing.reads_as_raw(raw_time, crossing.time)
        and line.dead_heat == (all.count(other => other.run.crossing()?.time == crossing.time) > 1)
      (none, none, none) => not line.dead_heat
        and (standing.run.outcome, line.status) is (:disqualified, :disqualified)
          | (:did_not_start, :did_not_start)
          | (:did_not_finish, :did_not_finish)
          | (:unread, :unread)
      else => false
    }
}

pub spec fn is_view_of(view: RaceView, number: RaceNumber, race: Race) -> Bool {
  view.race == number
    and view.resolved_at == race.resolved_at
    and view.scan_sha256 == race.scan.sha256
    and view.results.size == race.standings.size
    and every at, line in view.results { is_line_of(line, race.standings[at], race.standings) }
}

pub proof fn json_says_the_same(view: RaceView) {
  claim json.try_decode<RaceView>(json.encode(view)) == view
}

pub fn view_of(number: RaceNumber, race: Race) -> RaceView {
  claim is_view_of(result, number, race)

  RaceView {
    race: number,
    resolved_at: race.resolved_at,
    scan_sha256: race.scan.sha256,
    results: race.standings.map(standing => lane_view(standing, race.standings)),
  }
}

fn lane_view(standing: Standing, all: [Standing]) -> LaneView {
  claim if ranking.is_ranked(all) and all.has(standing) { is_line_of(result, standing, all) }

  proof ranking.places_follow_times(all)
  Standing { run, place } = standing
  LaneView {
    place,
    lane: run.entry.lane,
    athlete: run.entry.athlete,
    status: status_of(run.outcome),
    time: run.crossing().map(crossing => timing.official_text(crossing.time)),
    raw_time: run.crossing().map(crossing => timing.raw_text(crossing.time)),
    dead_heat: place is not none and all.count(other => other.place == place) > 1,
    column: run.crossing()?.column,
  }
}

fn show(_: Anyone, number: RaceNumber) -> RaceView {
  claim any saved_state.Database<State>.state(_) returned stored {
    match stored.races.row(number) {
      some(race) => succeeds and is_view_of(result, number, race)
      none => fails error.Error { status: 404, .. }
    }
  }

  view_of(number, error.found(database.state().races.get(number)))
}
