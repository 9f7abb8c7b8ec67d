// The results as JSON, which anyone may read.
import error
import json { Json }
import server/http { Anyone }
import server/saved_state
import server/verbs { Verbs }
import ./ranking { Outcome, Standing }
import ./scans { RaceNumber }
import ./state { database, State }
import ./timing

pub fn add_routes(edit router: http.Router<Text>) { router.read("GET /races/:number", show) }

pub type Status = finished | disqualified | did_not_start | did_not_finish | unread | void

table status_of(outcome: Outcome) -> Status {
  :finished(_)    => :finished
  :disqualified   => :disqualified
  :did_not_start  => :did_not_start
  :did_not_finish => :did_not_finish
  :unread         => :unread
  :void           => :void
}

// `column` is where to look in the scan, if there's a protest.
pub data LaneView {
  place: Int?,
  lane: Int,
  athlete: Text,
  status: Status,
  time: Text?,
  raw_time: Text?,
  dead_heat: Bool,
  column: Int?,
}

pub LaneView is Json { writes_null = true }

pub data RaceView {
  race: Int,
  revision: Int,
  resolved_at: Moment,
  scan_sha256: Text,
  results: List<LaneView>,
}

pub RaceView is Json

// Whether the line says what was stored. A dead heat is told by its thousandths, as in the rules,
// where the code goes by the places.
pub spec fn is_line_of(line: LaneView, standing: Standing, all: [Standing]) -> Bool {
  line.place == standing.place
    and line.lane == standing.run.entry.lane
    and line.athlete == standing.run.entry.athlete
    and line.column == standing.run.crossing()?.column
    and match (standing.run.crossing(), line.time, line.raw_time) {
      (some(crossing), some(time), some(raw_time)) => line.status is :finished
        and timing.reads_as_official(time, crossing.time)
        and timing.reads_as_raw(raw_time, crossing.time)
        and line.dead_heat == (all.count(other => other.run.crossing()?.time == crossing.time) > 1)
      (none, none, none) => not line.dead_heat
        and (standing.run.outcome, line.status) is (:disqualified, :disqualified)
          | (:did_not_start, :did_not_start)
          | (:did_not_finish, :did_not_finish)
          | (:unread, :unread)
          | (:void, :void)
      else => false
    }
}

pub spec fn are_lines_of(lines: [LaneView], standings: [Standing]) -> Bool {
  lines.size == standings.size
    and every at, line in lines { is_line_of(line, standings[at], standings) }
}

// Whether the view is of a stored race, with its last ruling's lines, or else the upload's.
pub spec fn is_view_of(view: RaceView, number: RaceNumber, state: State) -> Bool {
  state.races.row(number) is some(race)
    and view.race == number
    and view.revision == state.rulings.count_under(number)
    and view.resolved_at == race.resolved_at
    and view.scan_sha256 == race.scan.sha256
    and if view.revision == 0 {
      are_lines_of(view.results, race.standings)
    } else {
      state.rulings.row((number, view.revision)) is some(ruling)
        and are_lines_of(view.results, ruling.standings)
    }
}

pub proof fn json_says_the_same(view: RaceView) {
  claim json.try_decode<RaceView>(json.encode(view)) == view
}

pub fn view_of(number: RaceNumber, state: State) -> RaceView {
  require state.races.has(number)
  claim is_view_of(result, number, state)

  race = state.race(number)
  RaceView {
    race: number,
    revision: state.revision_of(number),
    resolved_at: race.resolved_at,
    scan_sha256: race.scan.sha256,
    results: lines_of(state.current_standings(number)),
  }
}

pub fn lines_of(standings: [Standing]) -> List<LaneView> {
  claim if ranking.is_ranked(standings) { are_lines_of(result, standings) }

  standings.map(standing => lane_view(standing, standings))
}

fn lane_view(standing: Standing, all: [Standing]) -> LaneView {
  claim if ranking.is_ranked(all) and all.has(standing) { is_line_of(result, standing, all) }

  proof ranking.places_follow_times(all)
  Standing { run, place } = standing
  LaneView {
    place,
    lane: run.entry.lane,
    athlete: run.entry.athlete,
    status: status_of(run.outcome),
    time: run.crossing().map(crossing => timing.official_text(crossing.time)),
    raw_time: run.crossing().map(crossing => timing.raw_text(crossing.time)),
    dead_heat: place is not none and all.count(other => other.place == place) > 1,
    column: run.crossing()?.column,
  }
}

fn show(_: Anyone, number: RaceNumber) -> RaceView {
  claim any saved_state.Database<State>.state(_) returned stored {
    match stored.races.row(number) {
      some(_) => succeeds and is_view_of(result, number, stored)
      none => fails error.Error { status: 404, .. }
    }
  }

  state = database.state()
  state.refuse_unknown_race(number)
  view_of(number, state)
}
