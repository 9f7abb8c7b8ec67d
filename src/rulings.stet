// Lets an official rule on a race. The upload's reading and the earlier rulings stay on record.
import error
import json { Json }
import server/http { Request, Response, Staff }
import server/verbs { Verbs }
import ./amending { Items, Refusal, Timeline }
import ./evidence
import ./ranking { Standing }
import ./results
import ./scans { RaceNumber }
import ./state { database, Reason, Ruling, State }

// This fits the longest names in all 255 lanes, even if the JSON escapes each of their bytes.
const max_ruling_bytes = 1 << 20

pub fn add_routes(edit router: http.Router<Text>) {
  options = http.Options { ..evidence.examining, max_body: max_ruling_bytes }
  router.with(options, group => group.write("POST /races/:number/rulings", rule))
}

// `revision` is the one that the official was looking at.
data NewRuling { revision: Int, reason: Reason, lanes: Items?, back_to: Int? }
  where (lanes is none) != (back_to is none), "needs either lanes or back_to, and not both",
    back_to is not some(earlier) or 0 <= earlier < revision,
    "can only go back to a revision before the one that it quotes"

NewRuling is Json { null_is_none = false }

fn rule(
  caller: Staff<Text>,
  request: Request,
  number: RaceNumber,
  body: http.Later<NewRuling>,
) -> Response {
  _ = error.found(database.state().races.get(number))
  new = body.read()

  // A race's scan never changes, so it can be read before the change. Only a column needs it.
  timeline = if new.lanes is some(items) and amending.needs_timeline(items) {
    evidence.examine(request, number, scan => Timeline {
      timebase: scan.timebase,
      columns: scan.columns,
    })
  } else {
    none
  }

  database.write(request, caller, (state, tx) => {
    official = tx.members.get(tx.user_id) else fail error.forbidden()
    record(edit state, number, new, timeline, official.name, tx.now)
  })
}

// Whether these are the lines that are stored for that revision.
spec fn is_revision(lines: [Standing], number: RaceNumber, revision: Int, state: State) -> Bool {
  if revision == 0 {
    state.races.row(number) is some(race) and lines == race.standings
  } else {
    state.rulings.row((number, revision)) is some(ruling) and lines == ruling.standings
  }
}

fn record(
  edit state: State,
  number: RaceNumber,
  new: NewRuling,
  timeline: Timeline?,
  official: Str,
  now: Moment,
) -> Response {
  claim identical(state.races, (old state).races)
  claim if fails { identical(state.rulings, (old state).rulings) }
  claim if new.revision == (old state).rulings.count_under(number) and new.lanes is some(items) {
    if amending.apply((old state).current_standings(number), items, timeline) succeeds { succeeds }
  }

  claim if new.revision == (old state).rulings.count_under(number)
      and new.back_to is some(earlier) {
    lines = (old state).standings_at(number, earlier)
    if amending.go_back((old state).current_standings(number), lines) succeeds { succeeds }
  }

  // No athlete drops out of the result, whichever kind of ruling it is.
  claim if succeeds {
    amending.loses_no_lane(state.current_standings(number), (old state).current_standings(number))
  }

  claim if succeeds {
    new.revision == (old state).rulings.count_under(number)
      and not (old state).rulings.has((number, new.revision + 1))
      and state.rulings.differs_only_at((old state).rulings, (number, new.revision + 1))
      and state.rulings.row((number, new.revision + 1)) is some(ruling)
      and ruling.at == now
      and ruling.official == official
      and ruling.reason == new.reason
      and (if new.lanes is some(items) {
        amending.is_ruled(ruling.standings, (old state).current_standings(number), items)
          and if timeline is some(known) {
            every line in ruling.standings { amending.is_on(known, line.run) }
          }
      })
      and (if new.back_to is some(earlier) {
        is_revision(ruling.standings, number, earlier, old state)
      })
      and result == http.json_of(201, results.view_of(number, state))
  }

  revision = state.revision_of(number)
  if new.revision != revision {
    fail error.conflict("race {number} is at revision {revision}", code: "stale_revision")
  }

  current = state.current_standings(number)
  standings = match (new.lanes, new.back_to) {
    (some(items), _) => amending.apply(current, items, timeline)
    (_, some(earlier)) => amending.go_back(current, state.standings_at(number, earlier))
    else => panic("a ruling has lanes or back_to")
  } catch refusal {
    fail error_for(refusal)
  }

  state.rulings.insert((number, revision + 1), Ruling(now, official, new.reason, standings))
  http.json_of(201, results.view_of(number, state))
}

fn error_for(refusal: Refusal) -> error.Error {
  match refusal {
    :incomplete(lane) =>
      error.bad_request("lane {lane} is new, so it needs an athlete and an outcome")
    :bad_column(column) => error.new(422, "the scan has no column {column}", code: "bad_column")
    :unread(lane) => error.new(422, "lane {lane} would still be unread", code: "unread_lanes")
    :removed(lane) =>
      error.new(422, "lane {lane} was added later, and can't be removed", code: "removed_lanes")
  }
}
