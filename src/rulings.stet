// Lets an official rule on a race. The upload's reading and the earlier rulings stay on record.
import error
import json { Json }
import server/http { Request, Response, Staff }
import server/saved_state { Tx }
import server/verbs { Verbs }
import ./amending { Items, Timeline }
import ./going_back
import ./kept_scans
import ./ranking { Lane, Standing }
import ./results
import ./scans { RaceNumber }
import ./state { database, Reason, Ruling, State }

// This fits the longest names in all 255 lanes, even if the JSON escapes each of their bytes.
const max_ruling_bytes = 1 << 20

pub fn add_routes(edit router: http.Router<Text>) {
  options = http.Options { ..kept_scans.examining, max_body: max_ruling_bytes }
  router.with(options, group => group.write("POST /races/:number/rulings", rule))
}

// `revision` is the one that the official was looking at.
data RulingBody { revision: Int, reason: Reason, lanes: Items?, back_to: Int? }

RulingBody is Json { null_is_none = false }

// A ruling either amends some lanes or goes back. Each kind has its own section below.
type Kind = amend(Items) | go_back(to: Int)

fn RulingBody.kind(self) -> Kind {
  claim match (@lanes, @back_to) {
    (some(items), none) => succeeds and result == :amend(items)
    (none, some(earlier)) => if 0 <= earlier < @revision {
      succeeds and result == :go_back(earlier)
    } else {
      fails
    }
    else => fails
  }

  match (@lanes, @back_to) {
    (some(items), none) => :amend(items)
    (none, some(earlier)) if 0 <= earlier < @revision => :go_back(earlier)
    (none, some(_)) =>
      fail error.bad_request("can only go back to a revision before the one that it quotes")
    else => fail error.bad_request("needs either lanes or back_to, and not both")
  }
}

fn rule(
  caller: Staff<Text>,
  request: Request,
  number: RaceNumber,
  later: http.Later<RulingBody>,
) -> Response {
  database.state().refuse_unknown_race(number)
  body = later.read()
  match body.kind() {
    :amend(items) => {
      // A race's scan never changes, so it can be read before the change.
      timeline = timeline_for(request, number, items)
      database.write(request, caller, (state, tx) => {
        amend(edit state, heading_of(number, body, tx), items, timeline)
      })
    }
    :go_back(earlier) => database.write(request, caller, (state, tx) => {
      go_back(edit state, heading_of(number, body, tx), earlier)
    })
  }
}

// ## What both kinds share

// Which revision of which race is ruled on, by whom, why and when.
data Heading { race: RaceNumber, revision: Int, official: Text, reason: Reason, at: Moment }

fn heading_of(race: RaceNumber, body: RulingBody, tx: Tx) -> Heading {
  claim if succeeds {
    result.race == race and result.revision == body.revision and result.reason == body.reason
  }

  official = tx.members.get(tx.user_id) else fail error.forbidden()
  Heading {
    race,
    revision: body.revision,
    official: official.name,
    reason: body.reason,
    at: tx.now,
  }
}

spec fn is_current(heading: Heading, state: State) -> Bool {
  heading.revision == state.rulings.count_under(heading.race)
}

// Whether the only new ruling is the race's next, and has this heading.
spec fn is_recorded(heading: Heading, after: State, before: State) -> Bool {
  key = (heading.race, heading.revision + 1)
  is_current(heading, before)
    and not before.rulings.has(key)
    and after.rulings.differs_only_at(before.rulings, key)
    and after.rulings.row(key) is some(ruling)
    and ruling.at == heading.at
    and ruling.official == heading.official
    and ruling.reason == heading.reason
}

fn refuse_if_stale(heading: Heading, state: State) {
  revision = state.revision_of(heading.race)
  if heading.revision != revision {
    fail error.conflict("race {heading.race} is at revision {revision}", code: "stale_revision")
  }
}

fn record(edit state: State, heading: Heading, take standings: List<Standing>) -> Response {
  proved require ranking.is_result(standings) and ranking.is_all_read(standings)

  Heading { race, revision, official, reason, at } = heading
  state.rulings.insert((race, revision + 1), Ruling(at, official, reason, standings))
  http.json_of(201, results.view_of(race, state))
}

fn unread_lane(lane: Lane) -> error.Error {
  error.new(422, "lane {lane} would still be unread", code: "unread_lanes")
}

// ## Amending lanes

// Only a column needs the scan, so other rulings work while it's lost.
fn timeline_for(request: Request, number: RaceNumber, items: Items) -> Timeline? {
  if not amending.needs_timeline(items) { return none }
  kept_scans.examine(request, number, scan => Timeline {
    timebase: scan.timebase,
    columns: scan.columns,
  })
}

fn amend(edit state: State, heading: Heading, items: Items, timeline: Timeline?) -> Response {
  spec before = old state
  spec race = heading.race
  claim identical(state.races, before.races)
  claim if fails { identical(state.rulings, before.rulings) }
  claim if is_current(heading, before) {
    if amending.apply(before.current_standings(race), items, timeline) succeeds { succeeds }
  }

  claim if succeeds {
    is_recorded(heading, state, before)
      and ranking.loses_no_lane(state.current_standings(race), before.current_standings(race))
      and result == http.json_of(201, results.view_of(race, state))
  }

  claim if succeeds {
    state.rulings.row((race, heading.revision + 1)) is some(ruling)
      and amending.is_ruled(ruling.standings, before.current_standings(race), items)
      and if timeline is some(known) {
        every line in ruling.standings { amending.is_on(known, line.run) }
      }
  }

  refuse_if_stale(heading, state)
  current = state.current_standings(heading.race)
  standings = amending.apply(current, items, timeline) catch refusal {
    fail match refusal {
      :incomplete(lane) =>
        error.bad_request("lane {lane} is new, so it needs an athlete and an outcome")
      :bad_column(column) => error.new(422, "the scan has no column {column}", code: "bad_column")
      :unread(lane) => unread_lane(lane)
    }
  }

  record(edit state, heading, standings)
}

// ## Going back

// Whether these are the lines that are stored for that revision.
spec fn is_revision(lines: [Standing], number: RaceNumber, revision: Int, state: State) -> Bool {
  if revision == 0 {
    state.races.row(number) is some(race) and lines == race.standings
  } else {
    state.rulings.row((number, revision)) is some(ruling) and lines == ruling.standings
  }
}

fn go_back(edit state: State, heading: Heading, earlier: Int) -> Response {
  require 0 <= earlier < heading.revision
  spec before = old state
  spec race = heading.race
  claim identical(state.races, before.races)
  claim if fails { identical(state.rulings, before.rulings) }
  claim if is_current(heading, before) {
    lines = before.standings_at(race, earlier)
    if going_back.apply(before.current_standings(race), lines) succeeds { succeeds }
  }

  claim if succeeds {
    is_recorded(heading, state, before)
      and ranking.loses_no_lane(state.current_standings(race), before.current_standings(race))
      and result == http.json_of(201, results.view_of(race, state))
  }

  claim if succeeds {
    state.rulings.row((race, heading.revision + 1)) is some(ruling)
      and is_revision(ruling.standings, race, earlier, before)
  }

  refuse_if_stale(heading, state)
  current = state.current_standings(heading.race)
  standings = going_back.apply(current, state.standings_at(heading.race, earlier)) catch refusal {
    fail match refusal {
      :unread(lane) => unread_lane(lane)
      :removed(lane) =>
        error.new(422, "lane {lane} was added later, and can't be removed", code: "removed_lanes")
    }
  }

  record(edit state, heading, standings)
}
