// Shows the officials every revision of a race, with who made it and why.
import json { Json }
import system
import server/http { Request, Staff }
import server/verbs { Verbs }
import ./results { LaneView }
import ./scans { RaceNumber }
import ./state { database, State }

pub fn add_routes(edit router: http.Router<Text>) {
  // A race may have any number of rulings, and its history is sent whole.
  options = http.Options { memory: system.no_limit, cpu: 10s }
  router.with(options, group => group.read("GET /races/:number/history", show))
}

// Revision 0 is the upload's, so it has no official or reason.
pub data Revision {
  revision: Int,
  at: Moment,
  official: Text?,
  reason: Text?,
  results: List<LaneView>,
}

pub Revision is Json { writes_null = true }

pub data History is Json { revisions: List<Revision> }

fn show(_: Staff<Text>, request: Request, number: RaceNumber) -> History {
  database.read(request, state => history_of(number, state))
}

// Whether this is what's stored of that revision.
spec fn is_stored(shown: Revision, revision: Int, number: RaceNumber, state: State) -> Bool {
  shown.revision == revision
    and if revision == 0 {
      state.races.row(number) is some(race)
        and shown.at == race.resolved_at
        and shown.official is none
        and shown.reason is none
        and results.are_lines_of(shown.results, race.standings)
    } else {
      state.rulings.row((number, revision)) is some(ruling)
        and shown.at == ruling.at
        and shown.official == ruling.official
        and shown.reason == ruling.reason
        and results.are_lines_of(shown.results, ruling.standings)
    }
}

fn history_of(number: RaceNumber, state: State) -> History {
  claim succeeds == state.races.has(number)
  claim if succeeds {
    result.revisions.size == 1 + state.rulings.count_under(number)
      and every at, shown in result.revisions { is_stored(shown, at, number, state) }
  }

  state.refuse_unknown_race(number)
  race = state.race(number)
  var revisions: List<Revision> = [
    Revision {
      revision: 0,
      at: race.resolved_at,
      official: none,
      reason: none,
      results: results.lines_of(race.standings),
    },
  ]

  for revision in 1..=state.revision_of(number) {
    ruling = state.ruling(number, revision)
    revisions.push(Revision {
      revision,
      at: ruling.at,
      official: ruling.official,
      reason: ruling.reason,
      results: results.lines_of(ruling.standings),
    })
  }

  History { revisions }
}
