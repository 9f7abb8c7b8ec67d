// Puts a race's athletes in order, and gives them their places.
must not panic

import server/store
import ./timing { Column, Thousandths }

pub type Lane = Int where 1 <= it <= 255

// The messages that refuse a form's name and a ruling's both quote this limit.
pub type Athlete = Text where not it.is_blank() and it.size <= 400

// Who is in a lane.
pub data Entry { lane: Lane, athlete: Athlete }

// Where in the scan a torso reached the line, and the raw time of that column.
pub data Crossing { column: Column, time: Thousandths }

// A lane is `unread` until an official has read it from the picture. A `void` line doesn't count.
pub type Outcome =
  | finished(Crossing)
  | disqualified
  | did_not_start
  | did_not_finish
  | unread
  | void

pub data Run { entry: Entry, outcome: Outcome }

pub fn Run.crossing(self) -> Crossing? {
  if @outcome is :finished(crossing) { crossing } else { none }
}

// A run as it was stored before there were rulings. An athlete with no crossing did not finish.
data RunV1 { entry: Entry, crossing: Crossing? }
pub RunV1 is store.Row

pub Run is store.Row {
  version = 2
  fn upgrade(take old: RunV1) -> Run {
    outcome: Outcome = if old.crossing is some(at) { :finished(at) } else { :did_not_finish }
    Run { entry: old.entry, outcome }
  }
}

// A line of the result. Only a finisher has a place.
pub data Standing { run: Run, place: Int? }

// The order as the rules give it: by official time, then by thousandths, and finishers first.
pub spec fn beats(a: Run, b: Run) -> Bool {
  match (a.crossing(), b.crossing()) {
    (some(x), some(y)) => {
      (x_official, y_official) = ((x.time + 9) / 10, (y.time + 9) / 10)
      x_official < y_official or (x_official == y_official and x.time < y.time)
    }
    (some(_), none) => true
    (none, _) => false
  }
}

// Whether the lines are in order, and each finisher's place follows all those who beat them.
pub spec fn is_ranked(standings: [Standing]) -> Bool {
  runs = standings.map(standing => standing.run)
  every at, standing in standings {
    (every earlier in 0..at { not beats(standing.run, standings[earlier].run) })
      and match standing.place {
        some(place) => standing.run.crossing() is not none
          and place == 1 + runs.count(other => beats(other, standing.run))
        none => standing.run.crossing() is none
      }
  }
}

// Whether those who tie, or have no time, are listed by lane.
pub spec fn lists_ties_by_lane(standings: [Standing]) -> Bool {
  every at, standing in standings {
    every earlier in standings[..at] {
      beats(earlier.run, standing.run) or earlier.run.entry.lane <= standing.run.entry.lane
    }
  }
}

pub spec fn has_each_lane_once(standings: [Standing]) -> Bool {
  entries = standings.map(standing => standing.run.entry)
  every entry in entries { entries.count(other => other.lane == entry.lane) <= 1 }
}

// Whether nobody has an earlier time than someone whose column isn't later.
pub spec fn times_follow_columns(standings: [Standing]) -> Bool {
  every a in standings {
    every b in standings {
      if (a.run.crossing(), b.run.crossing()) is (some(x), some(y)) and x.column <= y.column {
        x.time <= y.time
      }
    }
  }
}

// What can be told of a race's result from its lines alone.
pub spec fn is_result(standings: [Standing]) -> Bool {
  standings.size > 0
    and has_each_lane_once(standings)
    and is_ranked(standings)
    and lists_ties_by_lane(standings)
    and times_follow_columns(standings)
}

pub spec fn is_all_read(standings: [Standing]) -> Bool {
  every standing in standings { standing.run.outcome is not :unread }
}

pub spec fn has_lane(standings: [Standing], lane: Int) -> Bool {
  any standing in standings { standing.run.entry.lane == lane }
}

pub spec fn loses_no_lane(after: [Standing], before: [Standing]) -> Bool {
  every earlier in before { has_lane(after, earlier.run.entry.lane) }
}

// Rounding up keeps times in order, so the thousandths alone decide.
fn Run.sort_time(self) -> Int { @crossing()?.time else Int.max_value() }

fn place_of(run: Run, runs: [Run]) -> Int? {
  claim (result is none) == (run.crossing() is none)
  claim if result is some(place) { place == 1 + runs.count(other => beats(other, run)) }

  if run.crossing() is none { return none }
  1 + runs.count(other => other.sort_time() < run.sort_time())
}

// Returns the runs in finishing order. A dead heat shares its place, and uses up the next one, as
// in 1, 2, 2, 4. Those who tie, or have no time, are listed by lane.
pub fn rank(runs: [Run]) -> List<Standing> {
  claim is_permutation(result.map(standing => standing.run), runs)
  claim is_permutation(result.map(standing => standing.run.entry), runs.map(run => run.entry))
  claim is_ranked(result)
  claim lists_ties_by_lane(result)

  runs
    .sorted_by(run => (run.sort_time(), run.entry.lane))
    .map(run => Standing { run, place: place_of(run, runs) })
}

// A result has to satisfy `has_each_lane_once` and `times_follow_columns`. These two say the same
// of runs that aren't ranked yet, and `ranks_make_a_result` carries them over to the ranked lines.
pub spec fn runs_have_each_lane_once(runs: [Run]) -> Bool {
  every at, run in runs {
    every earlier in 0..at { runs[earlier].entry.lane != run.entry.lane }
  }
}

pub spec fn run_times_follow_columns(runs: [Run]) -> Bool {
  every a in runs {
    every b in runs {
      if (a.outcome, b.outcome) is (:finished(x), :finished(y)) and x.column <= y.column {
        x.time <= y.time
      }
    }
  }
}

pub proof fn ranks_make_a_result(standings: [Standing], runs: [Run]) {
  require is_permutation(standings.map(standing => standing.run), runs)
  claim if runs_have_each_lane_once(runs) { has_each_lane_once(standings) }
  claim if run_times_follow_columns(runs) { times_follow_columns(standings) }
}

// What an athlete would protest, whatever formula gives the places.
pub proof fn places_follow_times(standings: [Standing]) {
  claim if is_ranked(standings) {
    every a in standings {
      every b in standings {
        if (a.run.crossing(), b.run.crossing(), a.place, b.place)
            is (some(x), some(y), some(p), some(q)) {
          (x.time < y.time) == (p < q) and (x.time == y.time) == (p == q)
        }
      }
    }
  }
}

// A void line has no time or place, and a finisher's place counts only the other lines.
pub proof fn void_lines_take_no_place(standings: [Standing]) {
  require is_ranked(standings)
  claim every line in standings {
    if line.run.outcome is :void { line.place is none and line.run.crossing() is none }
  }

  claim every line in standings {
    if line.place is some(place) {
      place
        == 1 + standings
          .map(other => other.run)
          .count(run => run.outcome is not :void and beats(run, line.run))
    }
  }
}
