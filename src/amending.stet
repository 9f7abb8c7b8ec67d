// Works out the result of a ruling that amends some of a race's lanes.
must not panic

import json { Json }
import ./ranking { Athlete, Crossing, Entry, Lane, Outcome, Run, Standing }
import ./timing { Timebase }

// A name as it's sent. As in an upload, the spaces around it don't count.
pub type Name = Text where Athlete.of(it.trim()) is not none, "has to be a name of up to 400 bytes"

// An outcome with no time that a ruling can give. It can't call a lane unread.
pub type RuledStatus = disqualified | did_not_start | did_not_finish | void

// What a ruling says of one lane.
pub data Item { lane: Lane, athlete: Name?, column: Int?, status: RuledStatus? }
  where column is none or status is none, "can't have both a column and a status",
    athlete is not none or column is not none or status is not none,
    "needs an athlete, a column or a status"

// A null is refused, since it could mean either "leave this" or "clear this".
pub Item is Json { null_is_none = false }

pub type Items = List<Item>
  where not it.is_empty() and it.all(item => it.count(other => other.lane == item.lane) == 1),
    "needs at least one item, and can't have a lane twice"

// All that a ruling needs from the race's scan.
pub data Timeline { timebase: Timebase, columns: u32 }

pub type Refusal = incomplete(Lane) | bad_column(Int) | unread(Lane)

pub fn needs_timeline(items: [Item]) -> Bool { items.any(item => item.column is not none) }

// Whether the run has no time, or that of a column of the scan.
pub spec fn is_on(timeline: Timeline, run: Run) -> Bool {
  if run.outcome is :finished(crossing) {
    crossing.column < timeline.columns
      and crossing.time == timeline.timebase.time_of(crossing.column)
  }
}

fn Timeline.fits(self, run: Run) -> Bool {
  claim result == is_on(self, run)

  Crossing { column, time } = run.crossing() else return true
  column < @columns and time == @timebase.time_of(column)
}

// Whether the timeline is there if a column needs it, and is the one that the times came from.
fn is_enough(timeline: Timeline?, standings: [Standing], items: [Item]) -> Bool {
  known = timeline else return not needs_timeline(items)
  standings.all(standing => known.fits(standing.run))
}

spec fn gives_outcome(item: Item) -> Bool { item.column is not none or item.status is not none }

// Whether the run has all that the item gives.
spec fn obeys(run: Run, item: Item) -> Bool {
  (if item.athlete is some(name) { run.entry.athlete.bytes == name.trim().bytes })
    and (if item.column is some(column) { run.crossing()?.column == column })
    and if item.status is some(status) {
      (status, run.outcome) is (:disqualified, :disqualified)
        | (:did_not_start, :did_not_start)
        | (:did_not_finish, :did_not_finish)
        | (:void, :void)
    }
}

// Whether the run is the earlier one's lane, with what the items give it and otherwise as it was.
spec fn follows(run: Run, earlier: Run, items: [Item]) -> Bool {
  run.entry.lane == earlier.entry.lane
    and match items.first_where(item => item.lane == earlier.entry.lane) {
      some(item) => obeys(run, item)
        and (item.athlete is not none or run.entry.athlete == earlier.entry.athlete)
        and (gives_outcome(item) or run.outcome == earlier.outcome)
      none => run == earlier
    }
}

// Whether `after` is `before` as the items change it, with no lane lost or made up.
pub spec fn is_ruled(after: [Standing], before: [Standing], items: [Item]) -> Bool {
  (every earlier in before {
    any line in after { follows(line.run, earlier.run, items) }
  })
    and (every item in items {
      any line in after { line.run.entry.lane == item.lane and obeys(line.run, item) }
    })
    and every line in after {
      ranking.has_lane(before, line.run.entry.lane)
        or any item in items { item.lane == line.run.entry.lane }
    }
}

spec fn is_fair_refusal(
  refusal: Refusal,
  standings: [Standing],
  items: [Item],
  timeline: Timeline?,
) -> Bool {
  match refusal {
    :incomplete(lane) => not ranking.has_lane(standings, lane) and any item in items {
      item.lane == lane and (item.athlete is none or not gives_outcome(item))
    }
    :bad_column(column) => items.any(item => item.column == column)
      and timeline is some(known)
      and not 0 <= column < known.columns
    :unread(lane) => standings.any(
      line => line.run.entry.lane == lane and line.run.outcome is :unread
    ) and every item in items { item.lane != lane or not gives_outcome(item) }
  }
}

pub fn apply(standings: [Standing], items: Items, timeline: Timeline?) -> List<Standing>
    fails Refusal {
  require is_enough(timeline, standings, items)
  claim if succeeds { is_ruled(result, standings, items) }
  claim if succeeds and ranking.is_result(standings) { ranking.is_result(result) }
  claim if succeeds { ranking.is_all_read(result) }
  claim if succeeds and timeline is some(known) {
    every line in result { is_on(known, line.run) }
  }

  claim if fails refusal { is_fair_refusal(refusal, standings, items, timeline) }

  runs = with_new_lanes(standings, items)
  ruled = amend_each(runs, items, timeline)
  if ruled.first_where(run => run.outcome is :unread) is some(run) {
    fail Refusal.unread(run.entry.lane)
  }

  proof lanes_stay_apart(runs, ruled, items)
  proof times_stay_in_order(standings, runs, ruled, items, timeline)
  proof every_item_is_obeyed(runs, ruled, items)
  ranked = ranking.rank(ruled)
  proof ranking.ranks_make_a_result(ranked, ruled)
  prove every run in ruled {
    any line in ranked { line.run == run }
  }

  prove every line in ranked { ruled.has(line.run) }
  ranked
}

// Whether each of the runs has been amended, in its place.
spec fn all_follow(ruled: [Run], runs: [Run], items: [Item]) -> Bool {
  ruled.size == runs.size and every at, run in ruled { follows(run, runs[at], items) }
}

proof fn lanes_stay_apart(runs: [Run], ruled: [Run], items: [Item]) {
  require all_follow(ruled, runs, items)
  claim if ranking.runs_have_each_lane_once(runs) { ranking.runs_have_each_lane_once(ruled) }
}

proof fn every_item_is_obeyed(runs: [Run], ruled: [Run], items: [Item]) {
  require all_follow(ruled, runs, items)
  require every item in items { items.count(other => other.lane == item.lane) == 1 }
  require every item in items {
    any run in runs { run.entry.lane == item.lane }
  }

  claim every item in items {
    any run in ruled { run.entry.lane == item.lane and obeys(run, item) }
  }
}

// With a timeline, every time is its column's. Without one, no time is new.
proof fn times_stay_in_order(
  standings: [Standing],
  runs: [Run],
  ruled: [Run],
  items: [Item],
  timeline: Timeline?,
) {
  require all_follow(ruled, runs, items)
  require every run in runs {
    run.outcome is :unread or any line in standings { line.run == run }
  }

  require match timeline {
    some(known) => every run in ruled { is_on(known, run) }
    none => every item in items { item.column is none }
  }

  claim if ranking.times_follow_columns(standings) { ranking.run_times_follow_columns(ruled) }
}

// A lane that the ruling adds starts as unread, and is then amended like any other.
fn with_new_lanes(standings: [Standing], items: [Item]) -> List<Run> fails Refusal {
  claim if succeeds {
    (every line in standings { result.has(line.run) })
      and (every item in items {
        any run in result { run.entry.lane == item.lane }
      })
      and every run in result { is_earlier_or_new(run, standings, items) }
  }

  claim if succeeds and ranking.has_each_lane_once(standings) {
    ranking.runs_have_each_lane_once(result)
  }

  claim if fails refusal {
    is_fair_refusal(refusal, standings, items, none) and refusal is :incomplete(_)
  }

  var runs = standings.map(standing => standing.run)
  for item in items {
    invariant every line in standings { runs.has(line.run) }
    invariant if ranking.has_each_lane_once(standings) { ranking.runs_have_each_lane_once(runs) }

    if runs.any(run => run.entry.lane == item.lane) { continue }
    name = item.athlete else fail Refusal.incomplete(item.lane)
    if item.column is none and item.status is none { fail Refusal.incomplete(item.lane) }
    runs.push(Run { entry: Entry { lane: item.lane, athlete: name.trim() }, outcome: :unread })
  }

  runs
}

spec fn is_earlier_or_new(run: Run, standings: [Standing], items: [Item]) -> Bool {
  (any line in standings { line.run == run })
    or (run.outcome is :unread
      and any item in items { item.lane == run.entry.lane and gives_outcome(item) })
}

fn amend_each(runs: [Run], items: [Item], timeline: Timeline?) -> List<Run> fails Refusal {
  require timeline is not none or not needs_timeline(items)
  claim if succeeds { all_follow(result, runs, items) }
  claim if succeeds and timeline is some(known) and (every run in runs { is_on(known, run) }) {
    every run in result { is_on(known, run) }
  }

  claim if fails refusal {
    is_fair_refusal(refusal, [], items, timeline) and refusal is :bad_column(_)
  }

  runs.map(run => amended(run, items, timeline))
}

fn amended(run: Run, items: [Item], timeline: Timeline?) -> Run fails Refusal {
  require timeline is not none or not needs_timeline(items)
  claim if succeeds { follows(result, run, items) }
  claim if succeeds and timeline is some(known) and is_on(known, run) { is_on(known, result) }

  item = items.first_where(item => item.lane == run.entry.lane) else return run
  var ruled = run
  if item.athlete is some(name) { ruled.entry.athlete = name.trim() }
  if item.status is some(status) { ruled.outcome = outcome_of(status) }
  if (item.column, timeline) is (some(column), some(known)) {
    if not 0 <= column < known.columns { fail Refusal.bad_column(column) }
    ruled.outcome = :finished(Crossing { column, time: known.timebase.time_of(column) })
  }

  ruled
}

table outcome_of(status: RuledStatus) -> Outcome {
  :disqualified   => :disqualified
  :did_not_start  => :did_not_start
  :did_not_finish => :did_not_finish
  :void           => :void
}
