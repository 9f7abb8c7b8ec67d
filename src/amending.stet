// Works out the result that a ruling leaves.
must not panic

import json { Json }
import ./ranking { Athlete, Crossing, Entry, Lane, Outcome, Run, Standing }
import ./timing { Column, Timebase }

// A name as it's sent. As in an upload, the spaces around it don't count.
pub type Name = Text
  where not it.trim().is_blank() and it.trim().size <= 400, "has to be a name of up to 400 bytes"

pub type Status = disqualified | did_not_start | did_not_finish

// What a ruling says of one lane.
pub data Item { lane: Lane, athlete: Name?, column: Int?, status: Status? }
  where column is none or status is none, "can't have both a column and a status",
    athlete is not none or column is not none or status is not none,
    "needs an athlete, a column or a status"

// A null is refused, since it could mean either "leave this" or "clear this".
pub Item is Json { null_is_none = false }

pub type Items = List<Item>
  where not it.is_empty() and it.all(item => it.count(other => other.lane == item.lane) == 1),
    "needs at least one item, and can't have a lane twice"

// All that a ruling needs from the race's scan.
pub data Timeline { timebase: Timebase, columns: u32 }

pub type Refusal = incomplete(Lane) | bad_column(Int) | unread(Lane)

pub fn needs_timeline(items: [Item]) -> Bool { items.any(item => item.column is not none) }

// Whether the run has no time, or that of a column of the scan.
pub fn Timeline.fits(self, run: Run) -> Bool {
  Crossing { column, time } = run.crossing() else return true
  column < @columns and time == @timebase.time_of(column)
}

pub fn apply(standings: [Standing], items: Items, timeline: Timeline?) -> List<Standing>
    fails Refusal {
  require match timeline {
    some(known) => standings.all(standing => known.fits(standing.run))
    none => not needs_timeline(items)
  }

  runs = standings.map(standing => standing.run) + new_runs(standings, items)
  ruled = runs.map(run => {
    item = items.first_where(item => item.lane == run.entry.lane) else return run
    amended(run, item, timeline)
  })

  if ruled.first_where(run => run.outcome is :unread) is some(run) {
    fail Refusal.unread(run.entry.lane)
  }

  ranking.rank(ruled)
}

// A lane that the ruling adds starts as unread, and is then amended like any other.
fn new_runs(standings: [Standing], items: [Item]) -> List<Run> fails Refusal {
  items.filter(item => standings.all(line => line.run.entry.lane != item.lane)).map(item => {
    name = item.athlete else fail Refusal.incomplete(item.lane)
    if item.column is none and item.status is none { fail Refusal.incomplete(item.lane) }
    Run { entry: Entry { lane: item.lane, athlete: name.trim() }, outcome: :unread }
  })
}

fn amended(run: Run, item: Item, timeline: Timeline?) -> Run fails Refusal {
  require item.column is none or timeline is not none

  var ruled = run
  if item.athlete is some(name) { ruled.entry.athlete = name.trim() }
  if item.status is some(status) { ruled.outcome = outcome_of(status) }
  if (item.column, timeline) is (some(column), some(known)) {
    if not 0 <= column < known.columns { fail Refusal.bad_column(column) }
    ruled.outcome = :finished(Crossing { column, time: known.timebase.time_of(column) })
  }

  ruled
}

table outcome_of(status: Status) -> Outcome {
  :disqualified   => :disqualified
  :did_not_start  => :did_not_start
  :did_not_finish => :did_not_finish
}
