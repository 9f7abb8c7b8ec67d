// Ranks these times, which are for lanes 1, 2 and so on, and returns each line's lane and place.
fn places(times: [Thousandths?]) -> List<(Int, Int?)> {
  var runs = List<Run>()
  for index, time in times {
    outcome =
      time.map(raw => Outcome.finished(Crossing { column: 0, time: raw })) else :did_not_finish
    runs.push(Run { entry: Entry { lane: index + 1, athlete: "Ann" }, outcome })
  }

  runs.reverse()  // The upload's order mustn't matter.
  rank(runs).map(standing => (standing.run.entry.lane, standing.place))
}

test "equal hundredths are ordered by their thousandths" {
  expect places([9_789, 9_784, 9_810]) == [(2, 1), (1, 2), (3, 3)]
}

test "a dead heat shares its place, and uses up the next" {
  expect places([11_070, 11_068, 11_068, 10_920]) == [(4, 1), (2, 2), (3, 2), (1, 4)]
  expect places([10_000, 10_000, 10_000]) == [(1, 1), (2, 1), (3, 1)]
}

test "those who didn't finish come last, with no place" {
  expect places([none, 12_000, none]) == [(2, 1), (1, none), (3, none)]
  expect places([none]) == [(1, none)]
  expect places([]) == []
}

test "those with no time are listed by lane, whatever their status" {
  won = Outcome.finished(Crossing { column: 0, time: 9_580 })
  outcomes: List<Outcome> = [:unread, :did_not_finish, won, :disqualified, :did_not_start]
  runs = List.filled_by(5, at => {
    Run { entry: Entry { lane: at + 1, athlete: "Ann" }, outcome: outcomes[at] }
  })

  expect rank(runs.reversed()).map(standing => (standing.run.entry.lane, standing.place))
    == [(3, 1), (1, none), (2, none), (4, none), (5, none)]
}
