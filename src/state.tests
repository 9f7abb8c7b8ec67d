// These break the rules on purpose. No route does, so nothing else would notice a weakened rule.
import ./ranking { Entry, Run }

fn race(arrival: Int) -> Race {
  run = Run { entry: Entry { lane: 1, athlete: "Ann" }, outcome: :did_not_finish }
  Race(arrival, Moment.epoch(), attachments.fake_file(), [Standing { run, place: none }])
}

// Whether the rules let `caller` make this edit to a State that has race 1.
fn is_allowed(caller: Str, make_edit: fn(edit State)) -> Bool {
  var before = State {}
  before.races.insert(1, race(0))
  var after = copy before, tx = saved_state.fake_tx(caller, Moment.epoch())
  make_edit(edit after)
  saved_state.run_rules(before, after, edit tx)
  tx.broken_rule is none
}

test "a race can be added, but never changed or removed" {
  expect is_allowed("key:1", state => state.races.insert(2, race(1)))
  expect not is_allowed("key:1", state => state.races.put(1, race(1)))
  expect not is_allowed("key:1", state => state.races.remove(1))
}

test "a race can't be given another scan, date or line" {
  first = race(0)
  other_file = Race { ..first, scan: attachments.fake_file("another scan") }
  later = Race { ..first, resolved_at: Moment.epoch() + 1s }
  var renamed = copy first
  renamed.standings[0].run.entry.athlete = "Bo"
  for changed in [other_file, later, renamed] {
    expect not is_allowed("key:1", state => state.races.put(1, changed))
  }
}

test "neither an official nor an anonymous caller can add a race" {
  expect not is_allowed(each("judge", ""), state => state.races.insert(2, race(1)))
}
