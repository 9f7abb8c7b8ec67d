// These break the rules on purpose. No route does, so nothing else would notice a weakened rule.

fn race(seconds: Int) -> Race { Race { resolved_at: Moment.from_seconds(seconds) } }

// Whether the rules allow this edit of a State that has race 1.
fn is_allowed(make_edit: fn(edit State)) -> Bool {
  var before = State {}
  before.races.insert(1, race(0))
  var after = copy before, tx = saved_state.fake_tx("camera", Moment.epoch())
  make_edit(edit after)
  saved_state.run_rules(before, after, edit tx)
  tx.broken_rule is none
}

test "a race can be added, but never changed or removed" {
  expect is_allowed(state => state.races.insert(2, race(60)))
  expect not is_allowed(state => state.races.put(1, race(60)))
  expect not is_allowed(state => state.races.remove(1))
}
