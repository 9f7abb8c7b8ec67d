// These break the rules on purpose. No route does, so nothing else would notice a weakened rule.
import ./ranking { Entry, Run }

fn race(arrival: Int) -> Race {
  run = Run { entry: Entry { lane: 1, athlete: "Ann" }, outcome: :did_not_finish }
  Race(arrival, Moment.epoch(), attachments.fake_file(), [Standing { run, place: none }])
}

fn ruling(official: Str = "kim") -> Ruling {
  Ruling(Moment.epoch(), official, "Protest upheld", race(0).standings)
}

// Whether the rules let `caller` make this edit to a State that has race 1, with one ruling.
fn is_allowed(caller: Str, role: Int = 0, make_edit: fn(edit State)) -> Bool {
  var before = State {}
  before.races.insert(1, race(0))
  before.rulings.insert((1, 1), ruling())
  var after = copy before, tx = saved_state.fake_tx(caller, Moment.epoch(), role)
  make_edit(edit after)
  saved_state.run_rules(before, after, edit tx)
  tx.broken_rule is none
}

test "a race can be added, but never changed or removed" {
  expect is_allowed("key:1", state => state.races.insert(2, race(1)))
  expect not is_allowed("key:1", state => state.races.put(1, race(1)))
  expect not is_allowed("key:1", state => state.races.remove(1))
}

test "a race can't be given another scan, date or line" {
  first = race(0)
  other_file = Race { ..first, scan: attachments.fake_file("another scan") }
  later = Race { ..first, resolved_at: Moment.epoch() + 1s }
  var renamed = copy first
  renamed.standings[0].run.entry.athlete = "Bo"
  for changed in [other_file, later, renamed] {
    expect not is_allowed("key:1", state => state.races.put(1, changed))
  }
}

test "neither an official nor an anonymous caller can add a race" {
  expect not is_allowed(each("judge", ""), state => state.races.insert(2, race(1)))
}

test "a ruling can be added, but never changed or removed" {
  expect is_allowed("judge", role: 1, state => state.rulings.insert((1, 2), ruling()))
  expect not is_allowed("judge", role: 1, state => state.rulings.put((1, 1), ruling("judge")))
  expect not is_allowed("judge", role: 1, state => state.rulings.remove((1, 1)))
}

test "a ruling has to be the next revision of a stored race" {
  key: (RaceNumber, Int) = each((1, 0), (1, 3), (2, 1))
  expect not is_allowed("judge", role: 1, state => state.rulings.insert(key, ruling()))
}

test "only an official can add a ruling" {
  (caller, role) = each(("", 0), ("guest", 0), ("key:1", 0), ("key:1", 1))
  expect not is_allowed(caller, role, state => state.rulings.insert((1, 2), ruling()))
}
