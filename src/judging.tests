import ./fake_camera { Patch, Shot, runner }
import ./fake_finish { Drawn }

fn judge(shot: Shot, lanes: [Lane]) -> List<Standing> {
  resolve(scans.decode(shot.file()), lanes.map(lane => Entry { lane, athlete: "Runner {lane}" }))
}

test "a lane that's named twice, isn't in the scan or is cut off refuses the race" {
  shot = Shot { patches: runner(1, 200) + runner(2, -5) }
  expect judge(shot, [1, 3, 1]) fails :repeated(1)
  expect judge(shot, [1, 5]) fails :not_in_scan(5)
  expect judge(shot, [1, 2]) fails :cut_off(2)
}

test "someone in a lane that isn't named is ignored only if they're behind every finisher" {
  shot = Shot { patches: runner(1, 200) + runner(2, 300) }
  [standing] = judge(shot, [1]) else panic("one lane")
  expect standing.place == 1 and standing.run.crossing() == Crossing { column: 200, time: 9_600 }
  expect judge(shot, [2]) fails :unnamed(1)
  expect judge(shot, [3, 4]).all(line => line.run.outcome is :did_not_finish)
}

// The range is small, so that ties are common.
type NearColumn = Int where 80 <= it <= 100

test "the result is the race that was drawn" (drawn: [NearColumn?; 4]) {
  var patches = List<Patch>()
  for index, column in drawn {
    if column is some(at) { patches += runner(index + 1, at) }
  }

  // Two columns make a thousandth, and half of one is rounded up.
  times = drawn.map(column => column.map(at => 9_500 + (at + 1) / 2))
  standings = judge(Shot { columns: 160, patches }, [3, 1, 4, 2])
  expect standings.map(standing => standing.run.entry.lane).sorted() == [1, 2, 3, 4]
  for Standing { run, place } in standings {
    time = times[run.entry.lane - 1]
    expect run.entry.athlete == "Runner {run.entry.lane}"
    expect run.crossing()?.column == drawn[run.entry.lane - 1] and run.crossing()?.time == time
    expect place
      == time.map(own => 1 + times.count(other => other is some(theirs) and theirs < own))
  }
}

test "uneven lanes on an uneven track are each judged by their own rows" (seed: u64) {
  finish = fake_finish.of_seed(seed)
  entries = finish.lanes.map(drawn => Entry { lane: drawn.lane, athlete: "Runner {drawn.lane}" })
  standings = resolve(scans.decode(finish.recording.file()), entries)
  expect standings.size == finish.lanes.size
  for drawn in finish.lanes {
    Standing { run, place } = standings.first_where(line => line.run.entry.lane == drawn.lane)
      else panic("a lane is missing")
    expect run.crossing()?.column == drawn.column and run.crossing()?.time == drawn.time
    expect place == finish.place_of(drawn)
  }
}

test "whichever lanes are named, a finisher has their true place or the race is refused" (
  seed: u64,
  is_named: [Bool; 6],
) {
  finish = fake_finish.of_seed(seed)
  var named = List<Drawn>()
  for at, drawn in finish.lanes {
    if is_named[at] { named.push(drawn) }
  }

  entries = named.map(drawn => Entry { lane: drawn.lane, athlete: "Ann" })
  scan = scans.decode(finish.recording.file())
  slowest = named.filter_map(drawn => drawn.time).max() else -1
  rivals = finish.lanes.filter(
    drawn => not named.has(drawn) and drawn.time is some(time) and time <= slowest
  )
  if rivals.map(drawn => drawn.lane).min() is some(lowest) {
    expect resolve(scan, entries) fails :unnamed(lane) and lane == lowest
    return
  }

  standings = resolve(scan, entries)
  for drawn in named {
    line = standings.first_where(line => line.run.entry.lane == drawn.lane) else panic("no line")
    expect line.place == finish.place_of(drawn)
    if drawn.time is none { continue }
    expect finish.lanes.all(other => other.time != drawn.time or named.has(other))
  }
}

test "a scan with any part of a torso gives its true column, or is refused" (seed: u64, at: u16) {
  finish = fake_finish.of_seed(seed)
  columns = Int(finish.recording.columns)
  cut = 1 + at % (columns - 1)
  (start, end) = each((0, cut), (cut, columns))
  scan = scans.decode(finish.recording.cropped(start, end).file())

  // A flash that's cut off can't be told from a torso that is, so it's refused too.
  starts_in_flash = 1 <= start < finish.torso_columns()
  for drawn in finish.lanes {
    first = drawn.column else continue
    after = first + finish.torso_columns()
    entry = Entry { lane: drawn.lane, athlete: "Ann" }
    if start < first and after <= end and not starts_in_flash {
      expect run_of(scan, entry).crossing()?.column == first - start
    } else if start < after and first < end {
      expect run_of(scan, entry) fails :cut_off(_)
    }
  }
}

test "in any light, a race is judged unless a named lane's column hides the track or has a rival" (
  seed: u64,
  light: u64,
) {
  recording = fake_finish.with_light(fake_finish.of_seed(seed), light)
  scan = scans.decode(recording.file())
  all = scan.bands.map(band => Entry { lane: band.lane, athlete: "Ann" })
  left_out = each(0..all.size)
  entries = all[left_out..]
  crossings = entries.filter_map(entry => run_of(scan, entry).crossing())
  columns = crossings.map(crossing => crossing.column)
  rivals = all[..left_out].filter(entry => {
    run_of(scan, entry).crossing() is some(own) and crossings.any(other => own.time <= other.time)
  })

  if columns.sorted().first_where(column => fake_finish.hides_track(recording, column))
      is some(earliest) {
    expect resolve(scan, entries) fails :bad_light(named_column) and named_column == earliest
  } else if rivals.map(entry => entry.lane).min() is some(lowest) {
    expect resolve(scan, entries) fails :unnamed(lane) and lane == lowest
  } else {
    expect resolve(scan, entries).filter_map(line => line.run.crossing()?.column).sorted()
      == columns.sorted()
  }
}
