import ./going_back

// Two columns make a thousandth, so ties are common.
const timeline = Timeline {
  timebase: Timebase { start_micros: 9_700_000, columns_per_second: 2_000 },
  columns: 6,
}

type FewLanes = Int where 1 <= it <= 4
type NearColumn = Int where -1 <= it <= 6
type Decision = nothing | column(NearColumn) | status(RuledStatus)
data Change { lane: FewLanes, renames: Bool, decision: Decision }

// A slow model of a result, from README.md's words on rulings. It has what's written for each lane.
type Sheet = Map<Int, Written>
data Written { athlete: Text, status: Text, column: Int? }

// A line of a result, as both the model and the code can give it.
data Line { place: Int?, lane: Int, written: Written, time: Int? }

// A result, as the code has it and as the model does.
data Revision { standings: List<Standing>, sheet: Sheet }

// Returns why this ruling should be refused, if it should.
fn refusal_of(sheet: Sheet, items: [Item]) -> Str? {
  decided = items.filter(item => item.column is not none or item.status is not none)
  if items.any(
    item => not sheet.has(item.lane) and (item.athlete is none or not decided.has(item))
  ) {
    return "incomplete"
  }

  if items.any(item => item.column is some(-1 | 6)) { return "bad_column" }
  if sheet.any(
    (lane, written) => written.status == "unread" and not decided.any(item => item.lane == lane)
  ) {
    return "unread"
  }

  none
}

fn write_on(edit sheet: Sheet, item: Item) {
  edit written = sheet.get_or_insert(item.lane, Written { athlete: "", status: "", column: none })
  if item.athlete is some(name) { written.athlete = name.replace(" ", "") }
  if item.status is some(status) {
    written = Written { ..written, status: status.name, column: none }
  }

  if item.column is some(column) { written = Written { ..written, status: "finished", column } }
}

fn Written.time(self) -> Int? { @column.map(column => 9_700 + (column + 1) / 2) }

// Returns the model's lines, in order.
fn lines_of(sheet: Sheet) -> List<Line> {
  times = sheet.filter_map((_, written) => written.time())
  lines = sheet.map((lane, written) => {
    place = written.time().map(own => 1 + times.count(other => other < own))
    Line { place, lane, written, time: written.time() }
  })

  lines.sorted_by(line => (line.place else 1_000, line.lane))
}

fn line_of(standing: Standing) -> Line {
  Standing { run, place } = standing
  (status, _) = "{run.outcome}".trim_prefix(":").cut('(')
  written = Written { athlete: run.entry.athlete, status, column: run.crossing()?.column }
  Line { place, lane: run.entry.lane, written, time: run.crossing()?.time }
}

fn items_of(changes: [Change], turn: Int) -> List<Item> {
  var items = List<Item>()
  for Change { lane, renames, decision } in changes {
    if items.any(item => item.lane == lane) { continue }
    items.push(Item {
      lane,
      athlete: if renames or decision is :nothing { " Name{turn}.{lane} " } else { none },
      column: if decision is :column(column) { column } else { none },
      status: if decision is :status(status) { status } else { none },
    })
  }

  items
}

// Each ruling may be followed by an appeal, which picks an earlier revision to go back to.
test "any series of rulings agrees with a plain model" (
  is_by_hand: Bool,
  rulings: List<(Change, Change?, Change?, u8?)>,
) {
  (outcome, status) = if is_by_hand {
    (Outcome.unread, "unread")
  } else {
    (Outcome.did_not_finish, "did_not_finish")
  }

  lanes: List<Lane> = [3, 2]
  var standings =
    ranking.rank(lanes.map(lane => Run { entry: Entry { lane, athlete: "Ann" }, outcome }))
  var sheet: Sheet = Map.of(lanes, lane => (lane, Written { athlete: "Ann", status, column: none }))
  var revisions: List<Revision> = [Revision { standings, sheet }]
  for turn, (first, second, third, appeal) in rulings {
    items = items_of([first, second else first, third else first], turn)
    known = if items.any(item => item.column is not none) { timeline } else { none }
    match refusal_of(sheet, items) {
      some("incomplete") => expect apply(standings, items, known) fails :incomplete(_)
      some("bad_column") => expect apply(standings, items, known) fails :bad_column(_)
      some(_) => expect apply(standings, items, known) fails :unread(_)
      none => {
        standings = apply(standings, items, known)
        for item in items { write_on(edit sheet, item) }
        revisions.push(Revision { standings, sheet })
      }
    }

    expect standings.map(line_of) == lines_of(sheet)

    if revisions.size == 1 { continue }
    earlier = revisions[(appeal else continue) % (revisions.size - 1)]
    if earlier.sheet.any((_, written) => written.status == "unread") {
      expect going_back.apply(standings, earlier.standings) fails :unread(_)
    } else if earlier.sheet.size < sheet.size {
      expect going_back.apply(standings, earlier.standings) fails :removed(_)
    } else {
      standings = going_back.apply(standings, earlier.standings)
      sheet = earlier.sheet
      revisions.push(Revision { standings, sheet })
    }

    expect standings.map(line_of) == lines_of(sheet)
  }
}
