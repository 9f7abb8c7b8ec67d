import ./going_back

// Two columns make a thousandth, so ties are common.
const timeline = Timeline {
  timebase: Timebase { start_micros: 9_700_000, columns_per_second: 2_000 },
  columns: 6,
}

type FewLanes = Int where 1 <= it <= 4
type NearColumn = Int where -1 <= it <= 6
type Decision = nothing | column(NearColumn) | status(RuledStatus)
data Change { lane: FewLanes, renames: Bool, decision: Decision }

// A slow model of a result, from the ticket's words. Each lane has a name, a status and a column.
type Sheet = Map<Int, (Text, Text, Int?)>

// Returns why the ticket refuses this ruling, if it does.
fn refusal_of(sheet: Sheet, items: [Item]) -> Str? {
  decided = items.filter(item => item.column is not none or item.status is not none)
  if items.any(
    item => not sheet.has(item.lane) and (item.athlete is none or not decided.has(item))
  ) {
    return "incomplete"
  }

  if items.any(item => item.column is some(-1 | 6)) { return "bad_column" }
  if sheet.any((lane, line) => line.1 == "unread" and not decided.any(item => item.lane == lane)) {
    return "unread"
  }

  none
}

fn write_on(edit sheet: Sheet, item: Item) {
  edit line = sheet.get_or_insert(item.lane, ("", "", none))
  if item.athlete is some(name) { line.0 = name.replace(" ", "") }
  if item.status is some(status) { line = (line.0, status.name, none) }
  if item.column is some(column) { line = (line.0, "finished", column) }
}

// Returns each line's place, lane, name, status, column and time, in order.
fn lines_of(sheet: Sheet) -> List<(Int?, Int, Text, Text, Int?, Int?)> {
  times = sheet.filter_map((_, line) => line.2.map(column => 9_700 + (column + 1) / 2))
  sheet
    .map((lane, line) => {
      time = line.2.map(column => 9_700 + (column + 1) / 2)
      (
        time.map(own => 1 + times.count(other => other < own)),
        lane,
        copy line.0,
        copy line.1,
        line.2,
        time,
      )
    })
    .sorted_by(line => (line.0 else 1_000, line.1))
}

fn line_of(standing: Standing) -> (Int?, Int, Text, Text, Int?, Int?) {
  Standing { run, place } = standing
  status = "{run.outcome}".trim_prefix(":").cut('(').0
  (place, run.entry.lane, run.entry.athlete, status, run.crossing()?.column, run.crossing()?.time)
}

fn items_of(changes: [Change], turn: Int) -> List<Item> {
  var items = List<Item>()
  for Change { lane, renames, decision } in changes {
    if items.any(item => item.lane == lane) { continue }
    items.push(Item {
      lane,
      athlete: if renames or decision is :nothing { " Name{turn}.{lane} " } else { none },
      column: if decision is :column(column) { column } else { none },
      status: if decision is :status(status) { status } else { none },
    })
  }

  items
}

// Each ruling may be followed by an appeal, which picks an earlier revision to go back to.
test "any series of rulings agrees with a plain model" (
  is_by_hand: Bool,
  rulings: List<(Change, Change?, Change?, u8?)>,
) {
  (outcome, status) = if is_by_hand {
    (Outcome.unread, "unread")
  } else {
    (Outcome.did_not_finish, "did_not_finish")
  }

  lanes: List<Lane> = [3, 2]
  var standings =
    ranking.rank(lanes.map(lane => Run { entry: Entry { lane, athlete: "Ann" }, outcome }))
  var sheet: Sheet = Map.of(lanes, lane => (lane, ("Ann", status, none)))
  var revisions: List<(List<Standing>, Sheet)> = [(standings, sheet)]
  for turn, (first, second, third, appeal) in rulings {
    items = items_of([first, second else first, third else first], turn)
    known = if items.any(item => item.column is not none) { timeline } else { none }
    match refusal_of(sheet, items) {
      some("incomplete") => expect apply(standings, items, known) fails :incomplete(_)
      some("bad_column") => expect apply(standings, items, known) fails :bad_column(_)
      some(_) => expect apply(standings, items, known) fails :unread(_)
      none => {
        standings = apply(standings, items, known)
        for item in items { write_on(edit sheet, item) }
        revisions.push((standings, sheet))
      }
    }

    expect standings.map(line_of) == lines_of(sheet)

    if revisions.size == 1 { continue }
    (earlier, earlier_sheet) = revisions[(appeal else continue) % (revisions.size - 1)]
    if earlier_sheet.any((_, line) => line.1 == "unread") {
      expect going_back.apply(standings, earlier) fails :unread(_)
    } else if earlier_sheet.size < sheet.size {
      expect going_back.apply(standings, earlier) fails :removed(_)
    } else {
      standings = going_back.apply(standings, earlier)
      sheet = earlier_sheet
      revisions.push((standings, sheet))
    }

    expect standings.map(line_of) == lines_of(sheet)
  }
}
