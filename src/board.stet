// The stadium's results page, which shows the race that was resolved last at the top.
import markup
import server/http { Anyone, Request, Response }
import server/page
import server/store
import server/updates
import server/verbs { Verbs }
import ./results { LaneView, RaceView, Status }
import ./scans { RaceNumber }
import ./state { database, State }

const races_per_page = 10
const style: Html = embed "board_style.html"
const script: Literal = embed "board.js"

pub fn add_routes(edit router: http.Router<Text>) {
  router.read("GET /", show)
  router.read("GET /board.js", (_: Anyone) => http.asset("text/javascript; charset=utf-8", script))
  router.stream("GET /events", watch)
}

fn watch(_: Anyone, edit out: http.Stream, request: Request) {
  // Streams are counted by address, and everyone on the stadium's network may share one.
  options = updates.Options { max_per_caller: 1_000 }

  // No race or ruling is ever removed, so their count rises with every change to the page.
  updates.notify_on_change(request, "", edit out, options, () => {
    state = database.state()
    some(state.races.size() + state.rulings.size())
  })
}

data Position is http.Query { from: Text = "" }

fn show(_: Anyone, request: Request, position: Position) -> Response {
  store.Page { items: races, next } = database.read(request, state => latest(state, position.from))
  tables: List<Html> = if races.is_empty() {
    ["<p>No results yet.</p>"]
  } else {
    races.map(race_table)
  }

  link: Html = if next is some(cursor) { "<a href='/?from={cursor}'>Earlier races</a>" } else { "" }
  page.html(200, """
    <!doctype html>
    <html lang="en">
    <meta charset="utf-8">
    <meta name="viewport" content="width=device-width, initial-scale=1">
    <title>Results</title>
    {style}
    <script src="/board.js" defer></script>
    <h1>Results</h1>
    <div id="sign" role="alert"></div>
    <main id="photo-finish-results">{tables}{link}</main>
    </html>
    """)
}

fn latest(state: State, cursor: Str) -> store.Page<RaceView> {
  claim every view in result.items {
    RaceNumber.of(view.race) is some(number) and results.is_view_of(view, number, state)
  }

  latest_first = state.races.all_by(it => it.arrival).reversed()
  found = latest_first.page(cursor, races_per_page, (number, _) => number)
  views = found.items.map(number => results.view_of(number, state))
  store.Page { items: views, next: found.next }
}

spec fn place_cell(line: LaneView) -> [u8] {
  place = line.place else return []
  if line.dead_heat { "=" + signed_decimal(place) } else { signed_decimal(place) }
}

spec fn time_cell(line: LaneView) -> [u8] {
  if line.time is some(time) { return time.bytes }
  match line.status {
    :finished => []
    :disqualified => "DQ".bytes
    :did_not_start => "DNS".bytes
    :did_not_finish => "DNF".bytes
    :unread => "Photo".bytes
    :void => "Void".bytes
  }
}

spec fn detail_cell(line: LaneView, all: [LaneView]) -> [u8] {
  raw = line.raw_time else return []
  if all.count(other => other.time == line.time) > 1 { "(" + raw.bytes + ")" } else { [] }
}

spec fn cell(text: [u8]) -> [u8] { "<td>" + text.html_escaped() + "</td>" }

spec fn row_markup(line: LaneView, all: [LaneView]) -> [u8] {
  "<tr>"
    + cell(place_cell(line))
    + cell(signed_decimal(line.lane))
    + cell(line.athlete.bytes)
    + cell(time_cell(line))
    + cell(detail_cell(line, all))
    + "</tr>"
}

fn race_table(race: RaceView) -> Html {
  spec note = if race.revision > 0 { "<small> Judges' ruling</small>".bytes } else { [] }
  spec caption = "<caption>Race " + signed_decimal(race.race) + note + "</caption>"
  spec body = race.results.flat_map(line => row_markup(line, race.results))
  claim result.text().bytes.starts_with("<table>\n" + caption)
  claim result.text().bytes.ends_with("<tbody>" + body + "</tbody>\n</table>")

  lines = race.results
  var rows: Html = ""
  for at, line in lines {
    invariant rows.text().bytes == lines[..at].flat_map(done => row_markup(done, lines))

    rows.add(row_of(line, lines))
  }

  mark: Html = if race.revision > 0 { "<small> Judges' ruling</small>" } else { "" }
  """
    <table>
    <caption>Race {race.race}{mark}</caption>
    <thead><tr><th>Place</th><th>Lane</th><th>Athlete</th><th>Time</th><th></th></tr></thead>
    <tbody>{rows}</tbody>
    </table>
    """
}

fn row_of(line: LaneView, all: [LaneView]) -> Html {
  claim result.text().bytes == row_markup(line, all)

  place = line.place.map(number => if line.dead_heat { "={number}" } else { "{number}" }) else ""
  time = line.time else mark_for(line.status)

  // Where official times are equal, the thousandths explain the order.
  is_close = all.count(other => other.time == line.time) > 1
  detail = if is_close and line.raw_time is some(raw) { "({raw})" } else { "" }
  "<tr><td>{place}</td><td>{line.lane}</td><td>{line.athlete}</td><td>{time}</td><td>{detail}</td></tr>"
}

// What stands in place of a time.
table mark_for(status: Status) -> Str {
  :finished       => ""
  :disqualified   => "DQ"
  :did_not_start  => "DNS"
  :did_not_finish => "DNF"
  :unread         => "Photo"
  :void           => "Void"
}
