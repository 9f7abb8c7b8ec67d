// The stadium's results page, which shows the race that was resolved last at the top.
import markup
import server/http { Anyone, Request, Response }
import server/page
import server/updates
import server/verbs { Verbs }
import ./results { LaneView, RaceView }
import ./state { database }

const races_per_page = 10
const style: Html = embed "board_style.html"
const script: Literal = embed "board.js"

pub fn add_routes(edit router: http.Router<Text>) {
  router.read("GET /", show)
  router.read("GET /board.js", (_: Anyone) => http.asset("text/javascript; charset=utf-8", script))
  router.stream("GET /events", watch)
}

fn watch(_: Anyone, edit out: http.Stream, request: Request) {
  // Streams are counted by address, and everyone on the stadium's network may share one.
  options = updates.Options { max_per_caller: 1_000 }

  // A race is never changed or removed, so their count rises with every change to the page.
  updates.notify_on_change(
    request,
    "",
    edit out,
    options,
    () => some(database.state().races.size()),
  )
}

data Position is http.Query { from: Text = "" }

fn show(_: Anyone, request: Request, position: Position) -> Response {
  (races, next) = database.read(request, state => {
    latest_first = state.races.all_by(it => it.arrival).reversed()
    found = latest_first.page(
      position.from,
      races_per_page,
      (number, race) => results.view_of(number, race),
    )
    (found.items, found.next)
  })

  tables: List<Html> = if races.is_empty() {
    ["<p>No results yet.</p>"]
  } else {
    races.map(race_table)
  }

  link: Html = if next is some(cursor) { "<a href='/?from={cursor}'>Earlier races</a>" } else { "" }
  page.html(200, """
    <!doctype html>
    <html lang="en">
    <meta charset="utf-8">
    <meta name="viewport" content="width=device-width, initial-scale=1">
    <title>Results</title>
    {style}
    <script src="/board.js" defer></script>
    <h1>Results</h1>
    <main>{tables}{link}</main>
    </html>
    """)
}

fn race_table(race: RaceView) -> Html {
  rows = race.results.map(lane => lane_row(lane, race.results))
  """
    <table>
    <caption>Race {race.race}</caption>
    <thead><tr><th>Place</th><th>Lane</th><th>Athlete</th><th>Time</th><th></th></tr></thead>
    <tbody>{rows}</tbody>
    </table>
    """
}

fn lane_row(lane: LaneView, all: [LaneView]) -> Html {
  place = lane.place.map(number => if lane.dead_heat { "={number}" } else { "{number}" }) else ""
  time = lane.time else "DNF"

  // Where official times are equal, the thousandths explain the order.
  is_close = all.count(other => other.time == lane.time) > 1
  detail = if is_close and lane.raw_time is some(raw) { "({raw})" } else { "" }
  "<tr><td>{place}</td><td>{lane.lane}</td><td>{lane.athlete}</td><td>{time}</td><td>{detail}</td></tr>"
}
