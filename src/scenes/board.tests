// The stadium's results page, and the events that update it.
import server/scenarios { Reply, anonymous, move_clock }
import /src/fake_camera { Shot, runner }
import /src/main { with_server }
import ./helpers/races { clean_race, final, finalists, protest }
import ./helpers/replies { rows_on }
import ./helpers/requests { camera, giving, official, rule, upload, upload_final, upload_shot }

fn captions(page: Reply) -> List<Text> {
  page.body.split_text("<caption>").list()[1..].map(rest => "{rest.cut('<').0}")
}

// Follows the page's link.
fn earlier_races(page: Reply) -> Reply {
  anonymous().get((page.body.cut_text("href='").1 else "").cut('\'').0)
}

test "the page shows places, times, close finishes and who didn't finish" with scenarios {
  with_server(() => {
    expect anonymous().get("/").contains("No results yet.")
    station = camera()
    _ = upload_final(station, 1)
    _ = upload_shot(station, Shot { ..final(2), patches: runner(1, 179) }, ["1:<b>Eve</b>"])

    shown = anonymous().get("/").body.replace("</td><td>", "|")
    expect shown.contains("=1|2|Bo Ek|9.79|(9.784)<")
    expect shown.contains(">3|1|Ann Lee|9.79|(9.790)<")
    expect shown.contains(">|3|Cy Orr|DNF|<")
    expect shown.contains(">1|1|&lt;b&gt;Eve&lt;/b&gt;|9.79|<")
  })
}

test "the page starts with the latest race, and links to earlier ones" with scenarios {
  with_server(() => {
    station = camera()
    arrivals: List<u16> = [5, 12, 1, 2, 3, 4, 6, 7, 8, 10, 11, 9]
    for race in arrivals {
      expect upload_final(station, race).status() == 201
      move_clock(-1h)
    }

    first = anonymous().get("/")
    expect captions(first) == arrivals[2..].reversed().map(race => "Race {race}")
    expect captions(earlier_races(first)) == ["Race 12", "Race 5"]
  })
}

test "a ruling is marked on the page, keeps its race's position, and reaches open pages"
    with scenarios {
  with_server(() => {
    (judge, station) = (official(), camera())
    for race in [u16(1), 2] { _ = upload_shot(station, clean_race(race)) }
    screen = anonymous().stream("/events")
    expect screen.next(1s).contains("changed")
    expect not anonymous().get("/").contains("ruling")

    for revision in 0..2 {
      expect rule(judge, revision, protest).status() == 201
      expect screen.next(100ms).contains("changed")
    }

    page = anonymous().get("/")
    expect captions(page) == ["Race 2", "Race 1"]
    expect page.body.contains("Race 2</caption>")
    expect page.body.contains("Race 1<small> Judges' ruling</small></caption>")
    expect rows_on(page)[8] == ["=1", "2", "Runner 2", "9.76", "(9.760)"]
    expect rows_on(page)[15] == ["", "1", "Runner 1", "DQ", ""]

    expect rule(judge, 0, protest).status() == 409
    expect screen.read_for(5s).is_empty()
  })
}

test "a ruling on a race before the latest ten only shows among the earlier races" with scenarios {
  with_server(() => {
    station = camera()
    for race in 101..=111 {
      expect upload_shot(station, clean_race(u16(race))).status() == 201
    }

    first = anonymous().get("/")
    expect rule(official(), 0, giving("disqualified", [1]), race: 101).status() == 201
    expect anonymous().get("/").body == first.body

    earlier = earlier_races(first)
    expect captions(earlier) == ["Race 101"] and earlier.body.count("DQ") == 1
    expect earlier.body.contains("Race 101<small> Judges' ruling</small></caption>")
  })
}

test "every open page is told when a race is resolved, and only then" with scenarios {
  with_server(() => {
    station = camera()
    expect anonymous().get("/").body.contains(`<script src="/board.js"`)
    expect anonymous().get("/board.js").body.contains(`EventSource("/events")`)
    screens = [anonymous().stream("/events"), anonymous().stream("/events")]
    for screen in screens { expect screen.next(1s).contains("changed") }

    for race in [u16(1), 2] {
      expect upload_final(station, race).status() == 201
      for screen in screens { expect screen.next(1s).contains("changed") }
    }

    expect upload_final(station, 2).status() == 200
    expect upload(station, "3", finalists, "junk").status() == 422
    expect screens[0].read_for(5s).is_empty()
  })
}

test "a thousand pages at one address are all told of a race" with scenarios {
  set_time_limit(120s)
  with_server(() => {
    station = camera()
    screens = List.filled_by(1_000, _ => anonymous().stream("/events"))
    for screen in screens { expect screen.next(1s).contains("changed") }
    expect upload_final(station, 1).status() == 201
    for screen in screens { expect screen.next(1s).contains("changed") }
  })
}
