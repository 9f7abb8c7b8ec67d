// The result that an upload gets, and that it lasts.
import tasks
import server/scenarios { anonymous, day, power_loss, start, wait }
import /src/fake_camera { Shot }
import /src/fake_finish
import /src/main { with_server }
import ./helpers/races { clean_race, expected_lines, final, final_lines, finalists }
import ./helpers/replies { lines_in, rows_on, sheet }
import ./helpers/requests { camera, official, upload, upload_final, upload_finish, upload_shot }

test "a race that wasn't uploaded isn't found" with scenarios {
  with_server(() => {
    expect anonymous().get("/healthz").status() == 200
    for number in ["1", "0", "65536", "final"] {
      expect anonymous().get("/races/{number}").status() == 404
    }
  })
}

test "an upload is judged, and anyone can read its result" with scenarios {
  with_server(() => {
    reply = upload_final(camera(), 7)
    expect reply.status() == 201 and reply.int_at("race") == 7
    expect reply.int_at("revision") == 0 and reply.int_at("results.size") == 4
    for index, line in final_lines { expect reply.json_at("results.{index}") == line }
    expect anonymous().get("/races/7").body == reply.body
  })
}

const example_scan: [u8] = embed "../../examples/race-1.scan"

test "the README's example is the race that these tests upload" {
  expect example_scan == final(1).file()
}

test "two who didn't finish aren't in a dead heat" with scenarios {
  with_server(() => {
    reply = upload(camera(), "1", finalists, Shot { columns: 10 }.file())
    expect reply.int_at("results.size") == 4 and not reply.body.contains(`"dead_heat":true`)
  })
}

test "times that round up to a minute are still ordered by their thousandths" with scenarios {
  with_server(() => {
    reply = upload_shot(camera(), Shot { ..clean_race(1), start_micros: 59_940_000 })
    expect sheet(reply)[..3]
      == ["1 lane 1 1:00.00 59.995", "2 lane 2 1:00.00 1:00.000", "3 lane 3 1:00.01 1:00.005"]
    expect rows_on(anonymous().get("/"))[..2].map(row => copy row[4]) == ["(59.995)", "(1:00.000)"]
  })
}

test "a made-up finish reaches the JSON and the page, and outlasts a restart" (seed: u64)
    with scenarios {
  finish = fake_finish.of_seed(seed)
  expected = expected_lines(finish)
  with_server(() => {
    expect upload_finish(camera(), finish).status() == 201
    power_loss()
    start([])

    expect lines_in(anonymous().get("/races/{finish.recording.race}")) == expected
    rows = rows_on(anonymous().get("/"))
    expect rows.size == expected.size
    for at, line in expected {
      expect rows[at][0].trim_prefix("=").to_int() == line.place
      expect rows[at][0].starts_with("=") == line.dead_heat
      expect rows[at][1..4] == ["{line.lane}", line.athlete, line.time else "DNF"]
    }
  })
}

test "a result and its scan are still there a year later" with scenarios {
  with_server(() => {
    result = upload_final(camera(), 7)
    for _ in 0..2 {
      wait(183 * day)
      power_loss()
      start([])
    }

    wait(2 * day)
    expect anonymous().get("/races/7").body == result.body
    expect official().get("/races/7/scan").bytes() == final(7).file()
  })
}

// This runs many times, with a crash, a power loss or a disk fault at each write in turn.
test "whatever fails, an accepted race is kept, and no result is without its scan" with scenarios {
  set_time_limit(120s)
  with_server(() => {
    (judge, station) = (official(), camera())
    races: [u16; 2] = [1, 2]
    replies = simulate(() => tasks.map(races, race => upload_final(station, race)))
    wait(10s)  // An upload whose connection was reset may still be on its way to the disk.

    for index, race in races {
      stored = anonymous().get("/races/{race}")
      if replies[index].end is :status(201) { expect stored.body == replies[index].body }

      // The station can't tell whether a race with no reply was saved, so it sends it again.
      expect upload_final(station, race).status() == if stored.status() == 200 { 200 } else { 201 }
    }

    power_loss()
    start([])
    for race in races {
      expect judge.get("/races/{race}/scan").bytes() == final(race).file()
    }
  })
}
