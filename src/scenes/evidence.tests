// What the officials can see of a race's scan: the file itself, and a picture of its columns.
import codec
import sha256
import server/scenarios { anonymous, day, power_loss, start, wait }
import /src/fake_camera { Shot }
import /src/fake_finish
import /src/fake_viewer
import /src/main { with_server }
import ./helpers/races { clean_race, final, finalists }
import ./helpers/requests { camera, official, picture, upload, upload_final, upload_shot }

test "only an official can download a scan, and it's the file that was judged" with scenarios {
  with_server(() => {
    (judge, station) = (official(), camera())
    result = upload_final(station, 7)
    expect upload(station, "7", finalists, Shot { race: 7 }.file()).status() == 409
    power_loss()
    start([])
    wait(day / 2)

    file = judge.get("/races/7/scan").bytes()
    expect file == final(7).file()
    expect codec.hex(sha256.sha256(file)) == result.text_at("scan_sha256")
    expect judge.get("/races/8/scan").status() == 404
    for client in [anonymous(), station] { expect client.get("/races/7/scan").status() == 401 }
  })
}

test "a picture has the columns that were asked for, as far as the scan goes" with scenarios {
  with_server(() => {
    judge = official()
    _ = upload_shot(camera(), clean_race(1))
    reply = picture(judge, "from=100&to=199")
    expect reply.status() == 200 and reply.header("content-type") == "image/png"
    rows = fake_viewer.rows_of(reply.bytes())
    expect rows.size == 976 and rows[0].size == 100
    expect rows[61][9] == 150 and rows[61][10] == 40

    for (query, width) in [
      ("from=590&to=700", 10),
      ("from=599&to={Int.max_value()}", 1),
      ("from=0&to=0", 1),
    ] {
      expect fake_viewer.rows_of(picture(judge, query).bytes())[0].size == width
    }

    for query in [
      "from=600&to=700", "from=5&to=4", "", "from=1", "to=1", "from=&to=1", "from=a&to=1",
      "from=-1&to=5", "from=-9&to=-5",
    ] {
      expect picture(judge, query).status() == 400
    }

    for query in ["from=0&to=9", ""] { expect picture(judge, query, race: 2).status() == 404 }
  })
}

test "a picture's pixels are the scan's" (seed: u64, start: u8, extra: u8) with scenarios {
  recording = fake_finish.of_seed(seed).recording
  (columns, height) = (Int(recording.columns), recording.background.size)
  from = start % columns
  with_server(() => {
    lanes = recording.strips.map(strip => "{strip.lane}:Ann")
    expect upload(camera(), "{recording.race}", lanes, recording.file()).status() == 201
    reply = picture(official(), "from={from}&to={from + extra}", recording.race)
    expect fake_viewer.rows_of(reply.bytes()) == List.filled_by(height, y => {
      List.filled_by(
        min(extra + 1, columns - from),
        x => recording.picture[(from + x) * height + y],
      )
    })
  })
}
