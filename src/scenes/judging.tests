// When the camera's reading is refused: for a bad scan, bad light or a lane that's left out.
import server/scenarios { anonymous, count_files_containing }
import /src/fake_camera { Patch, Shot, runner }
import /src/main { with_server }
import ./helpers/races {
  all_eight, clean_race, clean_times, dimmed, final, finalists, flashed, light, with_torso,
}
import ./helpers/replies { blames, is_accepted, is_refused, lines_in, sheet }
import ./helpers/requests { camera, upload, upload_by_hand, upload_final, upload_shot }

test "a race that can't be judged is refused, and can be sent again" with scenarios {
  with_server(() => {
    (station, file) = (camera(), final(1).file())
    late_start = Shot { ..final(1), patches: runner(2, -5) }.file()
    expect is_refused(upload(station, "1", finalists, file[..file.size - 1]), 422, "bad_scan")
    expect is_refused(upload(station, "1", finalists, final(2).file()), 422, "wrong_race")
    expect is_refused(upload(station, "1", ["1:Ann", "1:Bo"], file), 422, "repeated_lane")
    expect is_refused(upload(station, "1", ["1:Ann", "5:Bo"], file), 422, "missing_lane")
    expect is_refused(upload(station, "1", finalists, late_start), 422, "cut_off")
    expect upload_final(station, 1).status() == 201
  })
}

test "a scan that starts as the winner's torso leaves the line is refused" with scenarios {
  with_server(() => {
    station = camera()
    late_start = Shot { ..final(1), patches: runner(1, 179) + runner(2, -40) }.file()
    expect is_refused(upload(station, "1", finalists, late_start), 422, "cut_off")
    expect upload_final(station, 1).text_at("results.0.athlete") == "Bo Ek"
  })
}

test "a change of light is refused, until the scan has the new background" with scenarios {
  with_server(() => {
    (station, clean) = (camera(), clean_race(1))
    expect blames(upload_shot(station, dimmed), "bad_light", "column 50")
    expect anonymous().get("/races/1").status() == 404
    expect count_files_containing("FINS") == 0
    expect is_accepted(upload_shot(station, Shot { ..clean, track: 110 }), clean_times)
    expect count_files_containing("FINS") == 1
  })
}

test "a flash of light is refused only if it would give a named lane its time" with scenarios {
  with_server(() => {
    (station, clean) = (camera(), clean_race(1))
    expect blames(upload_shot(station, flashed), "bad_light", "column 110")
    expect blames(upload_shot(station, flashed, ["2:Bo"]), "bad_light", "column 110")

    patches = clean.patches + light(50, 10, 255) + light(300, 100, 255)
    expect is_accepted(upload_shot(station, Shot { ..clean_race(2), patches }), clean_times)
  })
}

// All eight torsos begin at column 110. The first `wider` have 92 rows, and the rest have 91.
fn abreast(race: u16, wider: Int) -> Shot {
  patches = clean_race(race).patches.map(torso => {
    Patch { ..torso, column: 110, row: 15, rows: if torso.lane <= wider { 92 } else { 91 } }
  })

  Shot { ..clean_race(race), patches }
}

test "torsos are taken for light once they cover three quarters of the lanes" with scenarios {
  with_server(() => {
    station = camera()
    reply = upload_shot(station, abreast(1, wider: 3))
    expect is_accepted(reply, List.filled(8, "9.755"))
    expect lines_in(reply).all(line => line.dead_heat and line.place == 1)
    expect blames(upload_shot(station, abreast(2, wider: 4)), "bad_light", "column 110")
  })
}

test "a form that leaves out a finisher is refused, and the full one is accepted" with scenarios {
  with_server(() => {
    (station, clean) = (camera(), clean_race(1))
    expect blames(upload_shot(station, clean, all_eight[1..]), "unnamed_lane", "lane 1")
    without_3_and_5 = all_eight[..2] + [all_eight[3]] + all_eight[5..]
    expect blames(upload_shot(station, clean, without_3_and_5), "unnamed_lane", "lane 3")
    expect anonymous().get("/races/1").status() == 404
    expect count_files_containing("FINS") == 0
    expect is_accepted(upload_shot(station, clean), clean_times)

    by_hand = upload_by_hand(station, clean_race(2), all_eight[1..])
    expect by_hand.status() == 201
    expect sheet(by_hand) == List.filled_by(7, at => "lane {at + 2} unread")
  })
}

test "an unnamed lane is ignored if it's last, cut off or empty, but not if it ties"
    with scenarios {
  with_server(() => {
    (station, seven) = (camera(), all_eight[..7])
    columns: List<Int?> = [180, 171, 0, none]
    for at, column in columns {
      shot = with_torso(clean_race(u16(at + 1)), 8, column)
      expect is_accepted(upload_shot(station, shot, seven), clean_times[..7])
    }

    tied = with_torso(with_torso(clean_race(9), 7, 169), 8, 170)
    expect blames(upload_shot(station, tied, seven), "unnamed_lane", "lane 8")
  })
}

test "an unnamed lane's torso is found whatever the light" with scenarios {
  with_server(() => {
    (station, clean) = (camera(), clean_race(1))
    expect blames(upload_shot(station, flashed, all_eight[2..]), "unnamed_lane", "lane 1")
    expect blames(upload_shot(station, flashed, ["8:Hal"]), "unnamed_lane", "lane 1")

    late_flash = Shot {
      ..clean,
      patches: with_torso(clean, 1, none).patches + light(300, 100, 255),
    }

    reply = upload_shot(station, late_flash, all_eight[1..])
    expect is_accepted(reply, clean_times[1..]) and sheet(reply)[0] == "1 lane 2 9.76 9.760"
  })
}

test "every other reason to refuse a race comes before an unnamed lane" with scenarios {
  with_server(() => {
    (station, clean, seven) = (camera(), clean_race(1), all_eight[1..])
    expect is_refused(upload(station, "2", seven, clean.file()), 422, "wrong_race")
    expect is_refused(upload_shot(station, clean, seven + ["2:Bo"]), 422, "repeated_lane")
    expect is_refused(upload_shot(station, clean, seven + ["9:Ida"]), 422, "missing_lane")
    expect is_refused(upload_shot(station, with_torso(clean, 8, 0), seven), 422, "cut_off")
    expect blames(upload_shot(station, flashed, seven), "bad_light", "column 110")
  })
}
