// Races that are stored unread, for the officials to read from the picture.
import server/scenarios { anonymous }
import /src/fake_camera { Shot, runner }
import /src/main { with_server }
import ./helpers/disk { damage_scan }
import ./helpers/races {
  all_eight, clean_columns, clean_race, clean_times, final, finalists, flashed,
}
import ./helpers/replies { is_accepted, is_refused, lines_in, names_field, rows_on, sheet }
import ./helpers/requests {
  camera, history_of, official, rule, upload, upload_by_hand, upload_shot,
}

test "a race in bad light is stored unread, until a ruling reads all of it" with scenarios {
  with_server(() => {
    (judge, station) = (official(), camera())
    expect is_refused(upload_shot(station, flashed), 422, "bad_light")
    first = upload_by_hand(station, flashed, all_eight.reversed())
    expect first.status() == 201 and first.int_at("revision") == 0
    expect sheet(first) == List.filled_by(8, at => "lane {at + 1} unread")
    expect rows_on(anonymous().get("/")).map(row => copy row[3]) == List.filled(8, "Photo")

    renamed = `{"lane": 8, "athlete": "Hal"}`
    for partial in [clean_columns[..7].join(","), clean_columns[..7].join(",") + "," + renamed] {
      expect is_refused(rule(judge, 0, partial), 422, "unread_lanes")
    }

    ruled = rule(judge, 0, clean_columns.join(","))
    expect is_accepted(ruled, clean_times)
    expect history_of(judge)[0].results == lines_in(first)

    damage_scan(1, :deleted)
    again = upload_by_hand(station, flashed)
    expect again.status() == 200 and again.body == ruled.body
    expect judge.get("/races/1/scan").bytes() == flashed.file()
    expect is_refused(upload_shot(station, flashed), 422, "bad_light")
  })
}

test "a race that's read by hand may have hip numbers for lanes" with scenarios {
  with_server(() => {
    expect upload_by_hand(camera(), clean_race(1), ["11:Ann", "12:Bo", "13:Cy"]).status() == 201
    items = `{"lane": 11, "column": 599}, {"lane": 12, "column": 0},`
      + `{"lane": 13, "status": "did_not_finish"}`
    expect sheet(rule(official(), 0, items))
      == ["1 lane 12 9.70 9.700", "2 lane 11 10.00 10.000", "lane 13 did_not_finish"]
  })
}

test "an upload to be read by hand isn't judged, but its other refusals stay" with scenarios {
  with_server(() => {
    (station, file) = (camera(), final(1).file())
    bad_reads: List<List<Str>> = [[""], ["camera"], ["BY_HAND"], ["by_hand", "by_hand"]]
    for reads in bad_reads {
      expect upload(station, "1", finalists, file, reads).status() == 400
    }

    expect is_refused(upload(station, "1", finalists, file[1..], ["by_hand"]), 422, "bad_scan")
    expect is_refused(upload(station, "2", finalists, file, ["by_hand"]), 422, "wrong_race")
    expect is_refused(upload_by_hand(station, final(1), ["1:Ann", "1:Bo"]), 422, "repeated_lane")
    expect names_field(upload_by_hand(station, final(1), []), "lane")

    late_start = Shot { ..final(1), patches: runner(2, -5) }
    expect upload_by_hand(station, late_start, finalists).status() == 201
  })
}
