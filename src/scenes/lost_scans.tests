// What happens when a kept scan is lost or damaged, and how a repeat of the upload puts it back.
import tasks
import server/scenarios {
  Reply, TestClient, anonymous, becomes_true, main_host, power_loss, read_file_bytes, remove_file,
  set_disk_fault, start, wait, write_file,
}
import /src/fake_camera { Patch, Shot }
import /src/main { with_earlier_build, with_server }
import ./helpers/disk { Damage, copies_of, damage_scan, only_copy_of }
import ./helpers/races { all_eight, clean_race, dimmed, final }
import ./helpers/replies { blames, is_refused, sheet }
import ./helpers/requests { camera, official, picture, rule, upload_final, upload_shot }

// Returns the replies to a download, a picture and a ruling with a column, which all need the scan.
fn uses_of_scan(judge: TestClient, race: Int) -> List<Reply> {
  [
    judge.get("/races/{race}/scan"),
    picture(judge, "from=100&to=199", race),
    rule(judge, 0, `{"lane": 3, "column": 120}`, race),
  ]
}

fn says_lost(reply: Reply, race: Int) -> Bool {
  is_refused(reply, 503, "scan_lost")
    and reply.text_at("message").contains("race {race} ")
    and reply.text_at("message").contains("the station has to repeat the upload")
}

test "an official who needs a lost scan is told that the upload has to be repeated" with scenarios {
  with_server(() => {
    (judge, station, clean) = (official(), camera(), clean_race(12))
    first = upload_shot(station, clean)
    path = only_copy_of(12)
    contents = read_file_bytes(path) else panic("the file has gone")
    if each(true, false) {
      remove_file(path)
    } else {
      write_file(path, concat(["X", contents[1..]]))
    }

    for reply in uses_of_scan(judge, 12) { expect says_lost(reply, 12) }
    expect anonymous().get("/races/12").body == first.body
    expect upload_shot(station, clean).status() == 200
    expect uses_of_scan(judge, 12).map(reply => reply.status()) == [200, 200, 201]
  })
}

test "a picture gets 503 while its scan is lost or damaged" with scenarios {
  with_server(() => {
    (judge, station) = (official(), camera())
    _ = upload_final(station, 1)
    first = picture(judge, "from=0&to=9").bytes()
    damage_scan(1, :cut_short(0))  // That byte is the store's own, so the scan is still whole.
    expect picture(judge, "from=0&to=9").bytes() == first

    damage_scan(1, each(Damage.deleted, :flipped(3_000), :cut_short(100)))
    expect picture(judge, "from=0&to=9").status() == 503
    expect upload_final(station, 1).status() == 200
    expect picture(judge, "from=0&to=9").bytes() == first
  })
}

test "no other file on the disk is taken for a race's scan" with scenarios {
  with_server(() => {
    (judge, station) = (official(), camera())
    for race in [u16(1), 2] { _ = upload_final(station, race) }
    first = picture(judge, "from=0&to=239").bytes()

    // This is a valid scan of the same race and size, which started a second later.
    other = Shot { ..final(1), start_micros: 10_700_000 }.file()
    kept = only_copy_of(1)
    for name in ["0", "z"] { write_file("data/blobs/{name}", other) }
    expect picture(judge, "from=0&to=239").bytes() == first
    expect rule(judge, 0, `{"lane": 3, "column": 0}`).text_at("results.0.raw_time") == "9.700"

    write_file(kept, other)
    expect picture(judge, "from=0&to=239").status() == 503
    expect rule(judge, 1, `{"lane": 3, "column": 0}`).status() == 503
  })
}

test "a ruling with no column doesn't need the scan" with scenarios {
  with_server(() => {
    _ = upload_shot(camera(), clean_race(1))
    damage_scan(1, :deleted)
    expect sheet(rule(official(), 0, `{"lane": 1, "status": "disqualified"}`))[7]
      == "lane 1 disqualified"
  })
}

type Mishap = damaged(Damage) | folder_deleted | file_unreadable | folder_unreadable

test "whatever happens to a scan, the station is called for just if waiting can't help" (
  race: u16,
  mishap: Mishap,
) with scenarios {
  (number, other) = (max(race, 2), u16(1))
  with_server(() => {
    (judge, station) = (official(), camera())
    for each_race in [number, other] { _ = upload_final(station, each_race) }
    path = only_copy_of(number)
    folder = path.cut_last('/').0
    match mishap {
      :damaged(damage) => damage_scan(number, damage)
      :folder_deleted => main_host().edit_disk(disk => {
        disk.files.retain((name, _) => not name.starts_with(folder))
        disk.folders.retain((name, _) => not name.starts_with(folder))
      })
      :file_unreadable => main_host().edit_disk(disk => disk.denied.push(path))
      :folder_unreadable => main_host().edit_disk(disk => disk.denied += ["{folder}", path])
    }

    // Damage to just the store's own bytes, after the scan's, only stops the download.
    is_whole = read_file_bytes(path)?.starts_with(final(number).file()) == true
    for at, reply in uses_of_scan(judge, number) {
      if mishap is :file_unreadable | :folder_unreadable {
        expect is_refused(reply, 503, "unavailable")
      } else if is_whole and at > 0 {
        expect reply.status() == [200, 200, 201][at]
      } else {
        expect says_lost(reply, number)
      }
    }

    main_host().edit_disk(disk => disk.denied.clear())
    if mishap is :damaged(_) | :folder_deleted {
      expect upload_final(station, number).status() == 200
    }

    expect judge.get("/races/{number}/scan").bytes() == final(number).file()
  })
}

test "whatever fails, a scan that's whole is never called lost" with scenarios {
  set_time_limit(120s)
  with_server(() => {
    (judge, station) = (official(), camera())
    _ = upload_final(station, 1)
    simulate(() => {
      _ = tasks.map_index(2, i => {
        replies = if i == 0 { uses_of_scan(judge, 1) } else { [upload_final(station, 1)] }
        for reply in replies {
          if reply.end is :status(503) { expect reply.text_at("error") != "scan_lost" }
        }
      })
    })
  })
}

test "a repeat puts back a scan that was lost or damaged" with scenarios {
  with_server(() => {
    (judge, station, clean) = (official(), camera(), clean_race(1))
    first = upload_shot(station, clean)
    damage_scan(1, each(Damage.deleted, :flipped(100)))
    expect judge.get("/races/1/scan").status() == 503
    wait(1m)

    again = upload_shot(station, clean)
    expect again.status() == 200 and again.body == first.body
    expect judge.get("/races/1/scan").bytes() == clean.file()
    power_loss()
    start([])
    expect judge.get("/races/1/scan").bytes() == clean.file()
  })
}

test "no other upload puts back a lost scan" with scenarios {
  with_server(() => {
    (judge, station, clean) = (official(), camera(), clean_race(1))
    expect upload_shot(station, clean).status() == 201
    damage_scan(1, :deleted)

    speck = Patch { lane: 1, column: 5, columns: 1, row: 5, rows: 1 }
    expect upload_shot(station, clean, ["1:Eve"] + all_eight[1..]).status() == 409
    expect upload_shot(station, Shot { ..clean, patches: clean.patches + [speck] }).status() == 409
    expect is_refused(upload_shot(station, clean, all_eight + all_eight[..1]), 422, "repeated_lane")
    expect judge.get("/races/1/scan").status() == 503
  })
}

test "a repeat isn't judged again, so it puts back a scan that today's rules refuse"
    with scenarios {
  with_earlier_build(() => {
    (judge, station, clean) = (official(), camera(), clean_race(1))
    expect upload_shot(station, dimmed, ["1:Ann"]).status() == 201
    start(["BUILD=this"])
    first = anonymous().get("/races/1")
    expect first.text_at("results.0.raw_time") == "9.725"
    damage_scan(1, :deleted)

    expect blames(upload_shot(station, dimmed, ["1:Eve"]), "bad_light", "column 50")
    expect upload_shot(station, clean, ["1:Ann"]).status() == 409
    expect judge.get("/races/1/scan").status() == 503

    again = upload_shot(station, dimmed, ["1:Ann"])
    expect again.status() == 200 and again.body == first.body
    expect judge.get("/races/1/scan").bytes() == dimmed.file()
  })
}

test "a repeat that can't put the scan back gets an error" with scenarios {
  with_server(() => {
    (judge, station) = (official(), camera())
    first = upload_final(station, 1)
    damage_scan(1, :deleted)
    set_disk_fault(each(:full, :error))
    expect upload_final(station, 1).status() >= 500
    expect judge.get("/races/1/scan").status() == 503
    expect anonymous().get("/races/1").body == first.body
  })
}

test "whatever fails, a repeat loses no scan, and gets 200 only if it's kept" with scenarios {
  set_time_limit(120s)
  with_server(() => {
    (judge, station) = (official(), camera())
    races: [u16; 2] = [1, 2]
    firsts = races.map(race => upload_final(station, race))
    damage_scan(1, :flipped(100))
    replies = simulate(() => tasks.map(races, race => upload_final(station, race)))
    wait(10s)
    power_loss()
    start([])

    for index, race in races {
      expect anonymous().get("/races/{race}").body == firsts[index].body
      if race == 2 or replies[index].end is :status(200) {
        expect judge.get("/races/{race}/scan").bytes() == final(race).file()
      }
    }
  })
}

type Heat = u16 where 1 <= it <= 2

type Step = send(Heat) | damage(Heat, Damage) | restart

test "whatever has happened to the disk, an upload's success means that its scan is kept" (
  steps: [Step; 8],
) with scenarios {
  with_server(() => {
    (judge, station) = (official(), camera())
    var first_replies = Map<Heat, Text>(), intact = Set<Heat>()
    for step in steps {
      wait(1s)
      match step {
        :send(race) => {
          page = anonymous().get("/").body
          reply = upload_final(station, race)
          if first_replies.get(race) is some(first) {
            expect reply.status() == 200 and reply.body == first
            expect anonymous().get("/").body == page
          } else {
            expect reply.status() == 201
            first_replies[race] = reply.body
          }

          intact.add(race)
          expect becomes_true(1s, () => copies_of(race).size == 1)
        }
        :damage(race, damage) => {
          damage_scan(race, damage)
          _ = intact.swap_remove(race)
        }
        :restart => {
          power_loss()
          start([])
        }
      }

      for race in intact {
        expect judge.get("/races/{race}/scan").bytes() == final(race).file()
      }

      for race, first in first_replies { expect anonymous().get("/races/{race}").body == first }
    }
  })
}
