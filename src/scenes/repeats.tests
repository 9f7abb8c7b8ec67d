// A second upload for a race, which is either a repeat or refused.
import tasks
import server/scenarios { anonymous, becomes_true, wait }
import /src/fake_camera { Shot }
import /src/main { with_server }
import ./helpers/disk { copies_of }
import ./helpers/races { all_eight, clean_race, final, finalists, with_torso }
import ./helpers/replies { is_refused, sheet }
import ./helpers/requests {
  camera, official, picture, upload, upload_by_hand, upload_final, upload_shot,
}

test "the same upload gets the first result, and a different one can't replace it" with scenarios {
  with_server(() => {
    station = camera()
    first = upload_final(station, 1)
    wait(1m)
    again = upload(station, "1", finalists.reversed(), final(1).file())
    expect again.status() == 200 and again.body == first.body

    longer = Shot { ..final(1), columns: 241 }
    expect upload(station, "1", finalists, longer.file()).status() == 409
    expect upload(station, "1", finalists[1..], final(1).file()).status() == 409
    twice = finalists[1..] + finalists[3..]
    expect is_refused(upload(station, "1", twice, final(1).file()), 422, "repeated_lane")
    expect anonymous().get("/races/1").body == first.body
  })
}

test "an upload with another `read` than the first isn't a repeat" with scenarios {
  with_server(() => {
    station = camera()
    expect upload_final(station, 1).status() == 201
    expect is_refused(upload_by_hand(station, final(1), finalists), 409, "already_resolved")
    expect upload(station, "1", finalists, final(1).file(), ["camera"]).status() == 400
    expect upload_by_hand(station, final(2), finalists).status() == 201
    expect is_refused(upload_final(station, 2), 409, "already_resolved")
  })
}

test "an upload that isn't a repeat is judged before it's compared with the stored race"
    with scenarios {
  with_server(() => {
    (station, clean) = (camera(), clean_race(1))
    expect upload_shot(station, clean).status() == 201
    expect is_refused(upload_shot(station, clean, all_eight[1..]), 422, "unnamed_lane")
    expect is_refused(upload_shot(station, clean, all_eight[..7]), 409, "already_resolved")

    other = upload_shot(station, with_torso(clean_race(2), 1, none), all_eight[..1])
    expect other.status() == 201 and sheet(other) == ["lane 1 did_not_finish"]
  })
}

test "when two uploads compete for a race, just one becomes its result" with scenarios {
  with_server(() => {
    (station, file) = (camera(), final(1).file())
    replies = simulate(
      only: [],
      () => tasks.map_index(2, i => upload(station, "1", ["1:Runner {i}"] + finalists[1..], file)),
    )
    expect replies.map(reply => reply.status()).sorted() == [201, 409]
    stored = anonymous().get("/races/1")
    expect replies.any(reply => reply.body == stored.body)
  })
}

test "repeats and downloads at the same time all succeed, and leave one copy" with scenarios {
  with_server(() => {
    (judge, station) = (official(), camera())
    first = upload_final(station, 1)
    simulate(only: [], () => {
      _ = tasks.map_index(4, i => {
        if i < 2 {
          expect upload_final(station, 1).body == first.body
        } else {
          for _ in 0..3 { expect judge.get("/races/1/scan").bytes() == final(1).file() }
        }
      })
    })

    expect becomes_true(1s, () => copies_of(1).size == 1)
  })
}

test "a picture doesn't fail while repeats replace its scan" with scenarios {
  with_server(() => {
    (judge, station) = (official(), camera())
    _ = upload_final(station, 1)
    simulate(only: [], () => {
      _ = tasks.map_index(4, i => {
        if i < 2 {
          expect upload_final(station, 1).status() == 200
        } else {
          for _ in 0..3 { expect picture(judge, "from=0&to=0").status() == 200 }
        }
      })
    })
  })
}
