// Data that earlier builds wrote, which has to open and keep its results.
import server/scenarios { anonymous, power_loss, start }
import /src/main { with_old_data }
import ./helpers/races { after_protest, all_eight, clean_race, clean_times, final_lines, protest }
import ./helpers/replies { is_accepted, lines_in, sheet }
import ./helpers/requests {
  camera, giving, go_back, history_of, holder_of, new_key, official, rule, upload_final,
  upload_shot,
}

// The build before rulings wrote this folder. Race 1 is the clean race, and race 2 is the final.
const before_rulings = embed "../../test/before_rulings/"

test "races that were stored before there were rulings read as they did" with scenarios {
  with_old_data(before_rulings, adding: "kim", () => {
    clean = anonymous().get("/races/1")
    expect clean.text_at("resolved_at") == "2027-01-07T13:36:05.884Z"
    expect clean.int_at("revision") == 0
    for at, time in clean_times { expect clean.text_at("results.{at}.raw_time") == time }
    stored = anonymous().get("/races/2")
    for at, line in final_lines { expect stored.json_at("results.{at}") == line }

    kim = official("kim")
    expect kim.get("/races/1/scan").bytes() == clean_race(1).file()
    again = upload_final(holder_of(kim.post("/keys", new_key)), 2)
    expect again.status() == 200 and again.body == stored.body
  })
}

test "a race that was stored before there were rulings can be ruled on" with scenarios {
  with_old_data(before_rulings, adding: "kim", () => {
    kim = official("kim")
    expect history_of(kim).map(it => it.results) == [lines_in(anonymous().get("/races/1"))]
    ruled = rule(kim, 0, protest)
    expect ruled.int_at("revision") == 1 and sheet(ruled) == after_protest
    power_loss()
    start([])
    expect anonymous().get("/races/1").body == ruled.body
  })
}

// The build before `back_to` wrote this folder. It has the clean race, and kim's protest.
const before_going_back = embed "../../test/before_going_back/"

test "a ruling that an earlier build stored reads as it did, and can be overturned" with scenarios {
  with_old_data(before_going_back, adding: "judge", () => {
    expect sheet(anonymous().get("/races/1")) == after_protest
    judge = official()
    expect history_of(judge).map(it => it.official else "-") == ["-", "kim"]

    back = go_back(judge, 1, to: 0)
    expect is_accepted(back, clean_times) and back.int_at("revision") == 2
    expect lines_in(back) == lines_in(upload_shot(camera(), clean_race(2)))
  })
}

// The build before `void` wrote this folder. It has the clean race without lane 1, which that build
// accepted, and a ruling that gives each of that build's statuses.
const before_voiding = embed "../../test/before_voiding/"

test "a race that an earlier build stored without its winner stands, until it's ruled on"
    with scenarios {
  with_old_data(before_voiding, adding: "judge", () => {
    stored = anonymous().get("/races/1")
    expect sheet(stored)[0] == "1 lane 2 9.76 9.760"
    expect sheet(stored)[4..]
      == ["lane 6 disqualified", "lane 7 did_not_start", "lane 8 did_not_finish"]
    expect history_of(official())[0].results.filter_map(line => copy line.raw_time)
      == clean_times[1..]

    again = upload_shot(camera(), clean_race(1), all_eight[1..])
    expect again.status() == 200 and again.body == stored.body

    voided = rule(official(), 1, giving("void", [2]))
    expect sheet(voided)[0] == "1 lane 3 9.77 9.765" and sheet(voided)[3] == "lane 2 void"
    power_loss()
    start([])
    expect anonymous().get("/races/1").body == voided.body
  })
}
