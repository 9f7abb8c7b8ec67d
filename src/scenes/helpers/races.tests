// The races that the scenes upload, and the results that they should get.
import /src/fake_camera { Patch, Shot, runner }
import /src/fake_finish { Finish }
import /src/results { LaneView }
import /src/timing

// Lanes 2 and 4 cross at 9.7840 and 9.7835, lane 1 at 9.7895, and lane 3 never does.
pub fn final(race: u16) -> Shot {
  patches = runner(1, 179) + runner(2, 168) + runner(4, 167)
  Shot { race, start_micros: 9_700_000, columns: 240, patches }
}

pub const finalists: List<Text> = ["1:Ann Lee", "2:Bo Ek", "3:Cy Orr", "4:Di Núñez"]

pub const final_lines: List<Text> = [
  `{"place":1,"lane":2,"athlete":"Bo Ek","status":"finished","time":"9.79","raw_time":"9.784","dead_heat":true,"column":168}`,
  `{"place":1,"lane":4,"athlete":"Di Núñez","status":"finished","time":"9.79","raw_time":"9.784","dead_heat":true,"column":167}`,
  `{"place":3,"lane":1,"athlete":"Ann Lee","status":"finished","time":"9.79","raw_time":"9.790","dead_heat":false,"column":179}`,
  `{"place":null,"lane":3,"athlete":"Cy Orr","status":"did_not_finish","time":null,"raw_time":null,"dead_heat":false,"column":null}`,
]

// The torsos in eight lanes of 122 rows reach the line at columns 110, 120 and so on.
pub fn clean_race(race: u16) -> Shot {
  torsos = List.filled_by(8, at => Patch {
    lane: at + 1,
    column: 110 + 10 * at,
    columns: 50,
    row: 40,
    rows: 42,
  })

  Shot { race, start_micros: 9_700_000, lanes: 8, lane_rows: 122, columns: 600, patches: torsos }
}

pub const all_eight = List.filled_by(8, at => "{at + 1}:Runner {at + 1}")

pub const clean_times: List<Text> = [
  "9.755", "9.760", "9.765", "9.770", "9.775", "9.780", "9.785", "9.790",
]

// A ruling's items that give each lane of the clean race its torso's column.
pub const clean_columns =
  List.filled_by(8, at => "\{\"lane\": {at + 1}, \"column\": {110 + 10 * at}\}")

pub const protest = `{"lane": 1, "status": "disqualified"}, {"lane": 3, "column": 120}`

pub const after_protest: List<Text> = [
  "=1 lane 2 9.76 9.760",
  "=1 lane 3 9.76 9.760",
  "3 lane 4 9.77 9.770",
  "4 lane 5 9.78 9.775",
  "5 lane 6 9.78 9.780",
  "6 lane 7 9.79 9.785",
  "7 lane 8 9.79 9.790",
  "lane 1 disqualified",
]

// Moves a lane's torso to another column, or takes it out of the picture.
pub fn with_torso(shot: Shot, lane: Int, column: Int?) -> Shot {
  patches = shot.patches.filter_map(torso => {
    if torso.lane == lane { column.map(at => Patch { ..torso, column: at }) } else { torso }
  })

  Shot { ..shot, patches }
}

// Puts every row of a clean race's lanes at one shade.
pub fn light(column: Int, columns: Int, shade: u8) -> List<Patch> {
  List.filled_by(8, at => Patch { lane: at + 1, column, columns, row: 0, rows: 122, shade })
}

// The clean race as race 1, with a flash that runs into the winner's torso.
pub const flashed = Shot { ..clean_race(1), patches: clean_race(1).patches + light(110, 10, 255) }

// The clean race as race 1, with the track darker from column 50 on.
pub const dimmed = Shot { ..clean_race(1), patches: light(50, 550, 110) + clean_race(1).patches }

// Returns a made-up finish's result, if each athlete is named as `upload_finish` names them.
pub fn expected_lines(finish: Finish) -> List<LaneView> {
  in_order = finish.lanes.sorted_by(drawn => (drawn.time else Int.max_value(), drawn.lane))
  in_order.map(drawn => LaneView {
    place: finish.place_of(drawn),
    lane: drawn.lane,
    athlete: "Runner {drawn.lane}",
    status: if drawn.time is none { :did_not_finish } else { :finished },
    time: drawn.time.map(time => timing.official_text(time)),
    raw_time: drawn.time.map(time => timing.raw_text(time)),
    dead_heat: drawn.time is not none and finish.lanes.count(other => other.time == drawn.time) > 1,
    column: drawn.column,
  })
}
