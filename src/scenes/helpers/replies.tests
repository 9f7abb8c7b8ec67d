// Reads the server's replies, for the scenes.
import json
import server/scenarios { Reply }
import /src/results { LaneView, RaceView }

pub fn lines_in(reply: Reply) -> List<LaneView> { json.decode<RaceView>(reply.body).results }

// Writes each line of a result as its place, lane and times, or else as its lane and status.
pub fn sheet(reply: Reply) -> List<Text> {
  lines_in(reply).map(line => {
    match (line.place, line.time, line.raw_time, line.column, line.status) {
      (some(place), some(time), some(raw), some(_), :finished) =>
        "{if line.dead_heat { "=" } else { "" }}{place} lane {line.lane} {time} {raw}"
      (none, none, none, none, status) if not line.dead_heat => "lane {line.lane} {status.name}"
      else => panic("a line is only partly a finisher's")
    }
  })
}

pub fn is_accepted(reply: Reply, raw_times: [Text]) -> Bool {
  reply.status() == 201
    and reply.int_at("results.size") == raw_times.size
    and every at, time in raw_times { reply.text_at("results.{at}.raw_time") == time }
}

pub fn is_refused(reply: Reply, status: Int, code: Str) -> Bool {
  reply.status() == status and reply.text_at("error") == code
}

// Whether this is a 422 whose message names what's at fault, such as "lane 3".
pub fn blames(reply: Reply, code: Str, culprit: Str) -> Bool {
  is_refused(reply, 422, code) and reply.text_at("message").contains("{culprit} ")
}

pub fn is_bad_request(reply: Reply, message: Str) -> Bool {
  is_refused(reply, 400, "bad_request") and reply.text_at("message") == message
}

pub fn names_field(reply: Reply, field: Str) -> Bool {
  reply.status() == 400 and reply.text_at("field") == field
}

// Returns the cells of each of the page's rows, apart from its headings.
pub fn rows_on(page: Reply) -> List<List<Text>> {
  page.body.split_text("<tr><td>").list()[1..].map(rest => {
    rest.cut_text("</td></tr>").0.split_text("</td><td>").map(cell => "{cell}")
  })
}
