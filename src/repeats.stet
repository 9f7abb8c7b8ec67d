// Tells whether a form repeats a stored race's first upload. The station sends one again when it
// got no reply, or to put back a scan that was lost.
import codec
import multipart
import sha256
import ./forms { Form }
import ./ranking
import ./state { Race }

// Whether the form has the lanes, names, `read` and file that the race was uploaded with.
pub spec fn is_same_upload(parts: multipart.Form, first: Race) -> Bool {
  forms.names_lanes(parts.fields, first.standings.map(standing => standing.run.entry))
    and forms.asks_for_hand(parts.fields) == not ranking.is_all_read(first.standings)
    and parts.files.size == 1
    and codec.hex(sha256.sha256(parts.files[0].content)) == first.scan.sha256
}

pub fn is_repeat(form: Form, first: Race) -> Bool {
  claim if succeeds and result { is_same_upload(form.parts, first) }

  has_same_lanes(form, first)
    and form.is_by_hand() == was_by_hand(first)
    and codec.hex(sha256.sha256(form.file())) == first.scan.sha256
}

// The lanes may come in any order.
fn has_same_lanes(form: Form, first: Race) -> Bool {
  stored = first.standings.map(standing => standing.run.entry)
  form.entries.size == stored.size
    and form.entries.all(entry => stored.has(entry))
    and stored.all(entry => form.entries.has(entry))
}

// A race doesn't store its `read`, since its lines show it. An upload to be read by hand leaves all
// of them unread, the camera's reading leaves none, and rulings are stored apart from them.
fn was_by_hand(first: Race) -> Bool {
  first.standings.any(standing => standing.run.outcome is :unread)
}
