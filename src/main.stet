// A service that turns a finish camera's scan files into official results. NOTES.md lists the rules
// that must always hold, and README.md says what checks each of them.

import cores
import settings
import system
import server/attachments
import server/auth
import server/config
import server/http
import server/members
import server/saved_state
import ./board
import ./evidence
import ./history
import ./officials
import ./pictures
import ./results
import ./rulings
import ./state { database }
import ./uploads

// A race can only come from an upload, whose lines are proved to be what its form and scan say.
claim never uses state.Race.new except [uploads.record]

// Nor can any other code than an official's route make a ruling.
claim never uses state.Ruling.new except [rulings.record]
claim never uses rulings.record except [rulings.amend, rulings.go_back]

fn add_routes(edit router: http.Router<Text>) {
  board.add_routes(edit router)
  evidence.add_routes(edit router)
  history.add_routes(edit router)
  officials.add_routes(edit router)
  pictures.add_routes(edit router)
  results.add_routes(edit router)
  rulings.add_routes(edit router)
  uploads.add_routes(edit router)
  router.health("/healthz", () => true)
}

fn sign_in(request: http.SignInRequest) -> auth.SignIn<Text> {
  members.identify_caller(request, database.members())
}

fn main() {
  system.private_file_modes()  // so that this machine's other users can't read what it saves
  host = settings.host("HOST") else "127.0.0.1"
  port = settings.port("PORT") else 8080
  leaver = settings.text("REMOVE_OFFICIAL")
  http_config = http.Config { max_body: 65_536, staff_role: officials.role }

  // Evidence is never deleted, so only the disk limits how much of it there is.
  files = attachments.Options { max_bytes_per_owner: system.no_limit }

  // Check the settings first, since opening the data may upgrade it, and that can't be undone.
  http_config.validate(host)
  with saved_state.Store = database.open(saved_state.Options { files }) {
    members.add_admin_from_env("OFFICIAL_NAME", "OFFICIAL_PASSWORD", database, officials.role)

    // This comes second, so that an official whom both settings name ends up removed.
    if leaver is some(name) { officials.remove(name) }

    cores.each(config.core_count(port), _ => {
      http.serve(
        host,
        port,
        http_config,
        sign_in,
        http.coded_errors,
        add_routes,
        store: database.upkeep(),
      )
    })
  }
}
