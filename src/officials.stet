// The officials' sign-in, and the keys that they give to the camera station. Nobody can sign up, so
// the only accounts are those that main adds from its settings.
import error
import json { Json }
import server/account
import server/api_keys
import server/http { Anyone, Created, NoLimit, Request, Response, SignedIn, Staff }
import server/members
import server/rules
import server/verbs { Verbs }
import ./state { database }

pub const role = 1

// The keys belong to the station and not to an official, so they outlast a change of password.
const camera_team = "camera"

pub fn add_routes(edit router: http.Router<Text>) {
  router.write("POST /logout", log_out)
  router.read("GET /keys", list_keys)
  router.write("DELETE /keys/:id", revoke_key)

  // These hash a password, so they get a longer time limit.
  router.with(members.slow, group => {
    group.write("POST /login", log_in)
    group.write("POST /password", change_password)
    group.write("POST /keys", create_key)
  })
}

// server/members limits the guessing of passwords itself.
fn log_in(_: Anyone<NoLimit>, request: Request) -> Response {
  members.log_in_by_name(request, database)
}

fn log_out(caller: SignedIn<Text>, request: Request) -> Response {
  members.log_out(request, caller, database)
}

data PasswordChange is Json { password: account.Password, new_password: account.Password }

fn change_password(caller: SignedIn<Text>, request: Request, change: PasswordChange) -> Response {
  members.new_password(request, caller, change.password, change.new_password, database, (_, _) => {
    http.json(200, "\{}")  // The library adds the new session's token.
  })
}

// It takes the password, so that a stolen session can't be turned into a lasting key.
data NewKey is Json { label: Text, password: account.Password }

fn create_key(caller: SignedIn<Text>, request: Request, new: NewKey) -> Response {
  if caller.role < role { fail error.forbidden() }
  api_keys.create(
    request,
    caller,
    new.password,
    new.label,
    database,
    password_grace: 0s,
    respond: (_, _, key) => Created(key).respond(),
    rights: :team(camera_team),
  )
}

data KeyList is Json { keys: List<api_keys.Key> }

fn list_keys(_: Staff<Text>) -> KeyList {
  KeyList { keys: api_keys.list(database.members(), :team(camera_team)) }
}

fn revoke_key(caller: Staff<Text>, request: Request, id: Str) -> Response {
  database.write(request, caller, (_, tx) => {
    api_keys.revoke(edit tx, :team(camera_team), id)
    http.empty(204)
  })
}

// Removes an official's account, their sessions and the keys that they made, all in one change.
// server/members remembers the name, so OFFICIAL_NAME can't add it again.
pub fn remove(name: Str) {
  official = database.members().by_name(name) else {
    Log.line("REMOVE_OFFICIAL: there's no such official as {name}")
    return
  }

  database.change(rules.no_caller(), (_, tx) => {
    tx.allow_when_full()
    for key in api_keys.list(tx.members, :team(camera_team)) {
      if key.creator == official.id { api_keys.revoke(edit tx, :team(camera_team), key.id) }
    }

    members.remove_account(edit tx, official.id, members.allowed_by_app(), database)
  })
}
