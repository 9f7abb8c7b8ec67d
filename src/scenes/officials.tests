// Who may do what: the officials' sessions, the camera's keys, and removing an official.
import json
import server/scenarios {
  TestClient, anonymous, as_user, checkpoint, fill_in_path, power_loss, served_routes, start,
}
import /src/main { with_server }
import ./helpers/races { clean_race, final, protest }
import ./helpers/requests {
  camera, holder_of, log_in, new_key, official, picture, rule, upload_final, upload_shot,
}

test "logging out or changing the password ends a session" with scenarios {
  with_server(() => {
    (first, second) = (official(), official())
    expect first.post("/logout", "").status() == 204
    expect first.get("/keys").status() == 401

    change = `{"password":"a long password","new_password":"a longer password"}`
    changed = official().post("/password", change)
    expect second.get("/keys").status() == 401
    expect as_user("judge").with_login(changed).get("/keys").status() == 200
    expect log_in("a long password").status() == 401
    expect log_in("a longer password").status() == 200
  })
}

test "starting with another OFFICIAL_PASSWORD doesn't change a password" with scenarios {
  with_server(() => {
    start(["OFFICIAL_PASSWORD=a longer password"])
    expect log_in("a long password").status() == 200
    expect log_in("a longer password").status() == 401
  })
}

test "an official creates, lists and revokes the camera's keys" with scenarios {
  with_server(() => {
    judge = official()
    expect judge.post("/keys", `{"label":"a","password":"a wrong password"}`).status() == 403
    key = judge.post("/keys", new_key)
    expect key.status() == 201

    listed = judge.get("/keys")
    expect listed.text_at("keys.0.label") == "finish line"
    expect not listed.contains(key.text_at("key"))
    expect judge.delete("/keys/{key.text_at("id")}").status() == 204
    expect judge.get("/keys").int_at("keys.size") == 0
  })
}

test "a key still works after its maker changes their password" with scenarios {
  with_server(() => {
    station = camera()
    change = `{"password":"a long password","new_password":"a longer password"}`
    expect official().post("/password", change).status() == 200
    expect upload_final(station, 1).status() == 201
  })
}

test "only a key that hasn't been revoked can upload" with scenarios {
  with_server(() => {
    judge = official()
    key = judge.post("/keys", new_key)
    expect upload_final(holder_of(key), 1).status() == 201
    _ = judge.delete("/keys/{key.text_at("id")}")

    forger = anonymous().with_header("authorization", "Bearer key_1234")
    for client in [anonymous(), forger, judge, holder_of(key)] {
      expect upload_final(client, 2).status() == 401
    }

    expect anonymous().get("/races/2").status() == 404
  })
}

test "neither a stranger nor the camera can manage keys" with scenarios {
  with_server(() => {
    key = official().post("/keys", new_key)
    for client in [anonymous(), holder_of(key)] {
      expect client.post("/keys", new_key).status() == 401
      expect client.get("/keys").status() == 401
      expect client.delete("/keys/{key.text_at("id")}").status() == 401
    }
  })
}

test "neither a stranger nor the camera can see a picture, rule or read the history"
    with scenarios {
  with_server(() => {
    station = camera()
    first = upload_shot(station, clean_race(1))
    for client in [anonymous(), station] {
      for race in [1, 2] {
        expect picture(client, "from=0&to=9", race).status() == 401
        expect rule(client, 0, protest, race).status() == 401
        expect client.get("/races/{race}/history").status() == 401
      }
    }

    expect anonymous().get("/races/1").body == first.body
  })
}

test "a removed official is shut out for good, and nothing else changes" with scenarios {
  with_server(() => {
    start(["OFFICIAL_NAME=kim"])
    (judge, kim) = (official(), official("kim"))
    (judges_key, kims_key) =
      (holder_of(judge.post("/keys", new_key)), holder_of(kim.post("/keys", new_key)))
    result = upload_final(kims_key, 1)

    starts: List<List<Text>> = [
      ["OFFICIAL_NAME=judge", "REMOVE_OFFICIAL=kim"],
      ["OFFICIAL_NAME=kim", "REMOVE_OFFICIAL="],
    ]
    for at, variables in starts {
      start(variables)
      expect log_in("a long password", "kim").status() == 401
      expect kim.get("/keys").status() == 401
      expect upload_final(kims_key, 9).status() == 401

      expect judge.get("/keys").int_at("keys.size") == 1
      expect upload_final(judges_key, u16(2 + at)).status() == 201
      expect anonymous().get("/races/1").body == result.body
      expect judge.get("/races/1/scan").bytes() == final(1).file()
      power_loss()
    }
  })
}

test "removing a name that no official has is reported, and the service starts" with scenarios {
  with_server(() => {
    (judge, station, since) = (official(), camera(), checkpoint())
    start(["REMOVE_OFFICIAL=nobody"])
    expect since.log_lines()
      .any(line => line.contains("no such official") and line.contains("nobody"))
    expect judge.get("/keys").status() == 200 and upload_final(station, 1).status() == 201
  })
}

test "the last official can be removed while OFFICIAL_NAME names them, and another added"
    with scenarios {
  with_server(() => {
    for setting in ["REMOVE_OFFICIAL=Judge", "REMOVE_OFFICIAL="] {
      start([setting])
      expect log_in("a long password").status() == 401
    }

    start(["OFFICIAL_NAME=lee"])
    expect official("lee").post("/keys", new_key).status() == 201
  })
}

test "whatever fails, no request is served before an official is wholly removed" with scenarios {
  set_time_limit(120s)
  with_server(() => {
    (judge, station) = (official(), camera())
    simulate(() => {
      start(["REMOVE_OFFICIAL=judge"])
      expect judge.get("/keys").end is not :status(200)
      expect upload_final(station, 1).end is not :status(201)
    })

    power_loss()
    start(["REMOVE_OFFICIAL="])
    expect log_in("a long password").status() == 401
    expect judge.get("/keys").status() == 401 and upload_final(station, 1).status() == 401
  })
}

type Act = log_in | make_key | change_password

// All that an official has ever had to prove who they are. The last password is the current one.
data Credentials {
  name: Text,
  passwords: List<Text> = ["a long password"],
  clients: List<TestClient> = [],
}

fn Credentials.act(edit self, act: Act) {
  password = @passwords[@passwords.size - 1]
  session = as_user(@name).with_login(log_in(password, @name))
  @clients.push(session)
  body = json.object().put("password", password)
  match act {
    :log_in => {}
    :make_key =>
      @clients.push(holder_of(session.post("/keys", body.put("label", "spare").finish())))
    :change_password => {
      new_password = "long password {@passwords.size}"
      changed = session.post("/password", body.put("new_password", new_password).finish())
      @clients.push(as_user(@name).with_login(changed))
      @passwords.push(new_password)
    }
  }
}

// Returns which of the clients work as a session, and which as a key.
fn Credentials.rights(self) -> List<(Int, Int)> {
  @clients.map(client => (client.get("/keys").status(), upload_final(client, 1).status()))
}

// Returns what each route answers, apart from the event stream, which is public and never ends.
fn statuses(client: TestClient) -> List<Int> {
  served_routes().filter(((_, pattern)) => pattern != "/events").flat_map(((method, pattern)) => {
    fill_in_path(pattern, ["1"]).map(path => client.call(method, path, "").status())
  })
}

test "whatever they did before, a removed official is a stranger on every route" (
  acts: [(Bool, Act); 6],
) with scenarios {
  set_time_limit(120s)
  with_server(() => {
    start(["OFFICIAL_NAME=kim"])
    expect upload_final(camera(), 1).status() == 201
    var kim = Credentials { name: "kim" }, judge = Credentials { name: "judge" }
    for (is_kim, act) in acts {
      if is_kim { kim.act(act) } else { judge.act(act) }
    }

    judges_rights = judge.rights()
    for setting in ["REMOVE_OFFICIAL=kim", "REMOVE_OFFICIAL="] {
      start([setting])
      strangers = statuses(anonymous())
      expect strangers.has(401)
      for client in kim.clients { expect statuses(client) == strangers }
      for password in kim.passwords {
        expect log_in(password, "kim").body == log_in(password, "nobody").body
      }

      expect judge.rights() == judges_rights
      power_loss()
    }
  })
}
