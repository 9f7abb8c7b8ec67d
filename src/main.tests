// These tests run the real server on a simulated network, disk and clock.
import json
import server/scenarios { Reply, TestClient, anonymous, as_user }

fn with_server(scene: fn()) {
  scenarios.run(main, settings: ["OFFICIAL_NAME=judge", "OFFICIAL_PASSWORD=a long password"], scene)
}

fn log_in(password: Str) -> Reply {
  anonymous().post("/login", json.object().put("name", "judge").put("password", password).finish())
}

fn official() -> TestClient { as_user("judge").with_login(log_in("a long password")) }

const new_key = `{"label":"finish line","password":"a long password"}`

fn holder_of(key: Reply) -> TestClient {
  as_user("camera").with_header("authorization", "Bearer {key.text_at("key")}")
}

test "a race that wasn't uploaded isn't found" with scenarios {
  with_server(() => {
    expect anonymous().get("/healthz").status() == 200
    for number in ["1", "0", "65536", "final"] {
      expect anonymous().get("/races/{number}").status() == 404
    }
  })
}

test "an official creates, lists and revokes the camera's keys" with scenarios {
  with_server(() => {
    judge = official()
    expect judge.post("/keys", `{"label":"a","password":"a wrong password"}`).status() == 403
    key = judge.post("/keys", new_key)
    expect key.status() == 201

    listed = judge.get("/keys")
    expect listed.text_at("keys.0.label") == "finish line"
    expect not listed.contains(key.text_at("key"))
    expect judge.delete("/keys/{key.text_at("id")}").status() == 204
    expect judge.get("/keys").int_at("keys.size") == 0
  })
}

test "neither a stranger nor the camera can manage keys" with scenarios {
  with_server(() => {
    key = official().post("/keys", new_key)
    for client in [anonymous(), holder_of(key)] {
      expect client.post("/keys", new_key).status() == 401
      expect client.get("/keys").status() == 401
      expect client.delete("/keys/{key.text_at("id")}").status() == 401
    }
  })
}

test "logging out or changing the password ends a session" with scenarios {
  with_server(() => {
    (first, second) = (official(), official())
    expect first.post("/logout", "").status() == 204
    expect first.get("/keys").status() == 401

    change = `{"password":"a long password","new_password":"a longer password"}`
    changed = official().post("/password", change)
    expect second.get("/keys").status() == 401
    expect as_user("judge").with_login(changed).get("/keys").status() == 200
    expect log_in("a long password").status() == 401
    expect log_in("a longer password").status() == 200
  })
}
