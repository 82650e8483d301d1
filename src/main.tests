// These tests run the real server on a simulated network, disk and clock. Each one starts on Monday
// 2027-03-01, just after 09:00 UTC.
import json
import server/scenarios { Reply, TestClient, anonymous, as_user, kill, start }

with scenarios

fn with_server(scene: fn()) {
  scenarios.run(main, settings: ["MANAGER_NAME=boss", "MANAGER_PASSWORD=boss password"], scene)
}

fn credentials(name: Str) -> Text {
  json.object().put("name", name).put("password", "{name} password").finish()
}

fn log_in(name: Str) -> TestClient {
  as_user(name).with_login(anonymous().post("/login", credentials(name)))
}

// Returns the id of a new round, on which the van calls on Tuesdays and Fridays.
fn add_round(boss: TestClient) -> Text {
  boss.post("/rounds", `{"name":"West Side","weekdays":["tuesday","friday"]}`).text_at("id")
}

// ## Rounds

test "a round is checked, and outlasts a crash" {
  with_server(() => {
    boss = log_in("boss")
    id = add_round(boss)
    expect boss.post("/rounds", `{"name":"Ness","weekdays":[]}`).status() == 400
    expect boss.post("/rounds", `{"name":"Ness","weekdays":["someday"]}`).status() == 400

    kill()
    start([])
    rounds = boss.get("/rounds")
    expect rounds.int_at("rounds.size") == 1 and rounds.text_at("rounds.0.id") == id
    expect rounds.json_at("rounds.0.weekdays") == `["tuesday","friday"]`
    expect anonymous().get("/rounds").status() == 401
  })
}
