// These tests run the real server on a simulated network, disk and clock. Each begins on Monday
// 2027-03-01, just after 09:00 UTC.
import server/scenarios { TestClient, anonymous, as_user }
import ./samples { tables_json }

fn with_server(scene: fn()) {
  scenarios.run(main, settings: ["ADMIN_NAME=boss", "ADMIN_PASSWORD=boss password"], scene)
}

fn log_in(name: Str) -> TestClient {
  as_user(name)
    .with_login(anonymous().post("/login", "name={name}&password={name}+password", :form))
}

test "a supervisor supplies the tables, and a stranger can't" with scenarios {
  with_server(() => {
    expect anonymous().put("/tables", tables_json).status() == 401
    boss = log_in("boss")
    expect boss.put("/tables", tables_json).status() == 204

    refused = boss.put("/tables", tables_json.replace(`"to": "hall"`, `"to": "moon"`))
    expect refused.status() == 400 and refused.text_at("field") == "links[1].to"
  })
}
