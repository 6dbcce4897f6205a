// These tests run the real server on a simulated network, disk and clock. Each begins on Monday
// 2027-03-01, just after 09:00 UTC.
import json
import server/scenarios { TestClient, anonymous, as_user }
import ./samples { tables_json }

fn with_server(scene: fn()) {
  scenarios.run(main, settings: ["ADMIN_NAME=boss", "ADMIN_PASSWORD=boss password"], scene)
}

fn log_in(name: Str) -> TestClient {
  as_user(name)
    .with_login(anonymous().post("/login", "name={name}&password={name}+password", :form))
}

test "a supervisor supplies the tables, and a stranger can't" with scenarios {
  with_server(() => {
    expect anonymous().put("/tables", tables_json).status() == 401
    boss = log_in("boss")
    expect boss.put("/tables", tables_json).status() == 204

    refused = boss.put("/tables", tables_json.replace(`"to": "hall"`, `"to": "moon"`))
    expect refused.status() == 400 and refused.text_at("field") == "links[1].to"
  })
}

fn add_agent(boss: TestClient, name: Str) -> Text {
  boss.post("/staff", json.object().put("name", name).put("password", "{name} password").finish())
    .text_at("id")
}

test "an agent reads the tables, but can't change them or the staff" with scenarios {
  with_server(() => {
    boss = log_in("boss")
    id = add_agent(boss, "agent")
    agent = log_in("agent")
    expect agent.get("/tables").text_at("error") == "no_tables"
    expect agent.put("/tables", tables_json).status() == 403
    expect boss.put("/tables", tables_json).status() == 204
    expect agent.get("/tables").text_at("links.0.id") == "bus"
    expect boss.put("/tables", agent.get("/tables").body).status() == 204

    expect agent.post("/staff", `{"name":"mole","password":"mole password"}`).status() == 403
    expect agent.get("/staff").status() == 403 and agent.delete("/staff/{id}").status() == 403
    expect boss.get("/staff").int_at("staff.size") == 2
  })
}

test "a new password or a removal ends an agent's sessions" with scenarios {
  with_server(() => {
    boss = log_in("boss")
    id = add_agent(boss, "agent")
    first = log_in("agent")
    changed =
      first.post("/password", `{"old_password":"agent password","new_password":"only I know it"}`)
    second = as_user("agent").with_login(changed)
    expect first.get("/tables").status() == 401 and second.get("/tables").status() == 409

    expect boss.delete("/staff/{id}").status() == 204
    expect second.get("/tables").status() == 401
  })
}
