// Who may sign in, and what agents and supervisors may do.
import json
import random
import server/scenarios { Reply, TestClient, anonymous, as_user, start }
import ../main { with_server }
import ../samples { overnight, tables_json }
import ./helpers/hotel { hotel_tables }
import ./helpers/people { ann_and_bo, family }
import ./helpers/replies { path_of }
import ./helpers/requests { add_agent, log_in, open_desk, register, strand }

test "a supervisor supplies the tables, and a stranger can't" with scenarios {
  with_server(() => {
    expect anonymous().put("/tables", tables_json).status() == 401
    boss = log_in("boss")
    expect boss.put("/tables", tables_json).status() == 204

    refused = boss.put("/tables", tables_json.replace(`"to": "hall"`, `"to": "moon"`))
    expect refused.status() == 400 and refused.text_at("field") == "links[1].to"
  })
}

test "an agent reads the tables, but can't change them or the staff" with scenarios {
  with_server(() => {
    boss = log_in("boss")
    id = add_agent(boss, "agent")
    agent = log_in("agent")
    expect agent.get("/tables").text_at("error") == "no_tables"
    expect agent.put("/tables", tables_json).status() == 403
    expect boss.put("/tables", tables_json).status() == 204
    expect agent.get("/tables").text_at("links.0.id") == "bus"
    expect boss.put("/tables", agent.get("/tables").body).status() == 204

    expect agent.post("/staff", `{"name":"mole","password":"mole password"}`).status() == 403
    expect agent.get("/staff").status() == 403 and agent.delete("/staff/{id}").status() == 403
    expect boss.get("/staff").int_at("staff.size") == 2
  })
}

test "a new password or a removal ends an agent's sessions" with scenarios {
  with_server(() => {
    boss = log_in("boss")
    id = add_agent(boss, "agent")
    first = log_in("agent")
    changed =
      first.post("/password", `{"old_password":"agent password","new_password":"only I know it"}`)
    second = as_user("agent").with_login(changed)
    expect first.get("/tables").status() == 401 and second.get("/tables").status() == 409

    expect boss.delete("/staff/{id}").status() == 204
    expect second.get("/tables").status() == 401
  })
}

fn restart_with(name: Str) {
  start(["ADMIN_NAME={name}", "ADMIN_PASSWORD={name} password"])
}

fn try_password(name: Str, password: Str) -> Reply {
  anonymous().post("/login", json.object().put("name", name).put("password", password).finish())
}

fn staff_path(name: Str) -> Text {
  "/staff/{try_password(name, "{name} password").text_at("id")}"
}

test "a new supervisor shuts out the one who has left, for good" with scenarios {
  with_server(() => {
    party = path_of(register(open_desk(), overnight(), [family()]))
    boss = log_in("boss")
    restart_with("chief")
    (chief, old_account) = (log_in("chief"), staff_path("boss"))
    for caller in [boss, chief] { expect caller.delete(staff_path("chief")).status() == 403 }
    expect boss.delete(old_account).status() == 403 and boss.get(party).status() == 200

    expect chief.delete(old_account).status() == 204
    for name in ["boss", "BOSS", "chief"] {
      expect boss.get(party).status() == 401 and boss.put("/tables", tables_json).status() == 401
      expect try_password("boss", "boss password").status() == 401
      start(["ADMIN_NAME={name}", "ADMIN_PASSWORD=boss password"])
    }

    expect try_password("chief", "boss password").status() == 401
    expect log_in("chief").put("/tables", tables_json).status() == 204
    expect chief.delete("/staff/{add_agent(chief, "agent-2")}").status() == 204
  })
}

test "a removed supervisor's agent stays signed in, and signing out ends only that session"
    with scenarios {
  with_server(() => {
    (first, second) = (open_desk(hotel_tables), log_in("agent"))
    party = path_of(strand(first, ann_and_bo()))
    restart_with("chief")
    expect log_in("chief").delete(staff_path("boss")).status() == 204
    expect first.get(party).status() == 200 and second.get(party).status() == 200

    expect first.post("/logout", "").status() == 204
    expect first.get(party).status() == 401 and second.get(party).status() == 200
  })
}

test "however supervisors come and go, each removes just the earlier ones, who stay out"
    with scenarios {
  set_time_limit(120s)
  with_server(() => {
    var rng = random.new(each(0..4)), removed = Set<Text>()
    party = path_of(register(open_desk(), overnight(), [family()]))

    // Each supervisor's name, path and session, in the order that they were added.
    var added: List<(Text, Text, TestClient)> = [("boss", staff_path("boss"), log_in("boss"))]
    for _ in 0..20 {
      (by, of) = (rng.below(added.size), rng.below(added.size))
      ((remover, _, session), (name, path, _)) = (copy added[by], copy added[of])
      match rng.below(5) {
        0 => restart_with(name)
        1 => {
          new = "chief-{added.size}"
          restart_with(new)
          added.push((new, staff_path(new), log_in(new)))
        }
        else => {
          status = session.delete(path).status()
          expect status == match (removed.has(remover), removed.has(name)) {
            (true, _) => 401
            (false, true) => 404
            (false, false) => if of < by { 204 } else { 403 }
          }

          if status == 204 { removed.add(name) }
        }
      }

      for (who, _, client) in added {
        expect client.get(party).status() == if removed.has(who) { 401 } else { 200 }
      }
    }

    for name in removed { expect try_password(name, "{name} password").status() == 401 }
    expect not removed.is_empty()
  })
}
