// These tests run the real server on a simulated network, disk and clock. Each begins on Monday
// 2027-03-01, just after 09:00 UTC.
import json
import tasks
import server/scenarios { Reply, TestClient, anonymous, as_user, power_loss, start }
import ./layover { Flights }
import ./papers { Document }
import ./samples { flights, passport, permit, tables_json }

fn with_server(scene: fn()) {
  scenarios.run(main, settings: ["ADMIN_NAME=boss", "ADMIN_PASSWORD=boss password"], scene)
}

fn log_in(name: Str) -> TestClient {
  as_user(name)
    .with_login(anonymous().post("/login", "name={name}&password={name}+password", :form))
}

test "a supervisor supplies the tables, and a stranger can't" with scenarios {
  with_server(() => {
    expect anonymous().put("/tables", tables_json).status() == 401
    boss = log_in("boss")
    expect boss.put("/tables", tables_json).status() == 204

    refused = boss.put("/tables", tables_json.replace(`"to": "hall"`, `"to": "moon"`))
    expect refused.status() == 400 and refused.text_at("field") == "links[1].to"
  })
}

fn add_agent(boss: TestClient, name: Str) -> Text {
  boss.post("/staff", json.object().put("name", name).put("password", "{name} password").finish())
    .text_at("id")
}

test "an agent reads the tables, but can't change them or the staff" with scenarios {
  with_server(() => {
    boss = log_in("boss")
    id = add_agent(boss, "agent")
    agent = log_in("agent")
    expect agent.get("/tables").text_at("error") == "no_tables"
    expect agent.put("/tables", tables_json).status() == 403
    expect boss.put("/tables", tables_json).status() == 204
    expect agent.get("/tables").text_at("links.0.id") == "bus"
    expect boss.put("/tables", agent.get("/tables").body).status() == 204

    expect agent.post("/staff", `{"name":"mole","password":"mole password"}`).status() == 403
    expect agent.get("/staff").status() == 403 and agent.delete("/staff/{id}").status() == 403
    expect boss.get("/staff").int_at("staff.size") == 2
  })
}

test "a new password or a removal ends an agent's sessions" with scenarios {
  with_server(() => {
    boss = log_in("boss")
    id = add_agent(boss, "agent")
    first = log_in("agent")
    changed =
      first.post("/password", `{"old_password":"agent password","new_password":"only I know it"}`)
    second = as_user("agent").with_login(changed)
    expect first.get("/tables").status() == 401 and second.get("/tables").status() == 409

    expect boss.delete("/staff/{id}").status() == 204
    expect second.get("/tables").status() == 401
  })
}

// Sets up the airport, and returns an agent.
fn open_desk() -> TestClient {
  boss = log_in("boss")
  expect boss.put("/tables", tables_json).status() == 204
  _ = add_agent(boss, "agent")
  log_in("agent")
}

data Child is json.Json { id: Text, name: Text, documents: List<Document> }

data Adult is json.Json {
  id: Text,
  name: Text,
  documents: List<Document>,
  children: List<Child> = [],
}

fn adult(id: Str, document: Document) -> Adult { Adult { id, name: id, documents: [document] } }

// Ann needs no permit, and her child has one for a single entry.
fn family() -> List<Adult> {
  kid = Child { id: "kid", name: "Kid", documents: [passport("VISA", [permit("V1")])] }
  [Adult { ..adult("ann", passport("FREE")), children: [kid] }]
}

fn by_day() -> Flights { flights("01T10:00", "01T14:00") }
fn overnight() -> Flights { flights("01T22:00", "02T07:00") }

fn register(agent: TestClient, booked: Flights, adults: List<Adult>) -> Reply {
  agent.post(
    "/parties",
    json.object()
      .put("arrival", booked.arrival)
      .put("departure", booked.departure)
      .put("adults", adults)
      .finish(),
  )
}

// The areas of one traveler's passes, with spaces between them.
fn areas(party: Reply, traveler: Int = 0) -> Text {
  passes = "travelers.{traveler}.passes"
  List.filled_by(party.int_at("{passes}.size"), i => party.text_at("{passes}.{i}.area")).join(" ")
}

fn needs(party: Reply, traveler: Int = 0) -> Text { party.json_at("travelers.{traveler}.needs") }

test "a party gets a pass for each area and period, and they outlast a power failure"
    with scenarios {
  with_server(() => {
    agent = open_desk()
    party = register(agent, overnight(), family())
    expect party.status() == 201
    expect areas(party, 0) == "pier-a hall pier-b" and areas(party, 1) == areas(party, 0)
    expect party.text_at("travelers.1.accompanied_by") == "ann"
    expect party.json_at("travelers.1.passes.1")
      == `{"number":2,"revision":1,"area":"hall","terminal":"1","side":"landside",`
        + `"from":"2027-03-01T22:30:00.000Z","until":"2027-03-02T04:20:00.000Z","escort":false,`
        + `"walk":{"link":"border-1","sets_off":"2027-03-01T22:00:00.000Z","escort":false},`
        + `"crossing":{"direction":"enter","document":{"kind":"passport","issuer":"VISA","number":"P1"},"permit":"V1"}}`

    power_loss()
    start([])
    expect agent.get("/parties/{party.text_at("id")}").json_at("travelers")
      == party.json_at("travelers")
    expect anonymous().get("/parties/{party.text_at("id")}").status() == 401
  })
}

test "a party is refused if it's empty, or lists a traveler or a permit twice" with scenarios {
  with_server(() => {
    agent = open_desk()
    expect register(agent, by_day(), []).text_at("error") == "party_size"
    expect register(agent, by_day(), family() + [adult("kid", passport("FREE"))]).text_at("error")
      == "duplicate_traveler"
    expect register(agent, by_day(), family() + [adult("bo", passport("VISA", [permit("V1")]))])
        .text_at("error")
      == "duplicate_permit"
    expect register(agent, flights("01T10:00", "01T14:00", "hall"), family()).text_at("field")
      == "departure.area"
  })
}

test "of three parties that present one single-entry permit at once, one gets passes"
    with scenarios {
  with_server(() => {
    agent = open_desk()
    parties =
      simulate(only: [], () => tasks.map_index(3, _ => register(agent, overnight(), family())))
    expect parties.count(party => areas(party) == "pier-a hall pier-b") == 1
    expect parties.count(party => areas(party) == "" and needs(party, 1) == `["entry_permit"]`) == 2
  })
}
