// What the staff do in scenes.
import json
import server/scenarios { Reply, TestClient, anonymous, as_user, wait }
import ./hotel { leaving }
import ./people { Adult, Child, ann_raj_and_bo, eve }
import ./replies { bed_path, path_of, status_and_code }
import /src/layover { Flights }
import /src/papers { Document }
import /src/samples { at, tables_json }

pub fn log_in(name: Str) -> TestClient {
  as_user(name)
    .with_login(anonymous().post("/login", "name={name}&password={name}+password", :form))
}

pub fn add_agent(boss: TestClient, name: Str) -> Text {
  boss.post("/staff", json.object().put("name", name).put("password", "{name} password").finish())
    .text_at("id")
}

// Sets up the airport, and returns an agent.
pub fn open_desk(tables: Str = tables_json) -> TestClient {
  boss = log_in("boss")
  expect boss.put("/tables", tables).status() == 204
  _ = add_agent(boss, "agent")
  log_in("agent")
}

// A long wait can end a millisecond short, so this aims a second into the minute.
pub fn wait_until(day_and_time: Str) { wait(at(day_and_time) + 1s - Clock.now()) }

pub fn register(agent: TestClient, booked: Flights, adults: List<Adult>) -> Reply {
  agent.post(
    "/parties",
    json.object()
      .put("arrival", booked.arrival)
      .put("departure", booked.departure)
      .put("adults", adults)
      .finish(),
  )
}

// Registers a party that's there from 18:00 until noon the next day.
pub fn strand(agent: TestClient, adults: List<Adult>) -> Reply {
  register(agent, leaving("02T12:00"), adults)
}

pub fn rebook(agent: TestClient, party: Reply, booked: Flights) -> Reply {
  agent.post(
    "{path_of(party)}/rebook",
    json.object().put("arrival", booked.arrival).put("departure", booked.departure).finish(),
  )
}

// Scans one of an adult's passes. They show their first document, as each of their children does.
pub fn scan(agent: TestClient, party: Reply, pass: Int, who: Adult) -> Reply {
  var shown = json.object().put(who.id, who.documents[0].id())
  for child in who.children { shown = shown.put(child.id, child.documents[0].id()) }
  agent.post(
    "{path_of(party)}/scans",
    json.object().put("traveler", who.id).put("pass", pass).object("shown", shown).finish(),
  )
}

// Waits until `when`, and scans the next pass of the party's first adult, who is `who`.
pub fn scan_next(agent: TestClient, party: Reply, when: Str, who: Adult) {
  wait_until(when)
  pass = agent.get(path_of(party)).int_at("travelers.0.passes.1.number")
  expect scan(agent, party, pass, who).status() == 200
}

// Returns her party.
pub fn let_eve_in(agent: TestClient) -> Reply {
  party = register(agent, leaving("02T07:00"), [eve()])
  wait_until("01T18:30")
  expect scan(agent, party, 2, eve()).status() == 200
  party
}

pub fn set_documents(
  agent: TestClient,
  party: Reply,
  traveler: Str,
  documents: List<Document>,
) -> Reply {
  agent.put(
    "{path_of(party)}/travelers/{traveler}/documents",
    json.object().put("documents", documents).finish(),
  )
}

pub fn hand_over(agent: TestClient, party: Reply, child: Str, to: Str) -> Reply {
  agent.put("{path_of(party)}/travelers/{child}/adult", json.object().put("adult", to).finish())
}

pub fn add_child(agent: TestClient, party: Reply, to: Str, child: Child) -> Reply {
  agent.post("{path_of(party)}/travelers/{to}/children", json.encode(child))
}

pub fn book(
  agent: TestClient,
  party: Reply,
  traveler: Str,
  from: Str = "01T18:00",
  until: Str = "02T09:00",
  area: Str = "hotel",
) -> Reply {
  agent.put(
    bed_path(party, traveler),
    json.object().put("area", area).put("from", at(from)).put("until", at(until)).finish(),
  )
}

// Returns the party once Ann and Raj have two of the hotel's beds.
pub fn book_ann(agent: TestClient) -> Reply { book(agent, strand(agent, ann_raj_and_bo()), "ann") }

// How many of the hotel's beds are free throughout a period.
pub fn free(agent: TestClient, from: Str = "01T18:00", until: Str = "02T12:00") -> Int {
  agent.get("/beds?from={at(from)}&until={at(until)}").int_at("areas.0.free")
}

// Returns the refusal's status and code, having checked that the party and its history are as they
// were.
pub fn refusal_of(agent: TestClient, party: Reply, send: fn() -> Reply) -> Text {
  paths = [path_of(party), "{path_of(party)}/history"]
  before = paths.map(path => agent.get(path).body)
  refused = send()
  expect paths.map(path => agent.get(path).body) == before
  status_and_code(refused)
}
