// The scenes that are about all of the routes. Those about one subject are in scenes/.
import json
import server/access_test { Customer }
import server/request_search
import server/scenarios { anonymous, as_user }
import server/two_worlds
import ./airport { Code }
import ./samples { by_day, flights, overnight, passport, permit, tables_json }
import ./scenes/helpers/people { Adult, Child, adult, raj }
import ./scenes/helpers/replies { bed_path, path_of }
import ./scenes/helpers/requests {
  add_agent, add_child, book, hand_over, log_in, open_desk, rebook, register, scan, set_documents,
}

// Runs the real server on a simulated network, disk and clock. A scene begins on Monday 2027-03-01,
// just after 09:00 UTC.
pub fn with_server(scene: fn()) {
  scenarios.run(main, settings: ["ADMIN_NAME=boss", "ADMIN_PASSWORD=boss password"], scene)
}

// All of the staff share everything, so here a "customer" is just some of them. The tests that take
// one find each route by themselves, and copy these requests for those that they can't work out.
fn set_up_staff(name: Str) -> Customer {
  boss = log_in("boss")
  with_every_field = tables_json
    .replace(`"minutes": 20`, `"minutes": 20, "one_way": true`)
    .replace(`"side": "landside"`, `"side": "landside", "escorted": true, "beds": 5`)
  expect boss.put("/tables", with_every_field).status() == 204
  _ = add_agent(boss, name)
  _ = boss.delete("/staff/{add_agent(boss, "{name}-temp")}")
  agent = as_user(name).with_login(
    log_in(name).post(
      "/password",
      json.object()
        .put("old_password", "{name} password")
        .put("new_password", "{name} new password")
        .finish(),
    )
  )

  // Each customer leaves a family in the country, so each family has papers of its own.
  number: Code = name.upper_ascii()
  kid = Child { id: "kid", name, documents: [passport("VISA", [permit(number)], number)] }

  adults = [
    Adult { ..adult("ann", passport("FREE", number: number)), children: [kid] },
    adult("bo", passport("VISA")),
  ]
  _ = agent.delete(path_of(register(agent, by_day(), adults)))
  party = register(agent, by_day(), adults)
  _ = rebook(agent, party, flights("01T09:00", "02T07:00"))
  _ = set_documents(agent, party, "bo", [passport("FREE")])
  _ = hand_over(agent, party, "kid", "ann")
  expect add_child(agent, party, "bo", Child {
    ..kid,
    id: "baby",
    documents: [passport("FREE", number: "P2")],
  }).status() == 200

  expect book(agent, party, "bo", area: "hall").status() == 200
  _ = agent.delete(bed_path(party, "bo"))
  expect book(agent, party, "ann", area: "hall").status() == 200
  expect scan(agent, party, 3, adults[0]).status() == 200
  Customer { people: [boss, agent], refused: [(agent, "PUT /tables"), (agent, "/staff/*")] }
}

test "a stranger can use no route, and an agent none of the supervisor's" with scenarios {
  set_time_limit(5m)
  access_test.run(with_server, set_up_staff, [:shared("/*")])
}

fn spy() -> Adult {
  document = passport("VISA", [permit("SECRETPERMIT")], number: "SECRETPASSPORT")
  Adult { id: "ann", name: "Secret Name", documents: [document] }
}

test "neither a stranger nor a former agent can tell that a party exists" with scenarios {
  set_time_limit(5m)
  two_worlds.run(with_server, worlds => {
    (agent, boss) = (open_desk(), log_in("boss"))
    id = add_agent(boss, "former")
    former = log_in("former")
    expect boss.delete("/staff/{id}").status() == 204
    party = worlds.secretly(
      owner: agent,
      outsiders: [anonymous(), former],
      () => register(agent, overnight(), [spy()]),
    )
    for outsider in [anonymous(), former] {
      _ = scan(outsider, party, 1, adult("ann", passport("FREE")))
      _ = hand_over(outsider, party, "kid", "ann")
      _ = add_child(outsider, party, "ann", raj())
      _ = book(outsider, party, "ann", area: "hall")
    }
  })
}

test "a traveler's name and papers stay out of the log, even when a request is refused"
    with scenarios {
  with_server(() => {
    agent = open_desk()
    since = scenarios.checkpoint()
    party = register(agent, flights("01T09:00", "02T07:00"), [spy()])
    expect register(agent, overnight(), [spy(), Adult { ..spy(), id: "bo" }]).status() == 400
    expect agent.put(
      "{path_of(party)}/travelers/ann/documents",
      `{"documents":[{"number":"SECRETPASSPORT "}]}`,
    ).status() == 400
    expect scan(agent, party, 2, adult("ann", passport("FREE"))).text_at("error")
      == "wrong_document"
    expect scan(agent, party, 2, spy()).status() == 200
    expect agent.delete(path_of(party)).text_at("error") == "still_inside"

    expect since.was_logged("/parties/:id/scans")
    for secret in ["Secret Name", "SECRETPASSPORT", "SECRETPERMIT"] {
      expect since.places_reached(secret).is_empty()
    }
  })
}

test "no sequence of requests breaks a rule or causes a panic" (seed: request_search.Seed)
    with scenarios {
  set_time_limit(5m)
  request_search.run(with_server, seed, set_up_staff)
}
