// Registering, rebooking and listing parties, and reading their history.
import server/scenarios { anonymous, power_loss, start, wait }
import ../main { with_server }
import ../papers { Permit }
import ../samples { by_day, flights, march, overnight, passport, permit }
import ./helpers/hotel { hotel_tables }
import ./helpers/people { adult, ann_and_bo, canadians, family }
import ./helpers/replies {
  all_needs, areas, bed_path, changes, column, listed, needs, path_of, periods, status_and_code,
}
import ./helpers/requests { book_ann, log_in, open_desk, rebook, register, set_documents, strand }

test "a party gets a pass for each area and period, and they outlast a power failure"
    with scenarios {
  with_server(() => {
    agent = open_desk()
    party = register(agent, overnight(), [family()])
    expect party.status() == 201
    expect areas(party, 0) == "pier-a hall pier-b" and areas(party, 1) == areas(party, 0)
    expect party.text_at("travelers.1.accompanied_by") == "ann"
    expect party.json_at("travelers.1.passes.1")
      == `{"number":2,"revision":1,"area":"hall","terminal":"1","side":"landside",`
        + `"from":"2027-03-01T22:30:00.000Z","until":"2027-03-02T04:20:00.000Z","escort":false,`
        + `"walk":{"link":"border-1","sets_off":"2027-03-01T22:00:00.000Z","escort":false},`
        + `"crossing":{"direction":"enter","document":{"kind":"passport","issuer":"VISA","number":"P1"},"permit":"V1"}}`

    power_loss()
    start([])
    expect agent.get("/parties/{party.text_at("id")}").json_at("travelers")
      == party.json_at("travelers")
    expect anonymous().get("/parties/{party.text_at("id")}").status() == 401
  })
}

test "a party is refused if it's empty, or lists a traveler or a permit twice" with scenarios {
  with_server(() => {
    agent = open_desk()
    expect register(agent, by_day(), []).text_at("error") == "party_size"
    expect register(agent, by_day(), [family(), adult("kid", passport("FREE"))]).text_at("error")
      == "duplicate_traveler"
    expect register(agent, by_day(), [family(), adult("bo", passport("VISA", [permit("V1")]))])
        .text_at("error")
      == "duplicate_permit"
    expect register(agent, flights("01T10:00", "01T14:00", "hall"), [family()]).text_at("field")
      == "departure.area"
  })
}

test "a party's size is checked before there are tables, and its other faults one at a time"
    with scenarios {
  with_server(() => {
    boss = log_in("boss")
    expect status_and_code(strand(boss, ann_and_bo())) == "409 no_tables"
    expect status_and_code(strand(boss, [])) == "400 party_size"

    agent = open_desk(hotel_tables)
    backward = Permit { ..permit("V1"), valid_from: march(3), expires: march(1) }
    ann = adult("ann", passport("CAN", [backward]))
    var second = adult("ann", passport("CAN"))
    from_hall = flights("01T18:00", "02T12:00", gate: "hall")
    expect status_and_code(register(agent, from_hall, [ann, second])) == "400 duplicate_traveler"

    second.id = "bo"
    refused = register(agent, from_hall, [ann, second])
    expect refused.status() == 400 and refused.text_at("field") == "departure.area"
    expect status_and_code(strand(agent, [ann, second])) == "400 duplicate_document"
    expect status_and_code(strand(agent, [ann, canadians("bo")])) == "400 permit_dates"
  })
}

test "a party that's sent twice with one idempotency key is registered once" with scenarios {
  with_server(() => {
    agent = open_desk(hotel_tables)
    with_key = agent.with_header("idempotency-key", "party")
    (first, again) = (strand(with_key, ann_and_bo()), strand(with_key, ann_and_bo()))
    expect first.status() == 201 and again.status() == 201 and again.body == first.body
    expect listed(agent.get("/parties")) == [first.text_at("id")]
  })
}

test "a rebooking amends, issues and withdraws passes, and shows who needs what" with scenarios {
  with_server(() => {
    agent = open_desk()
    party =
      register(agent, by_day(), [adult("ann", passport("FREE")), adult("bo", passport("VISA"))])
    expect changes(party) == ["ann issued 1", "ann issued 2", "bo issued 1", "bo issued 2"]
    expect needs(party, 0) == `["escort"]` and needs(party, 1) == `["escort"]`
    expect changes(rebook(agent, party, by_day())).is_empty()

    delayed = rebook(agent, party, overnight())
    expect changes(delayed)
      == ["ann amended 1", "ann issued 3", "ann amended 2", "bo withdrawn 1", "bo withdrawn 2"]
    expect needs(delayed, 0) == "[]" and needs(delayed, 1) == `["entry_permit"]`

    first_page = agent.get("{path_of(party)}/history?limit=2")
    last_page = agent.get("{path_of(party)}/history?from={first_page.text_at("next")}")
    expect first_page.text_at("events.0.cause") == "registered"
      and last_page.text_at("events.0.by") == "agent"
    expect last_page.int_at("events.size") == 1
      and changes(last_page, "events.0.changes") == changes(delayed)
  })
}

test "a late arrival alone withdraws the passes, and a refused rebooking changes nothing"
    with scenarios {
  with_server(() => {
    agent = open_desk()
    party = register(agent, by_day(), [family()])
    expect rebook(agent, party, flights("01T10:00", "20T10:00")).status() == 400
    expect agent.get(path_of(party)).json_at("travelers") == party.json_at("travelers")

    missed = agent.post(
      "{path_of(party)}/rebook",
      `{"arrival":{"flight":"IN 1","area":"pier-a","at":"2027-03-01T14:50:00+01:00"}}`,
    )
    expect areas(missed) == ""
      and needs(missed, 0) == `["rebooking"]`
      and needs(missed, 1) == `["rebooking"]`
    expect agent.post("/parties/none/rebook", `{}`).status() == 404
      and agent.get("/parties/none/history").status() == 404
  })
}

test "the desk lists who needs an escort or an entry permit, soonest flight first" with scenarios {
  with_server(() => {
    agent = open_desk()
    night = register(agent, overnight(), [adult("bo", passport("VISA"))])
    day = register(agent, by_day(), [family()])
    (night_id, day_id) = (night.text_at("id"), day.text_at("id"))
    expect listed(agent.get("/parties")) == [day_id, night_id]
    expect listed(agent.get("/parties?from={agent.get("/parties?limit=1").text_at("next")}"))
      == [night_id]
    expect listed(agent.get("/parties?need=escort")) == [day_id]
    expect agent.get("/parties?need=entry_permit").json_at("parties.0.travelers")
      == `[{"id":"bo","name":"bo","needs":["entry_permit"]}]`

    _ = rebook(agent, night, flights("01T10:00", "01T12:00"))
    expect listed(agent.get("/parties?need=escort")) == [night_id, day_id]
    expect listed(agent.get("/parties?need=entry_permit")).is_empty()
    expect agent.get("/parties?need=coffee").status() == 400
  })
}

test "needs come in a fixed order, and a party is listed under each one that it has"
    with scenarios {
  with_server(() => {
    agent = open_desk(hotel_tables)
    party = book_ann(agent)
    expect set_documents(agent, party, "bo", []).status() == 200
    missed = rebook(agent, party, flights("02T13:00", "02T12:00"))
    for traveler in 0..3 { expect areas(missed, traveler) == "" }
    expect all_needs(missed) == `["rebooking","bed"] ["rebooking"] ["rebooking","document"]`

    for need in ["rebooking", "bed", "document"] {
      expect listed(agent.get("/parties?need={need}")) == [party.text_at("id")]
    }

    for need in ["escort", "entry_permit"] {
      expect listed(agent.get("/parties?need={need}")).is_empty()
    }
  })
}

test "a page of the list or of a history has 1 to 200 items" with scenarios {
  with_server(() => {
    agent = open_desk(hotel_tables)
    for path in ["/parties", "{path_of(strand(agent, ann_and_bo()))}/history"] {
      expect agent.get("{path}?limit=200").status() == 200
      for limit in [0, 201] { expect agent.get("{path}?limit={limit}").status() == 400 }
    }
  })
}

test "the history has each of staff's writes, and only the reviews that change a pass"
    with scenarios {
  with_server(() => {
    agent = open_desk(hotel_tables)
    party = strand(agent, ann_and_bo())
    given_up = agent.delete(bed_path(party, "ann"))
    expect given_up.status() == 200 and changes(given_up).is_empty()

    slower = hotel_tables.replace(`"minutes": 30`, `"minutes": 45`)
    for _ in 0..2 {
      expect log_in("boss").put("/tables", slower).status() == 204
      wait(1m)
      for traveler in 0..2 {
        expect periods(agent.get(path_of(party)), traveler)[1] == "hall 01T18:45 02T04:20"
      }
    }

    history = agent.get("{path_of(party)}/history")
    expect column(history, "events", "cause") == ["registered", "bed", "reviewed"]
    expect [0, 1, 2].map(i => changes(history, "events.{i}.changes").size) == [6, 0, 2]
    expect history.text_at("events.0.by") == "agent" and history.text_at("events.1.by") == "agent"
    expect not history.json_at("events.2").contains(`"by":`)
  })
}
