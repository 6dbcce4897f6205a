// These tests run the real server on a simulated network, disk and clock. Each begins on Monday
// 2027-03-01, just after 09:00 UTC.
import json
import tasks
import server/access_test { Customer }
import server/request_search
import server/scenarios { anonymous, as_user, kill, power_loss, start, wait }
import server/two_worlds
import ./airport { Code }
import ./papers { Permit }
import ./samples { at, by_day, flights, march, overnight, passport, permit, tables_json }
import ./scenes/helpers/hotel { hotel_tables, leaving, with_piers_closing, without_hotel }
import ./scenes/helpers/people {
  Adult, Child, adult, ann_and_bo, ann_raj_and_bo, canadian_child, canadians, family, indian_raj,
  raj,
}
import ./scenes/helpers/replies {
  areas, bed, bed_path, changes, column, listed, needs, path_of, periods,
}
import ./scenes/helpers/requests {
  add_agent, add_child, book, book_ann, free, hand_over, log_in, open_desk, rebook, refusal_of,
  register, scan, scan_next, set_documents, strand, wait_until,
}

pub fn with_server(scene: fn()) {
  scenarios.run(main, settings: ["ADMIN_NAME=boss", "ADMIN_PASSWORD=boss password"], scene)
}

test "a child who's handed to another adult shares that adult's route, or lack of one"
    with scenarios {
  with_server(() => {
    agent = open_desk()
    party = register(agent, overnight(), [family(), adult("bo", passport("VISA", number: "P2"))])
    with_bo = hand_over(agent, party, "kid", "bo")
    expect changes(with_bo) == ["kid withdrawn 1", "kid withdrawn 2", "kid withdrawn 3"]
    expect with_bo.text_at("travelers.2.accompanied_by") == "bo"
    expect changes(hand_over(agent, party, "kid", "ann"))
      == ["kid issued 4", "kid issued 5", "kid issued 6"]
    expect changes(hand_over(agent, party, "kid", "ann")).is_empty()
    expect hand_over(agent, party, "bo", "ann").text_at("error") == "not_child_and_adult"
    expect hand_over(agent, party, "kid", "kid").text_at("error") == "not_child_and_adult"

    wait_until("01T22:30")
    expect scan(agent, party, 2, family()).status() == 200
    expect hand_over(agent, party, "kid", "bo").text_at("error") == "not_together"
  })
}

test "a family that's booked spends the night at the hotel, and the rest of its party doesn't"
    with scenarios {
  with_server(() => {
    agent = open_desk(hotel_tables)
    party = strand(agent, ann_raj_and_bo())
    for traveler in 0..3 {
      expect periods(party, traveler)[1] == "hall 01T18:30 02T04:20"
    }

    booked = book(agent, party, each("ann", "raj"))
    for traveler in 0..2 {
      expect periods(booked, traveler) == [
        "pier-a 01T18:00 01T18:00",
        "hall 01T18:30 01T18:30",
        "hotel 01T18:40 02T09:00",
        "hall 02T09:10 02T09:10",
        "pier-b 02T09:50 02T12:00",
      ]
      expect bed(booked, traveler) == "hotel 01T18:40 02T09:00"
    }

    expect booked.json_at("travelers.2") == party.json_at("travelers.2") and bed(booked, 2) == ""
    expect free(agent, "01T20:00", "02T06:00") == 1
    expect listed(agent.get("/parties?beds_in=hotel")) == [party.text_at("id")]
    history = agent.get("{path_of(party)}/history")
    expect history.text_at("events.1.cause") == "bed"
      and changes(history, "events.1.changes") == changes(booked)

    // Their own beds count as free.
    expect bed(book(agent, party, "ann", until: "02T09:30")) == "hotel 01T18:40 02T09:30"
  })
}

test "a booking is refused unless it has beds throughout, and of twelve at once one gets the last"
    with scenarios {
  with_server(() => {
    agent = open_desk(hotel_tables)
    _ = book_ann(agent)
    party = strand(agent, [canadians("cy", ["di"])])
    refused = book(agent, party, "cy", "01T22:00")
    expect refused.status() == 409 and refused.text_at("error") == "no_beds"
    expect book(agent, party, "cy", area: "hall").text_at("error") == "no_beds"
    expect agent.get(path_of(party)).json_at("travelers") == party.json_at("travelers")
    expect agent.get("{path_of(party)}/history").int_at("events.size") == 1

    morning = book(agent, party, "cy", "02T09:00", "02T11:00")
    expect bed(morning) == "hotel 02T09:00 02T10:00"
      and periods(morning)[2] == "hotel 01T18:40 02T10:00"

    alone = List.filled_by(12, _ => strand(agent, [canadians("lee")]))
    replies = simulate(only: [], () => {
      tasks.map_index(12, i => book(agent, alone[i], "lee", "01T22:00", "02T06:00"))
    })

    expect replies.count(reply => reply.status() == 200) == 1
    expect replies.count(reply => reply.status() == 409 and reply.contains("no_beds")) == 11
  })
}

test "a rebooking cuts a booking, and only staff lengthen it" with scenarios {
  with_server(() => {
    agent = open_desk(hotel_tables)
    party = book_ann(agent)
    scan_next(agent, party, "01T18:30", canadians("ann", ["raj"]))
    scan_next(agent, party, "01T18:40", canadians("ann", ["raj"]))

    wait_until("01T20:00")
    sooner = rebook(agent, party, leaving("02T07:00"))
    expect bed(sooner) == "hotel 01T20:00 02T05:00"
      and periods(sooner).last() == "pier-b 02T05:50 02T07:00"
    expect bed(rebook(agent, party, leaving("03T12:00")), 1) == "hotel 01T20:00 02T05:00"

    longer = book(agent, party, "ann", until: "03T09:00")
    expect bed(longer) == "hotel 01T20:00 03T09:00"
    for traveler, id in ["ann", "raj"] {
      expect longer.json_at("travelers.{traveler}.passes.2.crossing.document")
        == json.encode(passport("CAN", number: id.upper_ascii()).id())
    }
  })
}

test "entering for a bed takes a permit, which comes free when the bed is given up" with scenarios {
  with_server(() => {
    (agent, day) = (open_desk(hotel_tables), flights("02T08:00", "02T20:00"))
    party = register(agent, day, [adult("eve", passport("IND", [permit("V1")], number: "X1"))])
    booked = book(agent, party, "eve", "02T09:00", "02T17:00")
    expect areas(party) == "pier-a pier-b"
      and booked.text_at("travelers.0.passes.1.crossing.permit") == "V1"
    expect periods(booked)[2] == "hotel 02T08:40 02T17:00"
      and bed(booked) == "hotel 02T09:00 02T17:00"

    rival = register(agent, day, [adult("joe", passport("IND", [permit("V1")]))])
    refused = book(agent, rival, "joe", "02T09:00", "02T17:00", area: each("hotel", "hall"))
    expect refused.status() == 409 and refused.text_at("error") == "no_papers"
    expect areas(agent.get(path_of(rival))) == "pier-a pier-b"

    given_up = agent.delete(bed_path(party, "eve"))
    expect periods(given_up) == periods(party) and bed(given_up) == ""
    expect agent.get("{path_of(party)}/history").text_at("events.2.cause") == "bed"
    expect book(agent, rival, "joe", "02T09:00", "02T17:00").status() == 200
  })
}

test "a booking with no route left is cancelled, and is a need until it's given up" with scenarios {
  with_server(() => {
    agent = open_desk(hotel_tables)
    party = book(agent, strand(agent, [canadians("fay")]), "fay")
    sooner = rebook(agent, party, leaving("01T20:00"))
    expect areas(sooner) == "pier-a pier-b" and bed(sooner) == ""
    expect needs(sooner) == `["bed","escort"]`
    expect listed(agent.get("/parties?need=bed")) == [party.text_at("id")] and free(agent) == 3

    refused = book(agent, party, "fay")
    expect refused.status() == 409 and refused.text_at("error") == "no_route"
    expect book(agent, party, "fay", area: "spa").status() == 400
    expect book(agent, party, "fay", "01T22:00", "01T22:00").status() == 400
    expect book(agent, party, "gus").status() == 404
    expect needs(agent.get(path_of(party))) == `["bed","escort"]`

    // Planning her again from now would amend her passes.
    wait_until("01T18:10")
    given_up = agent.delete(bed_path(party, "fay"))
    expect changes(given_up).is_empty() and needs(given_up) == `["escort"]`
    expect listed(agent.get("/parties?need=bed")).is_empty()
  })
}

test "someone waits for their permit on the way to a bed, and has no need once the night is over"
    with scenarios {
  with_server(() => {
    agent = open_desk(with_piers_closing("01:00"))
    ivy = adult("ivy", passport("IND", [Permit { ..permit("V1"), valid_from: march(2) }]))
    party = book(agent, register(agent, flights("01T22:00", "02T12:00"), [ivy]), "ivy", "01T22:00")
    expect periods(party)[0] == "pier-a 01T22:00 02T00:00"
      and bed(party) == "hotel 02T00:40 02T09:00"

    for when in ["02T00:30", "02T00:40", "02T09:10"] { scan_next(agent, party, when, ivy) }
    morning = agent.get(path_of(party))
    expect areas(morning) == "hall pier-b" and bed(morning) == "" and needs(morning) == "[]"
  })
}

test "staff see each area's free beds from now on, and who has booked there" with scenarios {
  with_server(() => {
    agent = open_desk(hotel_tables.replace(`"id": "pier-b",`, `"id": "pier-b", "beds": 5000,`))
    (later, sooner) =
      (strand(agent, ann_raj_and_bo()), register(agent, overnight(), [canadians("cy")]))
    _ = book(agent, later, "ann", until: "02T02:00")
    _ = book(agent, later, "bo", "02T02:00")
    _ = book(agent, sooner, "cy", "02T01:00")
    expect agent.get("/beds?from={at("01T18:00")}&until={at("02T12:00")}").json_at("areas")
      == `[{"area":"pier-b","beds":5000,"free":5000},{"area":"hotel","beds":3,"free":0}]`
    expect listed(agent.get("/parties?beds_in=hotel"))
      == [sooner.text_at("id"), later.text_at("id")]
    expect listed(agent.get("/parties?beds_in=pier-b")).is_empty()

    expect log_in("boss").put("/tables", hotel_tables).status() == 204
    expect free(agent, until: "01T18:40") == 3 and free(agent, until: "02T01:00") == 1
    expect free(agent, "02T02:00") == 1 and free(agent, "02T05:00") == 2
    wait_until("02T05:00")
    expect free(agent) == 2 and free(agent, until: "02T05:00") == 3

    noon = at("02T12:00")
    for query in ["", "from={noon}", "until={noon}", "from={noon}&until={noon}", "from=&until="] {
      expect agent.get("/beds?{query}").status() == 400
    }

    expect agent.get("/parties?beds_in=hotel&need=bed").status() == 400
    too_many = hotel_tables.replace(`"beds": 3`, each(`"beds": 5001`, `"beds": -1`))
    expect log_in("boss").put("/tables", too_many).status() == 400
  })
}

test "a child who's handed over gives up their bed, and needs a free one to join a booking"
    with scenarios {
  with_server(() => {
    agent = open_desk(hotel_tables)
    party = strand(agent, ann_raj_and_bo() + [canadians("gil", ["hal"])])
    _ = book(agent, party, "ann")
    full = book(agent, party, "bo")
    expect free(agent) == 0 and listed(agent.get("/parties?beds_in=hotel")).size == 1
    refused = hand_over(agent, party, "hal", "ann")
    expect refused.status() == 409 and refused.text_at("error") == "no_beds"
    expect agent.get(path_of(party)).json_at("travelers") == full.json_at("travelers")

    with_bo = hand_over(agent, party, "raj", "bo")
    expect with_bo.text_at("travelers.2.id") == "raj"
      and bed(with_bo, 2) == "hotel 01T18:40 02T09:00"
    with_gil = hand_over(agent, party, "raj", "gil")
    expect with_gil.text_at("travelers.4.id") == "raj" and bed(with_gil, 4) == ""
    expect periods(with_gil, 4) == periods(with_gil, 2)
      and areas(with_gil, 4) == "pier-a hall pier-b"
    expect bed(hand_over(agent, party, "hal", "ann"), 1) == "hotel 01T18:40 02T09:00"
  })
}

test "a child who can't enter costs their new adult the booking, even if the hotel is full"
    with scenarios {
  with_server(() => {
    agent = open_desk(hotel_tables.replace(`"beds": 3`, `"beds": 1`))
    kid = Child { id: "kid", name: "Kid", documents: [passport("IND")] }
    party = strand(agent, [canadians("bo"), Adult { ..canadians("gil"), children: [kid] }])
    _ = book(agent, party, "bo")
    handed = hand_over(agent, party, "kid", "bo")
    expect needs(handed, 0) == `["bed"]` and needs(handed, 1) == `["entry_permit"]`
    expect free(agent) == 1 and needs(hand_over(agent, party, "kid", "gil")) == `["bed"]`
    expect needs(book(agent, party, "bo")) == "[]"
  })
}

test "new tables can't take away booked beds, but can cut a stay, and closing a party frees them"
    with scenarios {
  with_server(() => {
    agent = open_desk(hotel_tables)
    party = book_ann(agent)
    kill()
    start([])

    boss = log_in("boss")
    one_bed = hotel_tables.replace(`"beds": 3`, `"beds": 1`)
    for tables in [one_bed, without_hotel()] {
      refused = boss.put("/tables", tables)
      expect refused.status() == 409 and refused.text_at("error") == "beds_in_use"
      expect refused.text_at("message").contains("hotel") and free(agent) == 1
    }

    expect boss.put("/tables", one_bed.replace("UTC", "Mars/Olympus")).status() == 400
    smaller = hotel_tables
      .replace(`"beds": 3`, `"beds": 2`)
      .replace(`"minutes": 10`, `"minutes": 10, "closed": [{"from": "08:00", "until": "12:00"}]`)
    expect boss.put("/tables", smaller).status() == 204
    wait(1m)
    reviewed = agent.get(path_of(party))
    expect bed(reviewed) == "hotel 01T18:40 02T07:50"
      and periods(reviewed).last() == "pier-b 02T08:40 02T12:00"
    expect agent.delete(path_of(party)).status() == 204 and free(agent) == 2
  })
}

test "a booking holds back new tables until its last minute has passed" with scenarios {
  with_server(() => {
    agent = open_desk(hotel_tables)
    party = book_ann(agent)
    wait_until("02T08:59")
    expect log_in("boss").put("/tables", without_hotel()).status() == 409
    wait_until("02T09:00")
    expect log_in("boss").put("/tables", without_hotel()).status() == 204
    wait(1m)
    reviewed = agent.get(path_of(party))
    expect bed(reviewed) == "" and needs(reviewed) == `["escort"]`
  })
}

test "when smaller tables race with a booking, just one of them is taken" with scenarios {
  with_server(() => {
    (agent, boss) = (open_desk(hotel_tables), log_in("boss"))
    party = strand(agent, ann_raj_and_bo())
    replies = simulate(only: [], () => tasks.map_index(2, i => {
      if i == 0 { book(agent, party, "ann") } else { boss.put("/tables", without_hotel()) }
    }))

    expect (replies[0].status(), replies[1].status()) is (200, 409) | (400, 204)
  })
}

test "a child who was left off is listed last in their group, and gets its passes" with scenarios {
  with_server(() => {
    agent = open_desk(hotel_tables)
    party = register(agent, leaving("01T20:00"), ann_and_bo())
    added = add_child(agent, party, "ann", raj())
    expect added.status() == 200 and column(added, "travelers", "id") == ["ann", "raj", "bo"]
    expect added.text_at("travelers.1.accompanied_by") == "ann"
    expect periods(added, 1) == ["pier-a 01T18:00 01T18:00", "pier-b 01T18:20 01T20:00"]
    expect needs(added, 1) == `["escort"]` and changes(added) == ["raj issued 1", "raj issued 2"]

    power_loss()
    start([])
    expect agent.get(path_of(party)).json_at("travelers") == added.json_at("travelers")
    history = agent.get("{path_of(party)}/history")
    expect column(history, "events", "cause") == ["registered", "child_added"]
    expect changes(history, "events.1.changes") == changes(added)

    with_mia = add_child(agent, party, "raj", canadian_child("mia"))
    expect column(with_mia, "travelers", "id") == ["ann", "raj", "mia", "bo"]
    expect with_mia.text_at("travelers.2.accompanied_by") == "ann"
    expect hand_over(agent, party, "mia", "bo").text_at("travelers.3.accompanied_by") == "bo"
  })
}

test "an added child who needs a permit holds back their own group, and no other" with scenarios {
  with_server(() => {
    agent = open_desk(hotel_tables)
    party = strand(agent, ann_and_bo())
    for traveler in 0..2 {
      expect periods(party, traveler)[1] == "hall 01T18:30 02T04:20"
    }

    added = add_child(agent, party, "ann", indian_raj())
    expect changes(added) == ["ann withdrawn 1", "ann withdrawn 2", "ann withdrawn 3"]
    expect areas(added, 1) == "" and needs(added, 1) == `["entry_permit"]`
    expect added.json_at("travelers.2") == party.json_at("travelers.1")

    granted = set_documents(agent, party, "raj", indian_raj([permit("V1")]).documents)
    for traveler in 0..2 {
      expect periods(granted, traveler)[1] == "hall 01T18:30 02T04:20"
    }
  })
}

test "an added child shares their group's booking, if there's a bed for them" with scenarios {
  with_server(() => {
    agent = open_desk(hotel_tables)
    party = book(agent, strand(agent, ann_and_bo()), "ann")
    added = add_child(agent, party, "ann", raj())
    expect added.json_at("travelers.0") == party.json_at("travelers.0")
    expect periods(added, 1)[2] == "hotel 01T18:40 02T09:00"
    expect bed(added, 1) == "hotel 01T18:40 02T09:00" and bed(added, 0) == bed(added, 1)
    expect free(agent, "01T20:00", "02T06:00") == 1

    _ = book(agent, party, "bo", "02T08:59")
    expect refusal_of(agent, party, () => add_child(agent, party, "ann", canadian_child("mia")))
      == "409 no_beds"
  })
}

test "a child who's added after a scan starts from there, and is rebooked with their adult"
    with scenarios {
  with_server(() => {
    agent = open_desk(hotel_tables)
    party = register(agent, leaving("01T20:00"), ann_and_bo())
    scan_next(agent, party, "01T18:20", canadians("ann"))
    wait_until("01T18:30")
    added = add_child(agent, party, "ann", raj())
    expect added.text_at("travelers.1.seen_in") == "pier-b"
    expect periods(added, 1) == ["pier-b 01T18:20 01T20:00"]

    later = rebook(agent, party, leaving("02T12:00"))
    for traveler in 0..2 {
      expect periods(later, traveler)
        == ["pier-b 01T18:30 01T18:30", "hall 01T19:10 02T04:20", "pier-b 02T05:00 02T12:00"]
    }

    // His passes have other numbers than hers, and either's takes both across the border.
    wait_until("01T19:10")
    pass = later.int_at("travelers.1.passes.1.number")
    expect pass != later.int_at("travelers.0.passes.1.number")
    expect scan(agent, party, pass, canadians("raj")).text_at("error") == "wrong_document"
    entered = scan(agent, party, pass, canadians("raj", ["ann"]))
    expect entered.text_at("travelers.0.entered_on.number") == "ANN"
    expect entered.text_at("travelers.1.entered_on.number") == "RAJ"
  })
}

test "a child is refused as at registration, or for an unknown party, traveler or caller"
    with scenarios {
  with_server(() => {
    agent = open_desk(hotel_tables)
    (ann, bo) = (canadians("ann"), adult("bo", passport("IND", [permit("V1")])))
    party = strand(agent, [ann, bo])
    (caller, to, child, refusal) = each(
      (agent, "ann", canadian_child("bo"), "400 duplicate_traveler"),
      (agent, "ann", indian_raj([permit("V1")]), "400 duplicate_permit"),
      (agent, "ann", indian_raj([permit("V2"), permit("V2")]), "400 duplicate_permit"),
      (agent, "ann", Child { ..raj(), name: "" }, "400 bad_request"),
      (agent, "zed", raj(), "404 not_found"),
      (agent, "raj", raj(), "404 not_found"),
      (anonymous(), "ann", raj(), "401 bad_key"),
    )
    expect refusal_of(agent, party, () => add_child(caller, party, to, child)) == refusal
    if refusal.starts_with("400") {
      expect refusal
        == "400 {strand(agent, [Adult { ..ann, children: [child] }, bo]).text_at("error")}"
    }

    expect agent.post("/parties/none/travelers/ann/children", json.encode(raj())).status() == 404
  })
}

test "a party takes its hundredth traveler, and no more" with scenarios {
  with_server(() => {
    agent = open_desk(hotel_tables)
    party = strand(agent, List.filled_by(99, i => canadians("t{i}")))
    expect add_child(agent, party, "t0", raj()).int_at("travelers.size") == 100
    expect refusal_of(agent, party, () => add_child(agent, party, "t1", canadian_child("mia")))
      == "400 party_size"
  })
}

test "a group takes no child while it's in the country, though the rest of its party does"
    with scenarios {
  with_server(() => {
    agent = open_desk(hotel_tables)
    party = strand(agent, ann_and_bo())
    scan_next(agent, party, "01T18:30", canadians("ann"))
    expect refusal_of(agent, party, () => add_child(agent, party, "ann", raj()))
      == "409 group_inside"
    expect add_child(agent, party, "ann", canadian_child("bo")).status() == 400
    expect areas(add_child(agent, party, "bo", canadian_child("mia")), 2) == "pier-a hall pier-b"

    // He was never scanned in, so he needs no permit for the night that's over.
    scan_next(agent, party, "02T05:00", canadians("ann"))
    added = add_child(agent, party, "ann", indian_raj())
    expect changes(added) == ["raj issued 1"] and periods(added, 1) == ["pier-b 02T05:00 02T12:00"]
  })
}

test "an added child's permit counts only if it's free, and is then promised" with scenarios {
  with_server(() => {
    (agent, child) = (open_desk(hotel_tables), indian_raj([permit("V1")]))
    (first, second) = (strand(agent, ann_and_bo()), strand(agent, ann_and_bo()))
    expect add_child(agent, first, "ann", child).text_at("travelers.1.passes.1.crossing.permit")
      == "V1"
    expect needs(add_child(agent, second, "ann", child), 1) == `["entry_permit"]`

    scan_next(agent, first, "01T18:30", Adult { ..canadians("ann"), children: [child] })
    expect needs(add_child(agent, strand(agent, ann_and_bo()), "ann", child), 1)
      == `["entry_permit"]`
  })
}

test "a group waits for its added child's permit to begin, or loses its beds if there's none"
    with scenarios {
  with_server(() => {
    agent = open_desk(with_piers_closing("01:00"))
    party = strand(agent, ann_and_bo())
    _ = book(agent, party, "bo")
    booked = book(agent, party, "ann")

    // A rework of Bo's group would now cut his booking.
    wait_until("01T20:00")
    waiting =
      add_child(agent, party, "ann", indian_raj([Permit { ..permit("V1"), valid_from: march(2) }]))
    for traveler in 0..2 {
      expect periods(waiting, traveler)[0] == "pier-a 01T20:00 02T00:00"
      expect bed(waiting, traveler) == "hotel 02T00:40 02T09:00"
    }

    kept_out = add_child(agent, party, "ann", Child {
      id: "mia",
      name: "Mia",
      documents: [passport("IND", number: "P2")],
    })

    expect needs(kept_out, 0) == `["bed"]` and needs(kept_out, 2) == `["entry_permit"]`
    expect kept_out.json_at("travelers.3") == booked.json_at("travelers.1") and free(agent) == 2
  })
}

test "of children who are added at once, one gets an id, and one the last bed" with scenarios {
  with_server(() => {
    agent = open_desk(hotel_tables)
    party = book_ann(agent)
    (to, ids, refusal) = each(
      ("bo", ["mia", "mia", "mia"], "duplicate_traveler"),
      ("ann", ["mia", "noa", "oli"], "no_beds"),
    )
    replies = simulate(only: [], () => {
      tasks.map_index(3, i => add_child(agent, party, to, canadian_child(ids[i])))
    })

    expect replies.count(reply => reply.status() == 200) == 1
    expect replies.count(reply => reply.contains(refusal)) == 2
    expect agent.get(path_of(party)).int_at("travelers.size") == 4
  })
}

test "when adding a child races with their adult's entry, just one of them is taken"
    with scenarios {
  with_server(() => {
    agent = open_desk(hotel_tables)
    party = strand(agent, ann_and_bo())
    wait_until("01T18:30")
    replies = simulate(only: [], () => tasks.map_index(2, i => {
      if i == 0 {
        add_child(agent, party, "ann", raj())
      } else {
        scan(agent, party, 2, canadians("ann"))
      }
    }))

    expect (replies[0].status(), replies[1].status()) is (200, 409) | (409, 200)
  })
}

// All of the staff share everything, so here a "customer" is just some of them. The next two tests
// find each route by themselves, and copy these requests for those that they can't work out.
fn set_up_staff(name: Str) -> Customer {
  boss = log_in("boss")
  with_every_field = tables_json
    .replace(`"minutes": 20`, `"minutes": 20, "one_way": true`)
    .replace(`"side": "landside"`, `"side": "landside", "escorted": true, "beds": 5`)
  expect boss.put("/tables", with_every_field).status() == 204
  _ = add_agent(boss, name)
  _ = boss.delete("/staff/{add_agent(boss, "{name}-temp")}")
  agent = as_user(name).with_login(
    log_in(name).post(
      "/password",
      json.object()
        .put("old_password", "{name} password")
        .put("new_password", "{name} new password")
        .finish(),
    )
  )

  // Each customer leaves a family in the country, so each family has papers of its own.
  number: Code = name.upper_ascii()
  kid = Child { id: "kid", name, documents: [passport("VISA", [permit(number)], number)] }

  adults = [
    Adult { ..adult("ann", passport("FREE", number: number)), children: [kid] },
    adult("bo", passport("VISA")),
  ]
  _ = agent.delete(path_of(register(agent, by_day(), adults)))
  party = register(agent, by_day(), adults)
  _ = rebook(agent, party, flights("01T09:00", "02T07:00"))
  _ = set_documents(agent, party, "bo", [passport("FREE")])
  _ = hand_over(agent, party, "kid", "ann")
  expect add_child(agent, party, "bo", Child {
    ..kid,
    id: "baby",
    documents: [passport("FREE", number: "P2")],
  }).status() == 200

  expect book(agent, party, "bo", area: "hall").status() == 200
  _ = agent.delete(bed_path(party, "bo"))
  expect book(agent, party, "ann", area: "hall").status() == 200
  expect scan(agent, party, 3, adults[0]).status() == 200
  Customer { people: [boss, agent], refused: [(agent, "PUT /tables"), (agent, "/staff/*")] }
}

test "a stranger can use no route, and an agent none of the supervisor's" with scenarios {
  set_time_limit(5m)
  access_test.run(with_server, set_up_staff, [:shared("/*")])
}

fn spy() -> Adult {
  document = passport("VISA", [permit("SECRETPERMIT")], number: "SECRETPASSPORT")
  Adult { id: "ann", name: "Secret Name", documents: [document] }
}

test "neither a stranger nor a former agent can tell that a party exists" with scenarios {
  set_time_limit(5m)
  two_worlds.run(with_server, worlds => {
    (agent, boss) = (open_desk(), log_in("boss"))
    id = add_agent(boss, "former")
    former = log_in("former")
    expect boss.delete("/staff/{id}").status() == 204
    party = worlds.secretly(
      owner: agent,
      outsiders: [anonymous(), former],
      () => register(agent, overnight(), [spy()]),
    )
    for outsider in [anonymous(), former] {
      _ = scan(outsider, party, 1, adult("ann", passport("FREE")))
      _ = hand_over(outsider, party, "kid", "ann")
      _ = add_child(outsider, party, "ann", raj())
      _ = book(outsider, party, "ann", area: "hall")
    }
  })
}

test "a traveler's name and papers stay out of the log, even when a request is refused"
    with scenarios {
  with_server(() => {
    agent = open_desk()
    since = scenarios.checkpoint()
    party = register(agent, flights("01T09:00", "02T07:00"), [spy()])
    expect register(agent, overnight(), [spy(), Adult { ..spy(), id: "bo" }]).status() == 400
    expect agent.put(
      "{path_of(party)}/travelers/ann/documents",
      `{"documents":[{"number":"SECRETPASSPORT "}]}`,
    ).status() == 400
    expect scan(agent, party, 2, adult("ann", passport("FREE"))).text_at("error")
      == "wrong_document"
    expect scan(agent, party, 2, spy()).status() == 200
    expect agent.delete(path_of(party)).text_at("error") == "still_inside"

    expect since.was_logged("/parties/:id/scans")
    for secret in ["Secret Name", "SECRETPASSPORT", "SECRETPERMIT"] {
      expect since.places_reached(secret).is_empty()
    }
  })
}

test "no sequence of requests breaks a rule or causes a panic" (seed: request_search.Seed)
    with scenarios {
  set_time_limit(5m)
  request_search.run(with_server, seed, set_up_staff)
}
