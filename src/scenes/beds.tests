// Booking beds, and what rebookings, handovers and new tables do to a booking.
import json
import tasks
import server/scenarios { kill, start, wait }
import ../main { with_server }
import ../papers { Permit }
import ../samples { at, flights, march, overnight, passport, permit }
import ./helpers/hotel { hotel_tables, leaving, with_piers_closing, without_hotel }
import ./helpers/people { Adult, Child, adult, ann_raj_and_bo, canadians, eve }
import ./helpers/replies { areas, bed, bed_path, changes, listed, needs, path_of, periods }
import ./helpers/requests {
  book, book_ann, free, hand_over, log_in, open_desk, rebook, register, scan_next, strand,
  wait_until,
}

test "a family that's booked spends the night at the hotel, and the rest of its party doesn't"
    with scenarios {
  with_server(() => {
    agent = open_desk(hotel_tables)
    party = strand(agent, ann_raj_and_bo())
    for traveler in 0..3 {
      expect periods(party, traveler)[1] == "hall 01T18:30 02T04:20"
    }

    booked = book(agent, party, each("ann", "raj"))
    for traveler in 0..2 {
      expect periods(booked, traveler) == [
        "pier-a 01T18:00 01T18:00",
        "hall 01T18:30 01T18:30",
        "hotel 01T18:40 02T09:00",
        "hall 02T09:10 02T09:10",
        "pier-b 02T09:50 02T12:00",
      ]
      expect bed(booked, traveler) == "hotel 01T18:40 02T09:00"
    }

    expect booked.json_at("travelers.2") == party.json_at("travelers.2") and bed(booked, 2) == ""
    expect free(agent, "01T20:00", "02T06:00") == 1
    expect listed(agent.get("/parties?beds_in=hotel")) == [party.text_at("id")]
    history = agent.get("{path_of(party)}/history")
    expect history.text_at("events.1.cause") == "bed"
      and changes(history, "events.1.changes") == changes(booked)

    // Their own beds count as free.
    expect bed(book(agent, party, "ann", until: "02T09:30")) == "hotel 01T18:40 02T09:30"
  })
}

test "a booking is refused unless it has beds throughout, and of twelve at once one gets the last"
    with scenarios {
  with_server(() => {
    agent = open_desk(hotel_tables)
    _ = book_ann(agent)
    party = strand(agent, [canadians("cy", ["di"])])
    refused = book(agent, party, "cy", "01T22:00")
    expect refused.status() == 409 and refused.text_at("error") == "no_beds"
    expect book(agent, party, "cy", area: "hall").text_at("error") == "no_beds"
    expect agent.get(path_of(party)).json_at("travelers") == party.json_at("travelers")
    expect agent.get("{path_of(party)}/history").int_at("events.size") == 1

    morning = book(agent, party, "cy", "02T09:00", "02T11:00")
    expect bed(morning) == "hotel 02T09:00 02T10:00"
      and periods(morning)[2] == "hotel 01T18:40 02T10:00"

    alone = List.filled_by(12, _ => strand(agent, [canadians("lee")]))
    replies = simulate(only: [], () => {
      tasks.map_index(12, i => book(agent, alone[i], "lee", "01T22:00", "02T06:00"))
    })

    expect replies.count(reply => reply.status() == 200) == 1
    expect replies.count(reply => reply.status() == 409 and reply.contains("no_beds")) == 11
  })
}

test "a rebooking cuts a booking, and only staff lengthen it" with scenarios {
  with_server(() => {
    agent = open_desk(hotel_tables)
    party = book_ann(agent)
    scan_next(agent, party, "01T18:30", canadians("ann", ["raj"]))
    scan_next(agent, party, "01T18:40", canadians("ann", ["raj"]))

    wait_until("01T20:00")
    sooner = rebook(agent, party, leaving("02T07:00"))
    expect bed(sooner) == "hotel 01T20:00 02T05:00"
      and periods(sooner).last() == "pier-b 02T05:50 02T07:00"
    expect bed(rebook(agent, party, leaving("03T12:00")), 1) == "hotel 01T20:00 02T05:00"

    longer = book(agent, party, "ann", until: "03T09:00")
    expect bed(longer) == "hotel 01T20:00 03T09:00"
    for traveler, id in ["ann", "raj"] {
      expect longer.json_at("travelers.{traveler}.passes.2.crossing.document")
        == json.encode(passport("CAN", number: id.upper_ascii()).id())
    }
  })
}

test "entering for a bed takes a permit, which comes free when the bed is given up" with scenarios {
  with_server(() => {
    (agent, day) = (open_desk(hotel_tables), flights("02T08:00", "02T20:00"))
    party = register(agent, day, [adult("eve", passport("IND", [permit("V1")], number: "X1"))])
    booked = book(agent, party, "eve", "02T09:00", "02T17:00")
    expect areas(party) == "pier-a pier-b"
      and booked.text_at("travelers.0.passes.1.crossing.permit") == "V1"
    expect periods(booked)[2] == "hotel 02T08:40 02T17:00"
      and bed(booked) == "hotel 02T09:00 02T17:00"

    rival = register(agent, day, [adult("joe", passport("IND", [permit("V1")]))])
    refused = book(agent, rival, "joe", "02T09:00", "02T17:00", area: each("hotel", "hall"))
    expect refused.status() == 409 and refused.text_at("error") == "no_papers"
    expect areas(agent.get(path_of(rival))) == "pier-a pier-b"

    given_up = agent.delete(bed_path(party, "eve"))
    expect periods(given_up) == periods(party) and bed(given_up) == ""
    expect agent.get("{path_of(party)}/history").text_at("events.2.cause") == "bed"
    expect book(agent, rival, "joe", "02T09:00", "02T17:00").status() == 200
  })
}

test "a booking that's left over takes a permit for a minute in bed, until it's given up"
    with scenarios {
  with_server(() => {
    agent = open_desk(hotel_tables)
    party = book(agent, strand(agent, [eve()]), "eve")
    sooner = rebook(agent, party, leaving("01T20:41"))
    expect bed(sooner) == "hotel 01T18:40 01T18:41" and needs(sooner) == "[]"
    expect sooner.text_at("travelers.0.passes.1.crossing.permit") == "V1"
    expect areas(agent.delete(bed_path(party, "eve"))) == "pier-a pier-b"
  })
}

test "a booking with no route left is cancelled, and is a need until it's given up" with scenarios {
  with_server(() => {
    agent = open_desk(hotel_tables)
    party = book(agent, strand(agent, [canadians("fay")]), "fay")
    sooner = rebook(agent, party, leaving("01T20:00"))
    expect areas(sooner) == "pier-a pier-b" and bed(sooner) == ""
    expect needs(sooner) == `["bed","escort"]`
    expect listed(agent.get("/parties?need=bed")) == [party.text_at("id")] and free(agent) == 3

    refused = book(agent, party, "fay")
    expect refused.status() == 409 and refused.text_at("error") == "no_route"
    expect book(agent, party, "fay", area: "spa").status() == 400
    expect book(agent, party, "fay", "01T22:00", "01T22:00").status() == 400
    expect book(agent, party, "gus").status() == 404
    expect needs(agent.get(path_of(party))) == `["bed","escort"]`

    // Planning her again from now would amend her passes.
    wait_until("01T18:10")
    given_up = agent.delete(bed_path(party, "fay"))
    expect changes(given_up).is_empty() and needs(given_up) == `["escort"]`
    expect listed(agent.get("/parties?need=bed")).is_empty()
  })
}

test "someone waits for their permit on the way to a bed, and has no need once the night is over"
    with scenarios {
  with_server(() => {
    agent = open_desk(with_piers_closing("01:00"))
    ivy = adult("ivy", passport("IND", [Permit { ..permit("V1"), valid_from: march(2) }]))
    party = book(agent, register(agent, flights("01T22:00", "02T12:00"), [ivy]), "ivy", "01T22:00")
    expect periods(party)[0] == "pier-a 01T22:00 02T00:00"
      and bed(party) == "hotel 02T00:40 02T09:00"

    for when in ["02T00:30", "02T00:40", "02T09:10"] { scan_next(agent, party, when, ivy) }
    morning = agent.get(path_of(party))
    expect areas(morning) == "hall pier-b" and bed(morning) == "" and needs(morning) == "[]"
  })
}

test "staff see each area's free beds from now on, and who has booked there" with scenarios {
  with_server(() => {
    agent = open_desk(hotel_tables.replace(`"id": "pier-b",`, `"id": "pier-b", "beds": 5000,`))
    (later, sooner) =
      (strand(agent, ann_raj_and_bo()), register(agent, overnight(), [canadians("cy")]))
    _ = book(agent, later, "ann", until: "02T02:00")
    _ = book(agent, later, "bo", "02T02:00")
    _ = book(agent, sooner, "cy", "02T01:00")
    expect agent.get("/beds?from={at("01T18:00")}&until={at("02T12:00")}").json_at("areas")
      == `[{"area":"pier-b","beds":5000,"free":5000},{"area":"hotel","beds":3,"free":0}]`
    expect listed(agent.get("/parties?beds_in=hotel"))
      == [sooner.text_at("id"), later.text_at("id")]
    expect listed(agent.get("/parties?beds_in=pier-b")).is_empty()

    expect log_in("boss").put("/tables", hotel_tables).status() == 204
    expect free(agent, until: "01T18:40") == 3 and free(agent, until: "02T01:00") == 1
    expect free(agent, "02T02:00") == 1 and free(agent, "02T05:00") == 2
    wait_until("02T05:00")
    expect free(agent) == 2 and free(agent, until: "02T05:00") == 3

    noon = at("02T12:00")
    for query in ["", "from={noon}", "until={noon}", "from={noon}&until={noon}", "from=&until="] {
      expect agent.get("/beds?{query}").status() == 400
    }

    expect agent.get("/parties?beds_in=hotel&need=bed").status() == 400
    too_many = hotel_tables.replace(`"beds": 3`, each(`"beds": 5001`, `"beds": -1`))
    expect log_in("boss").put("/tables", too_many).status() == 400
  })
}

test "a child who's handed over gives up their bed, and needs a free one to join a booking"
    with scenarios {
  with_server(() => {
    agent = open_desk(hotel_tables)
    party = strand(agent, ann_raj_and_bo() + [canadians("gil", ["hal"])])
    _ = book(agent, party, "ann")
    full = book(agent, party, "bo")
    expect free(agent) == 0 and listed(agent.get("/parties?beds_in=hotel")).size == 1
    refused = hand_over(agent, party, "hal", "ann")
    expect refused.status() == 409 and refused.text_at("error") == "no_beds"
    expect agent.get(path_of(party)).json_at("travelers") == full.json_at("travelers")

    with_bo = hand_over(agent, party, "raj", "bo")
    expect with_bo.text_at("travelers.2.id") == "raj"
      and bed(with_bo, 2) == "hotel 01T18:40 02T09:00"
    with_gil = hand_over(agent, party, "raj", "gil")
    expect with_gil.text_at("travelers.4.id") == "raj" and bed(with_gil, 4) == ""
    expect periods(with_gil, 4) == periods(with_gil, 2)
      and areas(with_gil, 4) == "pier-a hall pier-b"
    expect bed(hand_over(agent, party, "hal", "ann"), 1) == "hotel 01T18:40 02T09:00"
  })
}

test "a child who can't enter costs their new adult the booking, even if the hotel is full"
    with scenarios {
  with_server(() => {
    agent = open_desk(hotel_tables.replace(`"beds": 3`, `"beds": 1`))
    kid = Child { id: "kid", name: "Kid", documents: [passport("IND")] }
    party = strand(agent, [canadians("bo"), Adult { ..canadians("gil"), children: [kid] }])
    _ = book(agent, party, "bo")
    handed = hand_over(agent, party, "kid", "bo")
    expect needs(handed, 0) == `["bed"]` and needs(handed, 1) == `["entry_permit"]`
    expect free(agent) == 1 and needs(hand_over(agent, party, "kid", "gil")) == `["bed"]`
    expect needs(book(agent, party, "bo")) == "[]"
  })
}

test "new tables can't take away booked beds, but can cut a stay, and closing a party frees them"
    with scenarios {
  with_server(() => {
    agent = open_desk(hotel_tables)
    party = book_ann(agent)
    kill()
    start([])

    boss = log_in("boss")
    one_bed = hotel_tables.replace(`"beds": 3`, `"beds": 1`)
    for tables in [one_bed, without_hotel()] {
      refused = boss.put("/tables", tables)
      expect refused.status() == 409 and refused.text_at("error") == "beds_in_use"
      expect refused.text_at("message").contains("hotel") and free(agent) == 1
    }

    expect boss.put("/tables", one_bed.replace("UTC", "Mars/Olympus")).status() == 400
    smaller = hotel_tables
      .replace(`"beds": 3`, `"beds": 2`)
      .replace(`"minutes": 10`, `"minutes": 10, "closed": [{"from": "08:00", "until": "12:00"}]`)
    expect boss.put("/tables", smaller).status() == 204
    wait(1m)
    reviewed = agent.get(path_of(party))
    expect bed(reviewed) == "hotel 01T18:40 02T07:50"
      and periods(reviewed).last() == "pier-b 02T08:40 02T12:00"
    expect agent.delete(path_of(party)).status() == 204 and free(agent) == 2
  })
}

test "a booking holds back new tables until its last minute has passed" with scenarios {
  with_server(() => {
    agent = open_desk(hotel_tables)
    party = book_ann(agent)
    wait_until("02T08:59")
    expect log_in("boss").put("/tables", without_hotel()).status() == 409
    wait_until("02T09:00")
    expect log_in("boss").put("/tables", without_hotel()).status() == 204
    wait(1m)
    reviewed = agent.get(path_of(party))
    expect bed(reviewed) == "" and needs(reviewed) == `["escort"]`
  })
}

test "when smaller tables race with a booking, just one of them is taken" with scenarios {
  with_server(() => {
    (agent, boss) = (open_desk(hotel_tables), log_in("boss"))
    party = strand(agent, ann_raj_and_bo())
    replies = simulate(only: [], () => tasks.map_index(2, i => {
      if i == 0 { book(agent, party, "ann") } else { boss.put("/tables", without_hotel()) }
    }))

    expect (replies[0].status(), replies[1].status()) is (200, 409) | (400, 204)
  })
}
