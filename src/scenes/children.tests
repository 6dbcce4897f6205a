// Handing a child to another adult, and adding one who was left off.
import json
import tasks
import server/scenarios { anonymous, power_loss, start }
import ../main { with_server }
import ../papers { Permit }
import ../samples { march, overnight, passport, permit }
import ./helpers/hotel { hotel_tables, leaving, with_piers_closing }
import ./helpers/people {
  Adult, Child, adult, ann_and_bo, canadian_child, canadians, family, indian_raj, raj,
}
import ./helpers/replies { areas, bed, changes, column, needs, path_of, periods, status_and_code }
import ./helpers/requests {
  add_child, book, book_ann, free, hand_over, open_desk, rebook, refusal_of, register, scan,
  scan_next, set_documents, strand, wait_until,
}

test "a child who's handed to another adult shares that adult's route, or lack of one"
    with scenarios {
  with_server(() => {
    agent = open_desk()
    party = register(agent, overnight(), [family(), adult("bo", passport("VISA", number: "P2"))])
    with_bo = hand_over(agent, party, "kid", "bo")
    expect changes(with_bo) == ["kid withdrawn 1", "kid withdrawn 2", "kid withdrawn 3"]
    expect with_bo.text_at("travelers.2.accompanied_by") == "bo"
    expect changes(hand_over(agent, party, "kid", "ann"))
      == ["kid issued 4", "kid issued 5", "kid issued 6"]
    expect changes(hand_over(agent, party, "kid", "ann")).is_empty()
    expect hand_over(agent, party, "bo", "ann").text_at("error") == "not_child_and_adult"
    expect hand_over(agent, party, "kid", "kid").text_at("error") == "not_child_and_adult"

    wait_until("01T22:30")
    expect scan(agent, party, 2, family()).status() == 200
    expect hand_over(agent, party, "kid", "bo").text_at("error") == "not_together"
  })
}

test "a child who was left off is listed last in their group, and gets its passes" with scenarios {
  with_server(() => {
    agent = open_desk(hotel_tables)
    party = register(agent, leaving("01T20:00"), ann_and_bo())
    added = add_child(agent, party, "ann", raj())
    expect added.status() == 200 and column(added, "travelers", "id") == ["ann", "raj", "bo"]
    expect added.text_at("travelers.1.accompanied_by") == "ann"
    expect periods(added, 1) == ["pier-a 01T18:00 01T18:00", "pier-b 01T18:20 01T20:00"]
    expect needs(added, 1) == `["escort"]` and changes(added) == ["raj issued 1", "raj issued 2"]

    power_loss()
    start([])
    expect agent.get(path_of(party)).json_at("travelers") == added.json_at("travelers")
    history = agent.get("{path_of(party)}/history")
    expect column(history, "events", "cause") == ["registered", "child_added"]
    expect changes(history, "events.1.changes") == changes(added)

    with_mia = add_child(agent, party, "raj", canadian_child("mia"))
    expect column(with_mia, "travelers", "id") == ["ann", "raj", "mia", "bo"]
    expect with_mia.text_at("travelers.2.accompanied_by") == "ann"
    expect hand_over(agent, party, "mia", "bo").text_at("travelers.3.accompanied_by") == "bo"
  })
}

test "an added child who needs a permit holds back their own group, and no other" with scenarios {
  with_server(() => {
    agent = open_desk(hotel_tables)
    party = strand(agent, ann_and_bo())
    for traveler in 0..2 {
      expect periods(party, traveler)[1] == "hall 01T18:30 02T04:20"
    }

    added = add_child(agent, party, "ann", indian_raj())
    expect changes(added) == ["ann withdrawn 1", "ann withdrawn 2", "ann withdrawn 3"]
    expect areas(added, 1) == "" and needs(added, 1) == `["entry_permit"]`
    expect added.json_at("travelers.2") == party.json_at("travelers.1")

    granted = set_documents(agent, party, "raj", indian_raj([permit("V1")]).documents)
    for traveler in 0..2 {
      expect periods(granted, traveler)[1] == "hall 01T18:30 02T04:20"
    }
  })
}

test "an added child shares their group's booking, if there's a bed for them" with scenarios {
  with_server(() => {
    agent = open_desk(hotel_tables)
    party = book(agent, strand(agent, ann_and_bo()), "ann")
    added = add_child(agent, party, "ann", raj())
    expect added.json_at("travelers.0") == party.json_at("travelers.0")
    expect periods(added, 1)[2] == "hotel 01T18:40 02T09:00"
    expect bed(added, 1) == "hotel 01T18:40 02T09:00" and bed(added, 0) == bed(added, 1)
    expect free(agent, "01T20:00", "02T06:00") == 1

    _ = book(agent, party, "bo", "02T08:59")
    expect refusal_of(agent, party, () => add_child(agent, party, "ann", canadian_child("mia")))
      == "409 no_beds"
  })
}

test "a child who's added after a scan starts from there, and is rebooked with their adult"
    with scenarios {
  with_server(() => {
    agent = open_desk(hotel_tables)
    party = register(agent, leaving("01T20:00"), ann_and_bo())
    scan_next(agent, party, "01T18:20", canadians("ann"))
    wait_until("01T18:30")
    added = add_child(agent, party, "ann", raj())
    expect added.text_at("travelers.1.seen_in") == "pier-b"
    expect periods(added, 1) == ["pier-b 01T18:20 01T20:00"]

    later = rebook(agent, party, leaving("02T12:00"))
    for traveler in 0..2 {
      expect periods(later, traveler)
        == ["pier-b 01T18:30 01T18:30", "hall 01T19:10 02T04:20", "pier-b 02T05:00 02T12:00"]
    }

    // His passes have other numbers than hers, and either's takes both across the border.
    wait_until("01T19:10")
    pass = later.int_at("travelers.1.passes.1.number")
    expect pass != later.int_at("travelers.0.passes.1.number")
    expect scan(agent, party, pass, canadians("raj")).text_at("error") == "wrong_document"
    entered = scan(agent, party, pass, canadians("raj", ["ann"]))
    expect entered.text_at("travelers.0.entered_on.number") == "ANN"
    expect entered.text_at("travelers.1.entered_on.number") == "RAJ"
  })
}

test "a child is refused as at registration, or for an unknown party, traveler or caller"
    with scenarios {
  with_server(() => {
    agent = open_desk(hotel_tables)
    (ann, bo) = (canadians("ann"), adult("bo", passport("IND", [permit("V1")])))
    party = strand(agent, [ann, bo])
    (caller, to, child, refusal) = each(
      (agent, "ann", canadian_child("bo"), "400 duplicate_traveler"),
      (agent, "ann", indian_raj([permit("V1")]), "400 duplicate_permit"),
      (agent, "ann", indian_raj([permit("V2"), permit("V2")]), "400 duplicate_permit"),
      (agent, "ann", Child { ..raj(), name: "" }, "400 bad_request"),
      (agent, "zed", raj(), "404 not_found"),
      (agent, "raj", raj(), "404 not_found"),
      (anonymous(), "ann", raj(), "401 bad_key"),
    )
    expect refusal_of(agent, party, () => add_child(caller, party, to, child)) == refusal
    if refusal.starts_with("400") {
      expect refusal
        == "400 {strand(agent, [Adult { ..ann, children: [child] }, bo]).text_at("error")}"
    }

    expect agent.post("/parties/none/travelers/ann/children", json.encode(raj())).status() == 404
  })
}

test "a party takes its hundredth traveler, and no more" with scenarios {
  with_server(() => {
    agent = open_desk(hotel_tables)
    party = strand(agent, List.filled_by(99, i => canadians("t{i}")))
    expect add_child(agent, party, "t0", raj()).int_at("travelers.size") == 100
    expect refusal_of(agent, party, () => add_child(agent, party, "t1", canadian_child("mia")))
      == "400 party_size"
  })
}

test "a group takes no child while it's in the country, though the rest of its party does"
    with scenarios {
  with_server(() => {
    agent = open_desk(hotel_tables)
    party = strand(agent, ann_and_bo())
    scan_next(agent, party, "01T18:30", canadians("ann"))
    expect refusal_of(agent, party, () => add_child(agent, party, "ann", raj()))
      == "409 group_inside"
    expect add_child(agent, party, "ann", canadian_child("bo")).status() == 400
    expect areas(add_child(agent, party, "bo", canadian_child("mia")), 2) == "pier-a hall pier-b"

    // He was never scanned in, so he needs no permit for the night that's over.
    scan_next(agent, party, "02T05:00", canadians("ann"))
    added = add_child(agent, party, "ann", indian_raj())
    expect changes(added) == ["raj issued 1"] and periods(added, 1) == ["pier-b 02T05:00 02T12:00"]
  })
}

test "a child's papers are refused before their group is for being in the country" with scenarios {
  with_server(() => {
    agent = open_desk(hotel_tables)
    party = strand(agent, ann_and_bo())
    scan_next(agent, party, "01T18:30", canadians("ann"))
    with_bos_passport = Child { ..raj(), documents: canadians("bo").documents }
    expect refusal_of(agent, party, () => add_child(agent, party, "ann", with_bos_passport))
      == "400 duplicate_document"
    expect refusal_of(agent, party, () => add_child(agent, party, "ann", raj()))
      == "409 group_inside"
  })
}

test "a child who's added after the flight has gone gets their adult's passes, too late to use"
    with scenarios {
  with_server(() => {
    agent = open_desk(hotel_tables)
    party = strand(agent, ann_and_bo())
    wait_until("02T12:02")
    added = add_child(agent, party, "bo", canadian_child("mia"))
    expect added.status() == 200
      and changes(added) == ["mia issued 1", "mia issued 2", "mia issued 3"]
    expect periods(added, 2) == periods(party, 1) and periods(added, 1) == periods(party, 1)
    expect needs(added, 1) == "[]" and needs(added, 2) == "[]"
    expect status_and_code(scan(agent, party, 2, canadians("bo", ["mia"]))) == "409 too_late"
  })
}

test "an added child's permit counts only if it's free, and is then promised" with scenarios {
  with_server(() => {
    (agent, child) = (open_desk(hotel_tables), indian_raj([permit("V1")]))
    (first, second) = (strand(agent, ann_and_bo()), strand(agent, ann_and_bo()))
    expect add_child(agent, first, "ann", child).text_at("travelers.1.passes.1.crossing.permit")
      == "V1"
    expect needs(add_child(agent, second, "ann", child), 1) == `["entry_permit"]`

    scan_next(agent, first, "01T18:30", Adult { ..canadians("ann"), children: [child] })
    expect needs(add_child(agent, strand(agent, ann_and_bo()), "ann", child), 1)
      == `["entry_permit"]`
  })
}

test "a group waits for its added child's permit to begin, or loses its beds if there's none"
    with scenarios {
  with_server(() => {
    agent = open_desk(with_piers_closing("01:00"))
    party = strand(agent, ann_and_bo())
    _ = book(agent, party, "bo")
    booked = book(agent, party, "ann")

    // A rework of Bo's group would now cut his booking.
    wait_until("01T20:00")
    waiting =
      add_child(agent, party, "ann", indian_raj([Permit { ..permit("V1"), valid_from: march(2) }]))
    for traveler in 0..2 {
      expect periods(waiting, traveler)[0] == "pier-a 01T20:00 02T00:00"
      expect bed(waiting, traveler) == "hotel 02T00:40 02T09:00"
    }

    kept_out = add_child(agent, party, "ann", Child {
      id: "mia",
      name: "Mia",
      documents: [passport("IND", number: "P2")],
    })

    expect needs(kept_out, 0) == `["bed"]` and needs(kept_out, 2) == `["entry_permit"]`
    expect kept_out.json_at("travelers.3") == booked.json_at("travelers.1") and free(agent) == 2
  })
}

test "of children who are added at once, one gets an id, and one the last bed" with scenarios {
  with_server(() => {
    agent = open_desk(hotel_tables)
    party = book_ann(agent)
    (to, ids, refusal) = each(
      ("bo", ["mia", "mia", "mia"], "duplicate_traveler"),
      ("ann", ["mia", "noa", "oli"], "no_beds"),
    )
    replies = simulate(only: [], () => {
      tasks.map_index(3, i => add_child(agent, party, to, canadian_child(ids[i])))
    })

    expect replies.count(reply => reply.status() == 200) == 1
    expect replies.count(reply => reply.contains(refusal)) == 2
    expect agent.get(path_of(party)).int_at("travelers.size") == 4
  })
}

test "when adding a child races with their adult's entry, just one of them is taken"
    with scenarios {
  with_server(() => {
    agent = open_desk(hotel_tables)
    party = strand(agent, ann_and_bo())
    wait_until("01T18:30")
    replies = simulate(only: [], () => tasks.map_index(2, i => {
      if i == 0 {
        add_child(agent, party, "ann", raj())
      } else {
        scan(agent, party, 2, canadians("ann"))
      }
    }))

    expect (replies[0].status(), replies[1].status()) is (200, 409) | (409, 200)
  })
}
