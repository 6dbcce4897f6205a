// Scanning passes: when a scan is taken, what it records, and whom it has to show.
import tasks
import server/scenarios
import ../main { with_server }
import ../samples { at, flights, overnight, passport, permit }
import ./helpers/hotel { hotel_tables }
import ./helpers/people { Adult, ann_and_bo, canadian_child, canadians, family, indian_raj }
import ./helpers/replies { areas, changes, needs, path_of }
import ./helpers/requests {
  add_child, hand_over, open_desk, rebook, refusal_of, register, scan, strand, wait_until,
}

test "a family goes through a night, and its permit is then spent for good" with scenarios {
  with_server(() => {
    agent = open_desk()
    party = register(agent, overnight(), [family()])
    expect scan(agent, party, 1, family()).text_at("error") == "too_early"

    wait_until("01T22:00")
    expect changes(scan(agent, party, 1, family())) == ["ann scanned 1", "kid scanned 1"]
    expect scan(agent, party, 1, family()).text_at("error") == "already_scanned"
    expect rebook(agent, party, flights("01T22:10", "02T07:00")).text_at("error")
      == "already_arrived"

    wait_until("01T22:30")
    expect scan(agent, party, 2, family(passport("FREE"))).text_at("error") == "wrong_document"
    entered = scan(agent, party, 2, family())
    expect areas(entered, 1) == "hall pier-b"
      and entered.text_at("travelers.1.entered_on.issuer") == "VISA"
    expect scan(agent, party, 1, family()).text_at("error") == "pass_not_valid"

    wait_until("02T04:30")
    expect scan(agent, party, 3, family()).text_at("error") == "area_closed"
    wait_until("02T05:00")
    left = scan(agent, party, 3, family())
    expect areas(left, 1) == "pier-b" and not left.contains("entered_on")

    // A second night would take a second permit, whether it's for this party or another.
    second_night = rebook(agent, party, flights("01T22:00", "03T07:00"))
    expect areas(second_night) == "" and needs(second_night, 1) == `["entry_permit"]`
    expect needs(register(agent, flights("08T22:00", "09T07:00"), [family()]), 1)
      == `["entry_permit"]`
  })
}

test "a rebooking starts from the last scan, and a longer stay takes no second permit"
    with scenarios {
  with_server(() => {
    agent = open_desk()
    party = register(agent, overnight(), [family()])
    wait_until("01T22:30")
    expect scan(agent, party, 2, family()).status() == 200

    longer = rebook(agent, party, flights("01T22:00", "04T07:00", "pier-a"))
    expect areas(longer, 1) == "hall pier-a" and needs(longer, 1) == "[]"
    expect longer.text_at("travelers.1.passes.1.crossing.document.issuer") == "VISA"

    wait_until("02T06:00")
    expect scan(agent, party, 3, family()).text_at("error") == "pass_not_valid"
  })
}

test "a late scan amends the passes, unless it leaves no way to the flight" with scenarios {
  with_server(() => {
    agent = open_desk()
    party = register(agent, overnight(), [family()])
    wait_until("02T06:30")
    expect scan(agent, party, 2, family()).text_at("error") == "too_late"

    // That refusal spent nothing.
    expect areas(rebook(agent, party, flights("02T06:00", "02T07:50")), 1) == "pier-a hall pier-b"
    wait_until("02T07:05")
    late = scan(agent, party, 2, family())
    expect changes(late).has("kid amended 3")
      and late.text_at("travelers.1.passes.1.from") == "2027-03-02T07:45:00.000Z"

    wait_until("02T07:51")
    expect scan(agent, party, 3, family()).text_at("error") == "too_late"
  })
}

test "when a scan races with a rebooking, the permit is either spent or free" with scenarios {
  with_server(() => {
    agent = open_desk()
    party = register(agent, flights("01T09:00", "02T07:00"), [family()])
    wait_until("01T09:30")
    replies = simulate(only: [], () => tasks.map_index(3, i => {
      if i == 0 {
        rebook(agent, party, flights("01T09:00", "01T14:00"))
      } else {
        scan(agent, party, 2, family())
      }
    }))

    entries = replies[1..].count(reply => reply.status() == 200)
    expect replies[0].status() == 200 and entries <= 1
    expect agent.get(path_of(party)).contains("entered_on") == (entries == 1)
    expect (areas(register(agent, overnight(), [family()])) == "") == (entries == 1)
  })
}

// This runs many times, each with a different fault: a crash, a power loss, a full disk or a failed
// sync, at each write and sync in turn.
test "whatever fails, an entry and its permit are saved together, and a retry counts once"
    with scenarios {
  with_server(() => {
    agent = open_desk()
    party = register(agent, flights("01T09:00", "02T07:00"), [family()])
    officer = agent.with_header("idempotency-key", "entry")
    first_try = simulate(() => scan(officer, party, 2, family()))
    if first_try.end is :status(200) { expect agent.get(path_of(party)).contains("entered_on") }

    expect scan(officer, party, 2, family()).status() == 200
    expect agent.get("{path_of(party)}/history").int_at("events.size") == 2
    expect areas(register(agent, overnight(), [family()])) == ""
  })
}

test "a scan that shows another adult's child is refused until the child is handed over"
    with scenarios {
  with_server(() => {
    (agent, child) = (open_desk(hotel_tables), indian_raj([permit("V2")]))
    party = strand(agent, [canadians("ann"), Adult { ..canadians("bo"), children: [child] }])
    (together, pass) = (Adult { ..canadians("ann"), children: [child] }, each(1, 2))
    wait_until("01T18:00")
    expect refusal_of(agent, party, () => scan(agent, party, pass, together)) == "409 not_in_group"
    expect scan(agent, party, pass, together)
      .text_at("message")
      .contains("Hand the child over or add them first")

    expect hand_over(agent, party, "raj", "ann").status() == 200
    entered = scan(agent, party, 2, together)
    for traveler in 0..2 {
      expect entered.text_at("travelers.{traveler}.seen_in") == "hall"
    }

    expect needs(strand(agent, [together]), 1) == `["entry_permit"]`
  })
}

test "a scan that shows a baby who was left off gets not_in_group, unless another refusal is due"
    with scenarios {
  with_server(() => {
    agent = open_desk(hotel_tables)
    (party, with_mia) = (strand(agent, ann_and_bo()), canadians("ann", ["mia"]))
    expect scan(agent, party, 2, with_mia).text_at("error") == "too_early"
    wait_until("01T18:00")
    expect refusal_of(agent, party, () => scan(agent, party, 2, with_mia)) == "409 not_in_group"
    expect add_child(agent, party, "ann", canadian_child("mia")).status() == 200
    expect changes(scan(agent, party, 2, with_mia)) == ["ann scanned 2", "mia scanned 2"]

    wrong = Adult { ..canadians("bo", ["ann"]), documents: [passport("CAN", number: "CY")] }
    expect scan(agent, party, 2, wrong).text_at("error") == "wrong_document"
    expect scan(agent, strand(agent, ann_and_bo()), 2, with_mia).text_at("error")
      == "already_inside"
    wait_until("02T11:50")
    expect scan(agent, party, 2, canadians("bo", ["ann"])).text_at("error") == "too_late"
  })
}

test "a scan is refused for its time, then its area, then a border before it, then who was shown"
    with scenarios {
  with_server(() => {
    agent = open_desk(hotel_tables)
    (party, with_bo) = (strand(agent, ann_and_bo()), canadians("ann", ["bo"]))
    for (now, pass, refusal) in [
      ("02T04:00", 3, "409 too_early"),
      ("02T04:30", 3, "409 area_closed"),
      ("02T05:00", 3, "409 border_first"),
      ("02T05:00", 2, "409 not_in_group"),
    ] {
      if Clock.now() < at(now) { wait_until(now) }
      expect refusal_of(agent, party, () => scan(agent, party, pass, with_bo)) == refusal
    }
  })
}
