// Entry permits: which party and pass count on one, and waiting for one to begin.
import tasks
import server/scenarios { wait }
import ../airport { Code }
import ../main { with_server }
import ../papers { Permit }
import ../samples { by_day, flights, march, overnight, passport, permit, without_bus }
import ./helpers/hotel { hotel_tables, with_piers_closing }
import ./helpers/people { Adult, Child, adult, family }
import ./helpers/replies { areas, changes, listed, needs, path_of, periods }
import ./helpers/requests {
  log_in, open_desk, rebook, register, scan, set_documents, strand, wait_until,
}

test "of three parties that present one single-entry permit at once, one gets passes"
    with scenarios {
  with_server(() => {
    agent = open_desk()
    parties =
      simulate(only: [], () => tasks.map_index(3, _ => register(agent, overnight(), [family()])))
    expect parties.count(party => areas(party) == "pier-a hall pier-b") == 1
    expect parties.count(party => areas(party) == "" and needs(party, 1) == `["entry_permit"]`) == 2
  })
}

test "a permit moves with a rebooking, and is free again once no pass counts on it" with scenarios {
  with_server(() => {
    agent = open_desk()
    (first, second) =
      (register(agent, overnight(), [family()]), register(agent, overnight(), [family()]))
    expect areas(rebook(agent, first, flights("01T21:00", "02T09:00"))) == "pier-a hall pier-b"
    expect areas(rebook(agent, second, overnight())) == ""
    expect areas(rebook(agent, first, by_day())) == "pier-a pier-b"
    expect areas(rebook(agent, second, overnight())) == "pier-a hall pier-b"
  })
}

test "passes follow a permit as it's granted and taken away" with scenarios {
  with_server(() => {
    agent = open_desk()
    party = register(agent, overnight(), [family(), adult("bo", passport("VISA", number: "P2"))])
    expect needs(party, 2) == `["entry_permit"]`
    expect set_documents(agent, party, "bo", [passport("VISA", [permit("V1")], number: "P2")])
        .text_at("error")
      == "duplicate_permit"
    expect set_documents(agent, party, "cy", []).status() == 404

    granted = set_documents(agent, party, "bo", [passport("VISA", [permit("V2")], number: "P2")])
    expect changes(granted) == ["bo issued 1", "bo issued 2", "bo issued 3"]
      and needs(granted, 2) == "[]"

    revoked = set_documents(agent, party, "kid", [passport("VISA")])
    expect areas(revoked, 0) == "" and areas(revoked, 1) == "" and areas(revoked, 2) != ""
    wait_until("01T22:30")
    expect scan(agent, party, 2, family()).text_at("error") == "pass_not_valid"
  })
}

test "passes that take a permit as multiple are withdrawn once it's promised as single"
    with scenarios {
  with_server(() => {
    agent = open_desk()
    first =
      register(agent, overnight(), [adult("ann", passport("VISA", [permit("V1", :multiple)]))])
    expect areas(first) == "pier-a hall pier-b"
    expect areas(register(agent, overnight(), [family()])) == "pier-a hall pier-b"

    wait(1m)
    reviewed = agent.get(path_of(first))
    expect areas(reviewed) == "" and needs(reviewed) == `["entry_permit"]`
    expect listed(agent.get("/parties?need=entry_permit")) == [first.text_at("id")]
  })
}

test "two people in different parties can enter on one multiple-entry permit" with scenarios {
  with_server(() => {
    agent = open_desk(hotel_tables)
    wait_until("01T18:30")
    numbers: List<Code> = ["A1", "B1"]
    for number in numbers {
      holder = adult("ann", passport("IND", [permit("M1", :multiple)], number: number))
      party = strand(agent, [holder])
      expect party.text_at("travelers.0.passes.1.crossing.permit") == "M1"
      expect scan(agent, party, 2, holder).text_at("travelers.0.entered_on.number") == number
    }
  })
}

test "someone whose stay outlasts their permit needs it extended, and can still leave"
    with scenarios {
  with_server(() => {
    agent = open_desk()
    short = Permit { ..permit("V1"), expires: march(2) }
    party = register(agent, overnight(), [adult("ann", passport("VISA", [short]))])
    wait_until("01T22:30")
    expect needs(scan(agent, party, 2, adult("ann", passport("VISA")))) == "[]"

    longer = rebook(agent, party, flights("01T22:00", "03T07:00"))
    expect areas(longer) == "hall pier-b" and needs(longer) == `["entry_permit"]`
    expect needs(set_documents(agent, party, "ann", [passport("VISA", [permit("V1")])])) == "[]"
  })
}

// Ann's better permit is V1, since it expires sooner.
fn dual_national() -> Adult {
  documents = [
    passport("AA", [Permit { ..permit("V1"), expires: march(9) }]),
    passport("BB", [permit("V2")]),
  ]
  Adult { id: "ann", name: "Ann", documents }
}

test "a scan takes the papers on the pass, even if a better permit has since come free"
    with scenarios {
  with_server(() => {
    agent = open_desk()
    rival = register(agent, overnight(), [family()])
    party = register(agent, overnight(), [dual_national()])
    expect agent.delete(path_of(rival)).status() == 204
    expect agent.get(path_of(party)).text_at("travelers.0.passes.1.crossing.permit") == "V2"

    wait_until("01T22:30")
    expect changes(scan(agent, party, 2, adult("ann", passport("BB")))) == ["ann scanned 2"]
    expect areas(register(agent, overnight(), [family()])) == "pier-a hall pier-b"
  })
}

test "a pass stays on its papers through another's scan or documents, and through new tables"
    with scenarios {
  with_server(() => {
    agent = open_desk()
    rival = register(agent, overnight(), [family()])
    party = register(agent, overnight(), [dual_national(), adult("bo", passport("FREE"))])
    expect agent.delete(path_of(rival)).status() == 204

    wait_until("01T22:00")
    work = each("scan", "documents", "tables")
    reply = match work {
      "scan" => agent.post("{path_of(party)}/scans", `{"traveler":"bo","pass":1}`)
      "documents" =>
        set_documents(agent, party, "bo", [passport("FREE"), passport("AA", number: "P2")])
      else => log_in("boss").put("/tables", without_bus())
    }

    expect reply.status() is 200 | 204
    wait_until("01T22:30")
    expect changes(scan(agent, party, 2, adult("ann", passport("BB")))) == ["ann scanned 2"]
  })
}

test "a traveler's own new documents get them the best of their papers again" with scenarios {
  with_server(() => {
    agent = open_desk()
    party = register(agent, overnight(), [family()])
    better = set_documents(agent, party, "kid", [
      passport("VISA", [permit("V1")]),
      passport("FREE", number: "P2"),
    ])
    expect better.text_at("travelers.1.passes.1.crossing.document.issuer") == "FREE"
    expect areas(register(agent, overnight(), [family()])) == "pier-a hall pier-b"
  })
}

// Raj's permit begins at midnight, and nobody else needs one.
fn waiting_for_midnight() -> List<Adult> {
  from_tomorrow = Permit { ..permit("V1"), valid_from: march(2) }
  kid = Child { id: "kid", name: "Raj", documents: [passport("IND", [from_tomorrow])] }
  [
    Adult { ..adult("ann", passport("CAN")), children: [kid] },
    adult("bo", passport("CAN", number: "B1")),
  ]
}

const entering_at_once: List<Text> = [
  "pier-a 01T22:00 01T22:00",
  "hall 01T22:30 02T04:20",
  "pier-b 02T05:00 02T07:00",
]

test "a family waits for a permit to begin, and the rest of its party doesn't" with scenarios {
  with_server(() => {
    (agent, adults) =
      (open_desk(with_piers_closing(each("01:00", "00:00"))), waiting_for_midnight())
    party = register(agent, overnight(), adults)
    for traveler in 0..2 {
      expect periods(party, traveler)
        == ["pier-a 01T22:00 02T00:00", "hall 02T00:30 02T04:20", "pier-b 02T05:00 02T07:00"]
      expect needs(party, traveler) == "[]"
    }

    expect periods(party, 2) == entering_at_once

    wait_until("01T23:59")
    expect changes(scan(agent, party, 1, adults[0])) == ["ann scanned 1", "kid scanned 1"]
    expect scan(agent, party, 2, adults[0]).text_at("error") == "too_early"
    wait_until("02T00:30")
    expect scan(agent, party, 2, adults[0]).text_at("travelers.1.entered_on.issuer") == "IND"
  })
}

test "a permit that begins only after the pier has closed is still a need" with scenarios {
  with_server(() => {
    party = register(open_desk(hotel_tables), overnight(), waiting_for_midnight())
    expect areas(party, 0) == "" and areas(party, 1) == ""
    expect needs(party, 0) == "[]" and needs(party, 1) == `["entry_permit"]`
    expect periods(party, 2) == entering_at_once
  })
}
