// Documents that are replaced, that run out, or that can't be right.
import json
import tasks
import server/scenarios { Reply, TestClient, power_loss, start }
import ../main { with_server }
import ../papers { Document, Permit }
import ../samples { flights, march, overnight, passport, permit }
import ./helpers/hotel { hotel_tables, leaving }
import ./helpers/people { Adult, Child, adult, ann_and_bo, canadians, family, raj }
import ./helpers/replies { areas, changes, listed, needs, periods }
import ./helpers/requests {
  add_child, open_desk, rebook, refusal_of, register, scan, set_documents, strand, wait_until,
}

test "someone leaves on the document they entered on, even after it's replaced by a better one"
    with scenarios {
  with_server(() => {
    agent = open_desk()
    party = register(agent, overnight(), [family()])
    wait_until("01T22:30")
    expect scan(agent, party, 2, family()).status() == 200
    expect changes(set_documents(agent, party, "kid", [passport("FREE", number: "P2")])).is_empty()

    // That holds even if the passes are withdrawn, and new ones issued.
    expect areas(rebook(agent, party, flights("01T22:00", "01T22:40"))) == ""
    expect changes(rebook(agent, party, overnight())).has("kid issued 5")
    wait_until("02T05:00")
    expect scan(agent, party, 5, family(passport("FREE", number: "P2"))).text_at("error")
      == "wrong_document"
    expect scan(agent, party, 5, family()).status() == 200
  })
}

// Ann's only passport ends on the day of her first onward flight.
fn family_with_short_passport() -> List<Adult> {
  kid = Child { id: "kid", name: "Raj", documents: [passport("CAN", number: "R1")] }
  [Adult { ..adult("ann", Document { ..passport("CAN"), expires: march(2) }), children: [kid] }]
}

test "a family in the country keeps its way out when it's rebooked past a passport's last day"
    with scenarios {
  with_server(() => {
    (agent, adults) = (open_desk(hotel_tables), family_with_short_passport())
    party = register(agent, leaving("02T07:00"), adults)
    wait_until("01T18:30")
    expect scan(agent, party, 2, adults[0]).status() == 200

    wait_until("01T19:00")
    longer = rebook(agent, party, leaving("03T07:00"))
    expect periods(longer, 0) == ["hall 01T19:00 03T04:20", "pier-b 03T05:00 03T07:00"]
    expect periods(longer, 1) == periods(longer, 0)
    expect longer.json_at("travelers.0.passes.1.crossing.document")
      == json.encode(passport("CAN").id())
    expect needs(longer, 0) == `["document"]` and needs(longer, 1) == "[]"

    wait_until("03T05:00")
    left = scan(agent, party, 3, adults[0])
    expect periods(left, 0) == ["pier-b 03T05:00 03T07:00"] and periods(left, 1) == periods(left, 0)

    power_loss()
    start([])
    later = rebook(agent, party, leaving("03T12:00"))
    expect changes(later) == ["ann amended 3", "kid amended 3"]
      and needs(later, 0) == `["document"]`

    another_night = rebook(agent, party, leaving("04T07:00"))
    expect areas(another_night, 0) == "" and areas(another_night, 1) == ""
    expect needs(another_night, 0) == `["document"]` and needs(another_night, 1) == "[]"
    expect areas(rebook(agent, party, leaving("03T12:00")), 1) == "pier-b"
  })
}

test "a family that has never entered gets no passes on a passport that ends before its flight"
    with scenarios {
  with_server(() => {
    agent = open_desk(hotel_tables)
    party = register(agent, leaving("02T07:00"), family_with_short_passport())
    longer = rebook(agent, party, leaving("03T07:00"))
    expect areas(longer, 0) == "" and areas(longer, 1) == ""
    expect needs(longer, 0) == `["document"]` and needs(longer, 1) == "[]"
  })
}

// Sends a document for someone other than Ann, by each of the three routes that take one.
fn send_document(agent: TestClient, party: Reply, document: Document) -> Reply {
  child = Child { ..raj(), documents: [document] }
  match each("adult", "child", "documents", "added child") {
    "adult" => strand(agent, [canadians("ann"), adult("bo", document)])
    "child" => strand(agent, [Adult { ..canadians("ann"), children: [child] }])
    "documents" => set_documents(agent, party, "bo", [document])
    else => add_child(agent, party, each("ann", "bo"), child)
  }
}

fn with_permit(valid_from: Int, expires: Int) -> Document {
  passport("IND", [
    Permit { ..permit("V1"), valid_from: march(valid_from), expires: march(expires) },
  ])
}

test "papers are refused if they're another traveler's, or a permit ends before it begins"
    with scenarios {
  with_server(() => {
    agent = open_desk(hotel_tables)
    party = strand(agent, ann_and_bo())
    (document, refusal) = each(
      (passport("CAN", number: "ANN"), "400 duplicate_document"),
      (Document { ..passport("CAN", number: "ANN"), expires: march(9) }, "400 duplicate_document"),
      (with_permit(3, 1), "400 permit_dates"),
      (with_permit(2, 1), "400 permit_dates"),
    )
    expect refusal_of(agent, party, () => send_document(agent, party, document)) == refusal
    expect listed(agent.get("/parties")) == [party.text_at("id")]
  })
}

test "papers that only share a number are taken, and so are a permit for one day and one's own"
    with scenarios {
  with_server(() => {
    (agent, own) = (open_desk(hotel_tables), passport("CAN", number: "ANN"))
    party = strand(agent, ann_and_bo())
    expect set_documents(agent, party, "ann", [own, own]).status() == 200
    document =
      each(Document { ..own, issuer: "IND" }, Document { ..own, kind: "visa" }, with_permit(1, 1))
    expect send_document(agent, party, document).status() is 200 | 201
  })
}

test "of travelers who are given one passport at once, one gets it" with scenarios {
  with_server(() => {
    (agent, child) = (open_desk(hotel_tables), raj())
    party = strand(agent, ann_and_bo())
    replies = simulate(only: [], () => tasks.map_index(3, i => {
      if i == 2 { return add_child(agent, party, "ann", child) }
      set_documents(agent, party, ann_and_bo()[i].id, child.documents)
    }))

    expect replies.count(reply => reply.status() == 200) == 1
    expect replies.count(reply => reply.contains("duplicate_document")) == 2
  })
}
