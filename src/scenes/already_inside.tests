// Nobody enters on a document that's already in the country, in another party or their own.
import tasks
import server/scenarios { kill, start }
import ../main { with_server }
import ../papers { Document }
import ../samples { flights, passport }
import ./helpers/hotel { hotel_tables, leaving }
import ./helpers/people { Adult, Child, adult, ann_and_bo, canadians, eve, eve_again, raj }
import ./helpers/replies { path_of }
import ./helpers/requests {
  let_eve_in, open_desk, rebook, refusal_of, register, scan, scan_next, set_documents, strand,
  wait_until,
}

test "no other party lets in someone who lists a document that's in the country, until it has left"
    with scenarios {
  with_server(() => {
    agent = open_desk(hotel_tables)
    first = let_eve_in(agent)
    second = register(agent, leaving("02T07:00"), [eve_again()])
    expect second.status() == 201
      and second.text_at("travelers.0.passes.1.crossing.document.number") == "Y1"

    history = agent.get("{path_of(second)}/history").body
    for _ in 0..2 {
      refused = scan(agent, second, 2, eve_again())
      expect refused.status() == 409 and refused.text_at("error") == "already_inside"
      expect refused.text_at("message").contains(first.text_at("id"))
      expect agent.get("{path_of(second)}/history").body == history
      expect agent.get(path_of(second)).json_at("travelers") == second.json_at("travelers")
      kill()
      start([])
    }

    kid = Child { id: "kid", name: "Kid", documents: eve_again().documents }
    with_child = Adult { ..adult("ann", passport("CAN")), children: [kid] }
    third = register(agent, leaving("02T07:00"), [with_child])
    expect scan(agent, third, 2, with_child).text_at("error") == "already_inside"

    wait_until("02T05:00")
    expect scan(agent, first, 3, eve()).status() == 200
    entry = rebook(agent, second, leaving("03T07:00")).int_at("travelers.0.passes.1.number")
    expect scan(agent, second, entry, eve_again()).text_at("travelers.0.entered_on.number") == "Y1"
  })
}

test "only an entry that would be taken is refused as already_inside, and only for the same document"
    with scenarios {
  with_server(() => {
    agent = open_desk(hotel_tables)
    first = let_eve_in(agent)

    // It goes by the document that she entered on, and not by those that her party now lists.
    expect set_documents(agent, first, "eve", [passport("CAN")]).status() == 200
    second = register(agent, leaving("02T07:00"), [eve_again()])
    expect scan(agent, second, 1, eve_again()).status() == 200
    expect scan(agent, second, 2, eve()).text_at("error") == "wrong_document"
    expect scan(agent, second, 2, eve_again()).text_at("error") == "already_inside"

    // Eve's being in this party too doesn't keep its other adult out.
    inside = eve().documents[0]
    other = each(
      Document { ..inside, kind: "visa" },
      Document { ..inside, issuer: "IN" },
      Document { ..inside, number: "X2" },
      passport("CAN"),
    )
    documents: List<Document> = [passport("CAN", number: "BO"), Document { ..other, permits: [] }]
    adults = [Adult { id: "bo", name: "Bo", documents }, eve_again()]
    expect scan(agent, register(agent, leaving("02T07:00"), adults), 2, adults[0]).status() == 200

    wait_until("02T06:50")
    expect scan(agent, second, 2, eve_again()).text_at("error") == "too_late"
  })
}

test "of three parties that scan one person in at once, one does" with scenarios {
  with_server(() => {
    (agent, adults) = (open_desk(), [adult("ann", passport("FREE"))])
    parties = List.filled_by(3, _ => register(agent, flights("01T09:00", "02T07:00"), adults))
    replies =
      simulate(only: [], () => tasks.map_index(3, i => scan(agent, parties[i], 2, adults[0])))
    expect replies.count(reply => reply.status() == 200) == 1
    expect replies.count(reply => reply.contains("already_inside")) == 2
  })
}

test "nobody enters on a document on which someone in their own party is in the country"
    with scenarios {
  with_server(() => {
    (agent, a1) = (open_desk(hotel_tables), passport("CAN", number: "ANN"))
    party = strand(agent, ann_and_bo())
    scan_next(agent, party, "01T18:30", canadians("ann"))
    expect set_documents(agent, party, "ann", [passport("CAN", number: "A2")]).status() == 200
    expect set_documents(agent, party, "bo", [a1]).status() == 200

    bo = adult("bo", a1)
    expect refusal_of(agent, party, () => scan(agent, party, 2, bo)) == "409 already_inside"
    expect scan(agent, party, 2, Adult { ..bo, children: [raj()] }).text_at("error")
      == "not_in_group"

    scan_next(agent, party, "02T05:00", canadians("ann"))
    expect scan(agent, party, 2, bo).text_at("travelers.1.entered_on.number") == "ANN"
  })
}
