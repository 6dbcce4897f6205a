// The need for a rebooking, of those who are in the country when their flight goes.
import random
import time
import server/scenarios { Reply, TestClient, kill, start, wait }
import ../main { with_server }
import ../samples { by_day, passport, permit }
import ./helpers/hotel { hotel_tables, leaving }
import ./helpers/people { Adult, Child, ann_raj_and_bo, canadians, raj }
import ./helpers/replies { all_needs, areas, listed, needs, path_of }
import ./helpers/requests {
  hand_over, log_in, open_desk, rebook, register, scan, set_documents, strand, wait_until,
}

fn to_rebook(agent: TestClient) -> List<Text> { listed(agent.get("/parties?need=rebooking")) }

test "whoever is in the country when their flight goes needs a rebooking, until they have one"
    with scenarios {
  with_server(() => {
    (agent, adults) = (open_desk(hotel_tables), ann_raj_and_bo())
    party = strand(agent, adults)
    wait_until("01T18:30")
    for i in 0..2 { expect scan(agent, party, 2, adults[i]).status() == 200 }

    wait_until("02T05:00")
    before = scan(agent, party, 3, adults[1])
    history = agent.get("{path_of(party)}/history").body

    if each(false, true) {
      wait_until("02T11:00")
      kill()
      wait_until("02T12:01")
      start([])
    } else {
      wait_until("02T12:00")
      wait(58s)
      expect all_needs(agent.get(path_of(party))) == "[] [] []" and to_rebook(agent).is_empty()
    }

    wait_until("02T12:02")
    missed = agent.get(path_of(party))
    expect all_needs(missed) == `["rebooking"] ["rebooking"] []`
    expect missed.json_at("travelers").replace(`["rebooking"]`, "[]") == before.json_at("travelers")
    expect agent.get("{path_of(party)}/history").body == history
    expect to_rebook(agent) == [party.text_at("id")]
    expect agent.get("/parties").json_at("parties.0.travelers.1.needs") == `["rebooking"]`
    expect scan(agent, party, 3, adults[0]).text_at("error") == "too_late"
    expect all_needs(set_documents(agent, party, "raj", []))
      == `["rebooking"] ["rebooking","document"] []`
    expect all_needs(set_documents(agent, party, "raj", raj().documents)) == all_needs(missed)

    rebooked = rebook(agent, party, leaving("02T18:00"))
    expect areas(rebooked, 0) == "hall pier-b" and areas(rebooked, 1) == "hall pier-b"
    expect all_needs(rebooked) == "[] [] []" and to_rebook(agent).is_empty()
  })
}

// Checks a party's needs for a rebooking. `missing` has those who were in the country when their
// flight went, and have had no passes for a later one. Returns how many of them have been rebooked.
fn expect_missing(agent: TestClient, party: Reply, edit missing: Set<Text>) -> Int {
  now = agent.get(path_of(party))
  departs = time.parse(now.text_at("departure.at")) else panic("it's a time")
  has_gone = departs + 1m <= Clock.now()
  for i in 0..now.int_at("travelers.size") {
    (id, has_passes) = (now.text_at("travelers.{i}.id"), areas(now, i) != "")
    if has_gone and now.json_at("travelers.{i}").contains("entered_on") { missing.add(id) }
    if has_passes and not has_gone { _ = missing.swap_remove(id) }
    if has_passes or missing.has(id) {
      expect needs(now, i).contains("rebooking") == missing.has(id)
    }
  }

  expect to_rebook(agent).has(now.text_at("id")) == all_needs(now).contains("rebooking")
  if has_gone { 0 } else { missing.size }
}

test "whatever staff do or leave undone, those who miss a flight are listed until they have passes"
    with scenarios {
  set_time_limit(120s)
  with_server(() => {
    // The hall closes at noon, so a second night takes a second entry, and Raj has one permit.
    noon = `"side": "landside", "closed": [{"from": "12:00", "until": "13:00"}]`
    agent = open_desk(hotel_tables.replace(`"side": "landside"`, noon))
    var rng = random.new(1), rebooked_without_passes = 0
    for round in 0..8 {
      child = Child { ..raj(), documents: [passport("IND", [permit("V{round}")])] }
      adults = [Adult { ..canadians("ann"), children: [child] }, canadians("bo")]
      wait_until("{(1 + 3 * round).zero_pad(2)}T18:02")
      var booked = by_day(), missing = Set<Text>()
      (booked.arrival.at, booked.departure.at) = (Clock.now() - 1h, Clock.now() + 14h)
      party = register(agent, booked, adults)
      for i in 0..=rng.below(2) { expect scan(agent, party, 2, adults[i]).status() == 200 }

      for _ in 0..15 {
        wait(1h * (1 + rng.below(4)))
        rebooked_without_passes += expect_missing(agent, party, edit missing)
        match rng.below(8) {
          0 | 1 => {
            booked.departure.at = Clock.now() + 1h * (rng.below(24) - 2) + 30m
            expect rebook(agent, party, booked).status() == 200
          }
          2 => _ = hand_over(agent, party, "raj", adults[rng.below(2)].id)
          3 => _ = set_documents(agent, party, "bo", adults[1].documents[..rng.below(2)])
          4 => _ = scan(agent, party, 3, adults[rng.below(2)])
          5 => start([])
          else => {}
        }

        _ = expect_missing(agent, party, edit missing)
      }

      booked.departure.at = Clock.now() - 1h
      _ = rebook(agent, party, booked)
      expect log_in("boss").delete("{path_of(party)}?inside=true").status() == 204
    }

    expect rebooked_without_passes > 5
  })
}
