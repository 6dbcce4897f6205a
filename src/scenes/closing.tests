// Closing a party, and who may close one that's still in the country.
import server/scenarios
import ../main { with_server }
import ../samples { flights, overnight, passport, permit }
import ./helpers/hotel { hotel_tables, leaving }
import ./helpers/people { adult, eve_again, family }
import ./helpers/replies { areas, listed, needs, path_of }
import ./helpers/requests { let_eve_in, log_in, open_desk, register, scan, wait_until }

test "closing a party frees a permit that was only promised, and waits until everyone has left"
    with scenarios {
  with_server(() => {
    agent = open_desk()
    canceled = register(agent, overnight(), [family()])
    expect agent.delete(path_of(canceled)).status() == 204
    expect agent.get(path_of(canceled)).status() == 404 and listed(agent.get("/parties")).is_empty()

    party = register(agent, overnight(), [family()])
    wait_until("01T22:30")
    expect scan(agent, party, 2, family()).status() == 200
    expect agent.delete(path_of(party)).text_at("error") == "still_inside"

    wait_until("02T05:00")
    expect scan(agent, party, 3, family()).status() == 200
      and agent.delete(path_of(party)).status() == 204
    expect needs(register(agent, flights("08T22:00", "09T07:00"), [family()]), 1)
      == `["entry_permit"]`
  })
}

test "a supervisor closes a party that's still in the country, once its flight has gone"
    with scenarios {
  with_server(() => {
    (agent, boss) = (open_desk(hotel_tables), log_in("boss"))
    adults = [
      adult("ann", passport("IND", [permit("V2")])),
      adult("bo", passport("NPL", [permit("V3")])),
    ]
    party = register(agent, leaving("02T07:00"), adults)
    (plain, inside) = (path_of(party), "{path_of(party)}?inside=true")
    wait_until("01T18:30")
    expect scan(agent, party, 2, adults[0]).text_at("travelers.1.passes.1.crossing.permit") == "V3"

    for early in ["02T06:00", "02T07:00"] {
      wait_until(early)
      expect boss.delete(inside).text_at("error") == "still_inside"
      expect agent.delete(inside).status() == 403
    }

    wait_until(each("02T07:01", "02T08:00"))
    for query in ["", "?inside=false", "?inside=", "?inside=1"] {
      expect boss.delete(plain + query).text_at("error") == "still_inside"
      expect agent.delete(plain + query).text_at("error") == "still_inside"
    }

    expect agent.delete(inside).status() == 403 and boss.delete(inside).status() == 204
    expect agent.get(plain).status() == 404 and agent.get("{plain}/history").status() == 404
    expect listed(agent.get("/parties")).is_empty()

    next = register(agent, flights("02T18:00", "03T07:00"), adults)
    expect areas(next, 0) == "" and needs(next, 0) == `["entry_permit"]`
    expect areas(next, 1) == "pier-a hall pier-b"
  })
}

test "an agent's inside=true is always refused, and a supervisor's closes any party that's outside"
    with scenarios {
  with_server(() => {
    (agent, boss) = (open_desk(), log_in("boss"))
    inside = "{path_of(register(agent, overnight(), [family()]))}?inside=true"
    expect agent.delete(inside).status() == 403 and boss.delete(inside).status() == 204
    expect agent.delete(inside).status() == 403 and boss.delete(inside).status() == 404
  })
}

test "closing a party that's in the country lets its documents in again" with scenarios {
  with_server(() => {
    agent = open_desk(hotel_tables)
    first = let_eve_in(agent)
    wait_until("02T18:30")
    second = register(agent, flights("02T18:00", "03T07:00"), [eve_again()])
    expect scan(agent, second, 2, eve_again()).text_at("error") == "already_inside"
    expect log_in("boss").delete("{path_of(first)}?inside=true").status() == 204
    expect scan(agent, second, 2, eve_again()).status() == 200
  })
}
