// What new tables do to the passes that have been issued. beds.tests has what they do to bookings.
import server/scenarios { kill, start, wait }
import ../main { with_server }
import ../samples { flights, passport, tables_json, without_bus }
import ./helpers/people { adult, family }
import ./helpers/replies { areas, needs, path_of }
import ./helpers/requests { log_in, open_desk, register, scan, wait_until }

test "new tables rework the passes that they don't permit, and no others, despite a crash"
    with scenarios {
  with_server(() => {
    agent = open_desk()
    by_bus = register(agent, flights("01T09:00", "01T14:00"), [
      adult("ann", passport("FREE")),
      adult("bo", passport("VISA")),
    ])
    on_foot = register(agent, flights("01T09:00", "02T07:00"), [family()])
    gone = register(agent, flights("01T09:00", "01T09:30"), [family()])

    wait_until("01T10:00")
    expect log_in("boss").put("/tables", without_bus()).status() == 204
    kill()
    start([])
    wait(1m)

    reworked = agent.get(path_of(by_bus))
    expect areas(reworked, 0) == "pier-a hall pier-b" and needs(reworked, 1) == `["entry_permit"]`
    expect agent.get("{path_of(by_bus)}/history").text_at("events.1.cause") == "reviewed"
    for party in [on_foot, gone] {
      expect agent.get(path_of(party)).json_at("travelers") == party.json_at("travelers")
      expect agent.get("{path_of(party)}/history").int_at("events.size") == 1
    }
  })
}

test "a scan goes by the new tables, even if it comes before the party's review" with scenarios {
  with_server(() => {
    (agent, boss) = (open_desk(), log_in("boss"))
    party = register(agent, flights("01T09:00", "02T07:00"), [family()])
    refusal = simulate(only: [], () => {
      expect boss.put("/tables", tables_json.replace(`"with_permit"`, `"refused"`)).status() == 204
      scan(agent, party, 2, family())
    })

    expect refusal.text_at("error") == "pass_not_valid"
  })
}
