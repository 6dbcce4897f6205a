import server/saved_state
import ./group { Group }
import ./samples { at, flights, passport, sample_airport, traveler }

fn register_two(edit state: State, now: Str) -> Text {
  var tx = saved_state.fake_tx("agent", at(now))
  desk.register(edit state, edit tx, Party {
    flights: flights("01T22:00", "02T07:00"),
    groups: [
      Group(traveler("ann", [passport("FREE")]), []),
      Group(traveler("bo", [passport("FREE", number: "P2")]), []),
    ],
  }).id
}

test "an exit that's only in a party's history is recorded, for just that traveler" {
  var state = State()
  state.set_airport(sample_airport(), at("01T09:00"))
  (id, older) = (register_two(edit state, "01T09:00"), register_two(edit state, "01T09:01"))
  shown = Map.of(desk.find(state, id).groups[0].travelers, it => (it.id, passport("FREE").id()))
  _ = desk.scan(edit state, saved_state.fake_tx("agent", at("01T22:30")), id, "ann", 2, shown)
  var tx = saved_state.fake_tx("agent", at("02T05:00"))
  _ = desk.scan(edit state, tx, id, "ann", 3, shown)
  expect unrecorded_exits(state, id).is_empty() and unrecorded_exits(state, older).is_empty()

  // With the first party's history, the second is like one that an older release saved.
  for ((_, position), event) in state.history.all().under(id).to_list() {
    state.history.put((older, position), event)
  }

  before = copy state
  record_exits(edit state, older, unrecorded_exits(state, older))
  saved_state.run_rules(before, state, edit tx)
  expect tx.broken_rule is none and unrecorded_exits(state, older).is_empty()
  expect desk.find(state, older).travelers().map(it => it.journey.has_entered()) == [true, false]
}
