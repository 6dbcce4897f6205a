import server/saved_state
import ./group { Group }
import ./sample_desk { agent_tx, register_overnight, sample_state }
import ./samples { passport, shown_by, traveler }

test "an exit that's only in a party's history is recorded, for just that traveler" {
  var state = sample_state(), tx = agent_tx("02T05:00")
  ann = traveler("ann", [passport("FREE")])
  groups = [Group(ann, []), Group(traveler("bo", [passport("FREE", number: "P2")]), [])]
  id = register_overnight(edit state, groups, "01T09:00")
  older = register_overnight(edit state, groups, "01T09:01")
  _ = desk.scan(edit state, agent_tx(), id, "ann", 2, shown_by([ann]))
  _ = desk.scan(edit state, tx, id, "ann", 3, shown_by([ann]))
  expect unrecorded_exits(state, id).is_empty() and unrecorded_exits(state, older).is_empty()

  // With the first party's history, the second is like one that an older release saved.
  for ((_, position), event) in state.history.all().under(id).to_list() {
    state.history.put((older, position), event)
  }

  before = copy state
  record_exits(edit state, older, unrecorded_exits(state, older))
  saved_state.run_rules(before, state, edit tx)
  expect tx.broken_rule is none and unrecorded_exits(state, older).is_empty()
  expect desk.find(state, older).travelers().map(it => it.journey.has_entered()) == [true, false]
}
