// Brings up to date the parties that an older release saved. It didn't keep `Journey.has_left`, so
// their exits are only in their history.

import server/rules
import ./airport { Airport, Code, Id }
import ./desk
import ./party { Party }
import ./state { State, database, keeps_entries, keeps_numbers }

// It changes nothing once every party is up to date, so it runs at each start.
pub fn run() {
  saved = database.state()
  for id in saved.parties.all().keys() {
    left = unrecorded_exits(saved, id)
    if left.is_empty() { continue }
    database.change(rules.no_caller(), (state, _) => record_exits(edit state, id, left))
  }
}

// The travelers whose history has a scan out of the country, though their journey doesn't say so.
fn unrecorded_exits(state: State, id: Str) -> List<Id> {
  var left = Set<Id>()
  for row in state.history.all().under(id) {
    for change in row.value().changes {
      if change.action is :scanned and change.pass.border is :leave(_) { left.add(change.traveler) }
    }
  }

  desk.find(state, id)
    .travelers()
    .filter(traveler => left.has(traveler.id) and not traveler.journey.has_left)
    .map(traveler => traveler.id)
}

fn record_exits(edit state: State, id: Str, left: [Id]) {
  claim if succeeds { state.follows(old state, id) }
  claim if succeeds and (old state).counts_once() { state.counts_once() }
  claim if succeeds and (old state).permits_passes_of(id) { state.permits_passes_of(id) }
  claim if succeeds {
    state.parties.row(id)?.flights == (old state).parties.row(id)?.flights
  }

  var party = desk.find(state, id)
  spec earlier = party
  for edit group in party.groups { group.record_exits(left) }
  proof desk.nothing_else_changes(party, earlier, state.permits, id)
  state.parties.put(id, party)
}
