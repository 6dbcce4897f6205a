// What the transfer desk does to parties. Each public function is the work of one change.
import error
import server/saved_state { Tx }
import ./layover { Layover }
import ./party { Party }
import ./state { State }

pub fn find(state: State, id: Str) -> Party { error.found(state.parties.get(id)) }

// Issues a new party's passes, and returns its id.
pub fn register(edit state: State, edit tx: Tx, take party: Party) -> Text {
  tables = state.airport()
  party.validate()
  party.flights.validate(tables)

  id = tx.new_id()
  var layover = Layover(tables, party.flights, this_minute(tx))
  party.rework(id, edit layover, state.permits, :start_afresh)
  state.permits.replace_promises(id, [], party.promised_permits())
  state.parties.insert(id, party)
  id
}

fn this_minute(tx: Tx) -> Moment { Moment.from_seconds(tx.now.seconds().floor_div(60) * 60) }
