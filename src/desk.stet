// What the transfer desk does to parties. Each function that edits the State is the work of one
// change.
import error
import server/saved_state { Tx }
import ./group { Rework }
import ./history { Cause, Change, Event }
import ./layover { Flight, Flights, Layover }
import ./party { Party }
import ./state { State }

pub fn find(state: State, id: Str) -> Party { error.found(state.parties.get(id)) }

// A party as it was saved, and what that did to its passes.
pub data Outcome { id: Text, party: Party, changes: List<Change> }

pub fn register(edit state: State, edit tx: Tx, party: Party) -> Outcome {
  party.validate()
  party.flights.validate(state.airport())
  id = tx.new_id()
  rework(edit state, tx, id, party, :start_afresh, :registered)
}

// A flight that's left out stays as it is.
pub fn rebook(edit state: State, tx: Tx, id: Str, arrival: Flight?, departure: Flight?) -> Outcome {
  var party = find(state, id)
  party.flights = Flights {
    arrival: arrival else party.flights.arrival,
    departure: departure else party.flights.departure,
  }

  party.flights.validate(state.airport())
  rework(edit state, tx, id, party, :start_afresh, :rebooked)
}

fn rework(edit state: State, tx: Tx, id: Str, party: Party, how: Rework, cause: Cause) -> Outcome {
  var layover = Layover(state.airport(), party.flights, this_minute(tx)), reworked = copy party
  reworked.rework(id, edit layover, state.permits, how)
  save(edit state, tx, id, reworked, cause, history.changes(party, reworked))
}

// Saves a party along with the permits that its passes count on, and adds to its history.
fn save(
  edit state: State,
  tx: Tx,
  id: Str,
  party: Party,
  cause: Cause,
  changes: List<Change>,
) -> Outcome {
  promised_before = state.parties.get(id)?.promised_permits() else []
  state.permits.replace_promises(id, promised_before, party.promised_permits())
  state.parties.put(id, party)

  event = Event { at: tx.now, by: tx.members.get(tx.user_id)?.name, cause, changes }
  state.history.insert((id, state.history.count_under(id)), event)
  Outcome { id, party, changes }
}

fn this_minute(tx: Tx) -> Moment { Moment.from_seconds(tx.now.seconds().floor_div(60) * 60) }
