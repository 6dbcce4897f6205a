// What the transfer desk does to parties. Each function that edits the State is the work of one
// change.
import error
import server/saved_state { Tx }
import ./airport { Id }
import ./group { Rework }
import ./history { Cause, Change, Event }
import ./layover { Flight, Flights, Layover, too_late }
import ./papers { DocumentId, Documents, Entry }
import ./party { Party }
import ./state { State }

pub fn find(state: State, id: Str) -> Party { error.found(state.parties.get(id)) }

// A party as it was saved, and what that did to its passes.
pub data Outcome { id: Text, party: Party, changes: List<Change> }

pub fn register(edit state: State, edit tx: Tx, party: Party) -> Outcome {
  party.validate()
  party.flights.validate(state.airport(), this_minute(tx))
  id = tx.new_id()
  if state.parties.has(id) { panic("a new id isn't in use") }
  rework(edit state, tx, id, party, :start_afresh, :registered)
}

// A flight that's left out stays as it is.
pub fn rebook(edit state: State, tx: Tx, id: Str, arrival: Flight?, departure: Flight?) -> Outcome {
  var party = find(state, id)
  has_arrived = party.groups.any(group => group.seen_in is not none)
  if has_arrived and arrival is some(flight) and flight != party.flights.arrival {
    fail error.conflict(
      "The party has been scanned, so its arrival can't change.",
      code: "already_arrived",
    )
  }

  party.flights = Flights {
    arrival: arrival else party.flights.arrival,
    departure: departure else party.flights.departure,
  }

  party.flights.validate(state.airport(), this_minute(tx), has_arrived)
  rework(edit state, tx, id, party, :start_afresh, :rebooked)
}

// Replaces a traveler's documents and permits. If they're in the country, they still leave on the
// document that they entered on, whether or not it's among the new ones.
pub fn set_documents(
  edit state: State,
  tx: Tx,
  id: Str,
  traveler: Str,
  documents: Documents,
) -> Outcome {
  var party = find(state, id)
  (group, member) = party.locate(traveler)
  party.groups[group].set_documents(member, documents)
  party.validate()
  rework(edit state, tx, id, party, :keep_route, :new_documents)
}

pub fn hand_over(edit state: State, tx: Tx, id: Str, child: Str, adult: Str) -> Outcome {
  party = find(state, id)
  var layover = Layover(state.airport(), party.flights, this_minute(tx)), reworked = copy party
  reworked.hand_over(id, child, adult, edit layover, state.permits)
  save(edit state, tx, id, reworked, :handed_over, history.changes(party, reworked))
}

// Amends the passes that the tables or the register of permits no longer allow, and takes the party
// off the list of those that wait for that.
pub fn review(edit state: State, tx: Tx, id: Str) -> Outcome {
  state.reviews.remove(id)
  rework(edit state, tx, id, find(state, id), :keep_route, :reviewed)
}

// Records that a traveler's group has reached the area of one of their passes. If they're late, the
// rest of their way is planned again from there.
pub fn scan(
  edit state: State,
  tx: Tx,
  id: Str,
  traveler: Str,
  number: Int,
  shown: Map<Id, DocumentId>,
) -> Outcome {
  // The tables may have changed since the passes were issued, and the job may not have got here
  // yet. This mustn't choose better papers, or it would refuse the ones that the pass names.
  Outcome { party: reviewed, changes: review_changes, .. } =
    rework(edit state, tx, id, find(state, id), :keep_route_and_papers, :reviewed)
  (group, member) = reviewed.locate(traveler)
  before = reviewed.groups[group]
  passes = before.travelers[member].journey.passes
  position = passes.find_where(pass => pass.number == number) else fail error.conflict(
    "This pass has been withdrawn or used, or was never issued.",
    code: "pass_not_valid",
  )
  if position == 0 and before.seen_in is not none {
    fail error.conflict("This pass has been scanned already.", code: "already_scanned")
  }

  var layover = Layover(state.airport(), reviewed.flights, this_minute(tx)), moved = copy reviewed
  layover.check_can_reach(passes[position].stop.leg)
  moved.groups[group].advance(position, this_minute(tx), shown)

  var scanned = List<Change>()
  for each_traveler in before.travelers {
    pass = each_traveler.journey.passes[position]
    if pass.border is :enter(Entry { permit: some(permit), .. }) {
      // allow(slow-guard): The check is one lookup, and it stops a permit from being spent twice.
      state.permits.use_up(permit, id)
    }

    scanned.push(Change { traveler: each_traveler.id, action: :scanned, pass })
  }

  var reworked = copy moved
  reworked.rework(id, edit layover, state.permits, :keep_route)
  if not reworked.groups[group].has_passes() { fail too_late() }
  saved = save(edit state, tx, id, reworked, :scanned, scanned + history.changes(moved, reworked))
  Outcome { ..saved, changes: review_changes + saved.changes }
}

// Erases a party that has flown or won't come. Only the permits that it used stay on record.
pub fn close(edit state: State, id: Str) {
  party = find(state, id)
  if party.has_anyone_inside() {
    fail error.conflict("Someone in this party is still in the country.", code: "still_inside")
  }

  state.permits.replace_promises(id, party.promised_permits(), [])
  state.parties.remove(id)
  state.reviews.remove(id)
  _ = state.history.remove_range(:under(id))
}

fn rework(edit state: State, tx: Tx, id: Str, party: Party, how: Rework, cause: Cause) -> Outcome {
  var layover = Layover(state.airport(), party.flights, this_minute(tx)), reworked = copy party
  reworked.rework(id, edit layover, state.permits, how)
  save(edit state, tx, id, reworked, cause, history.changes(party, reworked))
}

// Saves a party along with the permits that its passes count on, and adds to its history.
fn save(
  edit state: State,
  tx: Tx,
  id: Str,
  party: Party,
  cause: Cause,
  changes: List<Change>,
) -> Outcome {
  promised_before = state.parties.get(id)?.promised_permits() else []
  state.permits.replace_promises(id, promised_before, party.promised_permits())
  state.parties.put(id, party)

  if cause is not :reviewed or not changes.is_empty() {
    event = Event { at: tx.now, by: tx.members.get(tx.user_id)?.name, cause, changes }
    state.history.insert((id, state.history.count_under(id)), event)
  }

  Outcome { id, party, changes }
}

fn this_minute(tx: Tx) -> Moment { Moment.from_seconds(tx.now.seconds().floor_div(60) * 60) }
