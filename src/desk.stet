// What the transfer desk does to parties. Each function that edits the State is the work of one
// change.
part proofs/desk

import error
import server/saved_state { Tx }
import ./airport { Airport, Code, Id }
import ./beds { Booking }
import ./border { may_cross }
import ./group { Group, Rework }
import ./history { Cause, Change, Event }
import ./journey { Journey }
import ./layover { Flight, Flights, Layover, too_late }
import ./papers { DocumentId, Documents, Entry, Permit }
import ./party { Party, has_permits }
import ./permits { Register, is_beyond }
import ./state { State, keeps_entries, keeps_numbers, minute_of, supervisor }
import ./traveler { Traveler }

pub fn find(state: State, id: Str) -> Party { error.found(state.parties.get(id)) }

// A party as it was saved, and what that did to its passes.
pub data Outcome { id: Text, party: Party, changes: List<Change> }

pub fn register(edit state: State, edit tx: Tx, party: Party) -> Outcome {
  proved require every group in party.groups {
    every traveler in group.travelers { traveler.journey.entered_on is none }
  }

  claim if succeeds and (old state).counts_once() { state.counts_once() }
  claim if succeeds { state.keeps_records(old state) }
  claim if succeeds {
    state.permits_passes_of(result.id)
      and state.parties.differs_only_at(old state.parties, result.id)
  }

  party.validate()
  party.flights.validate(state.airport(), this_minute(tx))
  party.validate_papers(party.travelers().flat_map(traveler => traveler.documents))
  id = tx.new_id()
  if state.parties.has(id) { panic("a new id isn't in use") }
  rework(edit state, tx, id, party, :start_afresh, :registered)
}

// A flight that's left out stays as it is.
pub fn rebook(edit state: State, tx: Tx, id: Str, arrival: Flight?, departure: Flight?) -> Outcome {
  claim if succeeds { state.follows(old state, id) }
  claim if succeeds and (old state).counts_once() { state.counts_once() }
  claim if succeeds { state.permits_passes_of(id) }

  var party = find(state, id)
  has_arrived = party.groups.any(group => group.seen_in is not none)
  if has_arrived and arrival is some(flight) and flight != party.flights.arrival {
    fail error.conflict(
      "The party has been scanned, so its arrival can't change.",
      code: "already_arrived",
    )
  }

  // The job may not have got here yet.
  spec earlier = party
  party.note_missed_flight(this_minute(tx))
  proof nothing_else_changes(party, earlier, state.permits, id)
  party.flights = Flights {
    arrival: arrival else party.flights.arrival,
    departure: departure else party.flights.departure,
  }

  party.flights.validate(state.airport(), this_minute(tx), has_arrived)
  rework(edit state, tx, id, party, :start_afresh, :rebooked)
}

// Replaces a traveler's documents and permits. If they're in the country, they still leave on the
// document that they entered on, whether or not it's among the new ones.
pub fn set_documents(
  edit state: State,
  tx: Tx,
  id: Str,
  traveler: Str,
  documents: Documents,
) -> Outcome {
  claim if succeeds { state.follows(old state, id) }
  claim if succeeds and (old state).counts_once() { state.counts_once() }
  claim if succeeds { state.permits_passes_of(id) }

  var party = find(state, id)
  (group, member) = party.locate(traveler)
  party.groups[group].set_documents(member, documents)
  party.validate()
  party.validate_papers(documents)
  holder = party.groups[group].travelers[member].id
  rework(edit state, tx, id, party, :new_documents(holder), :new_documents)
}

pub fn hand_over(edit state: State, tx: Tx, id: Str, child: Str, adult: Str) -> Outcome {
  claim if succeeds { state.follows(old state, id) }
  claim if succeeds and (old state).counts_once() { state.counts_once() }
  claim if succeeds and (old state).permits_passes_of(id) { state.permits_passes_of(id) }
  claim if succeeds {
    state.parties.row(id)?.flights == (old state).parties.row(id)?.flights
  }

  change_groups(edit state, tx, id, :handed_over, (party, layover, permits) => {
    spec earlier = party
    party.hand_over(id, child, adult, edit layover, permits)

    // The proof takes a much longer search without this.
    prove keeps_entries(earlier, party, []) and keeps_numbers(earlier, party)
  })
}

// Adds a child who was left off to a traveler's group.
pub fn add_child(edit state: State, tx: Tx, id: Str, traveler: Str, child: Traveler) -> Outcome {
  proved require child.journey == Journey()
  claim if succeeds {
    old state.parties.row(id) is some(earlier)
      and state.parties.row(id) is some(later)
      and later.adds_child(earlier, traveler, child)
  }

  claim if succeeds { state.follows(old state, id) }
  claim if succeeds and (old state).counts_once() { state.counts_once() }
  claim if succeeds and (old state).permits_passes_of(id) { state.permits_passes_of(id) }

  change_groups(edit state, tx, id, :child_added, (party, layover, permits) => {
    party.add_child(id, traveler, child, edit layover, permits)
  })
}

// Books beds for a traveler's group, in place of any that it had. If none are `wanted`, it gives
// them up.
pub fn set_beds(edit state: State, tx: Tx, id: Str, traveler: Str, wanted: Booking?) -> Outcome {
  claim if succeeds { state.follows(old state, id) }
  claim if succeeds and (old state).counts_once() { state.counts_once() }
  claim if succeeds and (old state).permits_passes_of(id) { state.permits_passes_of(id) }
  claim if succeeds {
    state.parties.row(id)?.flights == (old state).parties.row(id)?.flights
  }

  change_groups(edit state, tx, id, :bed, (party, layover, permits) => {
    spec earlier = party
    party.set_beds(id, traveler, wanted, edit layover, permits)
    proof in_place_is_kept(party, earlier, [])
  })
}

// Makes a change to some of a party's groups, and saves it. Such a change may take beds, so this
// fails with 409, and so undoes it, if it has overfilled an area. It's inline so that each caller's
// claims are proved of its own `change`.
inline fn change_groups(
  edit state: State,
  tx: Tx,
  id: Str,
  cause: Cause,
  change: fn(edit Party, edit Layover, Register) fails error.Error,
) -> Outcome {
  earlier = find(state, id)
  var layover = Layover(state.airport(), earlier.flights, this_minute(tx)), party = copy earlier
  change(edit party, edit layover, state.permits)
  outcome = save(edit state, tx, id, party, cause, history.changes(earlier, party))

  // The beds are counted from what's saved.
  if not state.has_beds_for(party, earlier) {
    fail error.conflict("There aren't enough free beds throughout the stay.", code: "no_beds")
  }

  outcome
}

// Replaces the airport's tables, unless they would take away beds that are booked.
pub fn set_tables(edit state: State, tx: Tx, tables: Airport) {
  short = state.area_short_of_beds(tables, this_minute(tx))
  state.set_airport(tables, tx.now)

  // This comes after any 400. A saved area's id is safe in a reply and in the log.
  if short is some(area) {
    fail error.conflict(
      error.any_text("The area {area} would have fewer beds than are booked there."),
      code: "beds_in_use",
    )
  }
}

// Amends the passes that the tables or the register of permits no longer allow, and takes the party
// off the list of those that wait for that.
pub fn review(edit state: State, tx: Tx, id: Str) -> Outcome {
  claim if succeeds { state.follows(old state, id) }
  claim if succeeds and (old state).counts_once() { state.counts_once() }
  claim if succeeds { state.permits_passes_of(id) }

  state.reviews.remove(id)
  rework(edit state, tx, id, find(state, id), :keep_passes, :reviewed)
}

// Gives a need to whoever is still in the country once their flight has gone. It reworks nothing.
pub fn note_missed_flight(edit state: State, tx: Tx, id: Str) {
  claim if succeeds { state.follows(old state, id) }
  claim if succeeds and (old state).counts_once() { state.counts_once() }
  claim if succeeds and (old state).permits_passes_of(id) { state.permits_passes_of(id) }
  claim if succeeds {
    old state.parties.row(id) is some(earlier)
      and state.parties.row(id) is some(later)
      and later.keeps_passes_and_papers(earlier)
  }

  var party = find(state, id)
  spec earlier = party
  party.note_missed_flight(this_minute(tx))
  proof nothing_else_changes(party, earlier, state.permits, id)
  state.parties.put(id, party)
}

// Records that a traveler's group has reached the area of one of their passes. If they're late, the
// rest of their way is planned again from there.
pub fn scan(
  edit state: State,
  tx: Tx,
  id: Str,
  traveler: Str,
  number: Int,
  shown: Map<Id, DocumentId>,
) -> Outcome {
  spec earlier = old state.parties.row(id)

  // A pass that has been withdrawn lets nobody through.
  claim if succeeds {
    earlier is some(party) and any group in party.groups {
      any holder in group.travelers { holder.id == traveler and not holder.journey.is_void(number) }
    }
  }

  claim if succeeds {
    earlier is some(party)
      and state.parties.row(id) is some(later)
      and crossed_on(later, party, shown)
  }

  claim if succeeds {
    earlier is some(party)
      and state.parties.row(id) is some(later)
      and entered_once(later, party, state, id)
  }

  claim if succeeds { scans_everyone(state.recorded_since(old state, id), shown) }
  claim if succeeds { state.keeps_records(old state) }
  claim if succeeds { state.follows(old state, id) }
  claim if succeeds and (old state).counts_once() { state.counts_once() }
  claim if succeeds { state.permits_passes_of(id) }

  // The tables may have changed since the passes were issued, and the job may not have got here
  // yet.
  Outcome { party: reviewed, changes: review_changes, .. } =
    rework(edit state, tx, id, find(state, id), :keep_passes, :reviewed)
  (group, member) = reviewed.locate(traveler)
  passes = reviewed.groups[group].travelers[member].journey.passes
  position = passes.find_where(pass => pass.number == number) else fail error.conflict(
    "This pass has been withdrawn or used, or was never issued.",
    code: "pass_not_valid",
  )
  prove earlier is some(party)
    and party.groups.get(group)?.travelers.get(member) is some(holder)
    and holder.id == traveler
    and not holder.journey.is_void(number)
  if position == 0 and reviewed.groups[group].seen_in is not none {
    fail error.conflict("This pass has been scanned already.", code: "already_scanned")
  }

  spec unmoved = reviewed
  saved = move_group(edit state, tx, id, reviewed, group, position, shown)
  proof if earlier is some(party) {
    after_a_rework(party, unmoved, saved.party, state.recorded_since(old state, id), shown)
    in_place_is_kept(saved.party, party, state.recorded_since(old state, id))
  }

  Outcome { ..saved, changes: review_changes + saved.changes }
}

// Moves one group of a party that has just been reviewed to the area of its passes at `position`.
// A scan may be wrong in several ways, and staff are told of the first, so the order of these steps
// is the order of its refusals.
fn move_group(
  edit state: State,
  tx: Tx,
  id: Str,
  take party: Party,
  group: Size,
  position: Size,
  shown: Map<Id, DocumentId>,
) -> Outcome {
  spec was_sound = (old state).counts_once()
  proved require identical(state.parties.row(id), some(party)) and state.permits_passes_of(id)
  proved require group < party.groups.size and has_permits(party.groups[group], id, state.permits)
  claim if succeeds {
    has_saved(state, old state, id, result.party)
      and state.history.count_in(:under(id)) > old state.history.count_in(:under(id))
      and is_in_place(result.party, party, state.recorded_since(old state, id))
      and crossed_on(result.party, party, shown)
  }

  claim if succeeds { state.permits_passes_of(id) }
  claim if succeeds { state.keeps_records(old state) }
  claim if succeeds { entered_once(result.party, party, state, id) }
  claim if succeeds { scans_everyone(state.recorded_since(old state, id), shown) }
  claim if succeeds and was_sound { state.counts_once() }
  claim before use_up_permits(permits, holder, entering, _) {
    if was_sound { may_use_up(entering, holder, permits) }
  }

  // The move uses up the passes that are scanned, so this keeps the group as it came to the desk.
  at_desk = copy party.groups[group]
  var layover = Layover(state.airport(), party.flights, this_minute(tx))
  layover.check_can_reach(at_desk.travelers[0].journey.passes[position].stop.leg)

  spec reviewed = party
  party.groups[group].advance(position, this_minute(tx), shown)
  prove if was_sound { reviewed.agrees_with(state.permits, id) }
  prove if was_sound { party.lists_once() }
  use_up_permits(edit state.permits, id, at_desk, position)
  prove if was_sound {
    others_count_once(state, id) and party.has_spent_permits(state.permits)
  }

  var reworked = copy party
  reworked.rework(id, edit layover, state.permits, :keep_passes)
  if not reworked.groups[group].has_passes() { fail too_late() }
  check_who_passes(state, id, reworked, at_desk, position, shown)

  scanned = at_desk.travelers.map(it => Change {
    traveler: it.id,
    action: :scanned,
    pass: it.journey.passes[position],
  })

  amended = history.changes(party, reworked)
  proof before_a_rework(reviewed, party, reworked, scanned, amended, shown)
  save(edit state, tx, id, reworked, :scanned, scanned + amended)
}

// The last refusals of a scan, which are for who is passing. `party` is as the scan would leave it,
// and `group` is as it came to the desk.
//
// The first and the third both give `already_inside`, but they can't be joined, since README.md
// promises staff that `not_in_group` comes between them.
inline fn check_who_passes(
  state: State,
  id: Str,
  party: Party,
  group: Group,
  position: Size,
  shown: Map<Id, DocumentId>,
) {
  check_not_inside_in_other_party(state, id, group, position)
  check_all_in_group(group, shown)
  check_not_inside_in_own_party(party, id, group, position)
}

// Fails with 409 if someone who enters by their pass at `position` lists a document on which
// someone is in the country in another party.
fn check_not_inside_in_other_party(state: State, id: Str, group: Group, position: Size) {
  claim if succeeds {
    every traveler in group.travelers {
      if traveler.journey.passes.get(position)?.border is some(:enter(_)) {
        state.is_nobody_inside_on(traveler.documents, id)
      }
    }
  }

  for traveler in group.travelers {
    if traveler.journey.passes[position].border is not :enter(_) { continue }
    other = state.other_party_inside_on(traveler.documents, id) else continue

    // A party's id is the server's own text, so it's safe in a reply and in the log.
    fail error.conflict(
      error.any_text(
        "Someone in party {other} is in the country on a document that this group lists."
      ),
      code: "already_inside",
    )
  }
}

// Fails with 409 if a document was shown for someone whom the group's scan wouldn't record.
fn check_all_in_group(group: Group, shown: Map<Id, DocumentId>) {
  claim succeeds == every who, _ in shown {
    any traveler in group.travelers { traveler.id == who }
  }

  for who, _ in shown {
    if not group.travelers.any(traveler => traveler.id == who) {
      fail error.conflict(
        "Someone who was shown isn't in this group. Hand the child over or add them first.",
        code: "not_in_group",
      )
    }
  }
}

// Fails with 409 if someone who has entered by their pass at `position` isn't the only one of the
// party who's in the country on that document.
fn check_not_inside_in_own_party(party: Party, id: Str, group: Group, position: Size) {
  claim if succeeds {
    every traveler in group.travelers {
      if traveler.journey.passes.get(position)?.border is some(:enter(entry)) {
        party.is_nobody_else_inside_on(entry.document, traveler.id)
      }
    }
  }

  for traveler in group.travelers {
    :enter(entry) = traveler.journey.passes[position].border else continue
    if not party.is_nobody_else_inside_on(entry.document, traveler.id) {
      fail error.conflict(
        error.any_text("Two people in party {id} would be in the country on one document."),
        code: "already_inside",
      )
    }
  }
}

// Records the entries that a group makes by its passes at `position`.
fn use_up_permits(edit permits: Register, id: Str, group: Group, position: Size) {
  // Each single-entry permit is spent, and nothing that was spent or another party's changes.
  claim every traveler in group.travelers {
    if traveler.journey.passes.get(position)?.border.single_permit() is some(number) {
      permits.rows.row(number) is some(:spent)
    }
  }

  claim every number: Text {
    if is_beyond(old permits.rows.row(number), id) {
      permits.rows.row(number) == old permits.rows.row(number)
    }
  }

  // Nobody enters on a permit that's spent or another party's, so the check in `use_up` never
  // fails.
  claim before Register.use_up(register, permit, holder) {
    if may_use_up(group, id, old permits) { register.is_available(permit, holder) }
  }

  for traveler in group.travelers {
    if traveler.journey.passes[position].border is :enter(Entry { permit: some(permit), .. }) {
      // allow(slow-guard): The check is one lookup, and it stops a permit from being spent twice.
      permits.use_up(permit, id)
    }
  }
}

// Erases a party that has flown or won't come. Only the permits that it used stay on record. If
// someone stays in the country, a supervisor can close it `even_if_inside` once its flight has
// gone.
pub fn close(edit state: State, tx: Tx, id: Str, even_if_inside: Bool = false) {
  claim if succeeds and (old state).counts_once() { state.counts_once() }

  party = find(state, id)
  is_given_up = even_if_inside and tx.role >= supervisor and party.flights.has_gone(this_minute(tx))
  if party.has_anyone_inside() and not is_given_up {
    fail error.conflict("Someone in this party is still in the country.", code: "still_inside")
  }

  state.permits.replace_promises(id, party.promised_permits(), [])
  state.parties.remove(id)
  state.reviews.remove(id)
  _ = state.history.remove_range(:under(id))
}

fn rework(edit state: State, tx: Tx, id: Str, party: Party, how: Rework, cause: Cause) -> Outcome {
  claim if succeeds { state.permits_passes_of(id) and result.id == id }
  claim if succeeds { state.keeps_records(old state) }
  claim if succeeds {
    has_saved(state, old state, id, result.party) and result.party.carries_on(party)
  }

  claim if succeeds
      and old state.parties.row(id) is some(earlier)
      and same_journeys(party, earlier) {
    state.follows(old state, id)
  }

  claim if succeeds
      and (old state).counts_once()
      and party.lists_once()
      and party.has_spent_permits(old state.permits) {
    state.counts_once()
  }

  claim if succeeds {
    every group in result.party.groups { has_permits(group, id, state.permits) }
  }

  var layover = Layover(state.airport(), party.flights, this_minute(tx)), reworked = copy party
  reworked.rework(id, edit layover, state.permits, how)
  proof if state.parties.row(id) is some(earlier) and same_journeys(party, earlier) {
    in_place_is_kept(reworked, earlier, [])
  }

  save(edit state, tx, id, reworked, cause, history.changes(party, reworked))
}

// Saves a party along with the permits that its passes count on, and adds to its history.
fn save(
  edit state: State,
  tx: Tx,
  id: Str,
  party: Party,
  cause: Cause,
  changes: List<Change>,
) -> Outcome {
  claim has_saved(state, old state, id, party) and identical(result.party, party)
  claim state.keeps_records(old state)
  claim if cause is not :reviewed { state.recorded_since(old state, id) == changes }
  claim every permit: Permit {
    state.permits.is_available(permit, id) == (old state.permits).is_available(permit, id)
  }

  claim if party.agrees_with(old state.permits, id) and others_count_once(old state, id) {
    state.counts_once()
  }

  promised_before = state.parties.get(id)?.promised_permits() else []
  promised = party.promised_permits()
  state.permits.replace_promises(id, promised_before, promised)
  state.parties.put(id, party)
  state.ask_to_review_users(promised, tx.now)

  if cause is not :reviewed or not changes.is_empty() {
    event = Event { at: tx.now, by: tx.members.get(tx.user_id)?.name, cause, changes }
    state.history.insert((id, state.history.count_under(id)), event)
  }

  Outcome { id, party, changes }
}

fn this_minute(tx: Tx) -> Moment { minute_of(tx.now) }
