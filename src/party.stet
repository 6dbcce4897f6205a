// People who travel on the same flights.
part proofs/party

import error
import tzdata
import ./airport { Airport, Code, Id }
import ./beds { Booking }
import ./group { Group, Rework }
import ./journey { Journey }
import ./layover { Flights, Layover }
import ./papers { Document, DocumentId, Entry, Permit }
import ./permits { Register, is_beyond }
import ./traveler { Traveler }

const max_travelers = 100

pub data Party { flights: Flights, groups: List<Group> }

pub fn Party.travelers(self) -> List<Traveler> { @groups.flat_map(group => group.travelers) }

// Whether everyone who was in `earlier` is still in the party, and `rule` holds of them then and
// now.
pub inline fn Party.keeps_everyone(
  self,
  earlier: Party,
  rule: fn(Traveler, Traveler) -> Bool,
) -> Bool {
  earlier.groups.all(old_group => old_group.travelers.all(was => {
    @groups.any(
      group => group.travelers.any(traveler => traveler.id == was.id and rule(was, traveler))
    )
  }))
}

// The same groups of the same people, none of whom has moved.
pub spec fn Party.carries_on(self, earlier: Party) -> Bool {
  @flights == earlier.flights
    and @groups.size == earlier.groups.size
    and every i, group in @groups {
      group.carries_on(earlier.groups[i].travelers, earlier.groups[i].seen_in)
    }
}

pub spec fn Party.keeps_passes_and_papers(self, earlier: Party) -> Bool {
  @flights == earlier.flights
    and @groups.size == earlier.groups.size
    and every i, group in @groups { group.keeps_passes_and_papers(earlier.groups[i]) }
}

// Whether everyone who has passes has an open way to their flight, and the papers for it.
pub spec fn Party.is_permitted(self, tables: Airport) -> Bool {
  // The store's rules may only use calls that are known to return, and this one could run out of
  // memory.
  if tzdata.load(tables.time_zone) returns _ {
    every group in @groups { group.is_permitted(tables, @flights, []) }
  }
}

// The positions of a traveler's group, and of the traveler in it. Fails with 404.
pub fn Party.locate(self, traveler: Str) -> (Size, Size) {
  claim if succeeds {
    @groups.get(result.0)?.travelers.get(result.1) is some(found) and found.id == traveler
  }

  for i, group in @groups {
    if group.travelers.find_where(it => it.id == traveler) is some(j) { return (i, j) }
  }

  fail error.not_found("The party has no such traveler.")
}

fn Party.permits(self) -> List<Permit> {
  claim every group in @groups {
    every traveler in group.travelers {
      every document in traveler.documents {
        every permit in document.permits { result.has(permit) }
      }
    }
  }

  travelers = @travelers()
  prove every group in @groups {
    every one in group.travelers {
      any other in travelers { identical(one, other) }
    }
  }

  travelers.flat_map(traveler => traveler.documents.flat_map(document => document.permits))
}

// The single-entry permits that the party's passes count on.
pub fn Party.promised_permits(self) -> List<Code> {
  claim every number: Code { result.has(number) == @counts_on(number) }

  @travelers()
    .flat_map(traveler => traveler.journey.passes.filter_map(pass => pass.border.single_permit()))
}

// The multiple-entry permits on which the party's passes enter the country. These aren't promised.
pub fn Party.unpromised_permits(self) -> List<Code> {
  @travelers()
    .flat_map(traveler => traveler.journey.planned_entries().filter_map(entry => entry.permit))
    .filter(permit => permit.entries is :multiple)
    .map(permit => permit.number)
}

pub spec fn Party.counts_on(self, number: Code) -> Bool {
  any group in @groups {
    any traveler in group.travelers {
      any pass in traveler.journey.passes { pass.border.single_permit() == number }
    }
  }
}

// Whether each single-entry permit on a pass is its traveler's own, and is free or this party's.
pub spec fn Party.may_count_permits(self, id: Str, register: Register) -> Bool {
  every group in @groups {
    every traveler in group.travelers {
      every pass in traveler.journey.passes {
        if pass.border.single_permit() is some(number) {
          traveler.lists(number) and not is_beyond(register.rows.row(number), id)
        }
      }
    }
  }
}

// Whether each single-entry permit on which someone is in the country has been spent.
pub spec fn Party.has_spent_permits(self, register: Register) -> Bool {
  every group in @groups {
    every traveler in group.travelers {
      if traveler.journey.entered_on?.single_permit() is some(number) {
        register.rows.row(number) is some(:spent)
      }
    }
  }
}

pub spec fn Party.agrees_with(self, register: Register, id: Str) -> Bool {
  @lists_once() and @may_count_permits(id, register) and @has_spent_permits(register)
}

// Whether no two travelers share an id or a permit.
pub spec fn Party.lists_once(self) -> Bool {
  every i, group in @groups {
    every j, one in group.travelers {
      every k, other_group in @groups {
        every l, other in other_group.travelers { (i == k and j == l) or one.is_apart_from(other) }
      }
    }
  }
}

pub fn Party.has_anyone_inside(self) -> Bool {
  @travelers().any(traveler => traveler.journey.entered_on is not none)
}

// Once the flight has gone, whoever is still in the country has missed it.
pub fn Party.note_missed_flight(edit self, now: Moment) {
  claim @keeps_passes_and_papers(old self)

  if not @flights.has_gone(now) { return }
  for edit group in @groups { group.miss_flight() }
}

// Whether `note_missed_flight` would find anyone new, if the flight had gone.
pub fn Party.may_miss_flight(self) -> Bool {
  @groups.any(group => group.travelers.any(traveler => traveler.may_miss_flight()))
}

// The documents on which people in the party are in the country.
pub fn Party.inside_on(self) -> List<DocumentId> {
  claim every document: DocumentId { result.has(document) == @is_inside_on(document) }

  @travelers().filter_map(traveler => traveler.journey.entered_on?.document)
}

pub spec fn Party.is_inside_on(self, document: DocumentId) -> Bool {
  any group in @groups {
    any traveler in group.travelers { traveler.journey.entered_on?.document == document }
  }
}

pub fn Party.is_nobody_else_inside_on(self, document: DocumentId, traveler: Str) -> Bool {
  claim result == every group in @groups {
    every other in group.travelers {
      if other.journey.entered_on is some(entry) and entry.document == document {
        other.id == traveler
      }
    }
  }

  @groups.all(group => {
    group.travelers.all(it => it.id == traveler or it.journey.entered_on?.document != document)
  })
}

// The bookings that take any bed which their group didn't have in `earlier`.
pub fn Party.new_bookings(self, earlier: Party?) -> List<Booking> {
  var found = List<Booking>()
  for i, group in @groups {
    booking = group.bed.booking() else continue
    was_held = earlier?.groups.get(i) is some(was)
      and group.travelers.size <= was.travelers.size
      and was.bed.booking()?.covers(booking) == true
    if not was_held { found.push(booking) }
  }

  found
}

// Fails with 400 unless each traveler and each permit is listed once.
pub fn Party.validate(self) {
  claim if succeeds { @lists_once() }

  ids = @travelers().map(traveler => traveler.id)
  error.check(
    1 <= ids.size <= max_travelers,
    "A party has 1 to {max_travelers} travelers.",
    code: "party_size",
  )
  error.check(
    Set.of(ids).size == ids.size,
    "Two travelers have the same id.",
    code: "duplicate_traveler",
  )

  numbers = @permits().map(permit => permit.number)
  error.check(
    Set.of(numbers).size == numbers.size,
    "A permit is listed twice.",
    code: "duplicate_permit",
  )

  proof listed_once(self)
}

// Fails with 400 if any of the party's documents that have just been `sent` can't be right. The
// rest aren't judged, since an older release may have saved them.
pub fn Party.validate_papers(self, sent: [Document]) {
  var holders = Map<DocumentId, Int>()
  for group in @groups {
    for traveler in group.travelers {
      for id in Set.of(traveler.documents.map(document => document.id())) { holders.increment(id) }
    }
  }

  error.check(
    sent.all(document => holders.get(document.id()) == 1),
    "Two travelers list the same document.",
    code: "duplicate_document",
  )
  error.check(
    sent.all(document => document.permits.all(permit => permit.valid_from <= permit.expires)),
    "A permit expires before it's valid.",
    code: "permit_dates",
  )
}

// The numbers of the party's permits that are spent or promised elsewhere. Here and below, `id` is
// the party's own.
fn Party.taken_permits(self, id: Str, register: Register) -> List<Code> {
  claim every group in @groups {
    every traveler in group.travelers { are_all_taken(result, traveler.documents, id, register) }
  }

  @permits().filter(permit => not register.is_available(permit, id)).map(permit => permit.number)
}

// Whether each permit on the group's passes is its traveler's own, and available to the party.
pub spec fn has_permits(group: Group, id: Str, register: Register) -> Bool {
  every traveler in group.travelers {
    every pass in traveler.journey.passes {
      if pass.border is :enter(Entry { permit: some(permit), .. }) {
        traveler.lists(permit.number) and register.is_available(permit, id)
      }
    }
  }
}

pub fn Party.rework(edit self, id: Str, edit layover: Layover, register: Register, how: Rework) {
  proved require layover.flights == @flights
  claim @carries_on(old self) and @is_permitted(layover.tables)
  claim if (old self).lists_once() and (old self).has_spent_permits(register) {
    @agrees_with(register, id)
  }

  claim every group in @groups { has_permits(group, id, register) }

  taken = @taken_permits(id, register)
  for edit group in @groups {
    group.rework(edit layover, taken, how)
    proof permitted_has_permits(group, layover, taken, id, register)
  }
}

// Books beds for one traveler's group, or else gives them up. The other groups stay as they are.
pub fn Party.set_beds(
  edit self,
  id: Str,
  traveler: Str,
  wanted: Booking?,
  edit layover: Layover,
  register: Register,
) {
  proved require layover.flights == @flights
  claim if succeeds { @carries_on(old self) }
  claim if succeeds and (old self).is_permitted(layover.tables) { @is_permitted(layover.tables) }
  claim if succeeds and (old self).agrees_with(register, id) { @agrees_with(register, id) }

  (group, _) = @locate(traveler)
  taken = @taken_permits(id, register)
  if wanted is some(booking) {
    booking.validate(layover.tables)
    @groups[group].book_beds(booking, edit layover, taken)
  } else {
    @groups[group].give_up_beds(edit layover, taken)
  }

  proof still_listed_once(old self, self)
  proof if @groups[group].is_permitted(layover.tables, layover.flights, taken) {
    permitted_has_permits(@groups[group], layover, taken, id, register)
  }
}

// Puts a newcomer last in one traveler's group. The other groups stay as they are.
pub fn Party.add_child(
  edit self,
  id: Str,
  traveler: Str,
  child: Traveler,
  edit layover: Layover,
  register: Register,
) {
  proved require layover.flights == @flights and child.journey == Journey()
  claim if succeeds { @adds_child(old self, traveler, child) }
  claim if succeeds { @keeps_everyone(old self, (was, now) => now.carries_on(was)) }

  claim if succeeds and (old self).is_permitted(layover.tables) { @is_permitted(layover.tables) }
  claim if succeeds and (old self).agrees_with(register, id) { @agrees_with(register, id) }

  (to, _) = @locate(traveler)

  // The child's id and papers have to be checked with everyone else's, before any planning.
  everyone = Party { ..self, groups: @groups + [Group(child, [])] }
  everyone.validate()
  everyone.validate_papers(child.documents)
  if @groups[to].has_anyone_inside() {
    fail error.conflict(
      "The group is in the country, and the child has no entry. Add them once it's scanned out.",
      code: "group_inside",
    )
  }

  taken = everyone.taken_permits(id, register)
  @groups[to].adopt(child, edit layover, taken)
  proof permitted_has_permits(@groups[to], layover, taken, id, register)
  proof listed_once_with(old self, self, to, child)
}

// Whether this is `earlier` with `child` last in the group that has `traveler`, none of which is in
// the country, and with every other group just as it was.
pub spec fn Party.adds_child(self, earlier: Party, traveler: Str, child: Traveler) -> Bool {
  @flights == earlier.flights
    and @groups.size == earlier.groups.size
    and any to, was in earlier.groups {
      was.travelers.any(it => it.id == traveler)
        and @groups[to].carries_on(was.travelers + [child], was.seen_in)
        and (every member in @groups[to].travelers { member.journey.entered_on is none })
        and every i, group in @groups { i == to or identical(group, earlier.groups[i]) }
    }
}

// Puts a child with another of the party's adults, who has to be in the same area.
pub fn Party.hand_over(
  edit self,
  id: Str,
  child: Str,
  adult: Str,
  edit layover: Layover,
  register: Register,
) {
  proved require layover.flights == @flights
  claim if succeeds and (old self).is_permitted(layover.tables) { @is_permitted(layover.tables) }
  claim if succeeds {
    @keeps_everyone(old self, (was, traveler) => traveler.carries_on(was))
  }

  claim if succeeds and (old self).lists_once() { @lists_once() }
  claim if succeeds and (old self).may_count_permits(id, register) {
    @may_count_permits(id, register)
  }

  claim if succeeds and (old self).has_spent_permits(register) { @has_spent_permits(register) }

  (from, member) = @locate(child)
  (to, adult_member) = @locate(adult)
  if member == 0 or adult_member != 0 {
    fail error.conflict(
      "Only a child can be handed over, and only to an adult.",
      code: "not_child_and_adult",
    )
  }

  arrival = @flights.arrival.area
  if (@groups[from].seen_in else arrival) != (@groups[to].seen_in else arrival) {
    fail error.conflict("The child and the adult are in different areas.", code: "not_together")
  }

  taken = @taken_permits(id, register)
  released = @groups[from].release(member)
  spec without_child = self
  @groups[to].adopt(released, edit layover, taken)
  proof permitted_has_permits(@groups[to], layover, taken, id, register)
  spec adopted = self
  @groups[from].rework(edit layover, taken, :keep_passes)
  proof permitted_has_permits(@groups[from], layover, taken, id, register)
  proof only_the_child_moves(old self, without_child, adopted, self, from, member, to)
}
