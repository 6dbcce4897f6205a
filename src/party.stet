// People who travel on the same flights.
import error
import ./airport { Code, Id }
import ./group { Group, Rework, Traveler }
import ./layover { Flights, Layover }
import ./papers { Permit }
import ./permits { Register }

const max_travelers = 100

pub data Party { flights: Flights, groups: List<Group> }

pub fn Party.travelers(self) -> List<Traveler> { @groups.flat_map(group => group.travelers) }

// Whether everyone who was in `earlier` is still in the party, and `rule` holds of them then and
// now.
pub inline fn Party.keeps_everyone(
  self,
  earlier: Party,
  rule: fn(Traveler, Traveler) -> Bool,
) -> Bool {
  earlier.groups.all(old_group => old_group.travelers.all(was => {
    @groups.any(
      group => group.travelers.any(traveler => traveler.id == was.id and rule(was, traveler))
    )
  }))
}

// The same groups of the same people, none of whom has moved.
pub spec fn Party.carries_on(self, earlier: Party) -> Bool {
  @flights == earlier.flights
    and @groups.size == earlier.groups.size
    and every i, group in @groups {
      group.carries_on(earlier.groups[i].travelers, earlier.groups[i].seen_in)
    }
}

// The positions of a traveler's group, and of the traveler in it. Fails with 404.
pub fn Party.locate(self, traveler: Str) -> (Size, Size) {
  claim if succeeds {
    @groups.get(result.0)?.travelers.get(result.1) is some(found) and found.id == traveler
  }

  for i, group in @groups {
    if group.travelers.find_where(it => it.id == traveler) is some(j) { return (i, j) }
  }

  fail error.not_found("The party has no such traveler.")
}

fn Party.permits(self) -> List<Permit> {
  @travelers().flat_map(traveler => traveler.documents.flat_map(document => document.permits))
}

// The single-entry permits that the party's passes count on.
pub fn Party.promised_permits(self) -> List<Code> {
  @travelers()
    .flat_map(traveler => traveler.journey.passes.filter_map(pass => pass.border.single_permit()))
}

pub fn Party.has_anyone_inside(self) -> Bool {
  @travelers().any(traveler => traveler.journey.entered_on is not none)
}

// Fails with 400 unless each traveler and each permit is listed once.
pub fn Party.validate(self) {
  ids = @travelers().map(traveler => traveler.id)
  error.check(
    1 <= ids.size <= max_travelers,
    "A party has 1 to {max_travelers} travelers.",
    code: "party_size",
  )
  error.check(
    Set.of(ids).size == ids.size,
    "Two travelers have the same id.",
    code: "duplicate_traveler",
  )

  numbers = @permits().map(permit => permit.number)
  error.check(
    Set.of(numbers).size == numbers.size,
    "A permit is listed twice.",
    code: "duplicate_permit",
  )
}

// The numbers of the party's permits that are spent or promised elsewhere. Here and below, `id` is
// the party's own.
fn Party.taken_permits(self, id: Str, register: Register) -> List<Code> {
  @permits().filter(permit => not register.is_available(permit, id)).map(permit => permit.number)
}

pub fn Party.rework(edit self, id: Str, edit layover: Layover, register: Register, how: Rework) {
  claim @carries_on(old self)

  taken = @taken_permits(id, register)
  for edit group in @groups { group.rework(edit layover, taken, how) }
}

// Puts a child with another of the party's adults, who has to be in the same area.
pub fn Party.hand_over(
  edit self,
  id: Str,
  child: Str,
  adult: Str,
  edit layover: Layover,
  register: Register,
) {
  claim if succeeds {
    @keeps_everyone(old self, (was, traveler) => traveler.carries_on(was))
  }

  (from, member) = @locate(child)
  (to, adult_member) = @locate(adult)
  if member == 0 or adult_member != 0 {
    fail error.conflict(
      "Only a child can be handed over, and only to an adult.",
      code: "not_child_and_adult",
    )
  }

  arrival = @flights.arrival.area
  if (@groups[from].seen_in else arrival) != (@groups[to].seen_in else arrival) {
    fail error.conflict("The child and the adult are in different areas.", code: "not_together")
  }

  taken = @taken_permits(id, register)
  released = @groups[from].release(member)
  @groups[to].adopt(released, edit layover, taken)
  @groups[from].rework(edit layover, taken, :keep_route)

  // Where each traveler has ended up.
  prove @groups.size == old @groups.size and every i, group in old @groups {
    every j, was in group.travelers {
      (k, l) = if i == from and j == member {
        (to, @groups[to].travelers.size - 1)
      } else if i == from and j > member {
        (i, j - 1)
      } else {
        (i, j)
      }

      0 <= l < @groups[k].travelers.size and @groups[k].travelers[l].carries_on(was)
    }
  }
}
