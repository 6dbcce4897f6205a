// The terms and lemmas that party's proofs use.
part of party

// Whether `taken` has each permit in these documents that isn't available to the party.
spec fn are_all_taken(taken: [Code], documents: [Document], id: Str, register: Register) -> Bool {
  every document in documents {
    every permit in document.permits {
      register.is_available(permit, id) or taken.has(permit.number)
    }
  }
}

proof fn permitted_has_permits(
  group: Group,
  layover: Layover,
  taken: [Code],
  id: Str,
  register: Register,
) {
  require group.is_permitted(layover.tables, layover.flights, taken)
  require every traveler in group.travelers {
    are_all_taken(taken, traveler.documents, id, register)
  }

  claim has_permits(group, id, register) and group.is_permitted(layover.tables, layover.flights, [])
}

proof fn listed_once(party: Party) {
  spec travelers = party.groups.flat_map(group => group.travelers)

  require travelers.all_distinct(traveler => traveler.id)
  require travelers
    .flat_map(traveler => traveler.documents.flat_map(document => document.permits))
    .all_distinct(permit => permit.number)

  claim party.lists_once()

  pieces_are_distinct(party.groups, group => group.travelers, traveler => traveler.id)
  pieces_are_distinct(
    travelers,
    traveler => traveler.documents.flat_map(document => document.permits),
    permit => permit.number,
  )
  prove every traveler in travelers {
    every number: Code {
      if traveler.lists(number) {
        any permit in traveler.documents.flat_map(document => document.permits) {
          permit.number == number
        }
      }
    }
  }

  prove every one in travelers {
    every other in travelers { one.id == other.id or one.is_apart_from(other) }
  }
}

proof fn still_listed_once(earlier: Party, party: Party) {
  require party.carries_on(earlier)

  claim if earlier.lists_once() { party.lists_once() }
}

// Whether no two travelers would share an id or a permit, if `newcomer` joined them.
spec fn Party.lists_once_with(self, newcomer: Traveler) -> Bool {
  @lists_once() and every group in @groups {
    every other in group.travelers {
      other.is_apart_from(newcomer) and newcomer.is_apart_from(other)
    }
  }
}

// Whether this is `earlier` with `child` last in the group at `to`.
spec fn Party.has_adopted(self, earlier: Party, to: Size, child: Traveler) -> Bool {
  to < @groups.size == earlier.groups.size
    and @groups[to].carries_on(earlier.groups[to].travelers + [child], earlier.groups[to].seen_in)
    and every i, group in @groups { i == to or identical(group, earlier.groups[i]) }
}

proof fn listed_once_with(earlier: Party, party: Party, to: Size, child: Traveler) {
  require earlier.lists_once_with(child) and party.has_adopted(earlier, to, child)

  claim party.lists_once()
}

// Whether this is `earlier` without the traveler at `member` of the group at `from`.
spec fn Party.has_released(self, earlier: Party, from: Size, member: Size) -> Bool {
  from < @groups.size == earlier.groups.size
    and member < earlier.groups[from].travelers.size
    and @groups[from].travelers.size == earlier.groups[from].travelers.size - 1
    and (every j, traveler in @groups[from].travelers {
      identical(traveler, earlier.groups[from].travelers[if j < member { j } else { j + 1 }])
    })
    and every i, group in @groups { i == from or identical(group, earlier.groups[i]) }
}

// A handover takes a party from `earlier` to `party`: the child is released, then adopted, and then
// their old group is reworked. It loses nobody, adds nobody and lists nobody twice.
proof fn only_the_child_moves(
  earlier: Party,
  without_child: Party,
  adopted: Party,
  party: Party,
  from: Size,
  member: Size,
  to: Size,
) {
  spec child = earlier.groups[from].travelers[member]

  require without_child.has_released(earlier, from, member)
  require adopted.has_adopted(without_child, to, child) and party.carries_on(adopted)

  claim if earlier.lists_once() { party.lists_once() }

  // Where each traveler has come from.
  claim party.groups.size == earlier.groups.size and every i, group in party.groups {
    every j, traveler in group.travelers {
      (k, l) = if i == to and j == group.travelers.size - 1 {
        (from, member)
      } else if i == from and j >= member {
        (i, j + 1)
      } else {
        (i, j)
      }

      l < earlier.groups[k].travelers.size and traveler.carries_on(earlier.groups[k].travelers[l])
    }
  }

  // Where each traveler has ended up.
  claim every i, group in earlier.groups {
    every j, was in group.travelers {
      (k, l) = if i == from and j == member {
        (to, party.groups[to].travelers.size - 1)
      } else if i == from and j > member {
        (i, j - 1)
      } else {
        (i, j)
      }

      0 <= l < party.groups[k].travelers.size and party.groups[k].travelers[l].carries_on(was)
    }
  }

  if earlier.lists_once() {
    listed_once_with(without_child, adopted, to, child)
    still_listed_once(adopted, party)
  }
}

proof fn pieces_are_distinct<T: Exact, U: Exact, K: Exact>(
  xs: [T],
  piece: fn(T) -> List<U>,
  key: fn(U) -> K,
) {
  require xs.flat_map(piece).all_distinct(key)

  claim every i, x in xs {
    piece(x).all_distinct(key) and every j in 0..i {
      every one in piece(x) {
        every other in piece(xs[j]) { key(one) != key(other) }
      }
    }
  }

  if xs.size > 0 { pieces_are_distinct(xs[..xs.size - 1], piece, key) }
}
