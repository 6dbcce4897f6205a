// The terms and lemmas that party's proofs use.
part of party

// Whether `taken` has each permit in these documents that isn't available to the party.
spec fn are_all_taken(taken: [Code], documents: [Document], id: Str, register: Register) -> Bool {
  every document in documents {
    every permit in document.permits {
      register.is_available(permit, id) or taken.has(permit.number)
    }
  }
}

proof fn permitted_has_permits(
  group: Group,
  layover: Layover,
  taken: [Code],
  id: Str,
  register: Register,
) {
  require group.is_permitted(layover.tables, layover.flights, taken)
  require every traveler in group.travelers {
    are_all_taken(taken, traveler.documents, id, register)
  }

  claim has_permits(group, id, register) and group.is_permitted(layover.tables, layover.flights, [])
}

proof fn listed_once(party: Party) {
  spec travelers = party.groups.flat_map(group => group.travelers)

  require travelers.all_distinct(traveler => traveler.id)
  require travelers
    .flat_map(traveler => traveler.documents.flat_map(document => document.permits))
    .all_distinct(permit => permit.number)

  claim party.lists_once()

  pieces_are_distinct(party.groups, group => group.travelers, traveler => traveler.id)
  pieces_are_distinct(
    travelers,
    traveler => traveler.documents.flat_map(document => document.permits),
    permit => permit.number,
  )
  prove every traveler in travelers {
    every number: Code {
      if traveler.lists(number) {
        any permit in traveler.documents.flat_map(document => document.permits) {
          permit.number == number
        }
      }
    }
  }

  prove every one in travelers {
    every other in travelers { one.id == other.id or one.is_apart_from(other) }
  }
}

proof fn still_listed_once(earlier: Party, party: Party) {
  require party.carries_on(earlier)

  claim if earlier.lists_once() { party.lists_once() }
}

// Whether no two travelers would share an id or a permit, if `newcomer` joined them.
spec fn Party.lists_once_with(self, newcomer: Traveler) -> Bool {
  @lists_once() and every group in @groups {
    every other in group.travelers {
      other.is_apart_from(newcomer) and newcomer.is_apart_from(other)
    }
  }
}

proof fn listed_once_with(earlier: Party, party: Party, to: Size, child: Traveler) {
  require earlier.lists_once_with(child) and to < party.groups.size == earlier.groups.size
  require party.groups[to].carries_on(
    earlier.groups[to].travelers + [child],
    earlier.groups[to].seen_in,
  )
  require every i, group in party.groups { i == to or identical(group, earlier.groups[i]) }

  claim party.lists_once()
}

proof fn pieces_are_distinct<T: Exact, U: Exact, K: Exact>(
  xs: [T],
  piece: fn(T) -> List<U>,
  key: fn(U) -> K,
) {
  require xs.flat_map(piece).all_distinct(key)

  claim every i, x in xs {
    piece(x).all_distinct(key) and every j in 0..i {
      every one in piece(x) {
        every other in piece(xs[j]) { key(one) != key(other) }
      }
    }
  }

  if xs.size > 0 { pieces_are_distinct(xs[..xs.size - 1], piece, key) }
}
