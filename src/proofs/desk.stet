// The terms and lemmas that desk's claims and proofs use.
part of desk

// Whether `party` is saved under `id`, no other party has changed, and its history is no shorter.
spec fn has_saved(state: State, before: State, id: Str, party: Party) -> Bool {
  identical(state.parties.row(id), some(party))
    and state.parties.differs_only_at(before.parties, id)
    and state.history.count_in(:under(id)) >= before.history.count_in(:under(id))
}

// Whether whoever has entered or left the country since `earlier` has shown that entry's document.
spec fn crossed_on(party: Party, earlier: Party, shown: Map<Id, DocumentId>) -> Bool {
  every i, group in earlier.groups {
    every j, then in group.travelers {
      party.groups.get(i)?.travelers.get(j) is some(now)
        and now.id == then.id
        and may_cross(then.journey.entered_on, now.journey.entered_on, shown.get(now.id))
    }
  }
}

// Whether `changes` have a scan of everyone for whom a document was shown.
spec fn scans_everyone(changes: [Change], shown: Map<Id, DocumentId>) -> Bool {
  every who, _ in shown {
    any change in changes { change.action is :scanned and change.traveler == who }
  }
}

// Whether nobody who has come into the country since `earlier` lists a document on which someone is
// in the country in another party, or came in on one on which someone else in their own is.
spec fn entered_once(party: Party, earlier: Party, state: State, id: Str) -> Bool {
  every i, group in earlier.groups {
    every j, then in group.travelers {
      if then.journey.entered_on is none
          and party.groups.get(i)?.travelers.get(j)?.journey.entered_on is some(entry) {
        state.is_nobody_inside_on(then.documents, id)
          and party.is_nobody_else_inside_on(entry.document, then.id)
      }
    }
  }
}

spec fn others_count_once(state: State, id: Str) -> Bool {
  every other: Text { other == id or state.counts_once_in(other) }
}

spec fn may_use_up(group: Group, id: Str, permits: Register) -> Bool {
  has_permits(group, id, permits) and every i, one in group.travelers {
    every j in 0..i { one.is_apart_from(group.travelers[j]) }
  }
}

spec fn same_journeys(party: Party, earlier: Party) -> Bool {
  party.groups.size == earlier.groups.size and every i, group in party.groups {
    group.travelers.size == earlier.groups[i].travelers.size and every j, now in group.travelers {
      then = earlier.groups[i].travelers[j]
      now.id == then.id and identical(now.journey, then.journey)
    }
  }
}

// Whether everyone is in their place in the party, with no void pass back, and whoever has crossed
// the border has that scan among `changes`.
spec fn is_in_place(party: Party, earlier: Party, changes: [Change]) -> Bool {
  party.groups.size == earlier.groups.size and every i, group in party.groups {
    group.travelers.size == earlier.groups[i].travelers.size and every j, now in group.travelers {
      then = earlier.groups[i].travelers[j]
      now.id == then.id
        and now.journey.numbers_follow(then.journey)
        and (now.journey.entered_on == then.journey.entered_on
          or any change in changes { change.accounts_for(then, now) })
    }
  }
}

proof fn in_place_is_kept(party: Party, earlier: Party, changes: [Change]) {
  require is_in_place(party, earlier, changes)

  claim keeps_entries(earlier, party, changes) and keeps_numbers(earlier, party)
}

proof fn after_a_rework(
  earlier: Party,
  reworked: Party,
  moved: Party,
  changes: [Change],
  shown: Map<Id, DocumentId>,
) {
  require reworked.carries_on(earlier)
  require is_in_place(moved, reworked, changes) and crossed_on(moved, reworked, shown)

  claim is_in_place(moved, earlier, changes) and crossed_on(moved, earlier, shown)
}

proof fn before_a_rework(
  earlier: Party,
  moved: Party,
  reworked: Party,
  changes: [Change],
  more: [Change],
  shown: Map<Id, DocumentId>,
) {
  require is_in_place(moved, earlier, changes) and crossed_on(moved, earlier, shown)
  require reworked.carries_on(moved)

  claim is_in_place(reworked, earlier, changes + more) and crossed_on(reworked, earlier, shown)
}

pub proof fn nothing_else_changes(party: Party, earlier: Party, register: Register, id: Str) {
  require party.keeps_passes_and_papers(earlier)

  claim keeps_entries(earlier, party, []) and keeps_numbers(earlier, party)
  claim if earlier.agrees_with(register, id) { party.agrees_with(register, id) }
  claim every number: Code {
    if party.counts_on(number) { earlier.counts_on(number) }
  }

  claim every tables: Airport {
    if earlier.is_permitted(tables) { party.is_permitted(tables) }
  }
}
