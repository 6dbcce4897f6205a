// The lemma that upgrade's proofs use.
part of upgrade

proof fn nothing_else_changes(party: Party, earlier: Party, register: Register, id: Str) {
  require party.flights == earlier.flights and party.groups.size == earlier.groups.size
  require every i, group in party.groups { group.differs_only_in_exits(earlier.groups[i]) }

  claim keeps_entries(earlier, party, []) and keeps_numbers(earlier, party)
  claim if earlier.agrees_with(register, id) { party.agrees_with(register, id) }
  claim every number: Code {
    if party.counts_on(number) { earlier.counts_on(number) }
  }

  claim every tables: Airport {
    if earlier.is_permitted(tables) { party.is_permitted(tables) }
  }
}
