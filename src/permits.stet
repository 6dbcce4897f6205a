// The register of entry permits, which every party shares.
import server/store
import ./airport { Code }
import ./papers { Permit }

// A single-entry permit is `promised` to the party whose passes count on it, and `spent` at the
// border. `reusable` is a multiple-entry permit that has been used.
pub type Standing = promised(Text) | spent | reusable

pub type Register { pub readonly rows: store.Table<Text, Standing> = store.Table() }
pub Register is store.Tables

pub fn Register.new() -> Register { Register {} }

// The register goes by a permit's number, so it doesn't help to declare it as the other kind.
pub fn Register.is_available(self, permit: Permit, party: Str) -> Bool {
  claim if @rows.row(permit.number) is some(:spent) { not result }
  claim if @rows.row(permit.number) is some(:promised(holder)) { result == (holder == party) }
  claim if @rows.row(permit.number) is some(:reusable) { result == (permit.entries is :multiple) }
  claim if @rows.row(permit.number) is none { result }

  match @rows.get(permit.number) {
    none => true
    some(:promised(holder)) => holder == party
    some(:spent) => false
    some(:reusable) => permit.entries is :multiple
  }
}

// Moves a party's promises from the permits in `before` to those in `after`.
pub fn Register.replace_promises(edit self, party: Str, before: [Code], after: [Code]) {
  // It can't bring back a permit that's spent, or take one from another party.
  claim every number: Text {
    if is_beyond(old @rows.row(number), party) { @rows.row(number) == old @rows.row(number) }
  }

  claim every number: Text {
    is_beyond(@rows.row(number), party) == is_beyond(old @rows.row(number), party)
  }

  // Each of `after` that was free or the party's is now the party's.
  claim every number in after {
    is_beyond(old @rows.row(number), party) or @is_promised(number, party)
  }

  for number in before {
    if @rows.get(number) == :promised(party) { @rows.remove(number) }
  }

  // A panic here would let the proofs off showing that these are free. `State.rules` checks it.
  for number in after {
    if not @rows.has(number) { @rows.put(number, :promised(party)) }
  }
}

pub spec fn Register.is_promised(self, number: Code, party: Str) -> Bool {
  @rows.row(number) is some(:promised(holder)) and holder == party
}

// Whether a permit has been used, or is promised to another party.
pub spec fn is_beyond(standing: Standing?, party: Str) -> Bool {
  standing is some(:spent | :reusable) or (standing is some(:promised(holder)) and holder != party)
}

// Records an entry into the country on this permit.
pub fn Register.use_up(edit self, permit: Permit, party: Str) {
  require @is_available(permit, party)
  claim if permit.entries is :single { @rows.row(permit.number) is some(:spent) }
  claim @rows.differs_only_at(old @rows, permit.number)

  @rows.put(permit.number, if permit.entries is :single { :spent } else { :reusable })
}
