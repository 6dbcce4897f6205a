// The rules that every change has to keep, whichever route or job made it. In the methods here,
// `self` is the State after the change.
part of state

pub State is saved_state.Stored {
  keeps_members = true

  // This runs after every change. If a rule is broken, nothing is saved. The ones that have a
  // `proved require` are proved as well.
  fn rules(before: State, after: State, edit tx: Tx) {
    // A new table won't compile until it's listed here.
    State { tables: _, parties: _, reviews: _, history: _, permits: _ } = after

    by_supervisor = tx.keeps_rule(
      "only a supervisor changes the tables",
      after.has_tables_by_supervisor(before, tx),
    )
    proved require by_supervisor

    // Together, the next three mean that a single-entry permit is on one pass at most, and on none
    // once it's spent.
    tx.guard_rule(
      "a party counts only on permits that are promised to it, and once",
      after.counts_on_own_promises(before),
    )
    tx.guard_rule("a permit stays promised while passes count on it", after.keeps_promises(before))
    stays_spent = tx.keeps_rule("a spent permit stays spent", after.keeps_spent_permits(before))
    proved require stays_spent

    tx.guard_rule("entering on a single-entry permit spends it", after.has_spent_on_entry(before))

    is_remembered = tx.keeps_rule(
      "a party is kept while any of it is in the country, unless a supervisor closes it after its flight",
      after.keeps_parties_inside(before, tx),
    )
    proved require is_remembered

    same_entries = tx.keeps_rule(
      "people stay in their party, and cross the border only by a scan",
      after.crosses_only_by_scans(before),
    )
    proved require same_entries

    stays_void =
      tx.keeps_rule("a withdrawn pass is never valid again", after.keeps_passes_void(before))
    proved require stays_void

    tx.guard_rule(
      "nobody enters who lists a document that's in the country in another party",
      after.admits_nobody_inside_in_other_party(before),
    )
    tx.guard_rule(
      "nobody enters on a document that's in the country in their own party",
      after.admits_nobody_inside_in_own_party(before),
    )

    // Between them, these two mean that an area never has more beds booked at once than it has.
    tx.guard_rule("only free beds are booked", after.books_only_free_beds(before))
    tx.guard_rule("the tables keep the beds that are booked", after.keeps_booked_beds(before, tx))

    is_fixed = tx.keeps_rule(
      "a party's history is only added to, until the party is closed",
      after.keeps_history(before),
    )
    proved require is_fixed

    // This is about all the rows, so it's only proved, and never runs.
    if not tx.skips_proof {
      proved require if before.counts_once() { after.counts_once() }
      proved require every now: Moment {
        if now >= tx.now and before.is_up_to_date(now) { after.is_up_to_date(now) }
      }
    }
  }
}

fn State.has_tables_by_supervisor(self, before: State, tx: Tx) -> Bool {
  @tables.all_changes(before.tables, (_, _, _) => tx.role >= supervisor)
}

fn State.counts_on_own_promises(self, before: State) -> Bool {
  @parties.all_changes(before.parties, (id, _, party) => {
    numbers = party?.promised_permits() else []
    Set.of(numbers).size == numbers.size
      and numbers.all(number => @permits.rows.get(number) == :promised(id))
  })
}

fn State.keeps_promises(self, before: State) -> Bool {
  // A large party may give up thousands of permits at once, so each party is read just once.
  var counted_on = Map<Text, Set<Code>>()
  @permits.rows.all_changes(before.permits.rows, (number, was, _) => {
    some(:promised(id)) = was else return true
    @permits.rows.get(number) == was
      or not counted_on
        .get_or_insert_by(id, () => Set.of(@parties.get(id)?.promised_permits() else []))
        .has(number)
  })
}

fn State.keeps_spent_permits(self, before: State) -> Bool {
  @permits.rows.all_old_rows(before.permits.rows, standing => standing is not :spent)
}

fn State.has_spent_on_entry(self, before: State) -> Bool {
  @parties.all_changes(before.parties, (_, _, party) => {
    (party?.travelers() else []).all(traveler => {
      number = traveler.journey.entered_on?.single_permit() else return true
      @permits.rows.get(number) == :spent
    })
  })
}

fn State.keeps_parties_inside(self, before: State, tx: Tx) -> Bool {
  @parties.all_changes(before.parties, (_, was, party) => {
    (some(closed), none) = (was, party) else return true
    not closed.has_anyone_inside()
      or (tx.role >= supervisor and closed.flights.departure.at < tx.now)
  })
}

// Whether `rule` holds of each party that the change edited, given its id and how it was before and
// after. It isn't asked about one that was registered or closed.
inline fn State.all_edited_parties(
  self,
  before: State,
  rule: fn(Text, Party, Party) -> Bool,
) -> Bool {
  @parties.all_changes(before.parties, (id, was, party) => {
    (some(earlier), some(later)) = (was, party) else return true
    rule(id, earlier, later)
  })
}

fn State.crosses_only_by_scans(self, before: State) -> Bool {
  @all_edited_parties(before, (id, earlier, later) => {
    keeps_entries(earlier, later, @latest_changes(before, id))
  })
}

fn State.keeps_passes_void(self, before: State) -> Bool {
  @all_edited_parties(before, (_, earlier, later) => keeps_numbers(earlier, later))
}

fn State.admits_nobody_inside_in_other_party(self, before: State) -> Bool {
  @all_edited_parties(before, (id, earlier, later) => {
    later.keeps_everyone(earlier, (then, now) => {
      then.journey.entered_on is not none
        or now.journey.entered_on is none
        or @other_party_inside_on(now.documents, id) is none
    })
  })
}

fn State.admits_nobody_inside_in_own_party(self, before: State) -> Bool {
  @all_edited_parties(before, (_, earlier, later) => {
    later.keeps_everyone(earlier, (then, now) => {
      (none, some(entry)) = (then.journey.entered_on, now.journey.entered_on) else return true
      later.is_nobody_else_inside_on(entry.document, now.id)
    })
  })
}

fn State.books_only_free_beds(self, before: State) -> Bool {
  @parties.all_changes(before.parties, (_, was, party) => {
    @has_beds_for(party else return true, was)
  })
}

fn State.keeps_booked_beds(self, before: State, tx: Tx) -> Bool {
  @tables.all_changes(before.tables, (_, _, new) => {
    before.area_short_of_beds(new else return false, minute_of(tx.now)) is none
  })
}

fn State.keeps_history(self, before: State) -> Bool {
  @history.all_changes(before.history, ((id, _), was, _) => was is none or not @parties.has(id))
}
