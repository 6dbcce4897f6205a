// These tests break each rule in `State.rules` on purpose. The routes never do, so nothing else
// would notice if a rule were weakened or removed.
import ./beds { Booking }
import ./desk
import ./group { Group }
import ./samples { at, flights, passport, permit, sample_airport, traveler }

// A State with one party, whose passes count on the permit V1. Returns the party's id too.
fn one_party(has_entered: Bool = false) -> (State, Text) {
  var state = State {}, tx = saved_state.fake_tx("agent", at("01T22:30"))
  state.set_airport(sample_airport(), tx.now)
  ann = traveler("ann", [passport("VISA", [permit("V1")])])
  id = desk.register(edit state, edit tx, Party {
    flights: flights("01T22:00", "02T07:00"),
    groups: [Group(ann, [])],
  }).id

  if has_entered {
    _ = desk.scan(edit state, tx, id, "ann", 2, Map.of_pairs([(ann.id, passport("VISA").id())]))
  }

  (state, id)
}

// The name of the rule that refuses this edit, or "" if none does.
fn refusal(before: State, role: Int, make_edit: fn(edit State), now: Str = "01T22:30") -> Text {
  var after = copy before, tx = saved_state.fake_tx("agent", at(now), role)
  make_edit(edit after)
  saved_state.run_rules(before, after, edit tx)
  tx.broken_rule.map(broken => "{broken.text()}") else ""
}

test "only a supervisor changes the tables" {
  expect refusal(State {}, supervisor, state => state.set_airport(sample_airport(), at("01T09:00")))
    == ""
  expect refusal(State {}, 0, state => state.set_airport(sample_airport(), at("01T09:00")))
    .contains("only a supervisor")
}

test "no change can count a promised permit a second time, or free it" {
  (before, id) = one_party()
  party = desk.find(before, id)
  expect refusal(before, 0, state => state.parties.put("other", party)).contains("counts only on")
  expect refusal(before, 0, state => state.parties.put(id, Party {
    ..party,
    groups: party.groups + party.groups,
  })).contains("counts only on")

  expect refusal(before, 0, state => state.permits = Register()).contains("stays promised")
  tx = saved_state.fake_tx("agent", at("01T22:30"))
  expect refusal(before, 0, state => desk.close(edit state, tx, id)) == ""
}

test "an entry spends its permit for good, and isn't forgotten" {
  (inside, id) = one_party(has_entered: true)
  expect refusal(State {}, 0, state => state.parties.put(id, desk.find(inside, id)))
    .contains("spends it")
  expect refusal(inside, 0, state => state.permits = Register()).contains("stays spent")
  expect refusal(inside, 0, state => state.parties.remove(id)).contains("is kept while")
}

test "only a supervisor removes a party that's in the country, and only after its flight" {
  (inside, id) = one_party(has_entered: true)
  (role, now) = (each(0, supervisor), each("02T06:00", "02T07:00", "02T07:01"))
  broken = refusal(inside, role, state => state.parties.remove(id), now)
  expect if role == supervisor and now == "02T07:01" {
    broken == ""
  } else {
    broken.contains("is kept while")
  }
}

// Ann's party once she has left the country again.
fn after_leaving(inside: State, id: Str) -> Party {
  var state = copy inside
  tx = saved_state.fake_tx("agent", at("02T05:00"))
  ann = desk.find(state, id).travelers()[0]
  desk.scan(edit state, tx, id, "ann", 3, Map.of_pairs([(ann.id, passport("VISA").id())])).party
}

test "nobody in the country is dropped or made new, and nobody crosses the border without a scan" {
  (inside, id) = one_party(has_entered: true)
  party = desk.find(inside, id)
  forged = each(
    Party { ..party, groups: [] },
    Party { ..party, groups: [Group(traveler("ann", [passport("FREE")]), [])] },
    after_leaving(inside, id),
  )
  expect refusal(inside, 0, state => state.parties.put(id, forged)).contains("only by a scan")

  // The scan of her first entry doesn't account for a second.
  var left = copy inside
  left.parties.put(id, after_leaving(inside, id))
  expect refusal(left, 0, state => state.parties.put(id, party)).contains("only by a scan")
}

test "no change lets in someone who lists a document that's in the country in another party" {
  var (state, _) = one_party(has_entered: true)
  var tx = saved_state.fake_tx("agent", at("01T22:31"))
  eve = traveler("eve", [passport("FREE"), passport("VISA")])
  party = Party { flights: flights("01T22:00", "02T07:00"), groups: [Group(eve, [])] }

  // She's scanned in where the first party isn't known.
  var elsewhere = State {}
  elsewhere.set_airport(sample_airport(), tx.now)
  id = desk.register(edit elsewhere, edit tx, party).id
  state.parties.put(id, desk.find(elsewhere, id))
  entered =
    desk.scan(edit elsewhere, tx, id, "eve", 2, Map.of_pairs([(eve.id, passport("FREE").id())]))
  expect refusal(state, 0, after => {
    after.parties.put(id, entered.party)
    after.history.put((id, 0), Event {
      at: tx.now,
      by: none,
      cause: :scanned,
      changes: entered.changes,
    })
  }).contains("in another party")
}

test "no change lets two of one party in on one document" {
  var state = State {}, tx = saved_state.fake_tx("agent", at("01T22:30"))
  state.set_airport(sample_airport(), tx.now)
  groups = [Group(traveler("ann", [passport("FREE")]), []), Group(traveler("bo", []), [])]
  party = Party { flights: flights("01T22:00", "02T07:00"), groups }
  id = desk.register(edit state, edit tx, party).id

  // Bo is scanned in where Ann hasn't entered, and has given him her passport.
  var elsewhere = copy state
  _ = desk.scan(edit state, tx, id, "ann", 2, Map.of_pairs([
    (groups[0].travelers[0].id, passport("FREE").id()),
  ]))
  _ = desk.set_documents(edit elsewhere, tx, id, "ann", [])
  _ = desk.set_documents(edit elsewhere, tx, id, "bo", [passport("FREE")])
  entered = desk.scan(edit elsewhere, tx, id, "bo", 2, Map.of_pairs([
    (groups[1].travelers[0].id, passport("FREE").id()),
  ]))
  expect refusal(state, 0, after => {
    _ = after.parties.update(id, both => both.groups[1] = entered.party.groups[1])
    after.history.put((id, 2), Event {
      at: tx.now,
      by: none,
      cause: :scanned,
      changes: entered.changes,
    })
  }).contains("in their own party")
}

test "a withdrawn pass can't be put back, and its number can't be issued again" {
  (registered, id) = one_party()
  var state = copy registered
  tx = saved_state.fake_tx("agent", at("01T22:30"))
  with_passes = desk.set_documents(edit state, tx, id, "ann", [passport("FREE")]).party
  _ = desk.set_documents(edit state, tx, id, "ann", [])
  forged = each(with_passes, Party { ..with_passes, groups: [Group(traveler("ann", []), [])] })
  expect refusal(state, 0, after => after.parties.put(id, forged)).contains("never valid again")
}

test "history can't be edited or removed" {
  (before, id) = one_party()
  expect refusal(before, 0, state => state.history.remove((id, 0))).contains("only added to")
  expect refusal(
    before,
    0,
    state => _ = state.history.update((id, 0), event => event.by = "someone else"),
  ).contains("only added to")
}

test "no change can book a bed twice, or take away one that's booked" {
  var (state, id) = one_party()
  var tables = sample_airport()
  tables.areas[2].beds = 1
  tx = saved_state.fake_tx("agent", at("01T22:30"))
  state.set_airport(tables, tx.now)
  _ = desk.set_documents(edit state, tx, id, "ann", [passport("FREE")])
  wanted = Booking { area: "hall", from: at("01T22:00"), until: at("02T04:00") }
  party = desk.set_beds(edit state, tx, id, "ann", wanted).party

  expect refusal(state, 0, after => after.parties.put("other", party)).contains("only free beds")
  expect refusal(state, supervisor, after => after.set_airport(sample_airport(), tx.now))
    .contains("keep the beds")
}
