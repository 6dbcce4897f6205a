// These tests break each rule in `State.rules` on purpose. The routes never do, so nothing else
// would notice if a rule were weakened or removed.
import ./beds { Booking }
import ./desk
import ./group { Group }
import ./sample_desk { agent_tx, register_overnight, sample_state }
import ./samples { at, passport, permit, sample_airport, shown_by, traveler }

const ann = traveler("ann", [passport("VISA", [permit("V1")])])

// A State with one party, whose passes count on the permit V1. Returns the party's id too.
fn one_party(has_entered: Bool = false) -> (State, Text) {
  var state = sample_state()
  id = register_overnight(edit state, [Group(ann, [])])
  if has_entered {
    _ = desk.scan(edit state, agent_tx(), id, "ann", 2, shown_by([ann]))
  }

  (state, id)
}

// The name of the rule that refuses this edit, or "" if none does.
fn refusal(before: State, role: Int, make_edit: fn(edit State), now: Str = "01T22:30") -> Text {
  var after = copy before, tx = saved_state.fake_tx("agent", at(now), role)
  make_edit(edit after)
  saved_state.run_rules(before, after, edit tx)
  tx.broken_rule.map(broken => "{broken.text()}") else ""
}

test "only a supervisor changes the tables" {
  expect refusal(State {}, supervisor, state => state.set_airport(sample_airport(), at("01T09:00")))
    == ""
  expect refusal(State {}, 0, state => state.set_airport(sample_airport(), at("01T09:00")))
    .contains("only a supervisor")
}

test "no change can count a promised permit a second time, or free it" {
  (before, id) = one_party()
  party = desk.find(before, id)
  expect refusal(before, 0, state => state.parties.put("other", party)).contains("counts only on")
  expect refusal(before, 0, state => state.parties.put(id, Party {
    ..party,
    groups: party.groups + party.groups,
  })).contains("counts only on")

  expect refusal(before, 0, state => state.permits = Register()).contains("stays promised")
  expect refusal(before, 0, state => desk.close(edit state, agent_tx(), id)) == ""
}

test "an entry spends its permit for good, and isn't forgotten" {
  (inside, id) = one_party(has_entered: true)
  expect refusal(State {}, 0, state => state.parties.put(id, desk.find(inside, id)))
    .contains("spends it")
  expect refusal(inside, 0, state => state.permits = Register()).contains("stays spent")
  expect refusal(inside, 0, state => state.parties.remove(id)).contains("is kept while")
}

test "only a supervisor removes a party that's in the country, and only after its flight" {
  (inside, id) = one_party(has_entered: true)
  (role, now) = (each(0, supervisor), each("02T06:00", "02T07:00", "02T07:01"))
  broken = refusal(inside, role, state => state.parties.remove(id), now)
  expect if role == supervisor and now == "02T07:01" {
    broken == ""
  } else {
    broken.contains("is kept while")
  }
}

// Ann's party once she has left the country again.
fn after_leaving(inside: State, id: Str) -> Party {
  var state = copy inside
  desk.scan(edit state, agent_tx("02T05:00"), id, "ann", 3, shown_by([ann])).party
}

test "nobody in the country is dropped or made new, and nobody crosses the border without a scan" {
  (inside, id) = one_party(has_entered: true)
  party = desk.find(inside, id)
  forged = each(
    Party { ..party, groups: [] },
    Party { ..party, groups: [Group(traveler("ann", [passport("FREE")]), [])] },
    after_leaving(inside, id),
  )
  expect refusal(inside, 0, state => state.parties.put(id, forged)).contains("only by a scan")

  // The scan of her first entry doesn't account for a second.
  var left = copy inside
  left.parties.put(id, after_leaving(inside, id))
  expect refusal(left, 0, state => state.parties.put(id, party)).contains("only by a scan")
}

// The event for a scan that was made in another State.
fn event_of(scan: desk.Outcome) -> Event {
  Event { at: agent_tx().now, by: none, cause: :scanned, changes: scan.changes }
}

test "no change lets in someone who lists a document that's in the country in another party" {
  var (state, _) = one_party(has_entered: true)
  eve = traveler("eve", [passport("FREE"), passport("VISA")])

  // She's scanned in where the first party isn't known.
  var elsewhere = sample_state()
  id = register_overnight(edit elsewhere, [Group(eve, [])], "01T22:31")
  state.parties.put(id, desk.find(elsewhere, id))
  entered = desk.scan(edit elsewhere, agent_tx("01T22:31"), id, "eve", 2, shown_by([eve]))
  expect refusal(state, 0, after => {
    after.parties.put(id, entered.party)
    after.history.put((id, 0), event_of(entered))
  }).contains("in another party")
}

test "no change lets two of one party in on one document" {
  var state = sample_state()
  (tx, shared) = (agent_tx(), passport("FREE"))
  holder = traveler("ann", [shared])
  id = register_overnight(edit state, [Group(holder, []), Group(traveler("bo", []), [])])

  // Bo is scanned in where Ann hasn't entered, and has given him her passport.
  var elsewhere = copy state
  _ = desk.scan(edit state, tx, id, "ann", 2, shown_by([holder]))
  _ = desk.set_documents(edit elsewhere, tx, id, "ann", [])
  _ = desk.set_documents(edit elsewhere, tx, id, "bo", [shared])
  entered = desk.scan(edit elsewhere, tx, id, "bo", 2, shown_by([traveler("bo", [shared])]))
  expect refusal(state, 0, after => {
    _ = after.parties.update(id, both => both.groups[1] = entered.party.groups[1])
    after.history.put((id, 2), event_of(entered))
  }).contains("in their own party")
}

test "a withdrawn pass can't be put back, and its number can't be issued again" {
  (registered, id) = one_party()
  var state = copy registered
  tx = agent_tx()
  with_passes = desk.set_documents(edit state, tx, id, "ann", [passport("FREE")]).party
  _ = desk.set_documents(edit state, tx, id, "ann", [])
  forged = each(with_passes, Party { ..with_passes, groups: [Group(traveler("ann", []), [])] })
  expect refusal(state, 0, after => after.parties.put(id, forged)).contains("never valid again")
}

test "history can't be edited or removed" {
  (before, id) = one_party()
  expect refusal(before, 0, state => state.history.remove((id, 0))).contains("only added to")
  expect refusal(
    before,
    0,
    state => _ = state.history.update((id, 0), event => event.by = "someone else"),
  ).contains("only added to")
}

test "no change can book a bed twice, or take away one that's booked" {
  var (state, id) = one_party()
  var tables = sample_airport()
  tables.areas[2].beds = 1
  tx = agent_tx()
  state.set_airport(tables, tx.now)
  _ = desk.set_documents(edit state, tx, id, "ann", [passport("FREE")])
  wanted = Booking { area: "hall", from: at("01T22:00"), until: at("02T04:00") }
  party = desk.set_beds(edit state, tx, id, "ann", wanted).party

  expect refusal(state, 0, after => after.parties.put("other", party)).contains("only free beds")
  expect refusal(state, supervisor, after => after.set_airport(sample_airport(), tx.now))
    .contains("keep the beds")
}
