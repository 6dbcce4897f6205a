// Long runs of random work at the desk, by parties that share a few passports and permits. An
// onlooker, who knows only the rules in NOTES.md, watches the passes and the border.
import random { Rng }
import server/saved_state
import ./airport { Admission, Airport, Closing, Closings }
import ./group { Group }
import ./onlooker { Onlooker, faults_in, overfull_areas }
import ./papers { Document, Permit }
import ./state { supervisor }
import ./sample_desk { agent_tx, register_overnight, sample_state }
import ./samples {
  at, flights, march, on_the_hour, overnight, passport, permit, sample_airport, shown_by, traveler,
}

// A `steady` run keeps the sample tables and its four parties, and its permits are for one entry
// and last the month. A `shifting` one changes all of that, and has fewer permits to go round.
type Weather = steady | shifting

fn mostly_shifting(nth_run: Int) -> Weather {
  if nth_run % 3 == 0 { :steady } else { :shifting }
}

// Each passport has one of so many `numbers`.
fn random_documents(edit rng: Rng, weather: Weather, numbers: Int = 10) -> Documents {
  var documents = List<Document>()
  for issuer in ["AA", "BB"] {
    if rng.below(4) > 0 {
      documents.push(passport(issuer, [random_permit(edit rng, weather)]))
    }
  }

  if rng.below(4) == 0 { documents.push(passport("FREE")) }
  for edit document in documents {
    document.number = "P{rng.below(numbers)}"
    if weather is :shifting { document.expires = march(1 + rng.below(20)) }
  }

  documents
}

fn random_permit(edit rng: Rng, weather: Weather) -> Permit {
  if weather is :steady { return permit("V{rng.below(40)}") }
  Permit {
    number: "V{rng.below(16)}",
    entries: if rng.below(5) == 0 { :multiple } else { :single },
    valid_from: march(1 + rng.below(2) * rng.below(4)),
    expires: march(1 + rng.below(20)),
  }
}

fn random_closings(edit rng: Rng) -> Closings {
  from = rng.below(24)
  [Closing { from: on_the_hour(from), until: on_the_hour((from + rng.below(9)) % 24) }]
}

// The sample tables, with up to three things changed.
fn random_tables(edit rng: Rng) -> Airport {
  var tables = sample_airport()
  for _ in 0..rng.below(4) {
    row = rng.below(3)
    match rng.below(8) {
      0 => tables.time_zone = if row == 0 { "Asia/Tokyo" } else { "America/Phoenix" }
      1 | 2 => tables.areas[row].closed = random_closings(edit rng)
      3 => tables.areas[row].side = if row == 2 { :airside } else { :landside }
      4 => tables.links[row].closed = random_closings(edit rng)
      5 => tables.links[row].one_way = true
      6 => tables.links[row].minutes = 10 + 10 * rng.below(9)
      else => tables.documents[row].entry = Admission.all[rng.below(3)]
    }
  }

  if rng.below(12) == 0 {
    tables.areas.retain(area => area.id != "hall")
    tables.links.retain(link => link.id == "bus")
  }

  tables
}

fn add_beds(edit tables: Airport, edit rng: Rng) {
  for edit area in tables.areas { area.beds = rng.below(5) }
}

fn random_flight(edit rng: Rng, after: Moment, hours: Int) -> Flight {
  Flight {
    flight: "XX 1",
    area: if rng.below(2) == 0 { "pier-a" } else { "pier-b" },
    at: after + 10m * rng.below(hours * 6),
  }
}

fn random_party(edit rng: Rng, weather: Weather, now: Moment, numbers: Int) -> Party {
  [ann, kid, bo] = ["ann", "kid", "bo"].map(
    id => traveler(id, random_documents(edit rng, weather, numbers))
  ) else panic("there are three")
  flights = Flights {
    arrival: random_flight(edit rng, now, 2),
    departure: random_flight(edit rng, now, 30),
  }

  Party { flights, groups: [Group(ann, [kid]), Group(bo, [])] }
}

type Run {
  weather: Weather,
  has_beds: Bool,
  adds_children: Bool,
  onlooker: Onlooker,
  state: State = State(),
  amending_reviews: Int = 0,
  closed_parties: Int = 0,
  closed_inside: Int = 0,
  second_entries: Int = 0,
  shared_entries: Int = 0,
  bookings: Int = 0,
  refused_for_beds: Int = 0,
  refused_tables: Int = 0,
  added_children: Int = 0,
  added_after_scan: Int = 0,
  added_to_beds: Int = 0,
  refused_inside: Int = 0,
}

fn run(
  edit rng: Rng,
  weather: Weather,
  has_beds: Bool = false,
  adds_children: Bool = false,
) -> Run {
  var now = at("01T09:00"), tables = sample_airport()
  if has_beds { add_beds(edit tables, edit rng) }
  var run = Run {
    weather,
    has_beds,
    adds_children,
    onlooker: Onlooker { tables, tables_set_at: now },
  }

  run.state.set_airport(tables, now)
  for _ in 0..250 {
    // A fake Tx's ids come from its time alone, so each registration needs a time of its own.
    now += 10m * (rng.below(6) + Int(run.state.parties.size() < 4))
    before = copy run.state
    var tx = saved_state.fake_tx("boss", now, supervisor)
    run.step(edit tx, edit rng) catch e {
      expect e.status is 400 | 409
      run.state = before
      continue
    }

    saved_state.run_rules(before, run.state, edit tx)
    expect tx.broken_rule is none
    run.onlooker.inspect(run.state)
    run.onlooker.inspect_beds(run.state, now)
  }

  run
}

// Makes one change.
fn Run.step(edit self, edit tx: Tx, edit rng: Rng) {
  ids = @state.parties.all().keys()
  if ids.size < 4 { return @try_registering(edit tx, edit rng) }

  id = ids[rng.below(ids.size)]
  people = find(@state, id).travelers()
  person = people[rng.below(people.size)]
  if @has_beds and rng.below(3) == 0 { return @try_booking(tx, edit rng, id, person) }

  // Few groups hold a booking at any one time, so those get children more often.
  if @adds_children
      and rng.below(if @onlooker.bookings.has((id, person.id)) { 2 } else { 12 }) == 0 {
    return @try_adding(tx, edit rng, id, person)
  }

  match rng.below(if @weather is :steady { 10 } else { 12 }) {
    0 | 1 => @rebook(tx, id, none, random_flight(edit rng, tx.now, 30))
    2 => {
      documents = random_documents(edit rng, @weather)
      outcome = judged(
        faults_in(documents, person.id, people),
        () => set_documents(edit @state, tx, id, person.id, documents),
      )
      @watch(outcome, tx)
      _ = @onlooker.planned.swap_remove((id, person.id))
    }
    // A handover reworks only two groups, so it doesn't bring a party up to date.
    3 => {
      child: Id = if @adds_children { people[rng.below(people.size)].id } else { "kid" }
      @onlooker.watch(hand_over(edit @state, tx, id, child, person.id), Map(), tx.now)
    }
    4..=9 => @try_scan(tx, edit rng, id, person)
    else => match rng.below(8) {
      0 | 1 => @try_tables(tx, edit rng)
      2 => @try_closing(tx, id, even_if_inside: rng.below(2) == 0)
      3 => @rebook(tx, id, random_flight(edit rng, tx.now, 2), none)
      else => @do_next_review(tx)
    }
  }
}

// Documents are taken only if they have no `faults`, and are blamed only for those that they have.
fn judged(faults: [Text], send: fn() -> Outcome fails error.Error) -> Outcome {
  outcome = send() catch e {
    if e.code is "duplicate_document" | "permit_dates" { expect faults.has("{e.code}") }
    fail e
  }

  expect faults.is_empty()
  outcome
}

// Some parties are saved as an older release would have, which took any papers. Their travelers
// often share a passport.
fn Run.try_registering(edit self, edit tx: Tx, edit rng: Rng) {
  is_old = rng.below(2) == 0
  party = random_party(edit rng, @weather, tx.now, numbers: if is_old { 4 } else { 10 })
  if is_old {
    party.validate()
    party.flights.validate(@state.airport(), tx.now)
    id = tx.new_id()
    return @watch(rework(edit @state, tx, id, party, :start_afresh, :registered), tx)
  }

  faults = party.travelers().flat_map(it => faults_in(it.documents, it.id, party.travelers()))
  outcome = judged(faults, () => register(edit @state, edit tx, party))
  @watch(outcome, tx)
}

fn Run.watch(edit self, outcome: Outcome, tx: Tx, shown: Map<Id, DocumentId> = Map()) {
  @onlooker.watch(outcome, shown, tx.now)
  @onlooker.up_to_date.add(outcome.id)
  for group in outcome.party.groups {
    if not group.has_passes() {
      @expect_no_way_out(outcome.id, group, outcome.party.flights, tx.now)
    }
  }
}

// The papers of those who have entered aren't why this group has no passes, unless it would have to
// enter again: with the best of passports for them, it would get no route that does without an
// entry.
fn Run.expect_no_way_out(self, id: Str, group: Group, flights: Flights, now: Moment) {
  var luckier = copy group, layover = Layover(@onlooker.tables, flights, now)
  for i, person in group.travelers {
    if @onlooker.ever_entered.has((id, person.id)) { luckier.set_documents(i, [passport("FREE")]) }
  }

  luckier.rework(edit layover, [], :start_afresh)
  expect not luckier.has_passes() or not luckier.travelers[0].journey.planned_entries().is_empty()
}

fn Run.rebook(edit self, tx: Tx, id: Str, arrival: Flight?, departure: Flight?) {
  @watch(rebook(edit @state, tx, id, arrival, departure), tx)
  @onlooker.planned.retain((who, _) => who.0 != id)
}

fn Run.try_scan(edit self, tx: Tx, edit rng: Rng, id: Str, person: Traveler) {
  position = rng.below(3)
  var shown = Map<Id, DocumentId>()
  var is_in_order = @onlooker.up_to_date.has(id) and position < person.journey.passes.size
  party = find(@state, id)
  members = party.groups[party.locate(person.id).0].travelers.map(it => it.id)

  // Now and then, someone from another group comes along, or someone who isn't in the party.
  if rng.below(30) == 0 { shown["stranger"] = passport("FREE").id() }
  for other in party.travelers() {
    if not members.has(other.id) and rng.below(30) > 0 { continue }
    named = other.journey.passes.get(position)?.border.document_to_show()
    shown[other.id] = if rng.below(8) > 0 and named is some(document) {
      document
    } else {
      passport("AA").id()
    }

    // If another party has taken a multiple-entry permit's number, this one is up for review.
    may_be_taken = @state.reviews.has(id)
      and other.journey.planned_entries().any(entry => entry.permit?.entries == :multiple)
    if may_be_taken or (named is not none and named != shown.get(other.id)) { is_in_order = false }
  }

  number = person.journey.passes.get(position)?.number else rng.below(9)
  outcome = scan(edit @state, tx, id, person.id, number, shown) catch e {
    // A saved pass, with the documents that it names, is only refused for when it's scanned.
    if is_in_order {
      expect e.code != "pass_not_valid" and e.code != "wrong_document"
    }

    if e.code == "not_in_group" { expect shown.any((who, _) => not members.has(who)) }
    if e.code == "already_inside" { @expect_already_inside(id, person, shown, "{e.reason}") }
    fail e
  }

  expect not @onlooker.void_passes.has((id, person.id, number))
  @watch(outcome, tx, shown)
}

// The refusal is of a group that's outside. It names another party that's inside on one of its
// documents, or else its own, two of which would be inside on one.
fn Run.expect_already_inside(
  edit self,
  id: Str,
  person: Traveler,
  shown: Map<Id, DocumentId>,
  message: Str,
) {
  party = find(@state, id)
  members = party.groups[party.locate(person.id).0].travelers
  expect not @onlooker.entered_on.has((id, person.id))
  others = members.flat_map(it => @onlooker.parties_inside_on(it, id))
  if not others.is_empty() {
    expect others.any(it => message.contains(it))
    @second_entries += 1
    return
  }

  entering = members.filter_map(it => shown.get(it.id))
  expect message.contains(id) and entering.any(document => {
    entering.count(it => it == document) > 1 or @onlooker.entered_on.values().has(document)
  })

  @shared_entries += 1
}

// Tables are refused just if they'd leave an area overfull, and that area is named.
fn Run.try_tables(edit self, tx: Tx, edit rng: Rng) {
  var tables = random_tables(edit rng)
  if @has_beds { add_beds(edit tables, edit rng) }
  overfull = overfull_areas(@state, tables, tx.now)
  set_tables(edit @state, tx, tables) catch e {
    expect e.code == "beds_in_use" and overfull.any(area => "{e.reason}".contains(area))
    @refused_tables += 1
    fail e
  }

  @onlooker.see_tables(tables, tx.now)
}

// Books beds, or now and then gives them up. No other group is touched.
fn Run.try_booking(edit self, tx: Tx, edit rng: Rng, id: Str, person: Traveler) {
  (area, from) = (sample_airport().areas[rng.below(3)].id, tx.now + 10m * (rng.below(60) - 12))
  booking = Booking { area, from, until: from + 10m * (1 + rng.below(120)) }
  wanted = if rng.below(6) > 0 { booking } else { none }
  before = find(@state, id)
  outcome = set_beds(edit @state, tx, id, person.id, wanted) catch e {
    // The refused booking is still in the State, until the run undoes it.
    if e.code == "no_beds" {
      expect overfull_areas(@state, @onlooker.tables, tx.now).has(area)
      @refused_for_beds += 1
    }

    fail e
  }

  own = before.locate(person.id).0
  for i, group in outcome.party.groups {
    expect if i == own {
      (group.bed is :booked(_)) == (wanted is not none)
    } else {
      group == before.groups[i]
    }
  }

  @bookings += Int(wanted is not none)
  @onlooker.see_booking(id, before.groups[own].travelers[0].id, wanted)
  @onlooker.watch(outcome, Map(), tx.now)
}

// Adds one of a few children, who may be in the party already. No other group is touched.
fn Run.try_adding(edit self, tx: Tx, edit rng: Rng, id: Str, person: Traveler) {
  child = traveler("baby-{rng.below(3)}", random_documents(edit rng, @weather))
  before = find(@state, id)
  own = before.locate(person.id).0
  members = before.groups[own].travelers.map(it => it.id)
  is_inside = members.any(member => @onlooker.entered_on.has((id, member)))
  faults = faults_in(child.documents, child.id, before.travelers())
  outcome = judged(faults, () => add_child(edit @state, tx, id, person.id, child)) catch e {
    if e.code == "no_beds" {
      expect not overfull_areas(@state, @onlooker.tables, tx.now).is_empty()
    } else if e.status == 409 {
      expect e.code == "group_inside" and is_inside
      @refused_inside += 1
    }

    fail e
  }

  expect not is_inside
  for i, group in outcome.party.groups {
    expect if i == own {
      group.travelers.map(it => it.id) == members + [child.id]
    } else {
      group == before.groups[i]
    }
  }

  @added_children += 1
  @added_after_scan += Int(before.groups[own].seen_in is not none)
  @added_to_beds += Int(outcome.party.groups[own].bed is :booked(_))
  @onlooker.watch(outcome, Map(), tx.now)
}

fn Run.try_closing(edit self, tx: Tx, id: Str, even_if_inside: Bool) {
  may_close = not @onlooker.has_anyone_inside(id)
    or (even_if_inside and find(@state, id).flights.departure.at < tx.now)
  close(edit @state, tx, id, even_if_inside) catch e {
    expect not may_close
    fail e
  }

  expect may_close
  @closed_inside += Int(@onlooker.has_anyone_inside(id))
  @onlooker.entered_on.retain((who, _) => who.0 != id)
  @closed_parties += 1
  expect @state.history.count_under(id) == 0 and not @state.reviews.has(id)
  expect not @state.permits.rows.all().values().has(:promised(id))
}

// The job gets its turns at random, so other work often comes before a party's review.
fn Run.do_next_review(edit self, tx: Tx) {
  waiting = @state.reviews.all().keys()
  outcome = review(edit @state, tx, waiting.first() else return)
  @amending_reviews += Int(not outcome.changes.is_empty())
  @watch(outcome, tx)
}

test "no run of rebookings, scans, handovers and new documents breaks a rule" {
  set_time_limit(120s)
  var rng = random.new(2)
  runs = List.filled_by(40, _ => run(edit rng, :steady))
  onlookers = runs.map(it => it.onlooker)

  // The runs really do cross the border.
  expect onlookers.sum(it => it.exits) > 100 and onlookers.sum(it => it.spent_permits.size) > 100
  expect runs.sum(it => it.shared_entries) > 3
}

test "no run that changes the tables, closes parties and lets papers expire breaks a rule" {
  set_time_limit(120s)
  var rng = random.new(3)
  runs = List.filled_by(110, _ => run(edit rng, :shifting))
  expect runs.sum(it => it.onlooker.exits) > 100
    and runs.sum(it => it.onlooker.spent_permits.size) > 100
  expect runs.sum(it => it.amending_reviews) > 100 and runs.sum(it => it.closed_parties) > 100
  expect runs.sum(it => it.onlooker.passes_with_no_document) > 100
  expect runs.sum(it => it.second_entries) > 30 and runs.sum(it => it.closed_inside) > 3
}

test "no run that books beds, of which there are few, breaks a rule" {
  set_time_limit(120s)
  var rng = random.new(4)
  runs = List.filled_by(60, i => run(edit rng, mostly_shifting(i), has_beds: true))
  expect runs.sum(it => it.bookings) > 300 and runs.sum(it => it.onlooker.cancelled_bookings) > 50
  expect runs.sum(it => it.refused_for_beds) > 100 and runs.sum(it => it.refused_tables) > 10
}

test "no run that adds children, and books beds for them, breaks a rule" {
  set_time_limit(120s)
  var rng = random.new(5)
  runs =
    List.filled_by(60, i => run(edit rng, mostly_shifting(i), has_beds: true, adds_children: true))
  expect runs.sum(it => it.added_children) > 200 and runs.sum(it => it.added_after_scan) > 40
  expect runs.sum(it => it.added_to_beds) > 10 and runs.sum(it => it.refused_inside) > 30
  expect runs.sum(it => it.onlooker.ever_entered.count(who => who.1.starts_with("baby"))) > 15
}

// `stet test --for 5m` goes on to new seeds.
test "no run breaks a rule, whatever its seed" (seed: u32) {
  var rng = random.new(seed)
  _ = run(edit rng, :shifting, has_beds: each(false, true), adds_children: each(false, true))
}

test "a rebooking that comes before the job still notices who has missed their flight" {
  var state = sample_state(), tx = agent_tx()
  ann = traveler("ann", [passport("FREE")])
  id = register_overnight(edit state, [Group(ann, [])])
  _ = scan(edit state, tx, id, "ann", 2, shown_by([ann]))
  _ = set_documents(edit state, tx, id, "ann", [])

  // With the hall closed for an hour, another night would take another entry.
  var tables = sample_airport()
  tables.areas[2].closed = [Closing { from: on_the_hour(12), until: on_the_hour(13) }]
  state.set_airport(tables, tx.now)
  (now, needs) = each(("02T07:00", "document"), ("02T07:01", "rebooking document"))
  tx = agent_tx(now)
  group =
    rebook(edit state, tx, id, none, flights("01T22:00", "03T07:00").departure).party.groups[0]
  expect not group.has_passes() and group.needs()[0].map(it => it.name).join(" ") == needs
}

test "a party that was saved with bad papers goes on, and is corrected one traveler at a time" {
  var state = sample_state()
  (tx, shared) = (agent_tx(), passport("FREE"))
  backward = passport("VISA", [Permit { ..permit("V1"), valid_from: march(9), expires: march(2) }])
  [ann, kid, bo] =
    ["ann", "kid", "bo"].map(id => traveler(id, [shared])) else panic("there are three")
  groups = [Group(ann, [kid]), Group(bo, []), Group(traveler("cy", [backward]), [])]
  party = Party { flights: overnight(), groups }
  _ = rework(edit state, tx, "old", party, :start_afresh, :registered)
  _ = rebook(edit state, tx, "old", none, none)
  _ = add_child(edit state, tx, "old", "cy", traveler("baby", [passport("AA")]))

  var (refused, shown) = (copy state, shown_by([ann, kid]))
  expect scan(edit refused, tx, "old", "ann", 2, shown) fails error.Error {
    code: "already_inside",
    ..,
  }

  expect set_documents(edit refused, tx, "old", "bo", [shared]) fails error.Error {
    code: "duplicate_document",
    ..,
  }

  own = passport("FREE", number: "K1")
  _ = set_documents(edit state, tx, "old", "kid", [own])
  shown["kid"] = own.id()
  expect scan(edit state, tx, "old", "ann", 2, shown).party.inside_on() == [shared.id(), own.id()]
}
