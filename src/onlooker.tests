// Someone who watches the desk and the border, and knows only the tables and the rules in NOTES.md.
// It calls none of the code that plans or checks a route, so it doesn't share that code's mistakes.
import time { Date }
import ./airport { Airport, Area, Closing, Id }
import ./beds { Booking }
import ./desk { Outcome }
import ./group { Group }
import ./history { Change }
import ./journey { Pass }
import ./layover { Flights }
import ./papers { Document, DocumentId, Entry }
import ./state { State }
import ./traveler { Traveler }

// Travelers are known by their party's id and their own.
pub data Onlooker {
  tables: Airport,
  tables_set_at: Moment,
  // The parties that have been reworked since the tables were set.
  up_to_date: Set<Text> = Set(),
  entered_on: Map<(Text, Text), DocumentId> = Map(),
  ever_entered: Set<(Text, Text)> = Set(),
  spent_permits: List<Text> = [],
  reusable_permits: Set<Text> = Set(),
  valid_passes: Set<(Text, Text, Int)> = Set(),
  void_passes: Set<(Text, Text, Int)> = Set(),
  // The papers on which each traveler's passes enter, unless staff have just had them chosen again.
  planned: Map<(Text, Text), List<Entry>> = Map(),
  // Each adult's booking when it was last seen, or what staff have just asked for.
  bookings: Map<(Text, Text), Booking> = Map(),
  // The adults who have lost a booking, and haven't been booked again or given it up.
  without_beds: Set<(Text, Text)> = Set(),
  cancelled_bookings: Int = 0,
  exits: Int = 0,
  passes_with_no_document: Int = 0,
}

pub fn Onlooker.see_tables(edit self, tables: Airport, now: Moment) {
  (@tables, @tables_set_at, @up_to_date) = (tables, now, Set())
}

pub fn Onlooker.has_anyone_inside(self, party: Str) -> Bool {
  @entered_on.any((who, _) => who.0 == party)
}

// The parties other than `own` in which someone is in the country on a document that `person`
// lists.
pub fn Onlooker.parties_inside_on(self, person: Traveler, own: Str) -> List<Text> {
  @entered_on.filter_map((who, used) => {
    is_listed = person.documents.any(
      it => (it.kind, it.issuer, it.number) == (used.kind, used.issuer, used.number)
    )
    if is_listed and who.0 != own { who.0 } else { none }
  })
}

// The refusals that `sent` documents deserve, if `holder` is to have them in a party of `people`.
pub fn faults_in(sent: [Document], holder: Str, people: [Traveler]) -> List<Text> {
  var faults = List<Text>()
  for own in sent {
    if own.permits.any(it => it.expires < it.valid_from) { faults.push("permit_dates") }
    for it in people.filter(other => other.id != holder).flat_map(other => other.documents) {
      if (it.kind, it.issuer, it.number) == (own.kind, own.issuer, own.number) {
        faults.push("duplicate_document")
      }
    }
  }

  faults
}

// Follows the changes that staff are told of.
pub fn Onlooker.watch(edit self, outcome: Outcome, shown: Map<Id, DocumentId>, now: Moment) {
  for who, _ in shown {
    expect outcome.changes.any(change => change.action is :scanned and change.traveler == who)
  }

  for Change { traveler: who, action, pass } in outcome.changes {
    expect not @void_passes.has((outcome.id, who, pass.number))
    if action is :withdrawn { @void_passes.add((outcome.id, who, pass.number)) }
    if action is not :scanned { continue }

    was_inside = @entered_on.has((outcome.id, who))
    is_inside = @area(pass.stop.leg.area).side is :landside
    if is_inside and not was_inside {
      entry = pass.border.entry() else panic("someone entered with no papers")
      person =
        outcome.party.travelers().first_where(it => it.id == who) else panic("someone vanished")
      expect shown.get(who) == entry.document
      expect @parties_inside_on(person, outcome.id).is_empty()
      expect not @entered_on.values().has(entry.document)
      expect @admits(person, entry, now, outcome.party.flights)
      @entered_on[(outcome.id, who)] = entry.document
      @ever_entered.add((outcome.id, who))
      if entry.permit is some(permit) {
        expect not @spent_permits.has(permit.number)
        if permit.entries is :single {
          @spent_permits.push(permit.number)
        } else {
          @reusable_permits.add(permit.number)
        }
      }
    } else if was_inside and not is_inside {
      expect @entered_on.swap_remove((outcome.id, who)) == shown.get(who)
      @exits += 1
    }
  }
}

// Looks at all that's saved.
pub fn Onlooker.inspect(edit self, state: State) {
  var counted = @spent_permits + @reusable_permits.keys()
  var taken_as_multiple = Set<Text>()
  var inside = Map<(Text, Text), DocumentId>(), valid = Set<(Text, Text, Int)>()
  for (id, party) in state.parties.all().to_list() {
    may_be_stale = not @up_to_date.has(id)
      and (state.reviews.has(id) or party.flights.departure.at < @tables_set_at)
    for group in party.groups {
      for person in group.travelers {
        expect person.journey.route() == group.travelers[0].journey.route()
        expect person.journey.has_entered() == @ever_entered.has((id, person.id))
        if person.journey.entered_on is some(entry) { inside[(id, person.id)] = entry.document }
        if not may_be_stale {
          @expect_open_way(person, group.seen_in, party.flights)
          @expect_document(id, person, party.flights)
        }

        @expect_same_papers(state, id, person, party.flights)
        for pass in person.journey.passes {
          expect valid.add((id, person.id, pass.number))
          :enter(Entry { permit: some(permit), .. }) = pass.border else continue
          if permit.entries is :single {
            counted.push(permit.number)
          } else if not state.reviews.has(id) {
            taken_as_multiple.add(permit.number)
          }
        }
      }

      // Nobody is left without passes unless staff are told what's needed.
      expect group.has_passes() or group.needs().any(own => not own.is_empty())
    }
  }

  expect inside == @entered_on
  expect Set.of(counted).size == counted.size

  // Nor does it help to call a permit multiple, if it's counted as single anywhere.
  expect not taken_as_multiple.difference(@reusable_permits).has_any(Set.of(counted))
  expect not valid.any(pass => @void_passes.has(pass))
  @void_passes.add_all(@valid_passes.difference(valid))
  @valid_passes = valid
}

// Staff have booked beds for this adult's group, or else given them up.
pub fn Onlooker.see_booking(edit self, party: Str, adult: Str, wanted: Booking?) {
  _ = (@without_beds.swap_remove((party, adult)), @bookings.swap_remove((party, adult)))
  if wanted is some(booking) { @bookings[(party, adult)] = booking }
}

pub fn Onlooker.inspect_beds(edit self, state: State, now: Moment) {
  expect overfull_areas(state, @tables, now).is_empty()
  for (id, party) in state.parties.all().to_list() {
    for group in party.groups { @expect_same_booking(id, group, party.flights, now) }
  }
}

// A booking only shrinks, and is within everyone's passes. If it goes early, the adult needs a bed.
fn Onlooker.expect_same_booking(edit self, id: Str, group: Group, flights: Flights, now: Moment) {
  adult: (Text, Text) = (id, group.travelers[0].id)
  earlier = @bookings.swap_remove(adult)
  if group.bed is :booked(bed) {
    expect earlier is some(was)
      and was.area == bed.area
      and was.from <= bed.from < bed.until <= min(was.until, flights.departure.at - 2h)
    expect earlier == bed or now <= bed.from
    expect group.travelers.all(person => person.journey.route().any(leg => {
      leg.area == bed.area and leg.from <= bed.from and bed.until <= leg.until
    }))

    @bookings[adult] = bed
  } else if earlier is some(was) and now < was.until {
    @without_beds.add(adult)
    @cancelled_bookings += 1
  }

  for i, needs in group.needs() {
    expect needs.has(:bed) == (i == 0 and @without_beds.has(adult))
  }
}

// The areas in which, at some moment from now on, more people are booked than `tables` have beds.
pub fn overfull_areas(state: State, tables: Airport, now: Moment) -> List<Text> {
  var sleepers = List<Booking>()
  for group in state.parties.all().values().flat_map(party => party.groups) {
    if group.bed is :booked(bed) { sleepers.extend(group.travelers.map(_ => bed)) }
  }

  sleepers.filter_map(one => {
    moment = max(one.from, now)
    count = sleepers.count(it => it.area == one.area and it.from <= moment < it.until)
    beds = tables.areas.filter(area => area.id == one.area).sum(area => area.beds)
    if count > beds { "{one.area}" } else { none }
  })
}

// Passes stay on the papers that they named, if those are all still good and are enough.
fn Onlooker.expect_same_papers(
  edit self,
  state: State,
  id: Str,
  person: Traveler,
  flights: Flights,
) {
  entries = person.journey.planned_entries()
  earlier = @planned.swap_remove((id, person.id)) else []
  @planned[(id, person.id)] = entries
  enters = person.journey.passes.first_where(it => it.border is :enter(_))?.stop.leg.walk?.sets_off
    else return
  are_good = earlier.all(entry => {
    @admits(person, entry, enters, flights)
      and (entry.permit is not some(permit) or state.permits.is_available(permit, id))
  })

  if are_good and entries.size <= earlier.size { expect entries.all(entry => earlier.has(entry)) }
}

// Only someone who has entered has passes without a good document. Staff are then told, and that
// traveler doesn't change terminals alone. In these tests, the tables accept every passport.
fn Onlooker.expect_document(edit self, id: Str, person: Traveler, flights: Flights) {
  if person.documents.any(it => @local_date(flights.departure.at) <= it.expires) { return }
  passes = person.journey.passes
  expect person.lacks.has(:document)
  expect passes.is_empty() or @ever_entered.has((id, person.id))
  @passes_with_no_document += passes.size
  for i in 1..passes.size {
    (from, to) = (@area(passes[i - 1].stop.leg.area), @area(passes[i].stop.leg.area))
    if from.side is :airside and to.side is :airside and from.terminal != to.terminal {
      expect passes[i].stop.escorted_walk
    }
  }
}

fn Onlooker.expect_open_way(self, person: Traveler, seen_in: Id?, flights: Flights) {
  passes = person.journey.passes
  (first, last) = (passes.first()?.stop.leg else return, passes[passes.size - 1].stop.leg)
  expect first.area == (seen_in else flights.arrival.area) and first.from >= flights.arrival.at
  expect last.area == flights.departure.area and last.until == flights.departure.at

  var inside_on = person.journey.entered_on?.document
  for i, pass in passes {
    (leg, area) = (pass.stop.leg, @area(pass.stop.leg.area))
    expect leg.from <= leg.until
    if i > 0 or leg.from < leg.until { @expect_open(area.closed, leg.from, leg.until) }
    if i > 0 { @expect_walk(passes[i - 1], pass) }

    if area.side is :landside and inside_on is none {
      :enter(entry) = pass.border else panic("someone is sent in with no papers")
      expect @admits(person, entry, leg.walk?.sets_off else panic("an entry has no walk"), flights)
      inside_on = entry.document
    } else if area.side is :airside and inside_on.take() is some(document) {
      expect pass.border == :leave(document)
    }
  }

  expect inside_on is none
}

fn Onlooker.expect_walk(self, previous: Pass, next: Pass) {
  (from, to) = (previous.stop.leg, next.stop.leg)
  link = @tables.links.first_where(it => to.walk?.link == it.id) else panic("there's no such link")
  expect (link.from, link.to) == (from.area, to.area)
    or (not link.one_way and (link.to, link.from) == (from.area, to.area))
  expect to.walk?.sets_off == from.until and to.from - from.until >= 1m * link.minutes
  @expect_open(link.closed, from.until, to.from)
}

// In these tests, every closing begins and ends on the hour.
fn Onlooker.expect_open(self, closings: [Closing], from: Moment, until: Moment) {
  for closing in closings {
    for hour in @local_hours(from)..=@local_hours(max(from, until - 1ms)) {
      hours_closed = (closing.until.hour - closing.from.hour - 1).floor_mod(24) + 1
      expect (hour - closing.from.hour).floor_mod(24) >= hours_closed
    }
  }
}

fn Onlooker.admits(self, person: Traveler, entry: Entry, enters: Moment, flights: Flights) -> Bool {
  DocumentId { kind, issuer, number } = entry.document
  (first_day, last_day) = (@local_date(enters), @local_date(flights.departure.at))
  rows = @tables.documents.filter(row => row.kind == kind and (row.issuer else issuer) == issuer)
  row = rows.min_by(it => it.issuer is none) else return false
  held = person.documents.filter(
    it => (it.kind, it.issuer, it.number) == (kind, issuer, number) and last_day <= it.expires
  )

  permit = entry.permit else return row.entry is :free and not held.is_empty()
  row.entry is :with_permit
    and held.any(document => document.permits.has(permit))
    and permit.valid_from <= first_day <= last_day <= permit.expires
}

fn Onlooker.area(self, id: Str) -> Area {
  @tables.areas.first_where(area => area.id == id) else panic("there's no such area")
}

table hours_ahead(time_zone: Str) -> Int {
  "Asia/Tokyo"      => 9
  "America/Phoenix" => -7
  else              => 0
}

fn Onlooker.local_hours(self, at: Moment) -> Int {
  at.seconds() / 3600 + hours_ahead(@tables.time_zone)
}

fn Onlooker.local_date(self, at: Moment) -> Date {
  time.date(at + 1h * hours_ahead(@tables.time_zone))
}
