// The stored data, and what can be asked of it. The rules that it follows are in state_rules.stet.
part state_rules

import error
import server/saved_state { Tx }
import server/store
import ./airport { Airport, Code, Id }
import ./beds { Booking, Hold, most_at_once }
import ./history { Change, Event }
import ./papers { Document, DocumentId }
import ./party { Party }
import ./permits { Register }
import ./traveler { Need }

// The lowest role of those who set the tables and manage accounts. Agents have role 0.
pub const supervisor = 1

const tables_key = "current"

// The present time is taken to the minute.
pub fn minute_of(now: Moment) -> Moment { Moment.from_seconds(now.seconds().floor_div(60) * 60) }

pub data PartyIndexes {
  departure: store.Index<Moment>,
  need: store.Index<(Text, Moment)>,
  unpromised_permit: store.Index<Text>,
  inside_on: store.Index<DocumentId>,
  beds_in: store.Index<(Text, Moment)>,
  // A booking's area, end, start and beds, and its group's position. Counting by these keys alone
  // is much faster than reading each party.
  booking: store.Index<(Text, Moment, Moment, Int, Int)>,
  // When the flight will have gone without someone who's in the country.
  missed: store.Due,
}

pub PartyIndexes is store.Indexes<Text, Party> {
  fn add_keys(edit self, _id: Text, party: Party) {
    claim @departure.has(party.flights.departure.at)
    claim every document: DocumentId {
      if party.is_inside_on(document) { @inside_on.has(document) }
    }

    @departure.add(party.flights.departure.at)
    if party.may_miss_flight() { @missed.add(minute_of(party.flights.departure.at) + 1m) }
    needs = party.groups.flat_map(group => group.needs())
    for need in Need.all {
      if needs.any(own => own.has(need)) { @need.add((need.name, party.flights.departure.at)) }
    }

    for i, group in party.groups {
      Booking { area, from, until } = group.bed.booking() else continue
      @beds_in.add((area, party.flights.departure.at))
      @booking.add((area, until, from, group.travelers.size, i))
    }

    for number in party.unpromised_permits() { @unpromised_permit.add(number) }
    documents = party.inside_on()
    for done, document in documents {
      invariant every i in 0..done { @inside_on.has(documents[i]) }

      @inside_on.add(document)
    }
  }
}

// A party that's still to be checked against new tables, or against another party's promise.
pub data Review { asked_at: Moment }
pub data ReviewIndexes { due: store.Due }

pub ReviewIndexes is store.Indexes<Text, Review> {
  fn add_keys(edit self, _party: Text, review: Review) { @due.add(review.asked_at) }
}

pub type State {
  tables: store.Table<Text, Airport> = store.Table(),
  pub parties: store.Table<Text, Party, store.InMemory, PartyIndexes> = store.Table(),
  pub reviews: store.Table<Text, Review, store.InMemory, ReviewIndexes> = store.Table(),
  pub history: store.Table<(Text, Int), Event> = store.Table(),  // by party, in order
  pub permits: Register = Register(),
}

pub State is store.Tables

pub fn State.new() -> State { State {} }

pub const database = saved_state.Database<State>.new()

pub fn State.airport(self) -> Airport {
  @tables.get(tables_key)
    else fail error.conflict("The airport's tables haven't been supplied.", code: "no_tables")
}

// Each party whose flight is still to go is then reviewed in a change of its own, since all of them
// at once would hold up the desk.
pub fn State.set_airport(edit self, take tables: Airport, now: Moment) {
  claim if succeeds {
    every id: Text {
      if @parties.row(id) is some(party) and party.flights.departure.at >= now {
        @reviews.row(id) is not none
      }
    }
  }

  tables.validate()
  @tables.put(tables_key, tables)
  for id in @parties.all_by(it => it.departure).from(now).keys() {
    @reviews.put(id, Review { asked_at: now })
  }
}

// A permit that's promised as single no longer counts for those who listed it as multiple, so they
// are reviewed.
pub fn State.ask_to_review_users(edit self, promised: [Code], now: Moment) {
  claim every id: Text {
    if old @reviews.row(id) is not none { @reviews.row(id) is not none }
  }

  users =
    promised.flat_map(number => @parties.all_with_key(it => it.unpromised_permit, number).keys())
  for id in users { @reviews.put(id, Review { asked_at: now }) }
}

// A party other than `own` in which someone is in the country on one of these documents.
pub fn State.other_party_inside_on(self, documents: [Document], own: Str) -> Text? {
  claim if result is none { @is_nobody_inside_on(documents, own) }

  for done, document in documents {
    invariant @is_nobody_inside_on(documents[..done], own)

    ids = @parties.all_with_key(it => it.inside_on, document.id()).keys()
    if ids.first_where(id => id != own) is some(other) { return other }
  }

  none
}

pub spec fn State.is_nobody_inside_on(self, documents: [Document], own: Str) -> Bool {
  every id: Text {
    if id != own and @parties.row(id) is some(party) {
      every document in documents { not party.is_inside_on(document.id()) }
    }
  }
}

// The most beds that are booked in an area at any one moment from `from` up to `until`.
pub fn State.most_booked(self, area: Str, from: Moment, until: Moment) -> Int {
  holds = @parties.all_by(it => it.booking).under(area).after((area, from)).map(row => {
    (_, ends, starts, beds, _) = row.walk_key()
    Hold { beds, from: starts, until: ends }
  })

  most_at_once(holds, from, until)
}

// Whether the areas have all the beds that are booked, wherever `party` takes any that it didn't
// have `earlier`. It has to be saved already.
pub fn State.has_beds_for(self, party: Party, earlier: Party?) -> Bool {
  party.new_bookings(earlier).all(booking => {
    @tables.read(tables_key, tables => tables.beds_in(booking.area)) is some(beds)
      and @most_booked(booking.area, booking.from, booking.until) <= beds
  })
}

// An area that has more beds booked, at some moment from `now` on, than new `tables` would leave
// it.
pub fn State.area_short_of_beds(self, tables: Airport, now: Moment) -> Id? {
  for area in try @tables.read(tables_key, current => current.areas) {
    left = tables.beds_in(area.id)
    if left < area.beds and @most_booked(area.id, now, now + forever) > left { return area.id }
  }

  none
}

// What the party's latest event did to its passes, if that event was added since `before`.
pub spec fn State.recorded_since(self, before: State, id: Str) -> [Change] {
  count = @history.count_in(:under(id))
  if not (before.history.count_in(:under(id)) < count <= Int.max_value()) { return [] }
  event = @history.row((id, count - 1)) else return []
  event.changes
}

fn State.latest_changes(self, before: State, id: Str) -> List<Change> {
  claim result == @recorded_since(before, id)

  count = @history.count_under(id)
  if count <= before.history.count_under(id) { return [] }
  @history.get((id, count - 1))?.changes else []
}

// Whether no party but this one has changed, and everyone who was in it still is, with no void pass
// back, and across the border only by a scan that has been recorded.
pub spec fn State.follows(self, before: State, id: Str) -> Bool {
  (some(earlier), some(later)) = (before.parties.row(id), @parties.row(id)) else return false
  @parties.differs_only_at(before.parties, id)
    and keeps_entries(earlier, later, @recorded_since(before, id))
    and keeps_numbers(earlier, later)
}

// Whether the tables are as they were, and no spent permit, event or review has been lost.
pub spec fn State.keeps_records(self, before: State) -> Bool {
  keeps_spent = every number: Text {
    if before.permits.rows.row(number) is some(:spent) { @permits.rows.row(number) is some(:spent) }
  }

  keeps_events = every key: (Text, Int) {
    before.history.row(key) is none or identical(@history.row(key), before.history.row(key))
  }

  identical(@tables, before.tables) and keeps_spent and keeps_events and every id: Text {
    before.reviews.row(id) is none or @reviews.row(id) is not none
  }
}

pub fn keeps_entries(earlier: Party, later: Party, changes: [Change]) -> Bool {
  later.keeps_everyone(earlier, (then, now) => {
    now.journey.entered_on == then.journey.entered_on
      or changes.any(change => change.accounts_for(then, now))
  })
}

pub fn keeps_numbers(earlier: Party, later: Party) -> Bool {
  later.keeps_everyone(earlier, (then, now) => now.journey.numbers_follow(then.journey))
}

// Whether the register agrees with every party.
pub spec fn State.counts_once(self) -> Bool {
  every id: Text { @counts_once_in(id) }
}

pub spec fn State.counts_once_in(self, id: Str) -> Bool {
  party = @parties.row(id) else return true
  party.agrees_with(@permits, id) and every number: Code {
    if party.counts_on(number) { @permits.is_promised(number, id) }
  }
}

// Whether the party's passes are permitted by the tables as they now are.
pub spec fn State.permits_passes_of(self, id: Str) -> Bool {
  party = @parties.row(id) else return true
  @tables.row(tables_key) is some(tables) and party.is_permitted(tables)
}

// Whether that's so of every party whose flight is still to go, unless it's waiting for its review.
spec fn State.is_up_to_date(self, now: Moment) -> Bool {
  every id: Text {
    if @parties.row(id) is some(party) and party.flights.departure.at >= now {
      (@tables.row(tables_key) is some(tables) and party.is_permitted(tables))
        or @reviews.row(id) is not none
    }
  }
}

pub proof fn new_state_is_sound(now: Moment) {
  claim State {}.counts_once() and State {}.is_up_to_date(now)
}

// Where a pass is among all that are saved.
pub data PassPlace { party: Text, group: Size, traveler: Size, pass: Size }

spec fn State.single_permit_at(self, place: PassPlace) -> Code? {
  traveler = try @parties.row(place.party)?.groups.get(place.group)?.travelers.get(place.traveler)
  traveler.journey.passes.get(place.pass)?.border.single_permit()
}

// A single-entry permit that's on a pass is on no other, of any traveler in any party, and hasn't
// been used.
pub proof fn never_counted_twice(state: State, one: PassPlace, other: PassPlace) {
  require state.counts_once()

  claim if state.single_permit_at(one) is some(number) {
    state.permits.rows.row(number) is not some(:spent | :reusable)
      and (one == other or state.single_permit_at(other) != number)
  }
}
