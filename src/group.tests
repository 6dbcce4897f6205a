import error
import ./airport { Airport, Area, Closing, Link }
import ./layover { Flights }
import ./papers { Document, Permit }
import ./samples {
  at, by_day, overnight, flights, march, on_the_hour, passport, permit, sample_airport, shown_by,
  traveler,
}

fn family(adult: Documents, child: Documents) -> Group {
  Group(traveler("ann", adult), [traveler("kid", child)])
}

fn Group.book(
  edit self,
  booked: Flights,
  now: Str = "01T09:00",
  how: Rework = :start_afresh,
  tables: Airport = sample_airport(),
) {
  var layover = Layover(tables, booked, at(now))
  @rework(edit layover, [], how)
}

fn Group.areas(self) -> List<Text> { @travelers[1].journey.route().map(leg => "{leg.area}") }

test "a delay turns an escorted bus ride into a night in the country, on each one's own papers" {
  var group = family([passport("FREE")], [passport("VISA", [permit("V1")])])
  group.book(by_day())
  expect group.areas() == ["pier-a", "pier-b"] and group.needs() == [[:escort], [:escort]]

  group.book(overnight())
  expect group.areas() == ["pier-a", "hall", "pier-b"] and group.needs() == [[], []]
  expect group.travelers.map(it => it.journey.passes[1].border.single_permit()) == [none, "V1"]
}

test "if either of them can't enter, neither has passes, and only that one needs a permit" {
  (adult, child) = each(("FREE", "VISA"), ("VISA", "FREE"))
  var group = family([passport(adult)], [passport(child)])
  group.book(by_day())
  group.book(overnight())
  expect group.travelers.all(it => it.journey.passes.is_empty())
  expect group.needs()
    == if adult == "VISA" { [[:entry_permit], []] } else { [[], [:entry_permit]] }
}

test "someone needs another document if theirs has expired, or can't carry a permit" {
  var group = family(
    [Document { ..passport("FREE"), expires: march(1) }],
    [Document { ..passport("UN"), kind: "laissez-passer" }],
  )
  group.book(by_day())
  expect group.has_passes()
  group.book(overnight())
  expect not group.has_passes() and group.needs() == [[:document], [:document]]
}

test "even those who stay airside need a document that's accepted and hasn't expired" {
  var group = family(
    [Document { ..passport("FREE"), kind: "library-card" }],
    [Document { ..passport("FREE"), expires: march(1) }],
  )
  group.book(flights("02T10:00", "02T14:00"))
  expect not group.has_passes() and group.needs() == [[:document], [:document]]
}

test "a missed connection withdraws the passes, and needs a rebooking" {
  var group = family([passport("FREE")], [passport("FREE")])
  group.book(by_day())
  group.book(flights("01T15:00", "01T14:00"))
  expect not group.has_passes() and group.needs() == [[:rebooking], [:rebooking]]
}

test "passes that are still permitted are kept, and others are planned again from now" {
  var group = family([passport("FREE")], [passport("FREE")]), tables = sample_airport()
  group.book(by_day())
  before = copy group
  group.book(by_day(), "01T13:55", :keep_passes)
  expect group == before

  _ = tables.links.remove(0)
  group.book(by_day(), "01T11:00", :keep_passes, tables)
  expect group.areas() == ["pier-a", "hall", "pier-b"]
  expect group.travelers[0].journey.route()[0].from == at("01T11:00")
}

// The piers are in one terminal, 30 minutes apart. A short cut of 10 leads through another.
fn with_short_cut() -> Airport {
  var tables = sample_airport()
  tables.areas[1].terminal = "1"
  tables.areas.push(Area { id: "pier-c", terminal: "2", side: :airside })
  tables.links = [
    Link { id: "corridor", from: "pier-a", to: "pier-b", minutes: 30 },
    Link { id: "a-c", from: "pier-a", to: "pier-c", minutes: 5 },
    Link { id: "c-b", from: "pier-c", to: "pier-b", minutes: 5 },
  ]

  tables
}

test "a group avoids a change of terminals if one of them would need an escort for it" {
  var free = family([passport("FREE")], [passport("FREE")])
  var watched = family([passport("FREE")], [Document { ..passport("UN"), kind: "laissez-passer" }])
  var layover = Layover(with_short_cut(), by_day(), at("01T09:00"))
  free.rework(edit layover, [], :start_afresh)
  watched.rework(edit layover, [], :start_afresh)
  expect free.areas() == ["pier-a", "pier-c", "pier-b"]
  expect watched.areas() == ["pier-a", "pier-b"] and watched.needs() == [[], []]
}

test "someone who has entered and has no good document counts as escorted, even after their exit" {
  var group = family([passport("FREE")], [passport("FREE")]), tables = with_short_cut()
  shown = shown_by(group.travelers)
  group.book(flights("01T22:00", "02T07:00", "pier-a"))
  group.advance(1, at("01T22:30"), shown)
  group.advance(1, at("02T05:00"), shown)
  if each(true, false) { group.set_documents(1, []) } else { tables.documents = [] }

  group.book(overnight(), "02T05:00", tables: tables)
  expect group.areas() == ["pier-a", "pier-b"] and group.needs()[1] == [:document]

  _ = tables.links.remove(0)
  group.book(overnight(), "02T05:00", :keep_passes, tables)
  expect group.areas() == ["pier-a", "pier-c", "pier-b"]
    and group.needs()[1] == [:document, :escort]
}

test "a wait ends as the permit's day begins, even if the clocks skip its midnight" {
  var tables = Airport { ..sample_airport(), time_zone: "Atlantic/Azores" }
  tables.areas[0].closed = []
  _ = tables.links.remove(0)
  var group = family(
    [passport("FREE")],
    [passport("VISA", [Permit { ..permit("V1"), valid_from: march(28) }])],
  )
  group.book(flights("27T20:00", "28T20:00"), tables: tables)
  expect group.travelers[1].journey.route()[1].walk?.sets_off == at("28T01:00")
}

test "nobody crosses the border because the tables moved it" {
  var group = family([passport("FREE")], [passport("FREE")]), tables = sample_airport()
  tables.areas[each(0, 1)].side = :landside
  group.book(by_day(), tables: tables)
  expect not group.has_passes() and group.needs() == [[:rebooking], [:rebooking]]
}

test "nobody crosses the border unless the whole group shows its documents" {
  var group = family([passport("FREE")], [passport("VISA", [permit("V1")])])
  var shown = Map<Id, DocumentId>()
  group.book(overnight())
  before = copy group
  shown["ann"] = passport("FREE").id()
  expect group.advance(1, at("01T22:30"), shown) fails error.Error { code: "wrong_document", .. }
  expect group == before

  shown["kid"] = passport("VISA").id()
  group.advance(1, at("01T22:30"), shown)
  expect group.seen_in == "hall" and group.areas() == ["hall", "pier-b"]
}

test "a route isn't kept if the tables have moved part of it across the border" {
  var group = family([passport("FREE")], [passport("VISA", [permit("V1")])])
  var tables = with_short_cut()
  group.book(by_day(), tables: tables)
  expect group.areas() == ["pier-a", "pier-c", "pier-b"]

  tables.areas[3].side = :landside
  group.book(by_day(), "01T09:30", :keep_passes, tables)
  expect group.areas() == ["pier-a", "pier-b"]
}

// The sample tables, with a hotel ten minutes from the hall.
fn with_hotel() -> Airport {
  var tables = sample_airport()
  tables.areas.push(Area { id: "hotel", terminal: "1", side: :landside })
  tables.links.push(Link { id: "shuttle", from: "hall", to: "hotel", minutes: 10 })
  tables
}

fn hotel(from: Str, until: Str) -> Bed {
  :booked(Booking { area: "hotel", from: at(from), until: at(until) })
}

fn long_night() -> Flights { flights("01T18:00", "02T12:00") }

fn family_in_beds(tables: Airport = with_hotel()) -> Group {
  var group = family([passport("FREE")], [passport("VISA", [permit("V1")])])
  var layover = Layover(tables, long_night(), at("01T09:00"))
  wanted = Booking { area: "hotel", from: at("01T18:00"), until: at("02T09:00") }
  group.book_beds(wanted, edit layover, [])
  group
}

test "a rework cuts a booking to its stay, whether or not it keeps the route, and never adds to it" {
  var group = family_in_beds()
  expect group.bed == hotel("01T18:40", "02T09:00")
  route = group.travelers[0].journey.route()
  group.book(long_night(), "01T20:00", :keep_passes, with_hotel())
  expect group.bed == hotel("01T20:00", "02T09:00") and group.travelers[0].journey.route() == route

  group.book(flights("01T18:00", "02T07:00"), "01T20:00", tables: with_hotel())
  expect group.bed == hotel("01T20:40", "02T05:00")
  group.book(long_night(), "01T20:00", tables: with_hotel())
  expect group.bed == hotel("01T20:40", "02T05:00")
}

test "a booking that the papers no longer cover is cancelled, and its need lasts until it's given up" {
  var group = family_in_beds(), layover = Layover(with_hotel(), long_night(), at("01T09:00"))
  group.set_documents(1, [passport("VISA")])
  group.book(long_night(), how: :keep_passes, tables: with_hotel())
  expect not group.has_passes() and group.needs() == [[:bed], [:entry_permit]]

  group.set_documents(1, [passport("FREE")])
  group.book(long_night(), how: each(:keep_passes, :start_afresh), tables: with_hotel())
  expect group.areas() == ["pier-a", "hall", "pier-b"] and group.needs() == [[:bed], []]
  group.give_up_beds(edit layover, [])
  expect group.needs() == [[], []]
}

test "a booking whose time is up is dropped with no need, and one that's only too late isn't" {
  var group = family_in_beds()
  (now, bed) = each(("02T09:00", Bed.not_booked), ("02T08:59", Bed.cancelled))
  group.book(long_night(), now, tables: with_hotel())
  expect group.bed == bed
}

test "a stay ends in time to pass through an area before it closes" {
  var tables = with_hotel()
  tables.areas[2].closed = [Closing { from: on_the_hour(8), until: on_the_hour(13) }]
  expect family_in_beds(tables).bed == hotel("01T18:40", "02T07:49")
}

test "booking beds and giving them up leave passes on the papers that they named" {
  sooner = Permit { ..permit("V1"), expires: march(9) }
  var group = family([passport("FREE")], [passport("VISA", [sooner, permit("V2")])])
  var layover = Layover(with_hotel(), long_night(), at("01T09:00"))
  group.rework(edit layover, ["V1"], :start_afresh)
  group.book_beds(family_in_beds().bed.booking() else panic("it's booked"), edit layover, [])
  if each(false, true) { group.give_up_beds(edit layover, []) }
  expect group.travelers[1].journey.passes[1].border.single_permit() == "V2"
}
