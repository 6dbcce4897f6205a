import error
import ./airport { Airport, Area, Link }
import ./layover { Flights }
import ./papers { Document, Permit }
import ./samples { at, flights, march, passport, permit, sample_airport, traveler }

fn by_day() -> Flights { flights("01T10:00", "01T14:00") }
fn overnight() -> Flights { flights("01T22:00", "02T07:00") }

fn family(adult: Documents, child: Documents) -> Group {
  Group(traveler("ann", adult), [traveler("kid", child)])
}

fn Group.book(
  edit self,
  booked: Flights,
  now: Str = "01T09:00",
  how: Rework = :start_afresh,
  tables: Airport = sample_airport(),
) {
  var layover = Layover(tables, booked, at(now))
  @rework(edit layover, [], how)
}

fn Group.areas(self) -> List<Text> { @travelers[1].journey.route().map(leg => "{leg.area}") }
fn Group.needs(self) -> List<List<Need>> { @travelers.map(it => it.needs()) }

test "a delay turns an escorted bus ride into a night in the country, on each one's own papers" {
  var group = family([passport("FREE")], [passport("VISA", [permit("V1")])])
  group.book(by_day())
  expect group.areas() == ["pier-a", "pier-b"] and group.needs() == [[:escort], [:escort]]

  group.book(overnight())
  expect group.areas() == ["pier-a", "hall", "pier-b"] and group.needs() == [[], []]
  expect group.travelers.map(it => it.journey.passes[1].border.single_permit()) == [none, "V1"]
}

test "if either of them can't enter, neither has passes, and only that one needs a permit" {
  (adult, child) = each(("FREE", "VISA"), ("VISA", "FREE"))
  var group = family([passport(adult)], [passport(child)])
  group.book(by_day())
  group.book(overnight())
  expect group.travelers.all(it => it.journey.passes.is_empty())
  expect group.needs()
    == if adult == "VISA" { [[:entry_permit], []] } else { [[], [:entry_permit]] }
}

test "someone needs another document if theirs has expired, or can't carry a permit" {
  var group = family(
    [Document { ..passport("FREE"), expires: march(1) }],
    [Document { ..passport("UN"), kind: "laissez-passer" }],
  )
  group.book(by_day())
  expect group.has_passes()
  group.book(overnight())
  expect not group.has_passes() and group.needs() == [[:document], [:document]]
}

test "even those who stay airside need a document that's accepted and hasn't expired" {
  var group = family(
    [Document { ..passport("FREE"), kind: "library-card" }],
    [Document { ..passport("FREE"), expires: march(1) }],
  )
  group.book(flights("02T10:00", "02T14:00"))
  expect not group.has_passes() and group.needs() == [[:document], [:document]]
}

test "a missed connection withdraws the passes, and needs a rebooking" {
  var group = family([passport("FREE")], [passport("FREE")])
  group.book(by_day())
  group.book(flights("01T15:00", "01T14:00"))
  expect not group.has_passes() and group.needs() == [[:rebooking], [:rebooking]]
}

test "passes that are still permitted are kept, and others are planned again from now" {
  var group = family([passport("FREE")], [passport("FREE")]), tables = sample_airport()
  group.book(by_day())
  before = copy group
  group.book(by_day(), "01T13:55", :keep_passes)
  expect group == before

  _ = tables.links.remove(0)
  group.book(by_day(), "01T11:00", :keep_passes, tables)
  expect group.areas() == ["pier-a", "hall", "pier-b"]
  expect group.travelers[0].journey.route()[0].from == at("01T11:00")
}

// The piers are in one terminal, 30 minutes apart. A short cut of 10 leads through another.
fn with_short_cut() -> Airport {
  var tables = sample_airport()
  tables.areas[1].terminal = "1"
  tables.areas.push(Area { id: "pier-c", terminal: "2", side: :airside })
  tables.links = [
    Link { id: "corridor", from: "pier-a", to: "pier-b", minutes: 30 },
    Link { id: "a-c", from: "pier-a", to: "pier-c", minutes: 5 },
    Link { id: "c-b", from: "pier-c", to: "pier-b", minutes: 5 },
  ]

  tables
}

test "a group avoids a change of terminals if one of them would need an escort for it" {
  var free = family([passport("FREE")], [passport("FREE")])
  var watched = family([passport("FREE")], [Document { ..passport("UN"), kind: "laissez-passer" }])
  var layover = Layover(with_short_cut(), by_day(), at("01T09:00"))
  free.rework(edit layover, [], :start_afresh)
  watched.rework(edit layover, [], :start_afresh)
  expect free.areas() == ["pier-a", "pier-c", "pier-b"]
  expect watched.areas() == ["pier-a", "pier-b"] and watched.needs() == [[], []]
}

test "someone who has entered and has no good document counts as escorted, even after their exit" {
  var group = family([passport("FREE")], [passport("FREE")]), tables = with_short_cut()
  shown = Map.of(group.travelers, it => (it.id, passport("FREE").id()))
  group.book(flights("01T22:00", "02T07:00", "pier-a"))
  group.advance(1, at("01T22:30"), shown)
  group.advance(1, at("02T05:00"), shown)
  if each(true, false) { group.set_documents(1, []) } else { tables.documents = [] }

  group.book(overnight(), "02T05:00", tables: tables)
  expect group.areas() == ["pier-a", "pier-b"] and group.needs()[1] == [:document]

  _ = tables.links.remove(0)
  group.book(overnight(), "02T05:00", :keep_passes, tables)
  expect group.areas() == ["pier-a", "pier-c", "pier-b"]
    and group.needs()[1] == [:document, :escort]
}

test "a wait ends as the permit's day begins, even if the clocks skip its midnight" {
  var tables = Airport { ..sample_airport(), time_zone: "Atlantic/Azores" }
  tables.areas[0].closed = []
  _ = tables.links.remove(0)
  var group = family(
    [passport("FREE")],
    [passport("VISA", [Permit { ..permit("V1"), valid_from: march(28) }])],
  )
  group.book(flights("27T20:00", "28T20:00"), tables: tables)
  expect group.travelers[1].journey.route()[1].walk?.sets_off == at("28T01:00")
}

test "nobody crosses the border because the tables moved it" {
  var group = family([passport("FREE")], [passport("FREE")]), tables = sample_airport()
  tables.areas[each(0, 1)].side = :landside
  group.book(by_day(), tables: tables)
  expect not group.has_passes() and group.needs() == [[:rebooking], [:rebooking]]
}

test "nobody crosses the border unless the whole group shows its documents" {
  var group = family([passport("FREE")], [passport("VISA", [permit("V1")])])
  var shown = Map<Id, DocumentId>()
  group.book(overnight())
  before = copy group
  shown["ann"] = passport("FREE").id()
  expect group.advance(1, at("01T22:30"), shown) fails error.Error { code: "wrong_document", .. }
  expect group == before

  shown["kid"] = passport("VISA").id()
  group.advance(1, at("01T22:30"), shown)
  expect group.seen_in == "hall" and group.areas() == ["hall", "pier-b"]
}

test "a route isn't kept if the tables have moved part of it across the border" {
  var group = family([passport("FREE")], [passport("VISA", [permit("V1")])])
  var tables = with_short_cut()
  group.book(by_day(), tables: tables)
  expect group.areas() == ["pier-a", "pier-c", "pier-b"]

  tables.areas[3].side = :landside
  group.book(by_day(), "01T09:30", :keep_passes, tables)
  expect group.areas() == ["pier-a", "pier-b"]
}
