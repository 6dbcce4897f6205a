import ./samples { at, sample_airport }

fn leg(area: Id, walk: (Id, Str)?, from: Str, until: Str) -> Leg {
  Leg {
    area,
    walk: walk.map(((link, when)) => Walk { link, sets_off: at(when) }),
    from: at(from),
    until: at(until),
  }
}

fn overnight() -> List<Leg> {
  [
    leg("pier-a", none, "01T22:00", "01T22:30"),
    leg("hall", ("border-1", "01T22:30"), "01T23:00", "02T04:20"),
    leg("pier-b", ("border-2", "02T04:20"), "02T05:00", "02T07:00"),
  ]
}

fn permits(legs: [Leg], start: Str = "01T22:00") -> Bool {
  trip = Trip { from: "pier-a", start: at(start), to: "pier-b", end: at("02T07:00") }
  is_permitted(Timetable(sample_airport(), trip.start, trip.end), trip, legs)
}

test "a night in the hall is permitted, but not if any part of it is missing" {
  legs = overnight()
  expect permits(legs)
  expect not permits([]) and not permits(legs[1..]) and not permits(legs[..2])
  expect not permits([legs[0], legs[2]])
}

test "a route with one thing wrong isn't permitted" {
  var legs = overnight()
  (i, wrong) = each(
    (0, leg("pier-a", none, "01T21:00", "01T22:30")),  // before the flight lands
    (0, leg("pier-a", none, "01T22:00", "01T22:20")),  // a gap
    (0, leg("pier-a", ("bus", "01T21:00"), "01T22:00", "01T22:30")),  // a walk from nowhere
    (1, leg("hall", none, "01T23:00", "02T04:20")),  // no walk
    (1, leg("hall", ("border-2", "01T22:30"), "01T23:30", "02T04:20")),  // another area's link
    (1, leg("hall", ("border-1", "01T22:30"), "01T22:59", "02T04:20")),  // too fast
    (1, leg("hall", ("border-1", "01T22:30"), "02T04:30", "02T04:20")),  // backward in time
    (1, leg("moon", ("border-1", "01T22:30"), "01T23:00", "02T04:20")),  // no such area
    (2, leg("pier-b", ("border-2", "02T04:20"), "02T05:00", "02T06:59")),  // ends too soon
    (2, leg("pier-a", ("border-1", "02T04:20"), "02T05:00", "02T07:00")),  // another gate
  )
  legs[i] = wrong
  expect not permits(legs)
}

test "a closed area or link isn't permitted" {
  [first, hall, last] = overnight() else panic("it has three legs")
  expect not permits([
    first,
    Leg { ..hall, until: at("02T04:19") },
    leg("pier-b", ("border-2", "02T04:19"), "02T04:59", "02T07:00"),
  ])

  tables = sample_airport()
  trip = Trip { from: "pier-a", start: at("01T19:00"), to: "pier-b", end: at("01T21:00") }
  times = Timetable(tables, trip.start, trip.end)
  (sets_off, arrives, expected) =
    each(("01T19:40", "01T20:00", true), ("01T19:41", "01T20:01", false))
  by_bus = [
    leg("pier-a", none, "01T19:00", sets_off),
    leg("pier-b", ("bus", sets_off), arrives, "01T21:00"),
  ]
  expect is_permitted(times, trip, by_bus) == expected
}

test "people who land in a closed area may leave it at once, and not later" {
  (sets_off, expected) = each(("01T23:30", true), ("01T23:31", false))
  legs = [
    leg("pier-a", none, "01T23:30", sets_off),
    leg("hall", ("border-1", sets_off), "02T00:10", "02T04:20"),
    overnight()[2],
  ]
  expect permits(legs, "01T23:30") == expected
}
