import ./samples { at }

fn hotel(from: Str, until: Str) -> Booking {
  Booking { area: "hotel", from: at(from), until: at(until) }
}

fn leg(area: Id, from: Str, until: Str) -> Leg {
  Leg { area, walk: none, from: at(from), until: at(until) }
}

test "a stay leaves out the past, and the last two hours before the flight" {
  expect hotel("01T18:00", "02T11:00").usable(at("01T20:00"), at("02T12:00"))
    == hotel("01T20:00", "02T10:00")
}

test "a stay is the longest unbroken time in the area, and the first of two that are as long" {
  legs = [
    leg("hotel", "01T10:00", "01T14:00"),
    leg("hall", "01T14:10", "01T20:00"),
    leg("hotel", "01T20:10", "01T23:10"),
  ]
  expect hotel("01T12:00", "02T00:00").stay_on(legs) == hotel("01T20:10", "01T23:10")
  expect hotel("01T11:00", "02T00:00").stay_on(legs) == hotel("01T11:00", "01T14:00")
  expect hotel("01T14:00", "01T20:10").stay_on(legs) is none
  expect hotel("01T13:00", "01T11:00").stay_on(legs) is none
}

type Tick = Int where 0 <= it <= 9

fn tick(n: Tick) -> Moment { Moment.from_seconds(n) }

test "the most beds at once is the largest count at any moment of the period" (
  drawn: List<(Tick, Tick, Tick)>,
  from: Tick,
  until: Tick,
) {
  holds = drawn.map(((beds, starts, ends)) => Hold { beds, from: tick(starts), until: tick(ends) })
  var most = 0
  for now in from..until {
    most = max(most, drawn.filter(it => it.1 <= now < it.2).sum(it => it.0))
  }

  expect most_at_once(holds, tick(from), tick(until)) == most
}
