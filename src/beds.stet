// The beds that are booked for a group, and the stay that they're booked for.
import json { Json }
import ./airport { Airport, Id, invalid }
import ./route { Leg }

// A bed each for everyone in a group. It includes `from`, and not `until`.
pub data Booking { area: Id, from: Moment, until: Moment }
pub Booking is Json

// Fails with 400 unless staff may ask for this.
pub fn Booking.validate(self, tables: Airport) {
  if tables.area(@area) is none { fail invalid("area", "isn't an area") }
  if @until <= @from { fail invalid("until", "isn't after from") }
}

pub fn Booking.covers(self, other: Booking) -> Bool {
  @area == other.area and @from <= other.from and other.until <= @until
}

// Whether this is for some time, all of which the leg spends in its area.
pub fn Booking.is_during(self, leg: Leg) -> Bool {
  leg.area == @area and leg.from <= @from < @until <= leg.until
}

// The part that can count toward a stay, which leaves out the past and the last two hours before
// the flight.
pub fn Booking.usable(self, now: Moment, departure: Moment) -> Booking {
  @clipped(now, departure - 2h)
}

// The result is empty or backward if the two periods don't overlap.
pub fn Booking.clipped(self, from: Moment, until: Moment) -> Booking {
  Booking { area: @area, from: max(@from, from), until: min(@until, until) }
}

// The longest unbroken part that `legs` spend in the area, or the first of several. Returns none if
// they spend no time there.
pub fn Booking.stay_on(self, legs: [Leg]) -> Booking? {
  claim if result is some(stay) {
    @covers(stay) and any leg in legs { stay.is_during(leg) }
  }

  claim every leg in legs {
    (from, until) = (max(@from, leg.from), min(@until, leg.until))
    if leg.area == @area and from < until {
      result is some(stay) and until - from <= stay.until - stay.from
    }
  }

  legs
    .filter(leg => leg.area == @area)
    .map(leg => @clipped(leg.from, leg.until))
    .filter(stay => stay.from < stay.until)
    .min_by(stay => stay.from - stay.until)
}

// A booking is `cancelled` if no route was left for it, until staff book again or give it up.
pub type Bed = not_booked | booked(Booking) | cancelled

pub fn Bed.booking(self) -> read Booking? {
  if self is :booked(booking) { booking } else { none }
}

// Whether this books nothing that `earlier` didn't.
pub spec fn Bed.is_within(self, earlier: Bed) -> Bool {
  :booked(now) = self else return true
  earlier is :booked(then)
    and now.area == then.area
    and then.from <= now.from
    and now.until <= then.until
}

// Cuts any booking to its stay on `legs` from now on, and drops it if that's over.
pub fn Bed.cut_to(self, legs: [Leg], now: Moment) -> Bed {
  claim result.is_within(self)
  claim if result is :booked(stay) {
    any leg in legs { stay.is_during(leg) }
  }

  booking = @booking() else return self
  :booked(booking.clipped(now, booking.until).stay_on(legs) else return :not_booked)
}

// Some of an area's beds, for a period.
pub data Hold { beds: Int, from: Moment, until: Moment }

// The most beds that are held at any one moment from `from` up to `until`.
pub fn most_at_once(holds: [Hold], from: Moment, until: Moment) -> Int {
  var changes = List<(Moment, Int)>()
  for hold in holds {
    (starts, ends) = (max(hold.from, from), min(hold.until, until))
    if starts < ends { changes.extend([(starts, hold.beds), (ends, -hold.beds)]) }
  }

  // At one moment, the beds that come free sort before those that are taken.
  changes.sort()
  var held = 0, most = 0
  for (_, change) in changes {
    held += change
    most = max(most, held)
  }

  most
}
