// The beds that are booked for a group, and the stay that they're booked for.
import ./airport { Id }
import ./route { Leg }

// A bed each for everyone in a group. It includes `from`, and not `until`.
pub data Booking { area: Id, from: Moment, until: Moment }

// The part that can count toward a stay, which leaves out the past and the last two hours before
// the flight.
pub fn Booking.usable(self, now: Moment, departure: Moment) -> Booking {
  @clipped(now, departure - 2h)
}

// The result is empty or backward if the two periods don't overlap.
pub fn Booking.clipped(self, from: Moment, until: Moment) -> Booking {
  Booking { area: @area, from: max(@from, from), until: min(@until, until) }
}

// The longest unbroken part that `legs` spend in the area, or the first of several. Returns none if
// they spend no time there.
pub fn Booking.stay_on(self, legs: [Leg]) -> Booking? {
  legs
    .filter(leg => leg.area == @area)
    .map(leg => @clipped(leg.from, leg.until))
    .filter(stay => stay.from < stay.until)
    .min_by(stay => stay.from - stay.until)
}

// A booking is `cancelled` if no route was left for it, until staff book again or give it up.
pub type Bed = not_booked | booked(Booking) | cancelled

pub fn Bed.booking(self) -> read Booking? {
  if self is :booked(booking) { booking } else { none }
}

// Cuts any booking to its stay on `legs` from now on, and drops it if that's over.
pub fn Bed.cut_to(self, legs: [Leg], now: Moment) -> Bed {
  booking = @booking() else return self
  :booked(booking.clipped(now, booking.until).stay_on(legs) else return :not_booked)
}
