// A party's flights, and the routes that the airport offers between them.
import error
import json { Json }
import time { Date }
import tzdata
import zone { Zone }
import ./airport { Airport, Id, Label, Side, invalid }
import ./beds { Booking }
import ./journey { Stop }
import ./kept_searches { KeptSearches }
import ./papers { DaysInCountry }
import ./route { Leg, Trip, is_open_way, is_permitted }
import ./search { best_route }
import ./timetable { Period, Timetable, is_open }

pub type FlightTime = Moment
  where 1970 <= time.date(it).year <= 9998, "must be in the years 1970 to 9998"

// `at` is when the party comes off an arriving flight, or when a departing one's gate closes.
pub data Flight { flight: Label, area: Id, at: FlightTime }
pub Flight is Json

const max_days = 14

// The departure may be before the arrival, which is a missed connection.
pub data Flights { arrival: Flight, departure: Flight }

// Fails with 400 unless a party may be booked on these flights now. Once it `has_arrived`, where
// its flight came in no longer matters.
pub fn Flights.validate(self, tables: Airport, now: Moment, has_arrived: Bool = false) {
  if not has_arrived { check_airside(tables, "arrival.area", @arrival.area) }
  check_airside(tables, "departure.area", @departure.area)
  if max(now, @arrival.at) < @departure.at - 24h * max_days {
    fail invalid("departure.at", "leaves more than {max_days} days of layover")
  }
}

fn check_airside(tables: Airport, field: Str, area: Str) {
  if tables.area(area)?.side != :airside { fail invalid(field, "isn't an airside area") }
}

// `now` is taken to the minute.
pub fn Flights.has_gone(self, now: Moment) -> Bool { @departure.at < now }

// No route between these flights starts before this.
fn Flights.earliest_start(self) -> Moment { max(@arrival.at, @departure.at - 24h * max_days) }

// `seen_in` is where people were last scanned. Until then, they're in their arrival area.
fn Flights.trip(self, seen_in: Id?, start: Moment) -> Trip {
  Trip { from: seen_in else @arrival.area, start, to: @departure.area, end: @departure.at }
}

spec fn Flights.span(self) -> Period { Period { from: @earliest_start(), until: @departure.at } }

// Whether `legs` are an open way to the gate, from where people are and not before they've landed.
pub spec fn Flights.are_joined_by(self, legs: [Leg], seen_in: Id?, tables: Airport) -> Bool {
  start = legs.first()?.from else return false
  trip = Trip { from: seen_in else @arrival.area, start, to: @departure.area, end: @departure.at }
  start >= @arrival.at and start >= @span().from and is_open_way(tables, @span(), trip, legs)
}

// The date on the airport's clocks.
pub spec fn local_day(tables: Airport, at: Moment) -> Date? {
  (try tzdata.load(tables.time_zone)).to_local(at).date
}

// Groups with no booking have the same route if they ask for it in the same way.
data RouteRequest { from: Id, is_watched: Bool, first_day: Date? }

// What's needed to plan one party's way at one moment.
pub type Layover {
  pub readonly tables: Airport,
  pub readonly flights: Flights,
  pub readonly now: Moment,
  local: Zone,
  times: Timetable,
  routes: Map<RouteRequest, List<Leg>?> = Map(),
  searches: KeptSearches = KeptSearches(),
}
  claim identical(tzdata.load(@tables.time_zone), some(@local))
  claim @times.is_of(@tables, @flights.span())
  claim every request, route in @routes {
    if route is some(legs) { @flights.are_joined_by(legs, request.from, @tables) }
  }

pub fn Layover.new(take tables: Airport, take flights: Flights, now: Moment) -> Layover {
  local = tables.local_zone()
  times = Timetable(tables, flights.earliest_start(), flights.departure.at)
  Layover { tables, flights, now, local, times }
}

// The day until which papers have to be valid.
pub fn Layover.last_day(self) -> Date {
  claim local_day(@tables, @flights.departure.at) == result

  @local.to_local(@flights.departure.at).date
}

// Returns none if these stops don't enter the country.
pub fn Layover.days_in_country(self, stops: [Stop]) -> DaysInCountry? {
  // It takes in the day of each entry.
  claim every i in 1..stops.size {
    if stops[i - 1].side is :airside and stops[i].side is :landside {
      result is some(days)
        and local_day(@tables, stops[i - 1].leg.until) is some(day)
        and days.first_day <= day
    }
  }

  claim if result is some(days) { local_day(@tables, @flights.departure.at) == days.last_day }

  // The first entry's day needn't be the earliest, since clocks have been put back past midnight.
  var entry_days = List<Date>()
  for i in 1..stops.size {
    invariant every j in 1..min(i, stops.size) {
      if stops[j - 1].side is :airside and stops[j].side is :landside {
        local_day(@tables, stops[j - 1].leg.until) is some(day) and entry_days.has(day)
      }
    }

    if stops[i - 1].side is :airside and stops[i].side is :landside {
      entry_days.push(@local.to_local(stops[i - 1].leg.until).date)
    }
  }

  DaysInCountry { first_day: try entry_days.min(), last_day: @last_day() }
}

// The best route from now on, or from the arrival if that's still to come. `is_watched` says that
// someone on it may not change terminals alone. With a `first_day`, it doesn't set off into the
// country before that local day, which may only be asked if the best route makes an entry. If beds
// are `wanted`, only the routes with a stay count.
pub fn Layover.fresh_route(
  edit self,
  seen_in: Id?,
  is_watched: Bool,
  first_day: Date? = none,
  wanted: Booking? = none,
) -> List<Leg>? {
  claim if result is some(legs) { @flights.are_joined_by(legs, seen_in, @tables) }

  trip = @flights.trip(seen_in, max(@now, @flights.earliest_start()))
  enters_from = first_day.map(day => @local.start_of_day(day)) else trip.start
  if wanted is some(booking) {
    return @searches.route_with_stay(@times, trip, is_watched, enters_from, booking)
  }

  request = RouteRequest { from: trip.from, is_watched, first_day }
  if @routes.get(request) is some(known) { return known }
  legs = if first_day is none {
    best_route(@times, trip, is_watched)
  } else {
    @searches.route_with_later_entry(@times, trip, is_watched, enters_from)
  }

  @routes[request] = legs
  legs
}

// Whether a route that was issued earlier is still permitted, from its own start.
pub fn Layover.still_permits(self, seen_in: Id?, legs: [Leg]) -> Bool {
  claim result == @flights.are_joined_by(legs, seen_in, @tables)

  start = legs.first()?.from else return false
  start >= @flights.earliest_start() and is_permitted(@times, @flights.trip(seen_in, start), legs)
}

// Fails with 409 unless people may come into this leg's area now. The leg is of a permitted route.
pub fn Layover.check_can_reach(self, leg: Leg) {
  if @now + 1m <= (leg.walk?.sets_off else leg.from) {
    fail error.conflict("This pass's time hasn't come.", code: "too_early")
  }

  if @flights.has_gone(@now) { fail too_late() }

  // People can't help where their flight has left them.
  place = @times.position(leg.area) else panic("a permitted route's areas exist")
  if leg.walk is not none and not is_open(@times.places[place].closed, @now, @now) {
    fail error.conflict("This pass's area is closed.", code: "area_closed")
  }
}

pub fn too_late() -> error.Error {
  error.conflict("There's no longer a permitted way from here to the flight.", code: "too_late")
}

// A permitted route as one traveler is to take it. `is_watched` says that their documents don't let
// them change terminals alone.
pub fn Layover.stops(self, legs: [Leg], is_watched: Bool) -> List<Stop> {
  claim result.size == legs.size and every i, stop in result {
    stop.leg == legs[i] and @tables.area(stop.leg.area)?.side == stop.side
  }

  var stops = List<Stop>()
  for leg in legs {
    area = @tables.area(leg.area) else panic("a permitted route's areas exist")
    by_escorted_link =
      leg.walk is some(walk) and @tables.links.any(link => link.id == walk.link and link.escorted)
    changes_terminal_airside = stops.last() is some(previous)
      and @tables.area(previous.leg.area)?.changes_terminal_airside(area) == true
    stops.push(Stop {
      leg,
      terminal: area.terminal,
      side: area.side,
      escorted_walk: by_escorted_link or (is_watched and changes_terminal_airside),
      escorted_stay: area.escorted,
    })
  }

  stops
}
