import error
import ./samples { at, flights, march, sample_airport }

test "flights are between airside areas, and leave at most two weeks of layover" {
  tables = sample_airport()
  flights("01T10:00", "15T10:00").validate(tables, at("01T09:00"))
  flights("20T10:00", "01T10:00").validate(tables, at("01T09:00"))
  wrong = each(
    flights("01T10:00", "15T10:01"),
    flights("01T10:00", "01T12:00", "hall"),
    flights("01T10:00", "01T12:00", "moon"),
  )
  expect wrong.validate(tables, at("01T09:00")) fails error.Error { status: 400, .. }
}

test "a route starts at the arrival or now, whichever is later, and where people were last seen" {
  var early = Layover(sample_airport(), flights("01T10:00", "01T14:00"), at("01T09:00"))
  var late = Layover(sample_airport(), flights("01T10:00", "01T14:00"), at("01T11:00"))
  expect early.fresh_route(none, is_watched: false)?.first()?.from == at("01T10:00")
  expect late.fresh_route(none, is_watched: false)?.first()?.from == at("01T11:00")
  expect late.fresh_route("hall", is_watched: false)?.first()?.area == "hall"

  issued = early.fresh_route(none, is_watched: false) else panic("the bus runs")
  expect late.still_permits(none, issued) and not late.still_permits("hall", issued)
  expect not Layover(sample_airport(), flights("01T10:30", "01T14:00"), at("01T09:00"))
    .still_permits(none, issued)
}

test "an escort is needed where the tables say, and by a watched traveler between terminals" {
  (link_escorted, area_escorted, is_watched) =
    (each(false, true), each(false, true), each(false, true))
  terminal = each("1", "2")
  var tables = sample_airport()
  tables.links[0].escorted = link_escorted
  tables.areas[1].escorted = area_escorted
  tables.areas[1].terminal = terminal

  var layover = Layover(tables, flights("01T10:00", "01T14:00"), at("01T09:00"))
  legs = layover.fresh_route(none, is_watched) else panic("the bus runs")
  expect layover.stops(legs, is_watched).map(stop => (stop.escorted_walk, stop.escorted_stay))
    == [(false, false), (link_escorted or (is_watched and terminal == "2"), area_escorted)]
  expect layover.days_in_country(layover.stops(legs, is_watched)) is none
}

test "a stay's days are those of the airport's time zone" {
  tables = Airport { ..sample_airport(), time_zone: "Asia/Tokyo" }
  var layover = Layover(tables, flights("01T16:00", "02T22:00"), at("01T09:00"))
  legs = layover.fresh_route(none, is_watched: false) else panic("the hall is open")
  expect layover.days_in_country(layover.stops(legs, true))
    == DaysInCountry { first_day: march(2), last_day: march(3) }
  expect not layover.stops(legs, true).any(stop => stop.escorted_walk)
}

test "a party that's stranded can always be rebooked, even if its arrival area has gone" {
  tables = sample_airport()
  var booked = flights("01T10:00", "30T10:00")
  booked.arrival.area = "old-pier"
  booked.validate(tables, at("20T10:00"), has_arrived: true)

  var layover = Layover(tables, booked, at("20T10:00"))
  legs = layover.fresh_route("hall", is_watched: false) else panic("the hall is open")
  expect legs.map(leg => leg.from) == [at("20T10:00"), at("30T05:00")]
    and layover.still_permits("hall", legs)
}
