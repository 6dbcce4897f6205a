import random
import time
import ./airport { Closing }
import ./samples { at, sample_airport }

// The open periods of an area with these closing hours.
fn opening(time_zone: Str, hours: [(Str, Str)], from: Moment, until: Moment) -> List<Period> {
  var tables = sample_airport()
  tables.time_zone = time_zone
  tables.areas[0].closed = hours.map(((start, end)) => Closing {
    from: time.TimeOfDay.parse(start) else panic("that isn't a time"),
    until: time.TimeOfDay.parse(end) else panic("that isn't a time"),
  })

  open_periods(Timetable(tables, from, until).places[0].closed, Period { from, until })
}

fn period(from: Str, until: Str) -> Period { Period { from: at(from), until: at(until) } }

test "closing hours repeat each day in local time, and may have begun the day before" {
  expect opening("Asia/Tokyo", [("23:00", "05:00")], at("01T16:00"), at("03T00:00"))
    == [period("01T20:00", "02T14:00"), period("02T20:00", "03T00:00")]
}

test "a night is an hour shorter when the clocks go forward" {
  expect opening("Europe/Berlin", [("23:00", "05:00")], at("27T12:00"), at("28T12:00"))
    == [period("27T12:00", "27T22:00"), period("28T03:00", "28T12:00")]
}

test "a closing takes its longer reading if the clocks skip or repeat its time" {
  expect opening("Europe/Berlin", [("02:15", "02:45")], at("28T00:00"), at("28T03:00"))
    == [period("28T00:00", "28T00:15"), period("28T01:45", "28T03:00")]

  autumn = time.parse("2027-10-31T00:00:00Z") else panic("that's a time")
  expect opening("Europe/Berlin", [("02:15", "02:45")], autumn, autumn + 3h) == [
    Period { from: autumn, until: autumn + 15m },
    Period { from: autumn + 105m, until: autumn + 3h },
  ]
}

test "closings that meet leave no instant open, and equal times close the whole day" {
  expect opening("UTC", [("00:00", "04:00"), ("22:00", "00:00")], at("01T21:00"), at("02T05:00"))
    == [period("01T21:00", "01T22:00"), period("02T04:00", "02T05:00")]
  expect opening("UTC", [("09:00", "09:00")], at("01T00:00"), at("05T00:00")).is_empty()
}

test "someone may come as it opens and leave as it closes, but not come as it closes" {
  night = [period("01T23:00", "02T05:00")]
  expect is_open(night, at("01T20:00"), at("01T23:00"))
    and is_open(night, at("02T05:00"), at("02T05:00"))
  expect not is_open(night, at("01T23:00"), at("01T23:00"))
  expect not is_open(night, at("01T20:00"), at("01T23:01"))
    and not is_open(night, at("02T04:59"), at("02T06:00"))
  expect not is_open(night, at("01T20:00"), at("02T06:00"))
}

test "a link has a path each way, unless it's one-way" {
  var tables = sample_airport()
  tables.links[1].one_way = true
  expect Timetable(tables, at("01T09:00"), at("01T12:00")).paths.map(path => (path.from, path.to))
    == [(0, 1), (1, 0), (0, 2), (2, 1), (1, 2)]
}

fn random_time(edit rng: random.Rng) -> time.TimeOfDay {
  time.TimeOfDay { hour: rng.below(24), minute: 15 * rng.below(4), second: 0, ms: 0 }
}

// The proofs rest on `closed_periods`, so this checks it the other way round, from each instant to
// what the airport's clocks show.
test "an area is closed whenever the local clock says so, and otherwise only as the clocks change" {
  var tables = sample_airport(), rng = random.new(1)
  (time_zone, day) = each(
    ("Europe/Berlin", "2027-03-28"),
    ("Europe/Berlin", "2027-10-31"),
    ("America/Santiago", "2027-04-04"),  // Its clocks change at midnight.
    ("America/Santiago", "2027-09-05"),
    ("Australia/Lord_Howe", "2027-10-03"),  // Its change by half an hour.
    ("Pacific/Kiritimati", "2028-02-29"),
    ("Pacific/Pago_Pago", "9998-12-27"),
  )
  tables.time_zone = time_zone
  local = tables.local_zone()
  around = time.parse("{day}T00:00:00Z") else panic("that's a time")
  for _ in 0..150 {
    closing = Closing { from: random_time(edit rng), until: random_time(edit rng) }
    tables.areas[0].closed = [closing]
    (from, quarters) = (around - 48h + 15m * rng.below(300), rng.below(200))
    closed = Timetable(tables, from, from + 15m * quarters).places[0].closed
    for quarter in 0..=quarters {
      instant = from + 15m * quarter
      shown = local.to_local(instant).time
      (has_begun, has_ended) = (closing.from <= shown, closing.until <= shown)
      is_closed = if closing.from < closing.until {
        has_begun and not has_ended
      } else {
        has_begun or not has_ended
      }

      clocks_change = local.offset_at(instant - 1h).seconds != local.offset_at(instant + 1h).seconds
      if is_closed or not clocks_change {
        expect is_open(closed, instant, instant) == not is_closed
      }
    }
  }
}
