// The airport during one layover, with its daily closing hours turned into instants.
import zone { LocalTime, Zone }
import ./airport { Airport, Area, Closing, Id }

// It includes `from`, and not `until`.
pub data Period { from: Moment, until: Moment }

pub data Place { area: Area, closed: List<Period> }

// One direction of a link. `from` and `to` are positions in the timetable's places.
pub data Path {
  link: Id,
  from: Size,
  to: Size,
  takes: Duration,
  escorted: Bool,
  closed: List<Period>,
}

pub data Timetable { places: List<Place>, paths: List<Path> }

// It has every closing that touches `from`, `until` or the time between them.
pub fn Timetable.new(tables: Airport, from: Moment, until: Moment) -> Timetable {
  local = tables.local_zone()
  places = tables.areas.map(area => Place {
    area,
    closed: closed_periods(area.closed, local, from, until),
  })

  var positions = Map<Text, Size>()
  for position, area in tables.areas { positions[area.id] = position }

  var paths = List<Path>()
  for link in tables.links {
    path = Path {
      link: link.id,
      from: positions.get(link.from) else panic("a link's ends were validated"),
      to: positions.get(link.to) else panic("a link's ends were validated"),
      takes: 1m * link.minutes,
      escorted: link.escorted,
      closed: closed_periods(link.closed, local, from, until),
    }

    paths.push(path)
    if not link.one_way { paths.push(Path { ..path, from: path.to, to: path.from }) }
  }

  Timetable { places, paths }
}

pub fn Timetable.position(self, area: Str) -> Size? {
  @places.find_where(place => place.area.id == area)
}

// Where a change of the clocks repeats or skips a time, the closing takes its longer reading.
fn closed_periods(closings: [Closing], local: Zone, from: Moment, until: Moment) -> List<Period> {
  var periods = List<Period>()

  // A closing that began the day before may still last, and a day may have 25 hours.
  for date in local.to_local(from - 48h).date.through(local.to_local(until + 24h).date) {
    next_date = date.plus_days(1) else panic("flights are before the year 9999")
    for closing in closings {
      last_date = if closing.from < closing.until { date } else { next_date }
      periods.push(Period {
        from: instants(local, LocalTime { date, time: closing.from }).0,
        until: instants(local, LocalTime { date: last_date, time: closing.until }).1,
      })
    }
  }

  periods
}

// The earliest and the latest instant that a local time can mean.
fn instants(local: Zone, wall: LocalTime) -> (Moment, Moment) {
  match local.to_moment(wall) {
    :unique(instant) => (instant, instant)
    :ambiguous(first, last) | :skipped(first, last) => (first, last)
  }
}

// Whether someone may come in at `from` and stay to `until`. They may leave just as it closes.
pub fn is_open(closed: [Period], from: Moment, until: Moment) -> Bool {
  closed.all(period => period.until <= from or (from < period.from and until <= period.from))
}

// The parts of `within` that aren't closed, in order.
pub fn open_periods(closed: [Period], within: Period) -> List<Period> {
  var open = List<Period>(), from = within.from
  for period in closed.sorted_by(period => period.from) {
    until = min(period.from, within.until)
    if from < until { open.push(Period { from, until }) }
    from = max(from, period.until)
  }

  if from < within.until { open.push(Period { from, until: within.until }) }
  open
}
