// The airport during one layover, with its daily closing hours turned into instants.
import tzdata
import zone { LocalTime, Zone }
import ./airport { Airport, Area, Closings, Id, Link }

// It includes `from`, and not `until`.
pub data Period { from: Moment, until: Moment }

pub data Place { area: Area, closed: List<Period> }

// One direction of a link. `from` and `to` are positions in the timetable's places.
pub data Path {
  link: Id,
  from: Size,
  to: Size,
  takes: Duration,
  escorted: Bool,
  closed: List<Period>,
}

pub data Timetable { places: List<Place>, paths: List<Path> }

// It has every closing that touches `from`, `until` or the time between them.
pub fn Timetable.new(tables: Airport, from: Moment, until: Moment) -> Timetable {
  claim result.is_of(tables, Period { from, until })

  local = tables.local_zone()
  places = tables.areas.map(area => Place {
    area,
    closed: closed_periods(area.closed, local, from, until),
  })

  var positions = Map<Text, Size>()
  for position, area in tables.areas {
    invariant every id, at in positions { at < places.size and places[at].area.id == id }

    positions[area.id] = position
  }

  var paths = List<Path>()
  for done, link in tables.links {
    invariant are_paths_of(paths, places, tables.links[..done], tables, Period { from, until })

    path = Path {
      link: link.id,
      from: positions.get(link.from) else panic("a link's ends were validated"),
      to: positions.get(link.to) else panic("a link's ends were validated"),
      takes: 1m * link.minutes,
      escorted: link.escorted,
      closed: closed_periods(link.closed, local, from, until),
    }

    paths.push(path)
    if not link.one_way { paths.push(Path { ..path, from: path.to, to: path.from }) }
  }

  Timetable { places, paths }
}

// Whether this has just the areas and links of `tables`, each with its own closings during `span`.
pub spec fn Timetable.is_of(self, tables: Airport, span: Period) -> Bool {
  tzdata.load(tables.time_zone) is not none
    and @places.size == tables.areas.size
    and are_paths_of(@paths, @places, tables.links, tables, span)
    and every i, place in @places {
      place.area == tables.areas[i]
        and closed_during(place.area.closed, tables, span) == place.closed
    }
}

spec fn are_paths_of(
  paths: [Path],
  places: [Place],
  links: [Link],
  tables: Airport,
  span: Period,
) -> Bool {
  none_is_made_up = every path in paths {
    any link in links {
      path.is_along(link, tables, span)
        and (path.joins(places, link.from, link.to)
          or (not link.one_way and path.joins(places, link.to, link.from)))
    }
  }

  none_is_made_up and every link in links {
    goes_forward = any path in paths {
      path.is_along(link, tables, span) and path.joins(places, link.from, link.to)
    }

    goes_back = any path in paths {
      path.is_along(link, tables, span) and path.joins(places, link.to, link.from)
    }

    goes_forward and (link.one_way or goes_back)
  }
}

spec fn Path.is_along(self, link: Link, tables: Airport, span: Period) -> Bool {
  @link == link.id
    and @takes == 1m * link.minutes
    and closed_during(link.closed, tables, span) == @closed
}

spec fn Path.joins(self, places: [Place], from: Id, to: Id) -> Bool {
  places.get(@from)?.area.id == from and places.get(@to)?.area.id == to
}

// The claims take the word of `closed_periods`, which is only tested.
pub spec fn closed_during(closings: Closings, tables: Airport, span: Period) -> List<Period>? {
  closed_periods(closings, try tzdata.load(tables.time_zone), span.from, span.until)
}

pub fn Timetable.position(self, area: Str) -> Size? {
  @places.find_where(place => place.area.id == area)
}

// Where a change of the clocks repeats or skips a time, the closing takes its longer reading.
fn closed_periods(closings: Closings, local: Zone, from: Moment, until: Moment) -> List<Period> {
  var periods = List<Period>()

  // A closing that began the day before may still last, and a day may have 25 hours.
  dates = local.to_local(from - 48h).date.through(local.to_local(until + 48h).date)
  for day in 1..dates.size {
    // The store's rules depend on this function, so it has to be proved to return.
    invariant periods.size <= 6 * day

    (date, next_date) = (dates[day - 1], dates[day])
    for closing in closings {
      last_date = if closing.from < closing.until { date } else { next_date }
      periods.push(Period {
        from: instants(local, LocalTime { date, time: closing.from }).0,
        until: instants(local, LocalTime { date: last_date, time: closing.until }).1,
      })
    }
  }

  periods
}

// The earliest and the latest instant that a local time can mean.
fn instants(local: Zone, wall: LocalTime) -> (Moment, Moment) {
  match local.to_moment(wall) {
    :unique(instant) => (instant, instant)
    :ambiguous(first, last) | :skipped(first, last) => (first, last)
  }
}

// Whether someone may come in at `from` and stay to `until`. They may leave just as it closes.
pub fn is_open(closed: [Period], from: Moment, until: Moment) -> Bool {
  // Nobody is there at an instant that's closed.
  claim if result {
    every period in closed {
      every instant: Moment {
        if instant == from or from <= instant < until {
          not (period.from <= instant < period.until)
        }
      }
    }
  }

  claim result or any period in closed {
    period.from <= from < period.until or from < period.from < until
  }

  closed.all(period => period.until <= from or (from < period.from and until <= period.from))
}

// The parts of `within` that aren't closed, in order.
pub fn open_periods(closed: [Period], within: Period) -> List<Period> {
  var open = List<Period>(), from = within.from
  for period in closed.sorted_by(period => period.from) {
    until = min(period.from, within.until)
    if from < until { open.push(Period { from, until }) }
    from = max(from, period.until)
  }

  if from < within.until { open.push(Period { from, until: within.until }) }
  open
}
