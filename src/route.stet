// A way through a layover, and the check that the airport permits it.
import json { Json }
import ./airport { Airport, Closings, Id }
import ./timetable { Period, Timetable, closed_during, is_open }

// Where and when a route has to start and end.
pub data Trip { from: Id, start: Moment, to: Id, end: Moment }

pub data Walk { link: Id, sets_off: Moment }
pub Walk is Json

// A stay in one area, and the walk that leads to it. A route's first leg has no walk.
pub data Leg { area: Id, walk: Walk?, from: Moment, until: Moment }

// What's left of a leg for someone who has just reached its area.
pub fn Leg.reached(self, now: Moment) -> Leg { Leg { ..self, walk: none, from: now } }

// Whether `legs` make the whole trip with no gap, by areas and links that `tables` have open. Those
// who start in a closed area may leave it at once. `span` is the time whose closings count.
pub spec fn is_open_way(tables: Airport, span: Period, trip: Trip, legs: [Leg]) -> Bool {
  first = legs.first() else return false
  last = legs[legs.size - 1]
  first.area == trip.from
    and first.from == trip.start
    and first.walk is none
    and last.area == trip.to
    and last.until == trip.end
    and every i, leg in legs {
      tables.area(leg.area) is some(area)
        and leg.from <= leg.until
        and ((i == 0 and leg.from == leg.until)
          or stays_open(area.closed, tables, span, leg.from, leg.until))
        and (i == 0 or is_open_walk(tables, span, legs[i - 1], leg))
    }
}

spec fn is_open_walk(tables: Airport, span: Period, previous: Leg, next: Leg) -> Bool {
  walk = next.walk else return false
  walk.sets_off == previous.until and any link in tables.links {
    is_forward = link.from == previous.area and link.to == next.area
    is_back = link.to == previous.area and link.from == next.area
    link.id == walk.link
      and (is_forward or (is_back and not link.one_way))
      and walk.sets_off + 1m * link.minutes <= next.from
      and stays_open(link.closed, tables, span, walk.sets_off, next.from)
  }
}

spec fn stays_open(
  closings: Closings,
  tables: Airport,
  span: Period,
  from: Moment,
  until: Moment,
) -> Bool {
  closed_during(closings, tables, span) is some(closed) and is_open(closed, from, until)
}

pub fn is_permitted(times: Timetable, trip: Trip, legs: [Leg]) -> Bool {
  claim every tables: Airport {
    every span: Period {
      if times.is_of(tables, span) { result == is_open_way(tables, span, trip, legs) }
    }
  }

  first = legs.first() else return false
  last = legs.last() else return false
  if first.area != trip.from or first.from != trip.start or first.walk is not none { return false }
  if last.area != trip.to or last.until != trip.end { return false }

  for i, leg in legs {
    place = times.places[times.position(leg.area) else return false]
    prove every tables: Airport {
      every span: Period {
        if times.is_of(tables, span) {
          tables.area(leg.area) is some(area)
            and closed_during(area.closed, tables, span) == place.closed
        }
      }
    }

    // People who find themselves in a closed area, as after a late flight, may leave it at once.
    leaves_at_once = i == 0 and leg.until == leg.from
    if leg.until < leg.from { return false }
    if not leaves_at_once and not is_open(place.closed, leg.from, leg.until) { return false }
    if i > 0 and not can_walk(times, legs[i - 1], leg) { return false }
  }

  true
}

fn can_walk(times: Timetable, previous: Leg, next: Leg) -> Bool {
  claim every tables: Airport {
    every span: Period {
      if times.is_of(tables, span) { result == is_open_walk(tables, span, previous, next) }
    }
  }

  walk = next.walk else return false
  walk.sets_off == previous.until and times.paths.any(path => {
    path.link == walk.link
      and times.places[path.from].area.id == previous.area
      and times.places[path.to].area.id == next.area
      and walk.sets_off + path.takes <= next.from
      and is_open(path.closed, walk.sets_off, next.from)
  })
}
