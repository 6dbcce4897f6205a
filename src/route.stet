// A way through a layover, and the check that the airport permits it.
import json { Json }
import ./airport { Id }
import ./timetable { Timetable, is_open }

// Where and when a route has to start and end.
pub data Trip { from: Id, start: Moment, to: Id, end: Moment }

pub data Walk { link: Id, sets_off: Moment }
pub Walk is Json

// A stay in one area, and the walk that leads to it. A route's first leg has no walk.
pub data Leg { area: Id, walk: Walk?, from: Moment, until: Moment }

// What's left of a leg for someone who has just reached its area.
pub fn Leg.reached(self, now: Moment) -> Leg { Leg { ..self, walk: none, from: now } }

pub fn is_permitted(times: Timetable, trip: Trip, legs: [Leg]) -> Bool {
  first = legs.first() else return false
  last = legs.last() else return false
  if first.area != trip.from or first.from != trip.start or first.walk is not none { return false }
  if last.area != trip.to or last.until != trip.end { return false }

  for i, leg in legs {
    place = times.places[times.position(leg.area) else return false]

    // People who find themselves in a closed area, as after a late flight, may leave it at once.
    leaves_at_once = i == 0 and leg.until == leg.from
    if leg.until < leg.from { return false }
    if not leaves_at_once and not is_open(place.closed, leg.from, leg.until) { return false }
    if i > 0 and not can_walk(times, legs[i - 1], leg) { return false }
  }

  true
}

fn can_walk(times: Timetable, previous: Leg, next: Leg) -> Bool {
  walk = next.walk else return false
  walk.sets_off == previous.until and times.paths.any(path => {
    path.link == walk.link
      and times.places[path.from].area.id == previous.area
      and times.places[path.to].area.id == next.area
      and walk.sets_off + path.takes <= next.from
      and is_open(path.closed, walk.sets_off, next.from)
  })
}
