// Finds the best route through a layover. It doesn't look at anyone's permits: the best route
// enters the country as seldom as any can, so no other would take fewer of them. Those whose
// permits have yet to begin ask for one that enters later.
//
// This is Dijkstra's search, over each area's open periods. Someone who reaches an open period
// sooner can wait in it, so a dearer way there is only followed if it's sooner than every cheaper
// one.
part bed_search

import ./beds { Booking }
import ./route { Leg, Trip, Walk, is_permitted }
import ./timetable { Path, Period, Timetable, open_periods }

// Costs are compared field by field, in this order.
data Cost { entries: Int = 0, escorts: Int = 0, walking: Duration = 0s }
Cost is Ordered

// How a visit was reached: from an earlier visit, along one of the timetable's paths.
data Step { previous: Size, path: Size, sets_off: Moment }

// An arrival in one of a place's open periods. Only the start can be in a closed place.
data Visit { place: Size, period: Size?, arrives: Moment, cost: Cost, step: Step? }

fn Visit.comes_before(self, other: Visit) -> Bool {
  (@cost, @arrives) < (other.cost, other.arrives)
}

// Whether a search may take a walk into the country, and how soon that may set off.
type Entering = not_at_all | from(Moment)

// An open period of a place, and what the search knows of it.
data Opening { period: Period, soonest_visit: Moment? = none, best_queued: Visit? = none }

// Returns whether a visit is worth queueing, and if so takes note of it.
fn Opening.offer(edit self, visit: Visit) -> Bool {
  if @soonest_visit is some(soonest) and soonest <= visit.arrives { return false }
  if @best_queued is some(best) and not visit.comes_before(best) {
    return visit.arrives < best.arrives
  }

  @best_queued = visit
  true
}

// Of the permitted routes, returns one with the fewest entries into the country, then the fewest
// escorted legs, and then the least walking. Each of its walks begins as early as it can. If
// someone `is_watched`, a leg that changes terminals airside is escorted too.
pub fn best_route(times: Timetable, trip: Trip, is_watched: Bool) -> List<Leg>? {
  claim if result is some(found) { is_permitted(times, trip, found) }

  var search = try Search.begin(times, trip, is_watched)
  checked(times, trip, try search.run(times, trip, :from(trip.start)))
}

// A search that has found, for every open period and each cost, the soonest way there.
pub type WaysThere { search: Search }

// Just the ways that make no entry, which are the same however long people wait for their permits.
pub fn ways_without_entry(times: Timetable, trip: Trip, is_watched: Bool) -> WaysThere? {
  var search = try Search.begin(times, trip, is_watched)
  search.gate = none
  _ = search.run(times, trip, entering: :not_at_all)
  WaysThere { search }
}

// Goes on from `ways_without_entry`, to the best of the routes whose walks into the country set off
// at `enters_from` or later. It's only for a trip whose best route makes an entry.
pub fn WaysThere.best_route_entering(
  self,
  times: Timetable,
  trip: Trip,
  enters_from: Moment,
) -> List<Leg>? {
  claim if result is some(found) { is_permitted(times, trip, found) }

  gate = times.position(trip.to)
  if @search.visits.any(visit => visit.place == gate and trip.end <= @search.leave_by(visit)) {
    panic("this trip takes an entry")
  }

  var search = @search.over_the_border(times, trip, enters_from)
  search.gate = gate
  checked(times, trip, try search.run(times, trip, :from(enters_from)))
}

// A copy of a search that has made no entry, with its entries from `enters_from` on queued.
fn Search.over_the_border(self, times: Timetable, trip: Trip, enters_from: Moment) -> Search {
  var search = copy self
  for previous, visit in @visits {
    if @leave_by(visit) < enters_from { continue }
    for path in @paths_from[visit.place] {
      if is_entry(times, times.paths[path]) {
        search.follow(times, trip, previous, path, :from(enters_from))
      }
    }
  }

  search
}

fn checked(times: Timetable, trip: Trip, take legs: List<Leg>) -> List<Leg> {
  claim is_permitted(times, trip, result)

  if not is_permitted(times, trip, legs) { panic("the search found a route that isn't permitted") }
  legs
}

// Places and paths go by their positions in the timetable. With no `gate`, it tries every way.
type Search {
  gate: Size?,
  is_watched: Bool,
  paths_from: List<List<Size>>,
  path_periods: List<List<Period>>,
  openings: List<List<Opening>>,
  queue: Heap<Visit>,
  visits: List<Visit> = [],
}

fn Search.begin(times: Timetable, trip: Trip, is_watched: Bool) -> Search? {
  if trip.end < trip.start { return none }
  (start, gate) = (try times.position(trip.from), try times.position(trip.to))

  // It runs past the end, since reaching the gate just at the end is in time.
  span = Period { from: trip.start, until: trip.end + 1ms }
  openings =
    times.places.map(place => open_periods(place.closed, span).map(period => Opening { period }))
  path_periods = times.paths.map(path => open_periods(path.closed, span))
  var paths_from = List.filled(times.places.size, List<Size>())
  for i, path in times.paths { paths_from[path.from].push(i) }

  var queue = Heap<Visit>()
  first_period = openings[start].find_where(opening => opening.period.from == trip.start)
  queue.push(
    Visit { place: start, period: first_period, arrives: trip.start, cost: Cost {}, step: none },
    Visit.comes_before,
  )

  Search { gate, is_watched, paths_from, path_periods, openings, queue }
}

fn Search.run(edit self, times: Timetable, trip: Trip, entering: Entering) -> List<Leg>? {
  while @queue.pop(Visit.comes_before) is some(visit) {
    if visit.period is some(period) {
      edit opening = @openings[visit.place][period]
      if opening.soonest_visit is some(soonest) and soonest <= visit.arrives { continue }
      opening.soonest_visit = visit.arrives
    }

    previous = @visits.size
    @visits.push(visit)
    if visit.place == @gate and trip.end <= @leave_by(visit) {
      return legs_to_last(@visits, times, trip.end)
    }

    for i in 0..@paths_from[visit.place].size {
      @follow(times, trip, previous, @paths_from[visit.place][i], entering)
    }
  }

  none
}

fn Search.leave_by(self, visit: Visit) -> Moment {
  @openings[visit.place][visit.period else return visit.arrives].period.until
}

// Queues a visit to each open period that can be reached from the visit `previous` along the path
// `by`.
fn Search.follow(
  edit self,
  times: Timetable,
  trip: Trip,
  previous: Size,
  by: Size,
  entering: Entering,
) {
  visit = @visits[previous]
  var steps = @steps_from(times, visit, previous, by, visit.arrives, entering) else return
  while @next_step(edit steps, trip) is some((period, next)) {
    if @openings[next.place][period].offer(next) { @queue.push(next, Visit.comes_before) }
  }
}

// The walks from the visit `previous` along the path `by`, of which there's one for each open
// period that they can reach at the place `to`. They set off from `soonest` to `leave_by`, and
// `period` is the next to try.
data Steps {
  previous: Size,
  by: Size,
  to: Size,
  takes: Duration,
  cost: Cost,
  soonest: Moment,
  leave_by: Moment,
  period: Size,
}

// The steps of someone who may leave `visit` from `ready` on. Returns none if the path is an entry,
// and they may make none.
inline fn Search.steps_from(
  self,
  times: Timetable,
  visit: Visit,
  previous: Size,
  by: Size,
  ready: Moment,
  entering: Entering,
) -> Steps? {
  path = times.paths[by]
  var soonest = ready
  if is_entry(times, path) {
    :from(enters_from) = entering else return none
    soonest = max(ready, enters_from)
  }

  Steps {
    previous,
    by,
    to: path.to,
    takes: path.takes,
    cost: cost_after(visit.cost, times, path, @is_watched),
    soonest,
    leave_by: @leave_by(visit),
    period: @openings[path.to].partition_point(it => it.period.until <= soonest + path.takes),
  }
}

// The next open period that the steps reach, and the soonest visit to it.
inline fn Search.next_step(self, edit steps: Steps, trip: Trip) -> (Size, Visit)? {
  while steps.period < @openings[steps.to].size {
    period = steps.period
    steps.period += 1
    open = @openings[steps.to][period].period
    ready = max(steps.soonest, open.from - steps.takes)
    sets_off = try first_chance(@path_periods[steps.by], ready, steps.takes)
    arrives = sets_off + steps.takes
    if sets_off > steps.leave_by or arrives > trip.end { return none }
    if arrives >= open.until { continue }

    step = Step { previous: steps.previous, path: steps.by, sets_off }
    return (period, Visit { place: steps.to, period, arrives, cost: steps.cost, step })
  }

  none
}

fn is_entry(times: Timetable, path: Path) -> Bool {
  times.places[path.from].area.side is :airside and times.places[path.to].area.side is :landside
}

fn cost_after(cost: Cost, times: Timetable, path: Path, is_watched: Bool) -> Cost {
  from = times.places[path.from].area
  to = times.places[path.to].area
  is_escorted = path.escorted or to.escorted or (is_watched and from.changes_terminal_airside(to))
  Cost {
    entries: cost.entries + Int(is_entry(times, path)),
    escorts: cost.escorts + Int(is_escorted),
    walking: cost.walking + path.takes,
  }
}

// The first time from `ready` on at which a whole walk fits in one open period.
fn first_chance(open: [Period], ready: Moment, takes: Duration) -> Moment? {
  for period in open[open.partition_point(it => it.until < ready + takes)..] {
    sets_off = max(ready, period.from)
    if sets_off + takes <= period.until { return sets_off }
  }

  none
}

fn legs_to_last(visits: [Visit], times: Timetable, end: Moment) -> List<Leg> {
  var legs = List<Leg>(), at = visits.size - 1, until = end
  loop {
    visit = visits[at]
    walk =
      visit.step.map(step => Walk { link: times.paths[step.path].link, sets_off: step.sets_off })
    legs.push(Leg { area: times.places[visit.place].area.id, walk, from: visit.arrives, until })
    step = visit.step else break
    at = step.previous
    until = step.sets_off
  }

  legs.reverse()
  legs
}
