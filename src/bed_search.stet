// Finds the best route that stays in a booked area. Such a route is a way to one of the area's open
// periods, and a way on from it, and neither depends on the other. So one search finds the soonest
// ways to every open period, and another goes back from the gate to find the latest ways on. Both
// serve for any booking.
part of search

// Goes on from `ways_without_entry`. Here and below, no walk into the country sets off before
// `enters_from`.
pub fn WaysThere.with_entries(
  self,
  times: Timetable,
  trip: Trip,
  enters_from: Moment,
) -> WaysThere {
  var search = @search.over_the_border(times, trip, enters_from)
  _ = search.run(times, trip, :from(enters_from))
  WaysThere { search }
}

// What it costs to get to the flight from an open period, for those who leave it by `leave_by`.
data WayOn { place: Size, period: Size, cost: Cost, leave_by: Moment }

fn WayOn.comes_before(self, other: WayOn) -> Bool {
  (@cost, other.leave_by) < (other.cost, @leave_by)
}

// What's known of the ways on from one open period. Each of `ways` is dearer and later than the
// last.
data Exits { ways: List<WayOn> = [], latest: Moment? = none, best_queued: WayOn? = none }

// Returns whether a way is worth queueing, and if so takes note of it.
fn Exits.offer(edit self, way: WayOn) -> Bool {
  if @has_one_as_late(way) { return false }
  if @best_queued is some(best) and not way.comes_before(best) {
    return way.leave_by > best.leave_by
  }

  @best_queued = way
  true
}

fn Exits.has_one_as_late(self, way: WayOn) -> Bool {
  @latest is some(latest) and way.leave_by <= latest
}

// `from` goes by place, and then by open period.
pub type WaysOn { enters_from: Moment, from: List<List<Exits>> }

pub fn WaysThere.ways_on(self, times: Timetable, trip: Trip, enters_from: Moment) -> WaysOn {
  var paths_to = List.filled(times.places.size, List<Size>())
  for i, path in times.paths { paths_to[path.to].push(i) }

  var queue = Heap<WayOn>()
  gate = times.position(trip.to) else panic("the search has found the gate")
  if @search.openings[gate].find_where(it => trip.end <= it.period.until) is some(period) {
    queue.push(WayOn { place: gate, period, cost: Cost {}, leave_by: trip.end }, WayOn.comes_before)
  }

  var ways = WaysOn {
    enters_from,
    from: @search.openings.map(openings => List.filled(openings.size, Exits {})),
  }

  while queue.pop(WayOn.comes_before) is some(way) {
    edit exits = ways.from[way.place][way.period]
    if exits.has_one_as_late(way) { continue }
    exits.ways.push(way)
    exits.latest = way.leave_by
    for by in paths_to[way.place] {
      @search.follow_back(times, trip, way, by, edit ways, edit queue)
    }
  }

  ways
}

// Queues a way on from each open period that leads to `next` along the path `by`.
fn Search.follow_back(
  self,
  times: Timetable,
  trip: Trip,
  next: WayOn,
  by: Size,
  edit found: WaysOn,
  edit queue: Heap<WayOn>,
) {
  path = times.paths[by]
  there = @openings[next.place][next.period].period

  // Nobody may come in just as a place closes, so they're given a minute.
  arrive_by = if there.until > trip.end {
    next.leave_by
  } else {
    min(next.leave_by, there.until - 1m)
  }

  (latest, cost) = (arrive_by - path.takes, cost_after(next.cost, times, path, @is_watched))
  openings = @openings[path.from]
  for period in reverse 0..openings.partition_point(it => it.period.from <= latest) {
    here = openings[period].period
    leave_by = last_chance(@path_periods[by], min(latest, here.until), path.takes) else break
    if leave_by + path.takes < there.from { break }
    if is_entry(times, path) and leave_by < found.enters_from { break }

    way = WayOn { place: path.from, period, cost, leave_by }
    if here.from <= leave_by and found.from[path.from][period].offer(way) {
      queue.push(way, WayOn.comes_before)
    }
  }
}

// The last time up to `latest` at which a whole walk fits in one open period.
fn last_chance(open: [Period], latest: Moment, takes: Duration) -> Moment? {
  for period in reverse open[..open.partition_point(it => it.from <= latest)] {
    sets_off = min(latest, period.until - takes)
    if period.from <= sets_off { return sets_off }
  }

  none
}

// Of the permitted routes with any stay during `wanted`, returns one with the fewest entries into
// the country, then the longest stay, then the fewest escorted legs, and then the least walking.
// Each of its walks begins as early as it can without shortening the stay.
pub fn WaysThere.best_route(
  self,
  times: Timetable,
  trip: Trip,
  ways_on: WaysOn,
  wanted: Booking,
) -> List<Leg>? {
  claim if result is some(found) { is_permitted(times, trip, found) }

  place = try times.position(wanted.area)
  var stays = List<Stay>()
  for i, visit in @search.visits {
    if visit.place != place { continue }
    for way in ways_on.from[place][visit.period else continue].ways {
      (from, until) = (max(visit.arrives, wanted.from), min(way.leave_by, wanted.until))
      if from < until {
        stays.push(Stay { visit: i, from, until, cost: visit.cost.plus(way.cost) })
      }
    }
  }

  best = try stays.min_by(it => (it.cost.entries, it.from - it.until, it.cost, it.from))
  var visits = way_to(@search.visits, best.visit), ready = best.until
  while not @search.is_at_flight(times, trip, visits[visits.size - 1]) {
    next = @search.first_step_on(times, trip, visits, ready, ways_on)
    visits.push(next)
    ready = next.arrives
  }

  checked(times, trip, legs_to_last(visits, times, trip.end))
}

// A stay that begins with one of the search's visits. `cost` is that of its whole route.
data Stay { visit: Size, from: Moment, until: Moment, cost: Cost }

fn Cost.plus(self, other: Cost) -> Cost {
  Cost {
    entries: @entries + other.entries,
    escorts: @escorts + other.escorts,
    walking: @walking + other.walking,
  }
}

// The visits that lead to the one at `last`, as a list of their own.
fn way_to(visits: [Visit], last: Size) -> List<Visit> {
  var way: List<Visit> = [visits[last]]
  while way[way.size - 1].step is some(step) { way.push(visits[step.previous]) }
  way.reverse()
  for i in 1..way.size {
    if edit way[i].step is some(step) { step.previous = i - 1 }
  }

  way
}

fn Search.is_at_flight(self, times: Timetable, trip: Trip, visit: Visit) -> Bool {
  times.places[visit.place].area.id == trip.to and trip.end <= @leave_by(visit)
}

// Of the walks from the last of `visits` that set off from `ready` on, takes the first that leads
// to the flight as cheaply as any does.
fn Search.first_step_on(
  self,
  times: Timetable,
  trip: Trip,
  visits: [Visit],
  ready: Moment,
  ways_on: WaysOn,
) -> Visit {
  previous = visits.size - 1
  visit = visits[previous]
  var choices = List<(Cost, Moment, Visit)>()
  for by in @paths_from[visit.place] {
    var steps =
      @steps_from(times, visit, previous, by, ready, :from(ways_on.enters_from)) else continue
    while @next_step(edit steps, trip) is some((period, next)) {
      ways = ways_on.from[next.place][period].ways
      rest = ways.first_where(it => next.arrives <= it.leave_by) else continue
      choices.push((next.cost.plus(rest.cost), next.arrives - steps.takes, next))
    }
  }

  choices.min_by(choice => (choice.0, choice.1))?.2 else panic("there's a way on from here")
}
