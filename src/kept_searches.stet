// The searches that a party's groups share, so that each is made only once. They're all for one
// timetable, one start time and one flight.
import ./airport { Id, Side }
import ./beds { Booking }
import ./route { Leg, Trip, is_permitted }
import ./search { WaysOn, WaysThere, ways_without_entry }
import ./timetable { Timetable }

// On the largest tables a search takes about 8 MB, so a party in many areas can't keep them all.
// This is enough for each day that groups in one area may wait for.
const max_kept = 16

// Groups share a search if they set out from the same area, and both or neither are watched.
data Start { area: Id, is_watched: Bool }

// Past the border, they also have to wait for the same time, but not to book the same beds.
data ToBeds { start: Start, enters_from: Moment }

// The ways on to the flight don't depend on where a group sets out from.
data FromBeds { is_watched: Bool, enters_from: Moment }

pub type KeptSearches {
  without_entry: Map<Start, WaysThere> = Map(),
  to_beds: Map<ToBeds, WaysThere> = Map(),
  from_beds: Map<FromBeds, WaysOn> = Map(),
}

pub fn KeptSearches.new() -> KeptSearches { KeptSearches {} }

// The best route that sets off into the country at `enters_from` or later. It's only for a trip
// whose best route makes an entry.
pub fn KeptSearches.route_with_later_entry(
  edit self,
  times: Timetable,
  trip: Trip,
  is_watched: Bool,
  enters_from: Moment,
) -> List<Leg>? {
  claim if result is some(legs) { is_permitted(times, trip, legs) }

  nearby = kept_or_searched(edit @without_entry, times, trip, is_watched)
    else panic("this trip has a route")
  legs = nearby.best_route_entering(times, trip, enters_from)
  @forget_if_too_many()
  legs
}

// The best route with a stay during `wanted`, of those that set off into the country at
// `enters_from` or later.
pub fn KeptSearches.route_with_stay(
  edit self,
  times: Timetable,
  trip: Trip,
  is_watched: Bool,
  enters_from: Moment,
  wanted: Booking,
) -> List<Leg>? {
  claim if result is some(legs) { is_permitted(times, trip, legs) }

  nearby = try kept_or_searched(edit @without_entry, times, trip, is_watched)
  ways_there = @to_beds.get_or_insert_by(
    ToBeds { start: Start { area: trip.from, is_watched }, enters_from },
    () => nearby.with_entries(times, trip, enters_from),
  )

  // Those who enter the country on the way to their beds have done their waiting by then.
  enters_first = side_of(times, trip.from) == :airside and side_of(times, wanted.area) == :landside
  enters_later_from = if enters_first { trip.start } else { enters_from }
  ways_on = @from_beds.get_or_insert_by(
    FromBeds { is_watched, enters_from: enters_later_from },
    () => nearby.ways_on(times, trip, enters_later_from),
  )

  legs = ways_there.best_route(times, trip, ways_on, wanted)
  @forget_if_too_many()
  legs
}

// The trip's ways that make no entry. Returns none if it can't begin.
fn kept_or_searched(
  edit kept: Map<Start, WaysThere>,
  times: Timetable,
  trip: Trip,
  is_watched: Bool,
) -> edit WaysThere? {
  start = Start { area: trip.from, is_watched }
  if not kept.has(start) {
    kept[start] = try ways_without_entry(times, trip, is_watched)
  }

  kept.get(start)
}

fn KeptSearches.forget_if_too_many(edit self) {
  if @without_entry.size + @to_beds.size > max_kept { (@without_entry, @to_beds) = (Map(), Map()) }
  if @from_beds.size > max_kept { @from_beds = Map() }
}

fn side_of(times: Timetable, area: Str) -> Side? {
  times.places[try times.position(area)].area.side
}
