// Chooses a group's route. Each of these functions makes one decision, and leaves the rest to the
// next: whether to keep the route, which new one to take, and whether everyone may take it.
part of group

// Keeps the adult's route if `how` allows that, and it's still permitted for everyone. Otherwise it
// takes a new one, and cancels the booking if no route with a stay will do.
fn on_kept_or_new_route(
  travelers: [Traveler],
  seen_in: Id?,
  bed: Bed,
  edit layover: Layover,
  taken: [Code],
  how: Rework,
) -> Group {
  require travelers.size >= 1
  claim result.carries_on(travelers, seen_in)
  claim result.is_permitted(layover.tables, layover.flights, taken)
  claim result.has_passes_or_needs()
  claim result.bed.is_within(bed)

  current = travelers[0].journey.route()
  may_keep = how is :keep_passes | :new_documents(_)
    and not travelers[0].journey.has_border_moved(layover.tables)
  if may_keep and layover.still_permits(seen_in, current) {
    kept = with_passes_for_all_or_none(travelers, seen_in, current, layover, taken, how)
    if kept.has_passes() { return kept.with_bed(bed, layover.now) }
  }

  // A booking whose time is up is just dropped.
  var without: Bed = if bed is :cancelled { :cancelled } else { :not_booked }
  if bed is :booked(booking) and layover.now < booking.until {
    housed = on_new_route(travelers, seen_in, booking, edit layover, taken, how)
    if housed.has_passes() { return housed }
    without = :cancelled
  }

  Group { ..on_new_route(travelers, seen_in, none, edit layover, taken, how), bed: without }
}

// Sends people on the best route that their papers cover, or with a `booking`, the best of those
// with a stay. If there's none, they have no passes, and the needs of the best route.
fn on_new_route(
  travelers: [Traveler],
  seen_in: Id?,
  booking: Booking?,
  edit layover: Layover,
  taken: [Code],
  how: Rework,
) -> Group {
  require travelers.size >= 1
  claim result.carries_on(travelers, seen_in)
  claim result.is_permitted(layover.tables, layover.flights, taken)
  claim result.has_passes_or_needs()
  claim result.bed.is_within(if booking is some(it) { :booked(it) } else { :not_booked })

  wanted = booking.map(it => it.usable(layover.now, layover.flights.departure.at))
  bed: Bed = if wanted is some(it) { :booked(it) } else { :not_booked }
  is_watched = travelers.any(traveler => traveler.is_watched(layover))
  var legs = layover.fresh_route(seen_in, is_watched, wanted: wanted) else []
  on_best = with_passes_for_all_or_none(travelers, seen_in, legs, layover, taken, how)
  if on_best.has_passes() { return on_best.with_bed(bed, layover.now) }

  // A route that waits may take more entries than the last, and so have to wait for more permits.
  // The same day only comes again if the clocks are put back past its midnight.
  var first_day: Date? = none
  while day_to_wait_for(travelers, legs, layover, taken) is some(day) and first_day != day {
    first_day = day
    legs = layover.fresh_route(seen_in, is_watched, first_day, wanted) else break
    waiting = with_passes_for_all_or_none(travelers, seen_in, legs, layover, taken, how)
    if waiting.has_passes() { return waiting.with_bed(bed, layover.now) }
  }

  on_best
}

// The first day from which everyone's permits would cover as many entries as `legs` make. Returns
// none if there's no such day, or they cover them already.
fn day_to_wait_for(travelers: [Traveler], legs: [Leg], layover: Layover, taken: [Code]) -> Date? {
  stops = layover.stops(legs, is_watched: false)
  sides = stops.map(stop => stop.side)
  DaysInCountry { first_day, last_day } = try layover.days_in_country(stops)
  var day = first_day
  for traveler in travelers {
    in_the_end = papers.ways_in(
      traveler.documents,
      layover.tables,
      DaysInCountry { first_day: last_day, last_day },
      taken,
    )
    day = try day.through(last_day).first_where(later => {
      begun =
        in_the_end.filter(entry => entry.permit is not some(permit) or permit.valid_from <= later)
      crossings(traveler.journey.entered_on, sides, begun) is not none
    })
  }

  if day > first_day { day } else { none }
}

// Gives everyone passes for `legs`, unless someone can't take them. Then nobody has any, and each
// has the needs that they would have alone.
fn with_passes_for_all_or_none(
  travelers: [Traveler],
  seen_in: Id?,
  legs: [Leg],
  layover: Layover,
  taken: [Code],
  how: Rework,
) -> Group {
  require travelers.size >= 1
  proved require legs.is_empty() or layover.flights.are_joined_by(legs, seen_in, layover.tables)
  claim result.carries_on(travelers, seen_in)
  claim result.is_permitted(layover.tables, layover.flights, taken)
  claim result.has_passes_or_needs() and result.bed is :not_booked
  claim if every traveler in travelers { traveler.is_welcome(legs, layover) } {
    result.has_passes()
  }

  each_alone = travelers.map(traveler => {
    traveler.with_own_passes(legs, layover, taken, how.keeps_papers_of(traveler.id))
  })

  if each_alone.all(traveler => not traveler.journey.passes.is_empty()) {
    return Group { travelers: each_alone, seen_in }
  }

  var held_back = List<Traveler>()
  for i, traveler in travelers {
    invariant held_back.size == i
      and every j, held in held_back { held.lacks == each_alone[j].lacks }

    held_back.push(traveler.held_back(alone: each_alone[i]))
  }

  Group { travelers: held_back, seen_in }
}
