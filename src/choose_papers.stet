// Chooses the papers on which one traveler takes a route, and issues their passes for it.
part of traveler

// Whether the route starts on the traveler's side of the border and ends airside, and either they
// need no permit, or it makes no entry and they may be in transit.
pub spec fn Traveler.is_welcome(self, legs: [Leg], layover: Layover) -> Bool {
  first = legs.first() else return false
  makes_no_entry = every i in 1..legs.size {
    layover.tables.area(legs[i - 1].area)?.side != :airside
      or layover.tables.area(legs[i].area)?.side != :landside
  }

  (layover.tables.area(first.area)?.side == :landside) == (@journey.entered_on is not none)
    and layover.tables.area(legs[legs.size - 1].area)?.side == :airside
    and (@needs_no_permit(layover)
      or (makes_no_entry and @may_transit(layover.tables, layover.flights)))
}

spec fn Traveler.needs_no_permit(self, layover: Layover) -> Bool {
  last_day = local_day(layover.tables, layover.flights.departure.at) else return false
  any document in @documents {
    last_day <= document.expires
      and layover.tables.acceptance(document.kind, document.issuer)?.entry == :free
  }
}

// Returns the traveler with passes for `legs`, or else with none, and with what they lack. It takes
// no account of their group. There are no legs if there's no route. One who `keeps_papers` enters
// on those that their passes already name, so long as they're still good.
pub fn Traveler.with_own_passes(
  self,
  legs: [Leg],
  layover: Layover,
  taken: [Code],
  keeps_papers: Bool,
) -> Traveler {
  proved require every i in 1..legs.size { legs[i].walk?.sets_off == legs[i - 1].until }
  claim result.carries_on(self)
  claim if @is_welcome(legs, layover) { not result.journey.passes.is_empty() }
  claim result.has_papers(layover.tables, layover.flights, taken)
  claim not result.journey.passes.is_empty() or not result.lacks.is_empty()
  claim result.journey.passes.is_empty()
    or (result.journey.passes.size == legs.size
      and every i, pass in result.journey.passes { pass.stop.leg == legs[i] })

  by_documents = papers.transit(@documents, layover.tables, layover.last_day())
  transit = @transit(by_documents)
  stops = layover.stops(legs, transit is some(:escorted))
  ways_in = @ways_in(stops, layover, taken, keeps_papers)

  has_route = @can_take(stops)
  issued = if has_route and transit is not none { @journey.reissued(stops, ways_in) } else { none }
  var planned = Traveler { ..self, journey: issued else @journey.withdrawn() }
  planned.update_needs(layover, has_route, has_document: by_documents is not none)
  planned
}

// Someone who has entered the country has to be able to reach their flight, so if their documents
// don't allow that, they're escorted.
fn Traveler.transit(self, by_documents: Transit?) -> Transit? {
  if by_documents is none and @journey.has_entered() { :escorted } else { by_documents }
}

pub fn Traveler.is_watched(self, layover: Layover) -> Bool {
  @transit(papers.transit(@documents, layover.tables, layover.last_day())) is some(:escorted)
}

// The papers on which the traveler may make any of the entries among `stops`, best first.
fn Traveler.ways_in(
  self,
  stops: [Stop],
  layover: Layover,
  taken: [Code],
  keeps_papers: Bool,
) -> List<Entry> {
  proved require every i in 1..stops.size { stops[i].leg.walk?.sets_off == stops[i - 1].leg.until }
  claim every i in 1..stops.size {
    if stops[i - 1].side is :airside and stops[i].side is :landside {
      (every entry in result {
        @may_enter(entry, stops[i].leg, layover.tables, layover.flights, taken)
      }) and if @needs_no_permit(layover) { result.any(entry => entry.permit is none) }
    }
  }

  days = layover.days_in_country(stops) else return []
  ways = papers.ways_in(@documents, layover.tables, days, taken)
  if not keeps_papers { return ways }
  @journey.planned_entries().filter(entry => ways.has(entry)) + ways
}

// New tables may have moved an area to the other side of the border, and nobody crosses it that
// way.
fn Traveler.can_take(self, stops: [Stop]) -> Bool {
  first = stops.first() else return false
  (first.side is :landside) == (@journey.entered_on is not none)
    and stops[stops.size - 1].side is :airside
}
