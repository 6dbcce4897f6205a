// An adult and the children who are with them, who always share one route.
import time { Date }
import server/store
import ./airport { Airport, Code, Id, Label }
import ./journey { Journey, Stop }
import ./layover { Flights, Layover }
import ./papers { DocumentId, Documents }
import ./route { Leg }

// What staff have to arrange for a traveler.
pub type Need = escort | entry_permit | document | rebooking

// `lacks` has every need but an escort, which the passes show.
pub data Traveler {
  id: Id,
  name: Label,
  documents: Documents,
  journey: Journey = Journey(),
  lacks: List<Need> = [],
}

pub fn Traveler.needs(self) -> List<Need> {
  if @journey.passes.any(pass => pass.needs_escort()) { @lacks + [Need.escort] } else { @lacks }
}

// The first traveler is the adult. `seen_in` is the area of the group's last scan.
pub type Group { pub readonly travelers: List<Traveler>, pub readonly seen_in: Id? }
  claim @travelers.size >= 1

  // A child's passes are for the same areas, links and times as the adult's.
  claim every traveler in @travelers { same_route(traveler.journey, @travelers[0].journey) }

pub Group is store.Row, Equal

fn same_route(a: Journey, b: Journey) -> Bool {
  a.passes.size == b.passes.size
    and every i, pass in a.passes { pass.stop.leg == b.passes[i].stop.leg }
}

// A group of newcomers. Anyone else has to be adopted, so that their journey isn't lost.
pub fn Group.new(adult: Traveler, children: [Traveler]) -> Group {
  proved require adult.journey == Journey() and children.all(child => child.journey == Journey())

  Group { travelers: [adult] + children, seen_in: none }
}

// The same person, with the same papers, on the same side of the border by the same entry, and with
// no pass that had become void.
pub spec fn Traveler.carries_on(self, earlier: Traveler) -> Bool {
  @id == earlier.id
    and @documents == earlier.documents
    and @journey.entered_on == earlier.journey.entered_on
    and @journey.numbers_follow(earlier.journey)
}

pub spec fn Group.carries_on(self, travelers: [Traveler], seen_in: Id?) -> Bool {
  @seen_in == seen_in
    and @travelers.size == travelers.size
    and every i, traveler in @travelers { traveler.carries_on(travelers[i]) }
}

// Whether everyone who has passes has an open way to their flight.
pub spec fn Group.is_routed(self, tables: Airport, flights: Flights) -> Bool {
  every traveler in @travelers {
    traveler.journey.passes.is_empty()
      or flights.are_joined_by(traveler.journey.passes.map(pass => pass.stop.leg), @seen_in, tables)
  }
}

// What a rework keeps, so long as it's still permitted. With `keep_route` each traveler gets the
// best of their papers, and with `keep_route_and_papers` those that their passes already name.
pub type Rework = keep_route_and_papers | keep_route | start_afresh

// Issues passes to everyone in the group, or else withdraws everyone's. `taken` has the numbers of
// the permits that are spent or promised elsewhere.
pub fn Group.rework(edit self, edit layover: Layover, taken: [Code], how: Rework) {
  claim @carries_on(old @travelers, old @seen_in)
  claim @is_routed(layover.tables, layover.flights)

  self = planned(@travelers, @seen_in, edit layover, taken, how)
}

fn planned(
  travelers: [Traveler],
  seen_in: Id?,
  edit layover: Layover,
  taken: [Code],
  how: Rework,
) -> Group {
  require travelers.size >= 1
  claim result.carries_on(travelers, seen_in)
  claim result.is_routed(layover.tables, layover.flights)

  current = travelers[0].journey.route()
  if how is not :start_afresh and layover.still_permits(seen_in, current) {
    kept = sent_along(travelers, seen_in, current, layover, taken, how)
    if kept.has_passes() { return kept }
  }

  legs = layover.fresh_route(seen_in) else []
  sent_along(travelers, seen_in, legs, layover, taken, how)
}

pub fn Group.has_passes(self) -> Bool { not @travelers[0].journey.passes.is_empty() }

fn sent_along(
  travelers: [Traveler],
  seen_in: Id?,
  legs: [Leg],
  layover: Layover,
  taken: [Code],
  how: Rework,
) -> Group {
  require travelers.size >= 1
  proved require legs.is_empty() or layover.flights.are_joined_by(legs, seen_in, layover.tables)
  claim result.carries_on(travelers, seen_in)
  claim result.is_routed(layover.tables, layover.flights)

  each_alone = travelers.map(traveler => traveler.along(legs, layover, taken, how))
  if each_alone.all(traveler => not traveler.journey.passes.is_empty()) {
    return Group { travelers: each_alone, seen_in }
  }

  var held_back = List<Traveler>()
  for i, traveler in travelers {
    held_back.push(Traveler {
      ..traveler,
      journey: traveler.journey.withdrawn(),
      lacks: each_alone[i].lacks,
    })
  }

  Group { travelers: held_back, seen_in }
}

// Returns the traveler with passes for `legs`, or else with none, and with what they lack. There
// are no legs if there's no route.
fn Traveler.along(self, legs: [Leg], layover: Layover, taken: [Code], how: Rework) -> Traveler {
  claim result.carries_on(self)
  claim result.journey.passes.is_empty()
    or (result.journey.passes.size == legs.size
      and every i, pass in result.journey.passes { pass.stop.leg == legs[i] })

  last_day = layover.last_day()
  transit = papers.transit(@documents, layover.tables, last_day)
  stops = layover.stops(legs, transit is some(:escorted))
  ways_in = if layover.stay(stops) is some(stay) {
    ways = papers.ways_in(@documents, layover.tables, stay, taken)
    if how is :keep_route_and_papers {
      @journey.planned_entries().filter(entry => ways.has(entry)) + ways
    } else {
      ways
    }
  } else {
    List<papers.Entry>()
  }

  has_route = @can_take(stops)
  issued = if has_route and transit is not none { @journey.reissued(stops, ways_in) } else { none }

  is_kept_out = has_route and issued is none
  permit_would_help = papers.could_use_permit(@documents, layover.tables, last_day)
  var lacks = List<Need>()
  if not has_route { lacks.push(:rebooking) }
  if transit is none or (is_kept_out and not permit_would_help) { lacks.push(:document) }
  if (is_kept_out and permit_would_help) or @outstays_permit(last_day) { lacks.push(:entry_permit) }
  Traveler { ..self, journey: issued else @journey.withdrawn(), lacks }
}

// A delay can keep someone in the country after their permit ends. They keep their passes, since
// they have to be able to leave, and staff can extend the permit among their documents.
fn Traveler.outstays_permit(self, last_day: Date) -> Bool {
  used = @journey.entered_on?.permit else return false
  listed =
    @documents.flat_map(document => document.permits).filter(permit => permit.number == used.number)
  (listed.first()?.expires else used.expires) < last_day
}

// New tables may have moved an area to the other side of the border, and nobody crosses it that
// way.
fn Traveler.can_take(self, stops: [Stop]) -> Bool {
  first = stops.first() else return false
  (first.side is :landside) == (@journey.entered_on is not none)
    and stops[stops.size - 1].side is :airside
}

// Moves the whole group to the area of their passes at `position`, so a child never goes on alone.
// `shown` has the document that each traveler showed.
pub fn Group.advance(edit self, position: Size, now: Moment, shown: Map<Id, DocumentId>) {
  require position < @travelers[0].journey.passes.size

  var travelers = List<Traveler>()
  for traveler in @travelers {
    travelers.push(Traveler {
      ..traveler,
      journey: traveler.journey.advanced(position, now, shown.get(traveler.id)),
    })
  }

  self = Group { travelers, seen_in: @travelers[0].journey.passes[position].stop.leg.area }
}

// The passes may no longer be right afterward, so rework the group before it's saved.
pub fn Group.set_documents(edit self, member: Size, take documents: Documents) {
  require member < @travelers.size

  @travelers[member].documents = documents
}

// Removes one of the children, and returns them with the passes that they had.
pub fn Group.release(edit self, member: Size) -> Traveler {
  require 1 <= member < @travelers.size

  @travelers.remove(member)
}

// Takes in a child who is where the group is, and gives them the same route as the adult.
pub fn Group.adopt(edit self, child: Traveler, edit layover: Layover, taken: [Code]) {
  claim @carries_on(old @travelers + [child], old @seen_in)
  claim @is_routed(layover.tables, layover.flights)

  self = planned(@travelers + [child], @seen_in, edit layover, taken, :keep_route)
}
