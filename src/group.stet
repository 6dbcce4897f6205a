// An adult and the children who are with them, who always share one route.
part choose_route

import error
import time { Date }
import server/store
import ./airport { Airport, Code, Id }
import ./beds { Bed, Booking }
import ./border { crossings }
import ./journey { Journey }
import ./layover { Flights, Layover }
import ./papers { DaysInCountry, DocumentId, Documents }
import ./route { Leg }
import ./traveler { Need, Traveler }

// The first traveler is the adult. `seen_in` is the area of the group's last scan. A booking
// is the whole group's, so they have beds together or not at all.
pub type Group {
  pub readonly travelers: List<Traveler>,
  pub readonly seen_in: Id?,
  pub readonly bed: Bed = :not_booked,
}
  claim @travelers.size >= 1

  // A child's passes are for the same areas, links and times as the adult's.
  claim every traveler in @travelers { same_route(traveler.journey, @travelers[0].journey) }

  // They have beds only where and when their passes have them.
  claim if @bed is :booked(booking) {
    any pass in @travelers[0].journey.passes { booking.is_during(pass.stop.leg) }
  }

pub Group is store.Row, Equal

fn same_route(a: Journey, b: Journey) -> Bool {
  a.passes.size == b.passes.size
    and every i, pass in a.passes { pass.stop.leg == b.passes[i].stop.leg }
}

// A group of newcomers. Anyone else has to be adopted, so that their journey isn't lost.
pub fn Group.new(adult: Traveler, children: [Traveler]) -> Group {
  proved require adult.journey == Journey() and children.all(child => child.journey == Journey())

  Group { travelers: [adult] + children, seen_in: none }
}

// Each traveler's needs, in order. Only the adult is shown as needing a bed.
pub fn Group.needs(self) -> List<List<Need>> {
  List.filled_by(
    @travelers.size,
    i => @travelers[i].needs(has_lost_beds: i == 0 and @bed is :cancelled),
  )
}

pub spec fn Group.carries_on(self, travelers: [Traveler], seen_in: Id?) -> Bool {
  @seen_in == seen_in
    and @travelers.size == travelers.size
    and every i, traveler in @travelers { traveler.carries_on(travelers[i]) }
}

// Whether everyone who has passes has an open way to their flight, and the papers for it.
pub spec fn Group.is_permitted(self, tables: Airport, flights: Flights, taken: [Code]) -> Bool {
  every traveler in @travelers {
    legs = traveler.journey.passes.map(pass => pass.stop.leg)
    (legs.is_empty() or flights.are_joined_by(legs, @seen_in, tables))
      and traveler.has_papers(tables, flights, taken)
  }
}

// Nobody is to be left without passes unless staff are told that something is needed.
spec fn Group.has_passes_or_needs(self) -> Bool {
  @has_passes() or any traveler in @travelers { not traveler.lacks.is_empty() }
}

// Unless a rework starts afresh, it keeps the route and the papers that the passes name, so long as
// they're still permitted. Only a traveler who has `new_documents` gets the best of theirs again. A
// `new_route` keeps just the papers.
pub type Rework = keep_passes | new_documents(Id) | new_route | start_afresh

fn Rework.keeps_papers_of(self, traveler: Id) -> Bool {
  self is not :start_afresh and self != :new_documents(traveler)
}

// Issues passes to everyone in the group, or else withdraws everyone's. `taken` has the numbers of
// the permits that are spent or promised elsewhere.
pub fn Group.rework(edit self, edit layover: Layover, taken: [Code], how: Rework) {
  claim @carries_on(old @travelers, old @seen_in)
  claim @is_permitted(layover.tables, layover.flights, taken)
  claim @has_passes_or_needs()
  claim @bed.is_within(old @bed)

  self = on_kept_or_new_route(@travelers, @seen_in, @bed, edit layover, taken, how)
}

// Plans the group again around a new booking, which is cut to its stay. Fails with 409 if there's
// no route for it. It doesn't ask whether the beds are free.
pub fn Group.book_beds(edit self, wanted: Booking, edit layover: Layover, taken: [Code]) {
  claim @carries_on(old @travelers, old @seen_in)
  claim if succeeds { @is_permitted(layover.tables, layover.flights, taken) }
  claim if succeeds { @bed.is_within(:booked(wanted)) }

  housed = on_new_route(@travelers, @seen_in, wanted, edit layover, taken, :new_route)
  if housed.travelers[0].has_no_route() {
    fail error.conflict("No permitted route stays there in that period.", code: "no_route")
  }

  if not housed.has_passes() {
    fail error.conflict("The group's papers don't cover the route.", code: "no_papers")
  }

  self = housed
}

// With no booking, this only clears the need for one.
pub fn Group.give_up_beds(edit self, edit layover: Layover, taken: [Code]) {
  claim @carries_on(old @travelers, old @seen_in)
  claim identical(@travelers, old @travelers)
    or @is_permitted(layover.tables, layover.flights, taken)

  had_booking = @bed is :booked(_)
  @bed = :not_booked
  if had_booking { @rework(edit layover, taken, :new_route) }
}

fn Group.with_bed(take self, bed: Bed, now: Moment) -> Group {
  claim identical(result.travelers, @travelers) and result.seen_in == @seen_in
  claim result.bed.is_within(bed)

  cut = bed.cut_to(@travelers[0].journey.route(), now)
  Group { ..self, bed: cut }
}

pub fn Group.has_passes(self) -> Bool { not @travelers[0].journey.passes.is_empty() }

pub fn Group.has_anyone_inside(self) -> Bool {
  @travelers.any(traveler => traveler.journey.entered_on is not none)
}

// Moves the whole group to the area of their passes at `position`, so a child never goes on alone.
// `shown` has the document that each traveler showed.
pub fn Group.advance(edit self, position: Size, now: Moment, shown: Map<Id, DocumentId>) {
  require position < @travelers[0].journey.passes.size

  claim if succeeds {
    @travelers.size == old @travelers.size and every i, traveler in @travelers {
      traveler.has_used((old @travelers)[i], position, shown.get(traveler.id))
    }
  }

  claim @bed.is_within(old @bed)

  var travelers = List<Traveler>()
  for traveler in @travelers {
    travelers.push(Traveler {
      ..traveler,
      journey: traveler.journey.advanced(position, now, shown.get(traveler.id)),
    })
  }

  seen_in = @travelers[0].journey.passes[position].stop.leg.area
  self = Group { travelers, seen_in }.with_bed(@bed, now)
}

// The passes may no longer be right afterward, so rework the group before it's saved.
pub fn Group.set_documents(edit self, member: Size, take documents: Documents) {
  require member < @travelers.size

  @travelers[member].documents = documents
}

// Records that the flight has gone without those who are in the country.
pub fn Group.miss_flight(edit self) {
  claim @keeps_passes_and_papers(old self)

  for edit traveler in @travelers { traveler.miss_flight() }
}

// This is only for exits that an older release scanned.
pub fn Group.record_exits(edit self, left: [Id]) {
  claim @keeps_passes_and_papers(old self)

  for edit traveler in @travelers {
    if left.has(traveler.id) { traveler.journey.record_exit() }
  }
}

pub spec fn Group.keeps_passes_and_papers(self, earlier: Group) -> Bool {
  @seen_in == earlier.seen_in
    and @travelers.size == earlier.travelers.size
    and every i, now in @travelers {
      then = earlier.travelers[i]
      now.id == then.id
        and identical(now.documents, then.documents)
        and identical(now.journey.entered_on, then.journey.entered_on)
        and identical(now.journey.passes, then.journey.passes)
        and now.journey.numbers_follow(then.journey)
        and (now.journey.has_left or not then.journey.has_left)
    }
}

// Removes one of the children, and returns them with the passes that they had.
pub fn Group.release(edit self, member: Size) -> Traveler {
  require 1 <= member < @travelers.size

  @travelers.remove(member)
}

// Takes in a child who is where the group is, and gives them the same route as the adult. They
// join any booking that the group keeps, whether or not there's a free bed.
pub fn Group.adopt(edit self, child: Traveler, edit layover: Layover, taken: [Code]) {
  claim @carries_on(old @travelers + [child], old @seen_in)
  claim @is_permitted(layover.tables, layover.flights, taken)
  claim @bed.is_within(old @bed)

  self =
    on_kept_or_new_route(@travelers + [child], @seen_in, @bed, edit layover, taken, :keep_passes)
}
