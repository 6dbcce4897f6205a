// An adult and the children who are with them, who always share one route.
part choose_route

import error
import time { Date }
import server/store
import ./airport { Airport, Code, Id, Label, Transit }
import ./beds { Bed, Booking }
import ./border { crossings, may_cross, may_follow }
import ./journey { Journey, Stop }
import ./layover { Flights, Layover, local_day }
import ./papers { DocumentId, Documents, Entry, Stay, admits }
import ./route { Leg }

// What staff have to arrange for a traveler.
pub type Need = escort | entry_permit | document | rebooking | bed

// `lacks` has every need but an escort, which the passes show, and a bed, which the group does.
// Someone who was in the country when their flight went has `missed_flight`, and so needs a
// rebooking, until they have passes for one that hasn't gone.
pub data Traveler {
  id: Id,
  name: Label,
  documents: Documents,
  journey: Journey = Journey(),
  lacks: List<Need> = [],
  missed_flight: Bool = false,
}

pub spec fn Traveler.lists(self, number: Code) -> Bool {
  any document in @documents {
    any permit in document.permits { permit.number == number }
  }
}

// Whether the two have different ids, and no permit in common.
pub spec fn Traveler.is_apart_from(self, other: Traveler) -> Bool {
  @id != other.id and every number: Code { not (@lists(number) and other.lists(number)) }
}

// The first traveler is the adult. `seen_in` is the area of the group's last scan. A booking
// is the whole group's, so they have beds together or not at all.
pub type Group {
  pub readonly travelers: List<Traveler>,
  pub readonly seen_in: Id?,
  pub readonly bed: Bed = :not_booked,
}
  claim @travelers.size >= 1

  // A child's passes are for the same areas, links and times as the adult's.
  claim every traveler in @travelers { same_route(traveler.journey, @travelers[0].journey) }

  // They have beds only where and when their passes have them.
  claim if @bed is :booked(booking) {
    any pass in @travelers[0].journey.passes { booking.is_during(pass.stop.leg) }
  }

pub Group is store.Row, Equal

fn same_route(a: Journey, b: Journey) -> Bool {
  a.passes.size == b.passes.size
    and every i, pass in a.passes { pass.stop.leg == b.passes[i].stop.leg }
}

// A group of newcomers. Anyone else has to be adopted, so that their journey isn't lost.
pub fn Group.new(adult: Traveler, children: [Traveler]) -> Group {
  proved require adult.journey == Journey() and children.all(child => child.journey == Journey())

  Group { travelers: [adult] + children, seen_in: none }
}

// Each traveler's needs, in order.
pub fn Group.needs(self) -> List<List<Need>> {
  List.filled_by(@travelers.size, i => {
    var needs = copy @travelers[i].lacks
    if @travelers[i].missed_flight and not needs.has(:rebooking) { needs.insert(0, :rebooking) }
    if i == 0 and @bed is :cancelled { needs.push(:bed) }
    if @travelers[i].journey.passes.any(pass => pass.needs_escort()) { needs.push(:escort) }
    needs
  })
}

// The same person, with the same papers, on the same side of the border by the same entry, and with
// no pass that had become void.
pub spec fn Traveler.carries_on(self, earlier: Traveler) -> Bool {
  @id == earlier.id
    and identical(@documents, earlier.documents)
    and @journey.entered_on == earlier.journey.entered_on
    and @journey.has_left == earlier.journey.has_left
    and @journey.numbers_follow(earlier.journey)
}

pub spec fn Group.carries_on(self, travelers: [Traveler], seen_in: Id?) -> Bool {
  @seen_in == seen_in
    and @travelers.size == travelers.size
    and every i, traveler in @travelers { traveler.carries_on(travelers[i]) }
}

// Whether everyone who has passes has an open way to their flight, and the papers for it.
pub spec fn Group.is_permitted(self, tables: Airport, flights: Flights, taken: [Code]) -> Bool {
  every traveler in @travelers {
    legs = traveler.journey.passes.map(pass => pass.stop.leg)
    (legs.is_empty() or flights.are_joined_by(legs, @seen_in, tables))
      and traveler.has_papers(tables, flights, taken)
  }
}

// Whether the passes are those of someone who has entered or has an accepted document, cross the
// border just where the tables have it, end airside, and enter only on papers that let the traveler
// in.
pub spec fn Traveler.has_papers(self, tables: Airport, flights: Flights, taken: [Code]) -> Bool {
  every i, pass in @journey.passes {
    @may_transit(tables, flights)
      and (pass.border.entry() is not none) == (tables.area(pass.stop.leg.area)?.side == :landside)
      and (i > 0 or pass.border is :airside | :inside(_))
      and (i < @journey.passes.size - 1 or pass.border.entry() is none)
      and if pass.border is :enter(entry) {
        @may_enter(entry, pass.stop.leg, tables, flights, taken)
      }
  }
}

// Whether the traveler has entered the country, or else the airport accepts one of their documents
// that lasts until the onward flight.
spec fn Traveler.may_transit(self, tables: Airport, flights: Flights) -> Bool {
  last_day = local_day(tables, flights.departure.at) else return false
  @journey.has_entered() or any document in @documents {
    last_day <= document.expires and tables.acceptance(document.kind, document.issuer) is not none
  }
}

// Whether `entry` is on the traveler's own papers, which are good from the local day of this leg's
// walk to that of the onward flight.
spec fn Traveler.may_enter(
  self,
  entry: Entry,
  leg: Leg,
  tables: Airport,
  flights: Flights,
  taken: [Code],
) -> Bool {
  walk = leg.walk else return false
  first_day = local_day(tables, walk.sets_off) else return false
  last_day = local_day(tables, flights.departure.at) else return false
  any document in @documents {
    admits(document, entry, tables, Stay { first_day, last_day }, taken)
  }
}

// Nobody is to be left without passes unless staff are told that something is needed.
spec fn Group.has_passes_or_needs(self) -> Bool {
  @has_passes() or any traveler in @travelers { not traveler.lacks.is_empty() }
}

// Unless a rework starts afresh, it keeps the route and the papers that the passes name, so long as
// they're still permitted. Only a traveler who has `new_documents` gets the best of theirs again. A
// `new_route` keeps just the papers.
pub type Rework = keep_passes | new_documents(Id) | new_route | start_afresh

// Issues passes to everyone in the group, or else withdraws everyone's. `taken` has the numbers of
// the permits that are spent or promised elsewhere.
pub fn Group.rework(edit self, edit layover: Layover, taken: [Code], how: Rework) {
  claim @carries_on(old @travelers, old @seen_in)
  claim @is_permitted(layover.tables, layover.flights, taken)
  claim @has_passes_or_needs()
  claim @bed.is_within(old @bed)

  self = on_kept_or_new_route(@travelers, @seen_in, @bed, edit layover, taken, how)
}

// Plans the group again around a new booking, which is cut to its stay. Fails with 409 if there's
// no route for it. It doesn't ask whether the beds are free.
pub fn Group.book_beds(edit self, wanted: Booking, edit layover: Layover, taken: [Code]) {
  claim @carries_on(old @travelers, old @seen_in)
  claim if succeeds { @is_permitted(layover.tables, layover.flights, taken) }
  claim if succeeds { @bed.is_within(:booked(wanted)) }

  housed = on_new_route(@travelers, @seen_in, wanted, edit layover, taken, :new_route)
  if housed.travelers[0].lacks.has(:rebooking) {
    fail error.conflict("No permitted route stays there in that period.", code: "no_route")
  }

  if not housed.has_passes() {
    fail error.conflict("The group's papers don't cover the route.", code: "no_papers")
  }

  self = housed
}

// With no booking, this only clears the need for one.
pub fn Group.give_up_beds(edit self, edit layover: Layover, taken: [Code]) {
  claim @carries_on(old @travelers, old @seen_in)
  claim identical(@travelers, old @travelers)
    or @is_permitted(layover.tables, layover.flights, taken)

  had_booking = @bed is :booked(_)
  @bed = :not_booked
  if had_booking { @rework(edit layover, taken, :new_route) }
}

fn Group.with_bed(take self, bed: Bed, now: Moment) -> Group {
  claim identical(result.travelers, @travelers) and result.seen_in == @seen_in
  claim result.bed.is_within(bed)

  cut = bed.cut_to(@travelers[0].journey.route(), now)
  Group { ..self, bed: cut }
}

pub fn Group.has_passes(self) -> Bool { not @travelers[0].journey.passes.is_empty() }

pub fn Group.has_anyone_inside(self) -> Bool {
  @travelers.any(traveler => traveler.journey.entered_on is not none)
}

// Whether the route starts on the traveler's side of the border and ends airside, and either they
// need no permit, or it makes no entry and they may be in transit.
spec fn Traveler.is_welcome(self, legs: [Leg], layover: Layover) -> Bool {
  first = legs.first() else return false
  makes_no_entry = every i in 1..legs.size {
    layover.tables.area(legs[i - 1].area)?.side != :airside
      or layover.tables.area(legs[i].area)?.side != :landside
  }

  (layover.tables.area(first.area)?.side == :landside) == (@journey.entered_on is not none)
    and layover.tables.area(legs[legs.size - 1].area)?.side == :airside
    and (@needs_no_permit(layover)
      or (makes_no_entry and @may_transit(layover.tables, layover.flights)))
}

spec fn Traveler.needs_no_permit(self, layover: Layover) -> Bool {
  last_day = local_day(layover.tables, layover.flights.departure.at) else return false
  any document in @documents {
    last_day <= document.expires
      and layover.tables.acceptance(document.kind, document.issuer)?.entry == :free
  }
}

// Returns the traveler with passes for `legs`, or else with none, and with what they lack. There
// are no legs if there's no route.
fn Traveler.with_own_passes(
  self,
  legs: [Leg],
  layover: Layover,
  taken: [Code],
  how: Rework,
) -> Traveler {
  proved require every i in 1..legs.size { legs[i].walk?.sets_off == legs[i - 1].until }
  claim result.carries_on(self)
  claim if @is_welcome(legs, layover) { not result.journey.passes.is_empty() }
  claim result.has_papers(layover.tables, layover.flights, taken)
  claim not result.journey.passes.is_empty() or not result.lacks.is_empty()
  claim result.journey.passes.is_empty()
    or (result.journey.passes.size == legs.size
      and every i, pass in result.journey.passes { pass.stop.leg == legs[i] })

  last_day = layover.last_day()
  by_documents = papers.transit(@documents, layover.tables, last_day)
  transit = @transit(by_documents)
  stops = layover.stops(legs, transit is some(:escorted))
  ways_in = @ways_in(stops, layover, taken, how)

  has_route = @can_take(stops)
  issued = if has_route and transit is not none { @journey.reissued(stops, ways_in) } else { none }

  is_kept_out = has_route and issued is none
  permit_would_help = papers.could_use_permit(@documents, layover.tables, last_day)
  var lacks = List<Need>()
  if not has_route { lacks.push(:rebooking) }
  if by_documents is none or (is_kept_out and not permit_would_help) { lacks.push(:document) }
  if (is_kept_out and permit_would_help) or @outstays_permit(last_day) { lacks.push(:entry_permit) }
  missed_flight = @missed_flight and (issued is none or layover.flights.has_gone(layover.now))
  Traveler { ..self, journey: issued else @journey.withdrawn(), lacks, missed_flight }
}

// Someone who has entered the country has to be able to reach their flight, so if their documents
// don't allow that, they're escorted.
fn Traveler.transit(self, by_documents: Transit?) -> Transit? {
  if by_documents is none and @journey.has_entered() { :escorted } else { by_documents }
}

fn Traveler.is_watched(self, layover: Layover) -> Bool {
  @transit(papers.transit(@documents, layover.tables, layover.last_day())) is some(:escorted)
}

// The papers on which the traveler may make any of the entries among `stops`, best first.
fn Traveler.ways_in(
  self,
  stops: [Stop],
  layover: Layover,
  taken: [Code],
  how: Rework,
) -> List<Entry> {
  proved require every i in 1..stops.size { stops[i].leg.walk?.sets_off == stops[i - 1].leg.until }
  claim every i in 1..stops.size {
    if stops[i - 1].side is :airside and stops[i].side is :landside {
      (every entry in result {
        @may_enter(entry, stops[i].leg, layover.tables, layover.flights, taken)
      }) and if @needs_no_permit(layover) { result.any(entry => entry.permit is none) }
    }
  }

  stay = layover.stay(stops) else return []
  ways = papers.ways_in(@documents, layover.tables, stay, taken)
  if how is :start_afresh or how == :new_documents(@id) { return ways }
  @journey.planned_entries().filter(entry => ways.has(entry)) + ways
}

// A delay can keep someone in the country after their permit ends. They keep their passes, since
// they have to be able to leave, and staff can extend the permit among their documents.
fn Traveler.outstays_permit(self, last_day: Date) -> Bool {
  used = @journey.entered_on?.permit else return false
  listed =
    @documents.flat_map(document => document.permits).filter(permit => permit.number == used.number)
  (listed.first()?.expires else used.expires) < last_day
}

// New tables may have moved an area to the other side of the border, and nobody crosses it that
// way.
fn Traveler.can_take(self, stops: [Stop]) -> Bool {
  first = stops.first() else return false
  (first.side is :landside) == (@journey.entered_on is not none)
    and stops[stops.size - 1].side is :airside
}

// Moves the whole group to the area of their passes at `position`, so a child never goes on alone.
// `shown` has the document that each traveler showed.
pub fn Group.advance(edit self, position: Size, now: Moment, shown: Map<Id, DocumentId>) {
  require position < @travelers[0].journey.passes.size

  claim if succeeds {
    @travelers.size == old @travelers.size and every i, traveler in @travelers {
      traveler.has_used((old @travelers)[i], position, shown.get(traveler.id))
    }
  }

  claim @bed.is_within(old @bed)

  var travelers = List<Traveler>()
  for traveler in @travelers {
    travelers.push(Traveler {
      ..traveler,
      journey: traveler.journey.advanced(position, now, shown.get(traveler.id)),
    })
  }

  seen_in = @travelers[0].journey.passes[position].stop.leg.area
  self = Group { travelers, seen_in }.with_bed(@bed, now)
}

// Whether this is `earlier` after a scan of their pass at `position`. If that took them across the
// border, they've `shown` the document of the entry that they made or ended.
pub spec fn Traveler.has_used(self, earlier: Traveler, position: Int, shown: DocumentId?) -> Bool {
  pass = earlier.journey.passes.get(position) else return false
  @id == earlier.id
    and identical(@documents, earlier.documents)
    and @journey.numbers_follow(earlier.journey)
    and may_follow(earlier.journey.entered_on, pass.border)
    and @journey.entered_on == pass.border.entry()
    and @journey.has_entered() == (earlier.journey.has_entered() or @journey.entered_on is not none)
    and may_cross(earlier.journey.entered_on, @journey.entered_on, shown)
}

// The passes may no longer be right afterward, so rework the group before it's saved.
pub fn Group.set_documents(edit self, member: Size, take documents: Documents) {
  require member < @travelers.size

  @travelers[member].documents = documents
}

// Records that the flight has gone without those who are in the country.
pub fn Group.miss_flight(edit self) {
  claim @keeps_passes_and_papers(old self)

  for edit traveler in @travelers {
    if traveler.journey.entered_on is not none { traveler.missed_flight = true }
  }
}

// This is only for exits that an older release scanned.
pub fn Group.record_exits(edit self, left: [Id]) {
  claim @keeps_passes_and_papers(old self)

  for edit traveler in @travelers {
    if left.has(traveler.id) { traveler.journey.record_exit() }
  }
}

pub spec fn Group.keeps_passes_and_papers(self, earlier: Group) -> Bool {
  @seen_in == earlier.seen_in
    and @travelers.size == earlier.travelers.size
    and every i, now in @travelers {
      then = earlier.travelers[i]
      now.id == then.id
        and identical(now.documents, then.documents)
        and identical(now.journey.entered_on, then.journey.entered_on)
        and identical(now.journey.passes, then.journey.passes)
        and now.journey.numbers_follow(then.journey)
        and (now.journey.has_left or not then.journey.has_left)
    }
}

// Removes one of the children, and returns them with the passes that they had.
pub fn Group.release(edit self, member: Size) -> Traveler {
  require 1 <= member < @travelers.size

  @travelers.remove(member)
}

// Takes in a child who is where the group is, and gives them the same route as the adult. They
// join any booking that the group keeps, whether or not there's a free bed.
pub fn Group.adopt(edit self, child: Traveler, edit layover: Layover, taken: [Code]) {
  claim @carries_on(old @travelers + [child], old @seen_in)
  claim @is_permitted(layover.tables, layover.flights, taken)
  claim @bed.is_within(old @bed)

  self =
    on_kept_or_new_route(@travelers + [child], @seen_in, @bed, edit layover, taken, :keep_passes)
}
