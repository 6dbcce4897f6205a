// What staff have to arrange for a traveler.
//
// A traveler's `lacks` are what their last planning found, and the next one replaces them. An
// escort isn't among them, since the passes show that, and nor is a bed, which is the group's.
//
// A rebooking is needed for either of two reasons, which end at different times, and so are saved
// apart. `lacks` has `:rebooking` only while there's no route. `missed_flight` is set for someone
// who was in the country when their flight went, and lasts until they have passes for another.
part of traveler

pub type Need = escort | entry_permit | document | rebooking | bed

// The needs that staff are shown, in order.
pub fn Traveler.needs(self, has_lost_beds: Bool) -> List<Need> {
  var needs = copy @lacks
  if @missed_flight and not @has_no_route() { needs.insert(0, :rebooking) }
  if has_lost_beds { needs.push(:bed) }
  if @journey.passes.any(pass => pass.needs_escort()) { needs.push(:escort) }
  needs
}

// Whether the last planning found no route, whatever the traveler's papers.
pub fn Traveler.has_no_route(self) -> Bool { @lacks.has(:rebooking) }

// Whether `miss_flight` would give the traveler a need.
pub fn Traveler.may_miss_flight(self) -> Bool {
  @journey.entered_on is not none and not @missed_flight
}

// Records that the flight has gone. Those on the airside are taken to have flown.
pub fn Traveler.miss_flight(edit self) {
  if @may_miss_flight() { @missed_flight = true }
}

// Works out the needs of someone who has just been given passes, or has been left with none.
fn Traveler.update_needs(edit self, layover: Layover, has_route: Bool, has_document: Bool) {
  (last_day, has_passes) = (layover.last_day(), not @journey.passes.is_empty())
  is_kept_out = has_route and not has_passes
  permit_would_help = papers.could_use_permit(@documents, layover.tables, last_day)

  var lacks = List<Need>()
  if not has_route { lacks.push(:rebooking) }
  if not has_document or (is_kept_out and not permit_would_help) { lacks.push(:document) }
  if (is_kept_out and permit_would_help) or @outstays_permit(last_day) { lacks.push(:entry_permit) }
  @lacks = lacks

  if has_passes and not layover.flights.has_gone(layover.now) { @missed_flight = false }
}

// The traveler with no passes, because someone in their group can't have any. They lack what they
// would `alone`, but a missed flight is still missed.
pub fn Traveler.held_back(self, alone: Traveler) -> Traveler {
  Traveler { ..self, journey: @journey.withdrawn(), lacks: alone.lacks }
}

// A delay can keep someone in the country after their permit ends. They keep their passes, since
// they have to be able to leave, and staff can extend the permit among their documents.
fn Traveler.outstays_permit(self, last_day: Date) -> Bool {
  used = @journey.entered_on?.permit else return false
  listed =
    @documents.flat_map(document => document.permits).filter(permit => permit.number == used.number)
  (listed.first()?.expires else used.expires) < last_day
}
