// One person in a party: their papers, their passes and what they need.
part choose_papers, needs

import time { Date }
import ./airport { Airport, Code, Id, Label, Transit }
import ./border { may_cross, may_follow }
import ./journey { Journey, Stop }
import ./layover { Flights, Layover, local_day }
import ./papers { DaysInCountry, DocumentId, Documents, Entry, admits }
import ./route { Leg }

// needs.stet says what the last two fields mean, and is the only place that changes them.
pub data Traveler {
  id: Id,
  name: Label,
  documents: Documents,
  journey: Journey = Journey(),
  lacks: List<Need> = [],
  missed_flight: Bool = false,
}

pub spec fn Traveler.lists(self, number: Code) -> Bool {
  any document in @documents {
    any permit in document.permits { permit.number == number }
  }
}

// Whether the two have different ids, and no permit in common.
pub spec fn Traveler.is_apart_from(self, other: Traveler) -> Bool {
  @id != other.id and every number: Code { not (@lists(number) and other.lists(number)) }
}

// The same person, with the same papers, on the same side of the border by the same entry, and with
// no pass that had become void.
pub spec fn Traveler.carries_on(self, earlier: Traveler) -> Bool {
  @id == earlier.id
    and identical(@documents, earlier.documents)
    and @journey.entered_on == earlier.journey.entered_on
    and @journey.has_left == earlier.journey.has_left
    and @journey.numbers_follow(earlier.journey)
}

// Whether this is `earlier` after a scan of their pass at `position`. If that took them across the
// border, they've `shown` the document of the entry that they made or ended.
pub spec fn Traveler.has_used(self, earlier: Traveler, position: Int, shown: DocumentId?) -> Bool {
  pass = earlier.journey.passes.get(position) else return false
  @id == earlier.id
    and identical(@documents, earlier.documents)
    and @journey.numbers_follow(earlier.journey)
    and may_follow(earlier.journey.entered_on, pass.border)
    and @journey.entered_on == pass.border.entry()
    and @journey.has_entered() == (earlier.journey.has_entered() or @journey.entered_on is not none)
    and may_cross(earlier.journey.entered_on, @journey.entered_on, shown)
}

// Whether the passes are those of someone who has entered or has an accepted document, cross the
// border just where the tables have it, end airside, and enter only on papers that let the traveler
// in.
pub spec fn Traveler.has_papers(self, tables: Airport, flights: Flights, taken: [Code]) -> Bool {
  every i, pass in @journey.passes {
    @may_transit(tables, flights)
      and (pass.border.entry() is not none) == (tables.area(pass.stop.leg.area)?.side == :landside)
      and (i > 0 or pass.border is :airside | :inside(_))
      and (i < @journey.passes.size - 1 or pass.border.entry() is none)
      and if pass.border is :enter(entry) {
        @may_enter(entry, pass.stop.leg, tables, flights, taken)
      }
  }
}

// Whether the traveler has entered the country, or else the airport accepts one of their documents
// that lasts until the onward flight.
spec fn Traveler.may_transit(self, tables: Airport, flights: Flights) -> Bool {
  last_day = local_day(tables, flights.departure.at) else return false
  @journey.has_entered() or any document in @documents {
    last_day <= document.expires and tables.acceptance(document.kind, document.issuer) is not none
  }
}

// Whether `entry` is on the traveler's own papers, which are good from the local day of this leg's
// walk to that of the onward flight.
spec fn Traveler.may_enter(
  self,
  entry: Entry,
  leg: Leg,
  tables: Airport,
  flights: Flights,
  taken: [Code],
) -> Bool {
  walk = leg.walk else return false
  first_day = local_day(tables, walk.sets_off) else return false
  last_day = local_day(tables, flights.departure.at) else return false
  any document in @documents {
    admits(document, entry, tables, DaysInCountry { first_day, last_day }, taken)
  }
}
