// What clients are sent. These types are apart from the stored ones, so that either can change.
import json { Json }
import ./airport { Code, Id, Label, Side }
import ./beds { Booking }
import ./desk { Outcome }
import ./history { Action, Cause, Change, Event }
import ./journey { Pass }
import ./layover { Flight }
import ./papers { DocumentId, Documents }
import ./party { Party }
import ./traveler { Need, Traveler }

pub data WalkView { link: Id, sets_off: Moment, escort: Bool }
pub type Direction = enter | leave
pub data CrossingView { direction: Direction, document: DocumentId, permit: Code? }

pub data PassView {
  number: Int,
  revision: Int,
  area: Id,
  terminal: Label,
  side: Side,
  from: Moment,
  until: Moment,
  escort: Bool,
  walk: WalkView?,
  crossing: CrossingView?,
}

fn of_pass(pass: Pass) -> PassView {
  stop = pass.stop
  PassView {
    number: pass.number,
    revision: pass.revision,
    area: stop.leg.area,
    terminal: stop.terminal,
    side: stop.side,
    from: stop.leg.from,
    until: stop.leg.until,
    escort: stop.escorted_stay,
    walk: stop.leg.walk.map(walk => WalkView {
      link: walk.link,
      sets_off: walk.sets_off,
      escort: stop.escorted_walk,
    }),
    crossing: match pass.border {
      :enter(entry) => CrossingView {
        direction: :enter,
        document: entry.document,
        permit: entry.permit?.number,
      }
      :leave(document) => CrossingView { direction: :leave, document, permit: none }
      :airside | :inside(_) => none
    },
  }
}

pub data TravelerView {
  id: Id,
  name: Label,
  accompanied_by: Id?,
  documents: Documents,
  seen_in: Id?,
  entered_on: DocumentId?,
  bed: Booking?,
  needs: List<Need>,
  passes: List<PassView>,
}

// Only the reply to a change has `changes`.
pub data PartyView {
  id: Text,
  arrival: Flight,
  departure: Flight,
  travelers: List<TravelerView>,
  changes: List<ChangeView>? = none,
}

pub PartyView is Json

pub fn of_party(id: Str, party: Party) -> PartyView {
  var travelers = List<TravelerView>()
  for group in party.groups {
    needs = group.needs()
    for i, traveler in group.travelers {
      travelers.push(TravelerView {
        id: traveler.id,
        name: traveler.name,
        accompanied_by: if i > 0 { group.travelers[0].id } else { none },
        documents: traveler.documents,
        seen_in: group.seen_in,
        entered_on: traveler.journey.entered_on?.document,
        bed: group.bed.booking(),
        needs: needs[i],
        passes: traveler.journey.passes.map(of_pass),
      })
    }
  }

  PartyView { id, arrival: party.flights.arrival, departure: party.flights.departure, travelers }
}

pub data ChangeView { traveler: Id, action: Action, pass: PassView }

fn of_change(change: Change) -> ChangeView {
  ChangeView { traveler: change.traveler, action: change.action, pass: of_pass(change.pass) }
}

pub fn of_outcome(outcome: Outcome) -> PartyView {
  PartyView { ..of_party(outcome.id, outcome.party), changes: outcome.changes.map(of_change) }
}

pub data EventView { at: Moment, by: Text?, cause: Cause, changes: List<ChangeView> }
pub EventView is Json

pub fn of_event(event: Event) -> EventView {
  EventView {
    at: event.at,
    by: event.by,
    cause: event.cause,
    changes: event.changes.map(of_change),
  }
}

pub data TravelerSummary { id: Id, name: Label, needs: List<Need> }

pub data PartySummary {
  id: Text,
  arrival: Flight,
  departure: Flight,
  travelers: List<TravelerSummary>,
}

pub PartySummary is Json

pub fn summary(id: Str, party: Party) -> PartySummary {
  var travelers = List<TravelerSummary>()
  for group in party.groups {
    needs = group.needs()
    for i, traveler in group.travelers {
      travelers.push(TravelerSummary { id: traveler.id, name: traveler.name, needs: needs[i] })
    }
  }

  PartySummary { id, arrival: party.flights.arrival, departure: party.flights.departure, travelers }
}
