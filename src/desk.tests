// Long runs of random work at the desk, by parties that share a few permits. An onlooker, who knows
// only the rules in NOTES.md, watches the passes and the border.
import random { Rng }
import time
import server/saved_state
import ./airport { Airport, Code }
import ./group { Group, Traveler }
import ./journey { Pass }
import ./papers { Document }
import ./samples { at, passport, permit, sample_airport, traveler }

type Onlooker {
  entered_on: Map<(Text, Text), DocumentId> = Map(),
  used_permits: List<Text> = [],
  withdrawn: Set<(Text, Text, Int)> = Set(),
  exits: Int = 0,
}

fn Onlooker.watch(edit self, outcome: Outcome, shown: Map<Id, DocumentId>) {
  for Change { traveler: who, action, pass } in outcome.changes {
    expect not @withdrawn.has((outcome.id, who, pass.number))
    if action is :withdrawn { @withdrawn.add((outcome.id, who, pass.number)) }
    if action is not :scanned { continue }

    was_inside = @entered_on.has((outcome.id, who))
    if pass.stop.side is :landside and not was_inside {
      document = shown.get(who) else panic("someone entered with no document")
      @entered_on[(outcome.id, who)] = document
      if document.issuer != "FREE" {
        @used_permits.push(
          pass.border.entry()?.permit?.number else panic("someone entered with no permit")
        )
      }
    } else if pass.stop.side is :airside and was_inside {
      expect @entered_on.swap_remove((outcome.id, who)) == shown.get(who)
      @exits += 1
    }
  }
}

fn Onlooker.inspect(self, state: State) {
  var counted = copy @used_permits
  for (id, party) in state.parties.all().to_list() {
    for group in party.groups {
      for person in group.travelers {
        expect person.journey.route() == group.travelers[0].journey.route()
        expect person.journey.entered_on?.document == @entered_on.get((id, person.id))
        for pass in person.journey.passes {
          if pass.border is :enter(entry) {
            expect person.documents.any(document => document.id() == entry.document)
            if entry.permit is some(used) {
              counted.push(used.number)
            } else {
              expect entry.document.issuer == "FREE"
            }
          }
        }

        expect_open_way(person.journey.passes, party.flights.departure)
      }

      // Nobody is left without passes unless staff are told what's needed.
      expect group.has_passes() or group.travelers.any(person => not person.needs().is_empty())
    }
  }

  expect Set.of(counted).size == counted.size
}

// The piers are closed from 23:00 to 05:00.
fn expect_open_way(passes: [Pass], departure: Flight) {
  for i, pass in passes {
    leg = pass.stop.leg
    if i == passes.size - 1 {
      expect leg.area == departure.area and leg.until == departure.at
    }

    if leg.area != "hall" and (i > 0 or leg.from < leg.until) {
      midnight = time.date(leg.from).start_of_day()
      expect midnight + 5h <= leg.from <= leg.until <= midnight + 23h
    }
  }
}

fn random_documents(edit rng: Rng) -> Documents {
  var documents = List<Document>()
  for issuer in ["AA", "BB"] {
    if rng.below(4) > 0 {
      documents.push(passport(issuer, [permit("V{rng.below(40)}")]))
    }
  }

  if rng.below(4) == 0 { documents.push(passport("FREE")) }
  documents
}

fn random_flight(edit rng: Rng, after: Moment, hours: Int) -> Flight {
  Flight {
    flight: "XX 1",
    area: if rng.below(2) == 0 { "pier-a" } else { "pier-b" },
    at: after + 10m * rng.below(hours * 6),
  }
}

// Does one thing to a party, and returns the outcome and the documents that were shown.
fn random_work(
  edit state: State,
  edit tx: Tx,
  edit rng: Rng,
  id: Str,
) -> (Outcome, Map<Id, DocumentId>) {
  people = find(state, id).travelers()
  person = people[rng.below(people.size)]
  var shown = Map<Id, DocumentId>()
  outcome = match rng.below(10) {
    0 | 1 => rebook(edit state, tx, id, none, random_flight(edit rng, tx.now, 30))
    2 => set_documents(edit state, tx, id, person.id, random_documents(edit rng))
    3 => hand_over(edit state, tx, id, "kid", person.id)
    else => {
      position = rng.below(3)
      for other in people {
        named = other.journey.passes.get(position)?.border.document_to_show()
        shown[other.id] = if rng.below(8) > 0 and named is some(document) {
          document
        } else {
          passport("AA").id()
        }
      }

      number = person.journey.passes.get(position)?.number else rng.below(9)
      scan(edit state, tx, id, person.id, number, shown)
    }
  }

  (outcome, shown)
}

fn random_party(edit rng: Rng, now: Moment) -> Party {
  [ann, kid, bo] = ["ann", "kid", "bo"].map(id => traveler(id, random_documents(edit rng)))
    else panic("there are three")
  flights = Flights {
    arrival: random_flight(edit rng, now, 2),
    departure: random_flight(edit rng, now, 30),
  }

  Party { flights, groups: [Group(ann, [kid]), Group(bo, [])] }
}

test "no run of rebookings, scans, handovers and new documents breaks a rule" {
  set_time_limit(120s)
  var rng = random.new(2), exits = 0, permits_used = 0
  for _ in 0..40 {
    var state = State(), onlooker = Onlooker {}, now = at("01T09:00"), ids = List<Text>()
    state.set_airport(sample_airport(), now)
    for _ in 0..250 {
      now += 10m * rng.below(6)
      var after = copy state, tx = saved_state.fake_tx("agent", now)
      (outcome, shown) = {
        if ids.size < 4 {
          (register(edit after, edit tx, random_party(edit rng, now)), Map<Id, DocumentId>())
        } else {
          random_work(edit after, edit tx, edit rng, ids[rng.below(ids.size)])
        }
      } catch e {
        expect e.status is 400 | 409
        continue
      }

      saved_state.run_rules(state, after, edit tx)
      expect tx.broken_rule is none
      state = after
      ids.push_unique(outcome.id)
      onlooker.watch(outcome, shown)
      onlooker.inspect(state)
    }

    exits += onlooker.exits
    permits_used += onlooker.used_permits.size
  }

  // The runs really do cross the border.
  expect exits > 100 and permits_used > 100
}
