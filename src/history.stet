// What happened to a party's passes, and why.
import json { Json }
import ./airport { Id }
import ./border { may_follow }
import ./journey { Pass }
import ./party { Party }
import ./traveler { Traveler }

pub type Cause =
  | registered
  | rebooked
  | scanned
  | reviewed
  | new_documents
  | handed_over
  | bed
  | child_added

pub Cause is Json

pub type Action = issued | amended | withdrawn | scanned
pub Action is Json

// `pass` is as it was after the change, or just before it was withdrawn or scanned.
pub data Change { traveler: Id, action: Action, pass: Pass }

// Whether this is a scan of the traveler's pass, which takes them from one side of the border to
// the other as they are `earlier` and `later`. An exit has to be on the entry's document.
pub fn Change.accounts_for(self, earlier: Traveler, later: Traveler) -> Bool {
  @action is :scanned
    and @traveler == earlier.id
    and may_follow(earlier.journey.entered_on, @pass.border)
    and later.journey.entered_on == @pass.border.entry()
}

// `by` is the name of the member of staff, and none if new tables made the server act by itself.
pub data Event { at: Moment, by: Text?, cause: Cause, changes: List<Change> }

// What a rework did to each traveler's passes. A child who has just been added had none before.
pub fn changes(before: Party, after: Party) -> List<Change> {
  earlier = Map.of(before.travelers(), traveler => (traveler.id, traveler.journey.passes))
  var found = List<Change>()
  for traveler in after.travelers() {
    old_passes = earlier.get(traveler.id) else []
    new_passes = traveler.journey.passes
    for pass in old_passes {
      if new_passes.any(it => it.number == pass.number) { continue }
      found.push(Change { traveler: traveler.id, action: :withdrawn, pass })
    }

    for pass in new_passes {
      was = old_passes.first_where(it => it.number == pass.number)
      if was?.revision == pass.revision { continue }
      found.push(Change {
        traveler: traveler.id,
        action: if was is none { :issued } else { :amended },
        pass,
      })
    }
  }

  found
}
