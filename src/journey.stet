// One traveler's passes, and which side of the border they're on.
import server/store
import ./airport { Label, Side }
import ./border { Border, crossings, may_follow }
import ./papers { DocumentId, Entry }
import ./route { Leg }

// A leg of a route as one traveler is to take it, apart from their papers.
pub data Stop { leg: Leg, terminal: Label, side: Side, escorted_walk: Bool, escorted_stay: Bool }

// A pass keeps its number when it's amended, and its revision goes up.
pub data Pass { number: Int, revision: Int, stop: Stop, border: Border }

pub fn Pass.needs_escort(self) -> Bool { @stop.escorted_walk or @stop.escorted_stay }

// `entered_on` is set while the traveler is in the country, and only a scan changes it. `passes`
// are those that are valid, in order, from the one for the area where the traveler is.
pub type Journey {
  pub readonly entered_on: Entry? = none,
  pub readonly passes: List<Pass> = [],
  issued: Int = 0,
}
  // Each exit is on the document of the entry before it, whether that's made or only planned.
  claim every i, pass in @passes {
    may_follow(if i == 0 { @entered_on } else { @passes[i - 1].border.entry() }, pass.border)
  }

  // No two passes count the same single-entry permit.
  // allow(slow-guard): A route has few legs, and only this server writes them.
  claim every i, pass in @passes {
    every j in 0..i {
      pass.border.single_permit() is none
        or pass.border.single_permit() != @passes[j].border.single_permit()
    }
  }

pub Journey is store.Row, Equal

pub fn Journey.new() -> Journey { Journey {} }

pub fn Journey.route(self) -> List<Leg> { @passes.map(pass => pass.stop.leg) }

pub fn Journey.withdrawn(self) -> Journey {
  claim result.passes.is_empty() and result.entered_on == @entered_on

  Journey { ..self, passes: [] }
}

// Returns the journey with a pass for each of `stops`, or none if `ways_in` don't cover them. A
// pass for an area that's still on the way is kept or amended, and the rest are withdrawn.
pub fn Journey.reissued(self, stops: [Stop], ways_in: [Entry]) -> Journey? {
  claim if result is some(next) {
    next.entered_on == @entered_on
      and next.passes.size == stops.size
      and every i, pass in next.passes {
        pass.stop == stops[i]
          and (pass.border.entry() is not none) == (pass.stop.side is :landside)
          and if pass.border is :enter(entry) { ways_in.has(entry) }
      }
  }

  // The number of a pass that was withdrawn or used is never valid again.
  claim if result is some(next) {
    next.issued >= @issued and every pass in next.passes {
      pass.number > @issued or @passes.any(earlier => earlier.number == pass.number)
    }
  }

  borders = try crossings(@entered_on, stops.map(stop => stop.side), ways_in)
  var passes = List<Pass>(), issued = @issued, unmatched = 0
  for i, stop in stops {
    invariant passes.size == i and issued >= @issued and every j, pass in passes {
      pass.stop == stops[j]
        and pass.border == borders[j]
        and (pass.number > @issued or @passes.any(earlier => earlier.number == pass.number))
    }

    if @passes[unmatched..].find_where(pass => pass.stop.leg.area == stop.leg.area)
        is some(offset) {
      passes.push(@passes[unmatched + offset].amended(stop, borders[i]))
      unmatched += offset + 1
    } else {
      issued += 1
      passes.push(Pass { number: issued, revision: 1, stop, border: borders[i] })
    }
  }

  Journey { entered_on: @entered_on, passes, issued }
}

fn Pass.amended(self, stop: Stop, border: Border) -> Pass {
  is_changed = stop != @stop or border != @border
  Pass { number: @number, revision: @revision + Int(is_changed), stop, border }
}
