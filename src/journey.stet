// One traveler's passes, and which side of the border they're on.
import error
import server/store
import ./airport { Airport, Label, Side }
import ./border { Border, crossings, may_follow }
import ./papers { DocumentId, Entry }
import ./route { Leg }

// A leg of a route as one traveler is to take it, apart from their papers.
pub data Stop { leg: Leg, terminal: Label, side: Side, escorted_walk: Bool, escorted_stay: Bool }

// A pass keeps its number when it's amended, and its revision goes up.
pub data Pass { number: Int, revision: Int, stop: Stop, border: Border }

pub fn Pass.needs_escort(self) -> Bool { @stop.escorted_walk or @stop.escorted_stay }

// `entered_on` is set while the traveler is in the country, and only a scan changes it. `has_left`
// is set for good once they've been scanned out. `passes` are those that are valid, in order, from
// the one for the area where the traveler is. `issued` is the highest number that they've been
// given.
pub type Journey {
  pub readonly entered_on: Entry? = none,
  pub readonly passes: List<Pass> = [],
  issued: Int = 0,
  pub readonly has_left: Bool = false,
}
  // Each exit is on the document of the entry before it, whether that's made or only planned.
  claim every i, pass in @passes {
    may_follow(if i == 0 { @entered_on } else { @passes[i - 1].border.entry() }, pass.border)
  }

  // No two passes count the same single-entry permit.
  // allow(slow-guard): A route has few legs, and only this server writes them.
  claim every i, pass in @passes {
    every j in 0..i {
      pass.border.single_permit() is none
        or pass.border.single_permit() != @passes[j].border.single_permit()
    }
  }

  // Each pass has a number of its own, which has been issued.
  // allow(slow-guard): A route has few legs, and only this server writes them.
  claim every i, pass in @passes {
    pass.number <= @issued and every j in 0..i { @passes[j].number != pass.number }
  }

pub Journey is store.Row, Equal

pub fn Journey.new() -> Journey { Journey {} }

// Whether the traveler has been scanned into the country, even if they've left it since.
pub fn Journey.has_entered(self) -> Bool { @entered_on is not none or @has_left }

pub fn Journey.route(self) -> List<Leg> { @passes.map(pass => pass.stop.leg) }

// The papers on which the passes enter the country, in order.
pub fn Journey.planned_entries(self) -> List<Entry> {
  @passes.filter_map(pass => if pass.border is :enter(entry) { entry } else { none })
}

// Whether any pass's area is no longer on the side that it was issued for.
pub fn Journey.has_border_moved(self, tables: Airport) -> Bool {
  @passes.any(pass => tables.area(pass.stop.leg.area)?.side != pass.stop.side)
}

// Whether each pass's number was still valid in `earlier`, or has been issued since.
pub fn Journey.numbers_follow(self, earlier: Journey) -> Bool {
  @issued >= earlier.issued and @passes.all(pass => {
    pass.number > earlier.issued or earlier.passes.any(it => it.number == pass.number)
  })
}

pub spec fn Journey.has_pass(self, number: Int) -> Bool {
  any pass in @passes { pass.number == number }
}

// Whether the pass with this number has been withdrawn, or left behind by a later scan.
pub spec fn Journey.is_void(self, number: Int) -> Bool {
  number <= @issued and not @has_pass(number)
}

// A pass that's taken away is void, and one that's void is never valid again.
pub proof fn void_for_good(earlier: Journey, later: Journey, number: Int) {
  require later.numbers_follow(earlier)

  claim if earlier.has_pass(number) { later.has_pass(number) or later.is_void(number) }
  claim if earlier.is_void(number) { later.is_void(number) }
}

// This is only for an exit that an older release scanned.
pub fn Journey.record_exit(edit self) { @has_left = true }

pub fn Journey.withdrawn(self) -> Journey {
  claim result.passes.is_empty() and result.entered_on == @entered_on and result.issued == @issued
  claim result.has_left == @has_left

  Journey { ..self, passes: [] }
}

// Returns the journey with a pass for each of `stops`, or none if `ways_in` don't cover them. A
// pass for an area that's still on the way is kept or amended, and the rest are withdrawn.
pub fn Journey.reissued(self, stops: [Stop], ways_in: [Entry]) -> Journey? {
  claim if result is some(next) {
    next.entered_on == @entered_on
      and next.has_left == @has_left
      and next.passes.size == stops.size
      and every i, pass in next.passes {
        pass.stop == stops[i]
          and (pass.border.entry() is not none) == (pass.stop.side is :landside)
          and if pass.border is :enter(entry) { ways_in.has(entry) }
      }
  }

  // The number of a pass that was withdrawn or used is never valid again.
  claim if result is some(next) { next.numbers_follow(self) }

  // A number stays with its area, and no area has one pass withdrawn and another issued.
  claim if result is some(next) {
    every was in @passes {
      every pass in next.passes {
        if pass.stop.leg.area == was.stop.leg.area {
          pass.number <= @issued or next.has_pass(was.number)
        } else {
          pass.number != was.number
        }
      }
    }
  }

  // It's refused only if it enters the country, and no way in can be used again.
  claim if result is none {
    ways_in.all(entry => entry.single_permit() is not none) and any i, stop in stops {
      stop.side is :landside
        and if i == 0 { @entered_on is none } else { stops[i - 1].side is :airside }
    }
  }

  borders = try crossings(@entered_on, stops.map(stop => stop.side), ways_in)
  kept = @kept_for(stops)
  var passes = List<Pass>(), issued = @issued
  for i, stop in stops {
    invariant passes.size == i
      and issued >= @issued
      and every j, pass in passes { pass.stop == stops[j] and pass.border == borders[j] }

    invariant every j, pass in passes {
      pass.number <= issued
        and (if kept[j] is some(was) { pass.number == was.number } else { pass.number > @issued })
        and every k in 0..j { passes[k].number != pass.number }
    }

    if kept[i] is some(was) {
      passes.push(was.amended(stop, borders[i]))
    } else {
      issued += 1
      passes.push(Pass { number: issued, revision: 1, stop, border: borders[i] })
    }
  }

  Journey { ..self, passes, issued }
}

// The pass that each of `stops` keeps, if there's one left for its area. Stops that come by a
// pass's own link choose first, so that in an area that's visited twice, the exit's pass stays the
// exit's.
fn Journey.kept_for(self, stops: [Stop]) -> List<Pass?> {
  claim @are_kept(result, stops)
  claim every i, stop in stops { result[i] is not none or @has_none_left(result, stop) }

  var kept = List<Pass?>(), numbers = Set<Int>()
  for i, stop in stops {
    invariant @are_kept(kept, stops[..i]) and are_numbers_of(numbers, kept)

    spare = @passes.first_where(
      pass => pass.is_spare(stop, numbers) and pass.stop.leg.walk?.link == stop.leg.walk?.link
    )
    if spare is some(pass) { numbers.add(pass.number) }
    kept.push(spare)
  }

  for i, stop in stops {
    invariant @are_kept(kept, stops) and are_numbers_of(numbers, kept)

    if kept[i] is not none { continue }
    spare = @passes.first_where(pass => pass.is_spare(stop, numbers)) else continue
    numbers.add(spare.number)
    kept[i] = spare
  }

  kept
}

// Whether this pass is for the stop's area, and its number isn't among those that are `kept`.
fn Pass.is_spare(self, stop: Stop, kept: Set<Int>) -> Bool {
  @stop.leg.area == stop.leg.area and not kept.has(@number)
}

spec fn are_numbers_of(numbers: Set<Int>, kept: [Pass?]) -> Bool {
  every number: Int {
    numbers.has(number) == any one in kept { one?.number == number }
  }
}

// Whether each of `kept` is a different one of the passes, and is for its stop's area.
spec fn Journey.are_kept(self, kept: [Pass?], stops: [Stop]) -> Bool {
  kept.size == stops.size and every i, one in kept {
    if one is some(pass) {
      @passes.has(pass)
        and pass.stop.leg.area == stops[i].leg.area
        and every j in 0..i { kept[j]?.number != pass.number }
    }
  }
}

spec fn Journey.has_none_left(self, kept: [Pass?], stop: Stop) -> Bool {
  every pass in @passes {
    pass.stop.leg.area != stop.leg.area or any one in kept { one?.number == pass.number }
  }
}

fn Pass.amended(self, stop: Stop, border: Border) -> Pass {
  is_changed = stop != @stop or border != @border
  Pass { number: @number, revision: @revision + Int(is_changed), stop, border }
}

// Returns the journey of someone who has just reached the area of the pass at `position`, and has
// shown `shown`. The passes before it are used up. Fails with 409 if that takes them across the
// border without the right document.
pub fn Journey.advanced(self, position: Size, now: Moment, shown: DocumentId?) -> Journey {
  require position < @passes.size

  // Someone in the country stays there on the same papers, or leaves by showing the same document.
  claim if succeeds and @entered_on is some(entry) {
    result.entered_on == entry or (result.entered_on is none and shown == entry.document)
  }

  // Someone enters on the papers that this pass names, and by showing that document.
  claim if succeeds and @entered_on is none and result.entered_on is some(entry) {
    @passes[position].border == :enter(entry) and shown == entry.document
  }

  claim if succeeds {
    result.issued == @issued
      and result.passes.size == @passes.size - position
      and every i, pass in result.passes {
        earlier = @passes[position + i]
        pass.number == earlier.number
          and pass.stop.leg == if i == 0 { earlier.stop.leg.reached(now) } else { earlier.stop.leg }
      }
  }

  claim if succeeds { result.numbers_follow(self) }

  // An entry is never forgotten, or made up.
  claim if succeeds {
    result.has_entered() == (@has_entered() or result.entered_on is not none)
  }

  // The scan makes just the crossing that its pass names.
  claim if succeeds {
    may_follow(@entered_on, @passes[position].border)
      and result.entered_on == @passes[position].border.entry()
  }

  for i, pass in @passes[..position] {
    invariant i == 0 or @passes[i - 1].border.entry() == @entered_on

    if pass.border.document_to_show() is not none {
      fail error.conflict(
        "An earlier pass crosses the border, so scan that first.",
        code: "border_first",
      )
    }
  }

  pass = @passes[position]
  if pass.border.document_to_show() is some(document) and shown != document {
    fail error.conflict(
      "Each traveler has to show the document that their pass names.",
      code: "wrong_document",
    )
  }

  entered_on = pass.border.entry()
  var passes = copy @passes[position..]
  passes[0].stop = Stop { ..pass.stop, leg: pass.stop.leg.reached(now), escorted_walk: false }
  passes[0].border = if entered_on is some(entry) { :inside(entry) } else { :airside }
  Journey { ..self, entered_on, passes, has_left: @has_left or pass.border is :leave(_) }
}
