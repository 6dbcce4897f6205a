// Which papers a traveler uses at each crossing of the border.
import ./airport { Code, Side }
import ./papers { DocumentId, Entry }

// How one leg of a route stands to the border. `enter` and `leave` cross it on the way to the leg's
// area, and the other two stay on one side.
pub type Border = airside | enter(Entry) | inside(Entry) | leave(DocumentId)

// The papers on which the traveler is in the country during this leg, if they are.
pub fn Border.entry(self) -> Entry? {
  match self {
    :enter(entry) | :inside(entry) => entry
    :airside | :leave(_) => none
  }
}

// The document to show on the way to this leg, if that crosses the border.
pub fn Border.document_to_show(self) -> DocumentId? {
  match self {
    :enter(entry) => entry.document
    :leave(document) => document
    :airside | :inside(_) => none
  }
}

// The single-entry permit that this leg uses up.
pub fn Border.single_permit(self) -> Code? {
  claim if self is :enter(Entry { permit: some(permit), .. }) and permit.entries is :single {
    result == permit.number
  } else {
    result is none
  }

  if self is :enter(entry) { entry.single_permit() } else { none }
}

// Whether a leg may come next, for someone who's in the country on `entered_on`, or else isn't.
pub fn may_follow(entered_on: Entry?, next: Border) -> Bool {
  match next {
    :airside | :enter(_) => entered_on is none
    :inside(entry) => entered_on == entry
    :leave(document) => entered_on is some(entry) and entry.document == document
  }
}

// Whether someone who was in the country on `before`, or wasn't, may be on `after` once they've
// shown this document.
pub spec fn may_cross(before: Entry?, after: Entry?, shown: DocumentId?) -> Bool {
  match (before, after) {
    (some(entry), none) | (none, some(entry)) => shown == entry.document
    else => before == after
  }
}

// Takes a traveler through areas on these sides. Each entry uses the first of `ways_in` that an
// earlier one hasn't used up. Returns none if they run out.
pub fn crossings(entered_on: Entry?, sides: [Side], ways_in: [Entry]) -> List<Border>? {
  claim if result is some(found) {
    found.size == sides.size and every i, border in found {
      may_follow(if i == 0 { entered_on } else { found[i - 1].entry() }, border)
        and (border.entry() is not none) == (sides[i] is :landside)
        and if border is :enter(entry) { ways_in.has(entry) }
    }
  }

  // No single-entry permit is counted twice.
  claim if result is some(found) {
    every i, border in found {
      every j in 0..i {
        border.single_permit() is none or border.single_permit() != found[j].single_permit()
      }
    }
  }

  // Someone who can enter as often as they like is never turned down.
  claim if ways_in.any(entry => entry.single_permit() is none) { result is not none }

  // Nor is someone who has a way in, and has to enter once, or who needn't enter at all.
  claim if result is none {
    any i in 0..sides.size {
      enters_at(entered_on, sides, i)
        and (ways_in.is_empty() or any j in 0..i { enters_at(entered_on, sides, j) })
    }
  }

  var borders = List<Border>()
  for side in sides {
    inside_on = if borders.last() is some(last) { last.entry() } else { entered_on }
    next: Border = match (inside_on, side) {
      (none, :airside) => :airside
      (none, :landside) => :enter(try ways_in.first_where(entry => is_unused(entry, borders)))
      (some(entry), :landside) => :inside(entry)
      (some(entry), :airside) => :leave(entry.document)
    }

    borders.push(next)
  }

  borders
}

spec fn enters_at(entered_on: Entry?, sides: [Side], i: Int) -> Bool {
  sides.get(i) == :landside
    and if i == 0 { entered_on is none } else { sides.get(i - 1) == :airside }
}

fn is_unused(entry: Entry, earlier: [Border]) -> Bool {
  number = entry.single_permit() else return true
  earlier.all(border => border.single_permit() != number)
}
