// The tables that the airport's staff supply: areas and links with their closing hours, and the
// travel documents that are accepted.
import error
import json { Json }
import time { TimeOfDay }
import tzdata
import zone

// Staff choose these, for areas, links and travelers. They have one spelling, and fit in a path.
pub type Id = Text
  where 1 <= it.size <= 40 and it.bytes.all(b => b is 'a'..='z' | '0'..='9' | '-' | '_'),
    "must be 1 to 40 lower-case letters, digits, hyphens and underscores"

// An issuer, or the number of a document or a permit. It has one spelling too, or else "ab 12" and
// "AB12" would count as two permits.
pub type Code = Text
  where 1 <= it.size <= 40 and it.bytes.all(b => b is 'A'..='Z' | '0'..='9'),
    "must be 1 to 40 capital letters and digits"

pub type Label = Text where 1 <= it.size <= 200

// Landside is the country's side of the border.
pub type Side = airside | landside

// Hours that are closed every day, in local time. Unless `until` is later than `from`, it's on the
// next day, so equal times close the whole day.
pub data Closing { from: TimeOfDay, until: TimeOfDay }
pub type Closings = List<Closing> where it.size <= 6

pub type BedCount = Int where 0 <= it <= 5_000

pub data Area {
  id: Id,
  terminal: Label,
  side: Side,
  escorted: Bool = false,
  closed: Closings = [],
  beds: BedCount = 0,
}

// Some documents don't let their holder make such a change without an escort.
pub fn Area.changes_terminal_airside(self, next: Area) -> Bool {
  @terminal != next.terminal and @side is :airside and next.side is :airside
}

pub type LinkMinutes = Int where 1 <= it <= 1440

// A link between an airside and a landside area crosses the border.
pub data Link {
  id: Id,
  from: Id,
  to: Id,
  minutes: LinkMinutes,
  one_way: Bool = false,
  escorted: Bool = false,
  closed: Closings = [],
}

// Whether a document's holder may change terminals airside alone.
pub type Transit = alone | escorted

// Whether a document's holder may enter the country.
pub type Admission = free | with_permit | refused

// A row with no issuer is for the issuers that have no row of their own.
pub data AcceptedDocument { kind: Id, issuer: Code? = none, transit: Transit, entry: Admission }

pub type Areas = List<Area> where it.size <= 200
pub type Links = List<Link> where it.size <= 1_000
pub type AcceptedDocuments = List<AcceptedDocument> where it.size <= 5_000

pub data Airport { time_zone: Label, areas: Areas, links: Links, documents: AcceptedDocuments }
pub Airport is Json

pub fn Airport.area(self, id: Str) -> read Area? {
  claim if result is some(area) {
    @areas.has(area) and area.id == id
  } else {
    @areas.all(area => area.id != id)
  }

  @areas.first_where(area => area.id == id)
}

// An area that isn't in the tables has none.
pub fn Airport.beds_in(self, area: Str) -> BedCount { @area(area)?.beds else 0 }

pub fn Airport.local_zone(self) -> zone.Zone {
  tzdata.load(@time_zone) else panic("the tables' time zone was validated")
}

// Returns none if the airport doesn't accept such a document.
pub fn Airport.acceptance(self, kind: Str, issuer: Str) -> read AcceptedDocument? {
  // The claims about papers call this, so only this claim would notice a mistake in it.
  claim match result {
    some(row) => @documents.has(row) and row.kind == kind and match row.issuer {
      some(own) => own == issuer
      none => not @documents.any(it => it.kind == kind and it.issuer is some(own) and own == issuer)
    }
    none => every row in @documents {
      row.kind != kind or (row.issuer is some(own) and own != issuer)
    }
  }

  @documents.first_where(row => row.kind == kind and row.issuer is some(own) and own == issuer)
    else @documents.first_where(row => row.kind == kind and row.issuer is none)
}

// Fails with 400 unless the tables agree with each other.
pub fn Airport.validate(self) {
  if tzdata.load(@time_zone) is none { fail invalid("time_zone", "isn't a known time zone") }

  var area_ids = Set<Text>(), link_ids = Set<Text>(), kinds = Set<(Text, Text?)>()
  for i, area in @areas {
    if not area_ids.add(area.id) { fail invalid("areas[{i}].id", "is listed twice") }
  }

  for i, link in @links {
    if not link_ids.add(link.id) { fail invalid("links[{i}].id", "is listed twice") }
    if not area_ids.has(link.from) { fail invalid("links[{i}].from", "isn't an area") }
    if not area_ids.has(link.to) { fail invalid("links[{i}].to", "isn't an area") }
    if link.from == link.to { fail invalid("links[{i}].to", "is where the link starts") }
  }

  for i, row in @documents {
    if not kinds.add((row.kind, row.issuer)) { fail invalid("documents[{i}]", "is listed twice") }
  }
}

// A 400 about one field of a request.
pub fn invalid(field: Str, take why: error.Sentence) -> error.Error {
  error.with_field(error.bad_request(why), field)
}
