// A traveler's documents and permits, and what they allow at this airport.
import json { Json }
import time { Date }
import ./airport { Airport, Code, Id, Transit }

pub data DocumentId { kind: Id, issuer: Code, number: Code }
pub DocumentId is Json, Ordered

pub type Entries = single | multiple

// An entry permit, such as a visa. Its number identifies it, whoever presents it.
pub data Permit { number: Code, entries: Entries, valid_from: Date, expires: Date }
pub type Permits = List<Permit> where it.size <= 10

// A document or a permit is still valid on the day that it expires.
pub data Document { kind: Id, issuer: Code, number: Code, expires: Date, permits: Permits = [] }
pub Document is Json

pub type Documents = List<Document> where it.size <= 10

pub fn Document.id(self) -> DocumentId {
  DocumentId { kind: @kind, issuer: @issuer, number: @number }
}

// The papers on which someone enters the country.
pub data Entry { document: DocumentId, permit: Permit? }
pub Entry is Json

// The number of the permit that this entry uses up, if it does.
pub fn Entry.single_permit(self) -> Code? {
  claim (result is not none) == (@permit is some(Permit { entries: :single, .. }))
  claim if result is some(number) { @permit?.number == number }

  permit = try @permit
  if permit.entries is :single { permit.number } else { none }
}

// The local days that papers have to cover, from the first entry to the onward flight.
pub data DaysInCountry { first_day: Date, last_day: Date }

// Returns none if the airport accepts none of the documents that last until `last_day`.
pub fn transit(documents: [Document], tables: Airport, last_day: Date) -> Transit? {
  claim (result is not none) == any document in documents {
    last_day <= document.expires and tables.acceptance(document.kind, document.issuer) is not none
  }

  var best: Transit? = none
  for document in documents {
    row = tables.acceptance(document.kind, document.issuer) else continue
    if last_day <= document.expires and best is not some(:alone) { best = row.transit }
  }

  best
}

// Whether a permit would help, which it doesn't if no document could carry one.
pub fn could_use_permit(documents: [Document], tables: Airport, last_day: Date) -> Bool {
  documents.any(document => {
    last_day <= document.expires
      and tables.acceptance(document.kind, document.issuer)?.entry == :with_permit
  })
}

// The ways in which the holder may enter the country, best first: with no permit, on one for
// multiple entries, and then on the single-entry permit that expires soonest. `taken` has the
// numbers of the permits that are spent or promised elsewhere.
pub fn ways_in(
  documents: [Document],
  tables: Airport,
  days: DaysInCountry,
  taken: [Code],
) -> List<Entry> {
  claim every entry in result {
    any document in documents { admits(document, entry, tables, days, taken) }
  }

  // No way is left out.
  claim every document in documents {
    every entry: Entry {
      if admits(document, entry, tables, days, taken) { result.has(entry) }
    }
  }

  claim every document in documents {
    if days.last_day <= document.expires
        and tables.acceptance(document.kind, document.issuer)?.entry == :free {
      result.any(entry => entry.permit is none)
    }
  }

  var ways = List<Entry>()
  for document in documents { ways.extend(ways_in_on(document, tables, days, taken)) }
  ways.sorted_by(entry => match entry.permit {
    none => (0, days.last_day)
    some(permit) => (if permit.entries is :multiple { 1 } else { 2 }, permit.expires)
  })
}

fn ways_in_on(
  document: Document,
  tables: Airport,
  days: DaysInCountry,
  taken: [Code],
) -> List<Entry> {
  claim every entry in result { admits(document, entry, tables, days, taken) }
  claim every entry: Entry {
    if admits(document, entry, tables, days, taken) { result.has(entry) }
  }

  row = tables.acceptance(document.kind, document.issuer) else return []
  if document.expires < days.last_day { return [] }
  match row.entry {
    :refused => []
    :free => [Entry { document: document.id(), permit: none }]
    :with_permit => document.permits
      .filter(
        permit => permit.valid_from <= days.first_day
          and days.last_day <= permit.expires
          and not taken.has(permit.number)
      )
      .map(permit => Entry { document: document.id(), permit })
  }
}

// Whether this document, and the permit in it if it needs one, let its holder in for these days.
pub spec fn admits(
  document: Document,
  entry: Entry,
  tables: Airport,
  days: DaysInCountry,
  taken: [Code],
) -> Bool {
  row = tables.acceptance(document.kind, document.issuer) else return false
  is_this_one = entry.document.kind == document.kind
    and entry.document.issuer == document.issuer
    and entry.document.number == document.number
  is_this_one and days.last_day <= document.expires and match entry.permit {
    none => row.entry is :free
    some(permit) => row.entry is :with_permit
      and document.permits.has(permit)
      and not taken.has(permit.number)
      and permit.valid_from <= days.first_day
      and days.last_day <= permit.expires
  }
}
