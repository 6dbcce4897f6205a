// An airport for the tests. Both piers close for the night. By day an escorted bus joins them, and
// otherwise the way between them is through the country.
import json
import time
import ./airport { Airport, Code, Id }
import ./layover { Flight, Flights }
import ./papers { Document, DocumentId, Documents, Entries, Permit, Permits }
import ./traveler { Traveler }

pub const tables_json: Str = `
  {
    "time_zone": "UTC",
    "areas": [
      {"id": "pier-a", "terminal": "1", "side": "airside", "closed": [{"from": "23:00", "until": "05:00"}]},
      {"id": "pier-b", "terminal": "2", "side": "airside", "closed": [{"from": "23:00", "until": "05:00"}]},
      {"id": "hall", "terminal": "1", "side": "landside"}
    ],
    "links": [
      {"id": "bus", "from": "pier-a", "to": "pier-b", "minutes": 20, "escorted": true,
       "closed": [{"from": "20:00", "until": "08:00"}]},
      {"id": "border-1", "from": "pier-a", "to": "hall", "minutes": 30},
      {"id": "border-2", "from": "hall", "to": "pier-b", "minutes": 40}
    ],
    "documents": [
      {"kind": "passport", "issuer": "FREE", "transit": "alone", "entry": "free"},
      {"kind": "passport", "transit": "alone", "entry": "with_permit"},
      {"kind": "laissez-passer", "transit": "escorted", "entry": "refused"}
    ]
  }
  `

// The sample tables, with the bus out of service.
pub fn without_bus() -> Text { tables_json.replace(`"20:00"`, `"08:00"`) }

pub fn sample_airport() -> Airport {
  json.try_decode<Airport>(tables_json) else panic("the sample is valid")
}

// A time in March 2027, such as `at("02T06:30")`, in UTC.
pub fn at(day_and_time: Str) -> Moment {
  time.parse("2027-03-{day_and_time}:00Z") else panic("that isn't a time")
}

pub fn march(day: Int) -> time.Date { time.Date.of(2027, 3, day) else panic("that isn't a day") }

pub fn on_the_hour(hour: Int) -> time.TimeOfDay {
  time.TimeOfDay { hour, minute: 0, second: 0, ms: 0 }
}

// One that's valid throughout March 2027. The airport lets in FREE's without a permit. No two
// travelers in a party may list one document, so a second from the same issuer needs a `number`.
pub fn passport(issuer: Code, take permits: Permits = [], number: Code = "P1") -> Document {
  Document { kind: "passport", issuer, number, expires: march(31), permits }
}

pub fn permit(number: Code, entries: Entries = :single) -> Permit {
  Permit { number, entries, valid_from: march(1), expires: march(31) }
}

// From pier A to pier B, or another gate.
pub fn flights(arrives: Str, departs: Str, gate: Id = "pier-b") -> Flights {
  Flights {
    arrival: Flight { flight: "IN 1", area: "pier-a", at: at(arrives) },
    departure: Flight { flight: "OUT 2", area: gate, at: at(departs) },
  }
}

pub fn by_day() -> Flights { flights("01T10:00", "01T14:00") }
pub fn overnight() -> Flights { flights("01T22:00", "02T07:00") }

pub fn traveler(id: Id, take documents: Documents) -> Traveler {
  Traveler { id, name: id, documents }
}

// What a scan has when each of these travelers shows their first document.
pub fn shown_by(travelers: [Traveler]) -> Map<Id, DocumentId> {
  Map.of(travelers, traveler => (traveler.id, traveler.documents[0].id()))
}
