// The airport of the scenes that need beds or a bus at night, and its usual flights.
import json
import /src/airport { Airport }
import /src/layover { Flights }
import /src/samples { flights }

// An airport like the sample, but its bus runs at all hours, CAN's passports enter freely, and a
// hotel with three beds is ten minutes from the hall.
pub const hotel_tables: Str = `
  {
    "time_zone": "UTC",
    "areas": [
      {"id": "pier-a", "terminal": "1", "side": "airside", "closed": [{"from": "23:00", "until": "05:00"}]},
      {"id": "pier-b", "terminal": "2", "side": "airside", "closed": [{"from": "23:00", "until": "05:00"}]},
      {"id": "hall", "terminal": "1", "side": "landside"},
      {"id": "hotel", "terminal": "1", "side": "landside", "beds": 3}],
    "links": [
      {"id": "bus", "from": "pier-a", "to": "pier-b", "minutes": 20, "escorted": true},
      {"id": "in", "from": "pier-a", "to": "hall", "minutes": 30},
      {"id": "out", "from": "hall", "to": "pier-b", "minutes": 40},
      {"id": "shuttle", "from": "hall", "to": "hotel", "minutes": 10}],
    "documents": [
      {"kind": "passport", "issuer": "CAN", "transit": "alone", "entry": "free"},
      {"kind": "passport", "transit": "alone", "entry": "with_permit"}]
  }
  `

pub fn with_piers_closing(at_time: Str) -> Text { hotel_tables.replace("23:00", at_time) }

pub fn without_hotel() -> Text {
  var tables = json.decode<Airport>(hotel_tables)
  _ = (tables.areas.pop(), tables.links.pop())
  json.encode(tables)
}

// From pier A at 18:00 on the 1st, to pier B.
pub fn leaving(departs: Str) -> Flights { flights("01T18:00", departs) }
