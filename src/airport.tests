import ./samples { sample_airport, tables_json }

test "an issuer's own row comes before the row for other issuers" {
  var tables = sample_airport()
  if each(false, true) { tables.documents.reverse() }
  expect tables.acceptance("passport", "FREE")?.entry == :free
  expect tables.acceptance("passport", "VISA")?.entry == :with_permit
  expect tables.acceptance("id-card", "FREE") is none
}

test "tables that disagree with each other are refused, and the field is named" {
  sample_airport().validate()
  (right, wrong, field) = each(
    (`"UTC"`, `"Mars/Olympus"`, "time_zone"),
    (`"id": "hall"`, `"id": "pier-a"`, "areas[2].id"),
    (`"id": "border-2"`, `"id": "bus"`, "links[2].id"),
    (`"from": "hall"`, `"from": "moon"`, "links[2].from"),
    (`"to": "hall"`, `"to": "moon"`, "links[1].to"),
    (`"to": "hall"`, `"to": "pier-a"`, "links[1].to"),
    (`"laissez-passer"`, `"passport"`, "documents[2]"),
  )
  tables = json.decode<Airport>(tables_json.replace(right, wrong))
  tables.validate() catch e {
    expect e.status == 400 and error.field_of(e) == field
    return
  }

  expect false
}
