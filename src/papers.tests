import ./samples { march, passport, permit, sample_airport }

// The permit of each way in, or else its document's issuer, for a stay from March 2 to 3.
fn ways(documents: [Document], taken: [Code] = []) -> List<Text> {
  days = DaysInCountry { first_day: march(2), last_day: march(3) }
  ways_in(documents, sample_airport(), days, taken)
    .map(entry => "{entry.permit?.number else entry.document.issuer}")
}

fn laissez_passer() -> Document {
  Document { ..passport("UN", [permit("L1")]), kind: "laissez-passer" }
}

test "a single-entry permit is the last resort, and the one that expires soonest goes first" {
  permits = [
    permit("LATE"),
    Permit { ..permit("SOON"), expires: march(9) },
    permit("MANY", :multiple),
  ]
  expect ways([passport("VISA", permits), passport("FREE")]) == ["FREE", "MANY", "SOON", "LATE"]
}

test "papers have to be valid from the first day of the stay to the last" {
  (from, until, is_valid) = each((2, 3, true), (3, 9, false), (1, 2, false), (9, 1, false))
  dated = Permit { ..permit("V1"), valid_from: march(from), expires: march(until) }
  expect ways([passport("VISA", [dated])]).size == Int(is_valid)

  expect ways([Document { ..passport("FREE"), expires: march(3) }]) == ["FREE"]
  expect ways([Document { ..passport("VISA", [permit("V1")]), expires: march(2) }]).is_empty()
}

test "a permit doesn't help if it's taken, or if its document is refused" {
  expect ways([passport("VISA", [permit("V1"), permit("V2")])], ["V1"]) == ["V2"]
  expect ways([laissez_passer(), Document { ..passport("FREE"), kind: "library-card" }]).is_empty()
  expect could_use_permit([passport("VISA")], sample_airport(), march(31))
  expect not could_use_permit(
    [laissez_passer(), Document { ..passport("VISA"), expires: march(2) }],
    sample_airport(),
    march(3),
  )
}

test "the best of the valid documents decides who changes terminals alone" {
  (tables, expired) = (sample_airport(), Document { ..passport("VISA"), expires: march(2) })
  expect transit([expired], tables, march(2)) == :alone
  expect transit([expired], tables, march(3)) is none and transit([], tables, march(3)) is none
  expect transit([expired, laissez_passer()], tables, march(3)) == :escorted
  expect transit([laissez_passer(), passport("VISA"), laissez_passer()], tables, march(3)) == :alone
}
