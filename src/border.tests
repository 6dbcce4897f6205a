import ./samples { passport, permit }

fn on(issuer: Code, number: Code) -> Entry {
  Entry { document: passport(issuer).id(), permit: permit(number) }
}

const in_twice: [Side; 6] = [:airside, :landside, :landside, :airside, :landside, :airside]

test "each entry takes its own single-entry permit, and each exit that entry's document" {
  (first, second) = (on("AA", "V1"), on("BB", "V2"))
  expect crossings(none, in_twice, [first, second]) == [
    :airside,
    :enter(first),
    :inside(first),
    :leave(first.document),
    :enter(second),
    :leave(second.document),
  ]
}

test "one single-entry permit doesn't cover two entries, even if it's in two passports" {
  expect crossings(none, in_twice, [on("AA", "V1")]) is none
  expect crossings(none, in_twice, [on("AA", "V1"), on("BB", "V1")]) is none
  expect crossings(none, in_twice, [Entry { ..on("AA", "V1"), permit: permit("V1", :multiple) }])
    is not none
}

test "someone who's in the country leaves on their entry's document, though they have a better one" {
  (used, better) = (on("AA", "V1"), Entry { document: passport("FREE").id(), permit: none })
  expect crossings(used, [:landside, :airside], [better]) == [:inside(used), :leave(used.document)]
  expect crossings(used, [:landside, :airside], []) is not none
}
