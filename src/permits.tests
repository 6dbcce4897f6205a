import ./samples { permit }

test "a permit is promised to one party at a time" {
  var register = Register()
  register.replace_promises("first", [], ["V1"])
  expect register.is_available(permit("V1"), "first")
  expect not register.is_available(permit("V1", each(:single, :multiple)), "second")

  register.replace_promises("second", ["V1"], [])
  expect not register.is_available(permit("V1"), "second")
  register.replace_promises("first", ["V1"], ["V2"])
  expect register.is_available(permit("V1"), "second")
    and not register.is_available(permit("V2"), "second")
}

test "a spent permit stays spent, even if it's then declared as one for multiple entries" {
  var register = Register()
  register.replace_promises("first", [], ["V1"])
  register.use_up(permit("V1"), "first")
  register.replace_promises("first", ["V1"], [])
  expect not register.is_available(permit("V1", each(:single, :multiple)), each("first", "second"))
}

test "a multiple-entry permit can be used again, but not if it turns out to be for one entry" {
  var register = Register()
  register.use_up(permit("V1", :multiple), "first")
  expect register.is_available(permit("V1", :multiple), "second")
  expect not register.is_available(permit("V1"), "first")
}
