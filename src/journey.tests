import ./airport { Id }
import ./route { Walk }
import ./samples { at, passport, permit }

fn stop(area: Id, until: Str) -> Stop {
  Stop {
    leg: Leg { area, walk: none, from: at("01T10:00"), until: at(until) },
    terminal: "1",
    side: if area == "hall" { :landside } else { :airside },
    escorted_walk: false,
    escorted_stay: false,
  }
}

fn visa() -> Entry {
  Entry { document: passport("VISA").id(), permit: permit("V1") }
}

fn Journey.along(self, stops: [Stop]) -> Journey {
  @reissued(stops, [visa()]) else panic("the visa covers it")
}

fn Journey.numbers(self) -> List<(Int, Int)> { @passes.map(pass => (pass.number, pass.revision)) }

test "a pass is kept, amended or withdrawn, and a new one gets a new number" {
  first = Journey().along([stop("a", "01T11:00"), stop("b", "01T12:00"), stop("c", "01T13:00")])
  expect first.numbers() == [(1, 1), (2, 1), (3, 1)]

  second = first.along([stop("a", "01T11:00"), stop("hall", "01T12:00"), stop("c", "01T14:00")])
  expect second.numbers() == [(1, 1), (4, 1), (3, 2)]
  expect second.passes[2].border == :leave(visa().document)
  expect second.withdrawn().along([stop("a", "01T11:00")]).numbers() == [(5, 1)]
}

test "two stays in one area have two passes" {
  night = [stop("a", "01T11:00"), stop("hall", "01T12:00"), stop("a", "01T14:00")]
  expect Journey().along([stop("a", "01T12:00")]).along(night).numbers() == [(1, 2), (2, 1), (3, 1)]
  expect Journey().reissued(night, []) is none
}

test "a pass keeps its number when the route takes its areas in another order" {
  direct = [stop("a", "01T11:00"), stop("hall", "01T12:00"), stop("b", "01T14:00")]
  by_way_of_b = [direct[0], stop("b", "01T11:30"), direct[1], direct[2]]
  expect Journey().along(direct).along(by_way_of_b).passes[2].number == 2
}

fn Stop.by(self, link: Id) -> Stop {
  Stop { ..self, leg: Leg { ..@leg, walk: Walk { link, sets_off: at("01T10:00") } } }
}

test "of two stays in one area, the one that comes by the same link keeps the pass" {
  direct = [
    stop("a", "01T11:00"),
    stop("hall", "01T12:00").by("in"),
    stop("b", "01T14:00").by("out"),
  ]
  by_way_of_b = [direct[0], stop("b", "01T11:30").by("bus"), direct[1].by("out"), direct[2]]
  longer = Journey().along(direct).along(by_way_of_b)
  expect longer.numbers() == [(1, 1), (4, 1), (2, 2), (3, 1)]
  expect longer.along(direct).numbers() == [(1, 1), (2, 3), (3, 1)]
}

fn night() -> Journey {
  Journey().along([
    stop("a", "01T11:00"),
    stop("hall", "01T12:00"),
    stop("b", "01T13:00"),
    stop("c", "01T14:00"),
  ])
}

test "the border is crossed one pass at a time, and on the pass's document" {
  (now, right, wrong) = (at("01T11:00"), visa().document, each(none, some(passport("FREE").id())))
  expect night().advanced(1, now, wrong) fails error.Error { code: "wrong_document", .. }
  expect night().advanced(each(2, 3), now, right) fails error.Error { code: "border_first", .. }

  inside = night().advanced(1, now, right)
  expect inside.entered_on == visa() and inside.numbers() == [(2, 1), (3, 1), (4, 1)]
  expect inside.passes[0].border.single_permit() is none
  expect inside.advanced(1, now, wrong) fails error.Error { code: "wrong_document", .. }
  expect inside.advanced(2, now, right) fails error.Error { code: "border_first", .. }
  expect inside.advanced(1, now, right).entered_on is none
}

test "passes on one side of the border may be skipped" {
  journey = Journey().along([stop("a", "01T11:00"), stop("b", "01T12:00"), stop("c", "01T13:00")])
  expect journey.advanced(2, at("01T12:00"), none).numbers() == [(3, 1)]
}
