import ./airport { Id }
import ./samples { at, passport, permit }

fn stop(area: Id, until: Str) -> Stop {
  Stop {
    leg: Leg { area, walk: none, from: at("01T10:00"), until: at(until) },
    terminal: "1",
    side: if area == "hall" { :landside } else { :airside },
    escorted_walk: false,
    escorted_stay: false,
  }
}

fn visa() -> Entry {
  Entry { document: passport("VISA").id(), permit: permit("V1") }
}

fn Journey.along(self, stops: [Stop]) -> Journey {
  @reissued(stops, [visa()]) else panic("the visa covers it")
}

fn Journey.numbers(self) -> List<(Int, Int)> { @passes.map(pass => (pass.number, pass.revision)) }

test "a pass is kept, amended or withdrawn, and a new one gets a new number" {
  first = Journey().along([stop("a", "01T11:00"), stop("b", "01T12:00"), stop("c", "01T13:00")])
  expect first.numbers() == [(1, 1), (2, 1), (3, 1)]

  second = first.along([stop("a", "01T11:00"), stop("hall", "01T12:00"), stop("c", "01T14:00")])
  expect second.numbers() == [(1, 1), (4, 1), (3, 2)]
  expect second.passes[2].border == :leave(visa().document)
  expect second.withdrawn().along([stop("a", "01T11:00")]).numbers() == [(5, 1)]
}

test "two stays in one area have two passes" {
  night = [stop("a", "01T11:00"), stop("hall", "01T12:00"), stop("a", "01T14:00")]
  expect Journey().along([stop("a", "01T12:00")]).along(night).numbers() == [(1, 2), (2, 1), (3, 1)]
  expect Journey().reissued(night, []) is none
}
