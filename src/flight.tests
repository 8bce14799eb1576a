import ./samples { visit }

test "an explanation that was saved before there were outages still names its flight" {
  (at, lost) = (Moment.epoch(), visit(0, 3))
  saved = DisplacementV1 {
    at,
    lost,
    priority: :routine,
    by_flight: "a",
    by_priority: :urgent,
    needed: [:crew],
  }

  expect Displacement.upgrade(saved)
    == Displacement { at, lost, priority: :routine, cause: :flight("a", :urgent), needed: [:crew] }
}
