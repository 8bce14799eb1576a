import ./samples { day_with, need_for, visit }

fn held(flight: Str, slot: Slot, priority: Priority = :routine) -> Hold {
  Hold { flight, slot, priority, counts_as_airborne: false }
}

// Returns the flights that an urgent request displaces, or none if it's turned away.
fn displaced(day: Day, need: Need, holds: [Hold]) -> Text? {
  chosen = try choose_slot(day, need, :urgent, holds)
  holds.filter(hold => chosen.clashes(hold.slot)).map(hold => hold.flight).join(" ")
}

test "only a less urgent flight on the ground gives way" {
  hold = Hold {
    flight: "a",
    slot: visit(0, 10),
    priority: each(Priority.all),
    counts_as_airborne: each(true, false),
  }

  gives_way = not hold.counts_as_airborne and hold.priority is :routine | :important
  expect displaced(day_with(1, 1), need_for(100, 0, 9), [hold])
    == if gives_way { some("a") } else { none }
}

test "the last free tick of the window is better than displacing anyone" {
  expect displaced(day_with(1, 1), need_for(100, 0, 10), [held("a", visit(0, 10))]) == ""
}

test "one long flight is displaced instead of two short ones" {
  holds = [held("a", visit(0, 3)), held("b", visit(3, 6)), held("c", visit(6, 12))]
  expect displaced(day_with(1, 1), need_for(400, 0, 6), holds) == "c"
}

test "two routine flights are displaced instead of an important one" {
  holds = [held("a", visit(0, 3)), held("b", visit(3, 6)), held("c", visit(6, 12), :important)]
  expect displaced(day_with(1, 1), need_for(400, 0, 6), holds) == "a b"
}

test "routine flights are displaced instead of a second important one" {
  important = [held("a", visit(0, 6), :important), held("b", visit(6, 9), :important)]
  (one, two) = ([held("c", visit(9, 15))], [held("c", visit(9, 12)), held("d", visit(12, 15))])
  expect displaced(day_with(1, 1), need_for(700, 0, 6), important[..] + one[..]) == "b c"
  expect displaced(day_with(1, 1), need_for(700, 0, 6), important[..] + two[..]) == "b c d"
}

test "an important flight and a routine one are displaced instead of two other important ones" {
  holds = [
    held("a", visit(0, 3), :important),
    held("b", visit(3, 6), :important),
    held("c", visit(6, 9), :urgent),
    held("d", visit(9, 12), :important),
    held("e", visit(12, 15)),
  ]

  expect displaced(day_with(1, 1), need_for(400, 0, 9), holds) == "d e"
}

test "an important flight is spared if waiting for its crew only displaces a routine one" {
  holds = [
    held("a", visit(0, 10, 1, 1), :important),
    held("b", visit(2, 30, 2, 2), :important),
    held("c", visit(8, 13, 3, 1)),
  ]

  var day = day_with(3, 2), need = need_for(100, 2, 2)
  day.crews[0].equipment = ["forklift"]
  need.load.equipment = ["forklift"]
  need.window.unloaded_by = 10
  expect displaced(day, need, holds) == "b c"
}

test "a flight is put back if the urgent one can wait for its crew" {
  holds = [held("a", visit(0, 10, 1, 1)), held("b", visit(2, 30, 2, 2))]
  var day = day_with(3, 2), need = need_for(100, 2, 2)
  day.crews[0].equipment = ["forklift"]
  need.load.equipment = ["forklift"]
  expect displaced(day, need, holds) == "b"

  need.window.unloaded_by = 9
  expect displaced(day, need, holds) == "a b"
}

test "a small plane leaves the large stand and the forklift for others" {
  var day = day_with(2, 2)
  day.stands[1].largest = :small
  day.crews[0].equipment = ["forklift"]
  expect best_free_slot(day, need_for(100, 0, 50), []) == visit(0, 3, 2, 2)
}

test "a plane lands later instead of waiting on a stand" {
  expect best_free_slot(day_with(2, 1), need_for(100, 0, 50), [held("a", visit(0, 10))])
    == visit(8, 11, 2)
}
