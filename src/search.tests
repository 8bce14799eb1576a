import ./samples { day_with, need_for, visit }

test "a visit has to end in daylight" {
  expect free_slots(day_with(1, 1, closes: 5), need_for(300, -9, 9), []) == [visit(0, 5)]
  expect free_slots(day_with(1, 1, closes: 5), need_for(301, -9, 9), []).is_empty()
}

test "a free runway is no use while three planes are parked" {
  parked = [visit(0, 20, 1, 1), visit(1, 21, 2, 2), visit(2, 22, 3, 3)]
  expect free_slots(day_with(3, 4), need_for(100, 3, 21), parked).is_empty()
  expect not free_slots(day_with(3, 4), need_for(100, 3, 22), parked).is_empty()
}

test "the stand has to stay free until the departure" {
  expect free_slots(day_with(1, 2), need_for(300, 0, 0), [visit(5, 9)]).has(visit(0, 5))
  expect free_slots(day_with(1, 2), need_for(500, 0, 0), [visit(5, 9)]).is_empty()
}

test "a plane waits on its stand for a crew, unless its cargo would be late" {
  var need = need_for(200, 1, 1)
  found = free_slots(day_with(2, 1), need, [visit(0, 10)])
  expect found.map(slot => (slot.stand, slot.unloading.start, slot.departure.end)) == [(2, 9, 12)]

  need.window.unloaded_by = 10
  expect free_slots(day_with(2, 1), need, [visit(0, 10)]).is_empty()
}

test "a plane waits on its stand for the runway" {
  found = free_slots(day_with(2, 1), need_for(200, 0, 0), [visit(3, 10)])
  expect found.map(slot => (slot.unloading.end, slot.departure.start)) == [(3, 4)]
}

test "the stand has to take the plane, and the crew has to have the equipment" {
  var day = day_with(2, 2), need = need_for(100, 0, 0, :large)
  day.stands[0].largest = :medium
  day.crews[1].equipment = ["forklift"]
  need.load.equipment = ["forklift"]
  expect free_slots(day, need, []).map(slot => (slot.stand, slot.crew, slot.landing.end))
    == [(2, "crew-2", 3)]
}
