import ./samples { day_with, need_for, visit }

test "a visit has to end in daylight" {
  expect free_slots(day_with(1, 1, closes: 5), need_for(300, -9, 9), []) == [visit(0, 5)]
  expect free_slots(day_with(1, 1, closes: 5), need_for(301, -9, 9), []).is_empty()
}

test "a free runway is no use while three planes are parked" {
  parked = [visit(0, 20, 1, 1), visit(1, 21, 2, 2), visit(2, 22, 3, 3)]
  expect free_slots(day_with(3, 4), need_for(100, 3, 21), parked).is_empty()
  expect not free_slots(day_with(3, 4), need_for(100, 3, 22), parked).is_empty()
}

test "the stand has to stay free until the departure" {
  expect free_slots(day_with(1, 2), need_for(300, 0, 0), [visit(5, 9)]).has(visit(0, 5))
  expect free_slots(day_with(1, 2), need_for(500, 0, 0), [visit(5, 9)]).is_empty()
}

test "a plane waits on its stand for a crew, unless its cargo would be late" {
  var need = need_for(200, 1, 1)
  found = free_slots(day_with(2, 1), need, [visit(0, 10)])
  expect found.map(slot => (slot.stand, slot.unloading.start, slot.departure.end)) == [(2, 9, 12)]

  need.window.unloaded_by = 10
  expect free_slots(day_with(2, 1), need, [visit(0, 10)]).is_empty()
}

test "a plane waits on its stand for the runway" {
  found = free_slots(day_with(2, 1), need_for(200, 0, 0), [visit(3, 10)])
  expect found.map(slot => (slot.unloading.end, slot.departure.start)) == [(3, 4)]
}

test "the stand has to take the plane, and the crew has to have the equipment" {
  var day = day_with(2, 2), need = need_for(100, 0, 0, :large)
  day.stands[0].largest = :medium
  day.crews[1].equipment = ["forklift"]
  need.load.equipment = ["forklift"]
  expect free_slots(day, need, []).map(slot => (slot.stand, slot.crew, slot.landing.end))
    == [(2, "crew-2", 3)]
}

// The visits of a plane that lands at 10, and is unloaded in two ticks, around one outage.
fn around(what: Facility, start: Int, end: Int) -> List<Slot> {
  outage = Outage { what, span: Span { start, end }, reason: "flood" }
  free_slots(day_with(1, 1), Need { ..need_for(200, 10, 10), outages: [outage] }, [])
}

test "a plane can't land while the runway is out, but can wait on its stand to leave" {
  expect around(:runway, 10, 11).is_empty()
  expect around(:runway, 0, 10) == [visit(10, 14)] and around(:runway, 11, 13) == [visit(10, 14)]
  expect around(:runway, 11, 20).map(slot => slot.departure.start) == [20]
}

test "a stand has to be in service from the landing to the end of the departure" {
  start = each(8..16)
  expect around(:stand(1), start, start + 1).is_empty() == (10 <= start < 14)
  expect around(:stand(2), start, start + 1) == [visit(10, 14)]
}

test "unloading waits until the crew is back, and isn't split around its outage" {
  expect around(:crew("crew-1"), 12, 20).map(slot => slot.unloading.start) == [20]
  expect around(:crew("crew-1"), 13, 20) == [visit(10, 14)]
  expect around(:crew("crew-2"), 0, 20) == [visit(10, 14)]
}
