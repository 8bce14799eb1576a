// Offers that meet a flight's own times, though a later landing would have the cargo off as soon.
import server/scenarios
import ./booking { Arrival }
import ./scenes {
  Airstrip, arrival, at, book, crew_out, one_stand, open_airstrip, report_outage, standing_of,
  stands_of, wait_until, with_server,
}

with scenarios

test "a displaced flight is offered a slot that's on time, if one is free" {
  unloaded_by = each(none, some(at("09:45")), some(at("09:30")))
  with_server(() => {
    (_, ann, _) = open_airstrip(Airstrip { ..one_stand, stands: stands_of([:large, :small]) })
    tents = Arrival { ..arrival("tents", :small, 3_000, "08:00", "08:30"), unloaded_by }
    id = book(ann, tents, "stand 2 08:00-08:40")
    _ = book(ann, arrival("blood", :large, 6_000, "08:00", "08:00"), "stand 1 08:00-09:30")
    expect standing_of(ann, id)
      == if unloaded_by == at("09:30") {
        "offered stand 2 09:10-09:50, late"
      } else {
        "offered stand 2 08:30-09:50"
      }
  })
}

test "a renewed offer is still on time, while that leaves half an hour to answer" {
  with_server(() => {
    (tower, ann, _) = open_airstrip(one_stand)
    id = book(ann, arrival("blood", :large, 6_000, "08:00", "08:00"), "stand 1 08:00-09:30")
    expect report_outage(tower, crew_out("red", "08:00", "10:00")).status() == 201
    expect standing_of(ann, id) == "offered stand 1 08:00-11:15"
    expect ann.post("/flights/{id}/offer", "").int_at("offer.number") == 2
    expect standing_of(ann, id) == "offered stand 1 08:00-11:15"

    wait_until("06:31")
    expect ann.post("/flights/{id}/offer", "").int_at("offer.number") == 3
    expect standing_of(ann, id) == "offered stand 1 09:45-11:15, late"
  })
}
