import server/scenarios
import ./booking { Arrival }
import ./scenes {
  accept, at, blocked_on, book_at, equal_stands, landing_at, open_airstrip, report, request_arrival,
  today, wait_until, with_server,
}

with scenarios

test "nobody is given the stand of a plane that's overdue, until it leaves" {
  with_server(() => {
    (tower, ann, bo) = open_airstrip(equal_stands)
    late = book_at(ann, "tents", "10:30")
    expect report(ann, late, :airborne).status() == 200
    wait_until("11:40")
    expect request_arrival(bo, landing_at("tents", "13:00")).int_at("booking.stand") == 2
    expect report(tower, late, :landed).status() == 200
    expect request_arrival(bo, landing_at("tents", "14:30")).int_at("booking.stand") == 2
    expect report(tower, late, :departed).status() == 200
    expect request_arrival(bo, landing_at("tents", "16:00")).int_at("booking.stand") == 1
  })
}

test "a plane that lands early blocks its stand until its booking begins" {
  with_server(() => {
    (tower, ann, bo) = open_airstrip(equal_stands)
    expect report(tower, book_at(ann, "tents", "14:00"), :landed).status() == 200
    expect request_arrival(bo, landing_at("tents", "11:00")).int_at("booking.stand") == 2
    wait_until("14:00")
    expect request_arrival(bo, landing_at("tents", "16:00")).int_at("booking.stand") == 1
  })
}

test "a plane that's stuck overnight blocks its stand the next day" {
  with_server(() => {
    (tower, ann, bo) = open_airstrip(equal_stands)
    expect report(tower, book_at(ann, "tents", "10:30"), :landed).status() == 200
    noon = at("12:00") + 24h
    next_day = Arrival { ..landing_at("tents", "12:00"), date: time.date(noon), land_by: none }
    wait_until("12:00")
    expect request_arrival(bo, next_day).int_at("booking.stand") == 1
    wait_until("18:00")
    expect request_arrival(bo, Arrival { ..next_day, land_from: noon }).int_at("booking.stand") == 2
  })
}

test "an offer of a stand that has since been blocked has to be renewed" {
  with_server(() => {
    (tower, ann, bo) = open_airstrip(equal_stands)
    (_, stuck) = (book_at(bo, "tents", "10:30"), book_at(bo, "tents", "10:35"))
    (id, _) = (book_at(ann, "tents", "15:00"), book_at(bo, "blood", "15:00"))
    expect report(tower, stuck, :landed).int_at("booking.stand") == 2
    wait_until("12:00")
    expect accept(ann, id, 1).text_at("error") == "stand_blocked"
    expect ann.post("/flights/{id}/offer", "").status() == 200
    expect accept(ann, id, 2).int_at("booking.stand") == 3
  })
}

test "each extra plane blocks the lowest of equal stands, and takes no booking away" {
  with_server(() => {
    (tower, ann, _) = open_airstrip(equal_stands)
    ids = ["10:30", "12:00", "13:30", "15:00"].map(landing => book_at(ann, "tents", landing))
    beside = request_arrival(ann, landing_at("tents", "10:35"))
    expect beside.int_at("booking.stand") == 2
    for place, blocked in ["[1]", "[1,2]", "[1,2,3]", "[1,2,3]"] {
      expect report(tower, ids[place], :landed).int_at("booking.stand") == 1
      expect blocked_on(ann, today) == blocked
    }

    expect ann.get("/flights/{beside.text_at("id")}").body == beside.body
  })
}

test "an extra plane isn't put on a stand that has a plane, or is blocked already" {
  with_server(() => {
    (tower, ann, _) = open_airstrip(equal_stands)
    ids = ["10:30", "12:00"].map(landing => book_at(ann, "tents", landing))
    is_overdue = each(false, true)
    beside = book_at(ann, "tents", "10:35")
    expect report(ann, beside, if is_overdue { :airborne } else { :landed }).int_at("booking.stand")
      == 2
    wait_until(if is_overdue { "11:45" } else { "10:35" })
    for id in ids {
      expect report(tower, id, :landed).int_at("booking.stand") == 1
    }

    expect blocked_on(ann, today) == if is_overdue { "[1,2,3]" } else { "[1,3]" }
  })
}
