import server/scenarios
import ./scenes {
  arrival, book, book_at, equal_stands, one_stand, open_airstrip, report, today, tomorrow,
  wait_until, with_server,
}

with scenarios

fn ids_in(reply: scenarios.Reply, field: Str) -> List<Text> {
  List.filled_by(reply.int_at("{field}.size"), i => reply.text_at("{field}.{i}.id"))
}

test "an agency finds its flights that need an answer" {
  with_server(() => {
    (_, ann, bo) = open_airstrip(equal_stands)
    (moved, kept) = (book_at(ann, "tents", "12:00"), book_at(ann, "tents", "15:00"))
    urgent = book_at(bo, "blood", "12:00")
    expect ids_in(ann.get("/flights?mine=true"), "items") == [kept, moved]
    expect ids_in(ann.get("/flights?mine=true&status=offered&status=displaced"), "items") == [moved]

    first = ann.get("/flights?limit=2")
    expect ids_in(first, "items") == [urgent, kept]
    expect ids_in(ann.get("/flights?from={first.text_at("next")}"), "items") == [moved]
  })
}

test "an agency finds a flight that the coordinator has canceled only by asking for those" {
  with_server(() => {
    (tower, ann, _) = open_airstrip(one_stand)
    id = book(ann, arrival("tents", :large, 6_000, "14:00"), "stand 1 14:00-15:30")
    expect report(tower, id, :canceled).status() == 200
    poll = "/flights?mine=true&status=offered&status=displaced"
    expect ann.get(poll).json_at("items") == "[]"
    found = ann.get("{poll}&status=canceled")
    expect ids_in(found, "items") == [id] and found.text_at("items.0.canceled_by") == "tower"

    // The coordinator can book too, and is then that flight's agency.
    own = book(tower, arrival("tents", :large, 6_000, "14:00"), "stand 1 14:00-15:30")
    mine = tower.get("/flights?mine=true")
    expect ids_in(mine, "items") == [own] and mine.text_at("items.0.agency") == "tower"
    expect report(ann, own, :canceled).status() == 403
  })
}

test "a day's schedule is in order of landing, drops a lapsed offer and shows a blocked stand" {
  with_server(() => {
    (tower, ann, bo) = open_airstrip(equal_stands, dates: [today])
    (moved, urgent) = (book_at(ann, "tents", "12:00"), book_at(bo, "blood", "12:00"))
    expect ids_in(ann.get("/days/{today}/schedule"), "flights") == [urgent, moved]

    expect report(tower, urgent, :landed).status() == 200
    wait_until("14:00")
    later = ann.get("/days/{today}/schedule")
    expect ids_in(later, "flights") == [urgent] and later.json_at("blocked_stands") == "[1]"
    expect ann.get("/days/{tomorrow}/schedule").status() == 404
  })
}
