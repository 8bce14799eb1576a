import server/scenarios
import ./scenes {
  book_at, coordinator, day_form, equal_stands, new_agency, open_airstrip, report, today,
  wait_until, with_server,
}

with scenarios

test "local daylight is rounded inward, and may cross midnight in UTC" {
  with_server(() => {
    form = day_form("2027-03-02T05:31:00+06:00", "2027-03-02T18:04:00+06:00")
    expect coordinator().put("/days/2027-03-02", form).status() == 200

    ann = new_agency("ann")
    day = ann.get("/days/2027-03-02")
    expect day.text_at("opens") == "2027-03-01T23:35:00Z"
    expect day.text_at("closes") == "2027-03-02T12:00:00Z"
    expect ann.get("/days").text_at("items.0.date") == "2027-03-02"
    expect ann.get("/days/2027-03-03").status() == 404
  })
}

test "hours that are backward, too long or on another date are refused" {
  with_server(() => {
    tower = coordinator()
    for (opens, closes) in [
      ("2027-03-02T18:00:00Z", "2027-03-02T06:00:00Z"),
      ("2027-03-02T06:01:00Z", "2027-03-02T06:09:00Z"),
      ("2027-03-02T00:00:00Z", "2027-03-03T00:05:00Z"),
      ("2027-03-03T06:00:00Z", "2027-03-03T18:00:00Z"),
    ] {
      expect tower.put("/days/2027-03-02", day_form(opens, closes)).text_at("error") == "bad_hours"
    }
  })
}

test "a day has to be within the years 0 to 9999 in UTC, once it's rounded" {
  with_server(() => {
    tower = coordinator()
    for (date, offset, is_accepted) in [
      ("9999-12-31", "-10:00", false),
      ("9999-12-31", "-06:00", false),
      ("9999-12-31", "-05:59", true),
      ("9999-12-31", "Z", true),
      ("0000-01-01", "+10:00", false),
      ("0000-01-01", "+06:05", false),
      ("0000-01-01", "+06:04", true),
    ] {
      form = day_form("{date}T06:00:00{offset}", "{date}T18:00:00{offset}")
      reply = tower.put("/days/{date}", form)
      expect reply.status() == if is_accepted { 200 } else { 400 }
      expect is_accepted or reply.text_at("error") == "bad_hours"
    }
  })
}

test "there's no fourth stand, and no stand or crew is listed twice" {
  with_server(() => {
    (tower, form) = (coordinator(), day_form("2027-03-02T06:00:00Z", "2027-03-02T18:00:00Z"))
    for (good, bad) in [
      (`"number":3`, `"number":4`),
      (`"number":3`, `"number":1`),
      ("red", "blue"),
    ] {
      expect tower.put("/days/2027-03-02", form.replace(good, bad)).status() == 400
    }
  })
}

test "two days can't share an hour, or the runway could be booked once in each" {
  with_server(() => {
    (tower, form) = (coordinator(), day_form("2027-03-02T11:00:00Z", "2027-03-02T12:00:00Z"))
    expect tower.put("/days/2027-03-01", form).status() == 200
    expect tower.put("/days/2027-03-02", form).status() == 409
    expect tower.put("/days/2027-03-03", form).status() == 409
    expect tower.put("/days/2027-03-03", form).body
      == `{"error":"conflict","message":"Those hours overlap another day's."}`
    expect tower.get("/days").int_at("items.size") == 1
  })
}

test "a booked flight's daylight, stand and crew can't be taken from under it" {
  with_server(() => {
    (tower, ann, _) = open_airstrip(equal_stands)
    id = book_at(ann, "tents", "12:00")
    (form, path) = (day_form("{today}T06:00:00Z", "{today}T18:00:00Z"), "/days/{today}")
    unchanged = tower.get(path).body
    changes = [
      form.replace("18:00", "13:05"),
      form.replace(`{"number":1,"largest":"large"},`, ""),
      form.replace("green", "gray"),
      form.replace("6000", "5999"),
    ]
    for changed in changes { expect tower.put(path, changed).text_at("flights.0") == id }
    expect tower.get(path).body == unchanged
    expect tower.put(path, form.replace("18:00", "13:10")).status() == 200

    expect report(tower, id, :canceled).status() == 200
    for changed in changes { expect tower.put(path, changed).status() == 200 }
  })
}

test "a visit that's over doesn't hold up a change" {
  with_server(() => {
    (tower, ann, _) = open_airstrip(equal_stands)
    _ = book_at(ann, "tents", "12:00")
    wait_until("13:10")
    form = day_form("{today}T14:00:00Z", "{today}T18:00:00Z")
    expect tower.put("/days/{today}", form).status() == 200
  })
}
