import server/scenarios
import ./scenes {
  book_at, equal_stands, landing_at, open_airstrip, report, request_arrival, with_server,
}

with scenarios

test "a flight is reported airborne, landed and departed, in that order" {
  with_server(() => {
    (tower, ann, _) = open_airstrip(equal_stands)
    id = book_at(ann, "tents", "12:00")
    expect report(ann, id, :departed).text_at("error") == "wrong_status"
    expect report(ann, id, :airborne).text_at("status") == "airborne"
    expect report(tower, id, :canceled).text_at("error") == "wrong_status"
    expect report(tower, id, :landed).text_at("status") == "landed"
    expect report(ann, id, :diverted).text_at("error") == "wrong_status"
    expect report(tower, id, :departed).int_at("booking.stand") == 1
  })
}

test "a canceled or diverted flight gives up its slot" {
  with_server(() => {
    (tower, ann, bo) = open_airstrip(equal_stands)
    expect report(tower, book_at(ann, "tents", "12:00"), :canceled).text_at("canceled_by")
      == "tower"

    id = book_at(ann, "tents", "12:00")
    expect report(ann, id, :airborne).status() == 200
    expect request_arrival(bo, landing_at("tents", "12:00")).status() == 409
    expect report(ann, id, :diverted).status() == 200
    expect request_arrival(bo, landing_at("tents", "12:00")).status() == 201
  })
}

test "an agency can't report on another's flight" {
  with_server(() => {
    (_, ann, bo) = open_airstrip(equal_stands)
    id = book_at(ann, "tents", "12:00")
    for news in Report.all { expect report(bo, id, news).status() == 403 }
  })
}
