// Flights that are at risk, and the take-offs that are refused for it.
import server/scenarios
import ./flight { Report }
import ./one_stand_scenes { large, open_airstrip }
import ./outage_scenes {
  book, crew_out, lift_outage, report_outage, runway_out, stand_out, wait_until,
}
import ./scenes { new_agency, report, with_server }

with scenarios

test "a take-off into an outage is refused, until that's lifted" {
  form = each(
    runway_out("07:00", "12:00"),
    stand_out(1, "09:25", "12:00"),
    crew_out("red", "08:30", "08:35"),
  )

  with_server(() => {
    (tower, ann) = open_airstrip()
    id = book(ann, large("tents", "08:00"), "stand 1 08:00-09:30")
    wait_until("07:01")
    outage = report_outage(tower, form)
    booked = ann.get("/flights/{id}")
    for client in [ann, tower] {
      refusal = report(client, id, :airborne)
      expect refusal.status() == 409 and refusal.text_at("error") == "at_risk"
      expect refusal.contains("cancel it and ask again")
        and refusal.contains("call the coordinator")
    }

    expect ann.get("/flights/{id}").body == booked.body and booked.text_at("status") == "booked"
    expect lift_outage(tower, outage) == 204 and report(ann, id, :airborne).status() == 200
  })
}

test "a flight that's at risk gets a take-off's other refusals first, and takes other reports" {
  news: Report = each(:landed, :diverted, :canceled)
  with_server(() => {
    (tower, ann) = open_airstrip()
    id = book(ann, large("tents", "08:00"), "stand 1 08:00-09:30")
    wait_until("09:30")
    expect report_outage(tower, runway_out("07:00", "12:00")).text_at("at_risk.0") == id
    expect report(new_agency("bo"), id, :airborne).status() == 403
    expect report(ann, id, :airborne).text_at("error") == "slot_over"
    expect report(ann, id, news).status() == 200
    expect report(ann, id, :airborne).text_at("error") == "wrong_status"
  })
}
