// Which flights an outage puts at risk.
import json
import server/scenarios { TestClient }
import ./outage_routes { OutageForm }
import ./scenes {
  arrival, at, book, crew_out, day_form, one_stand, open_airstrip, report, report_outage,
  runway_out, stand_out, standing_of, today, wait_until, with_server,
}

with scenarios

fn shows_risk(client: TestClient, id: Str) -> Bool {
  json.decode<Bool>(client.get("/flights/{id}").json_at("at_risk"))
}

// Reports the outage, and returns the flights that its reply lists as at risk.
fn risked_by(tower: TestClient, form: OutageForm) -> List<Text> {
  json.decode<List<Text>>(report_outage(tower, form).json_at("at_risk"))
}

test "a late plane is at risk if the runway closes before its day does, until it lands" {
  with_server(() => {
    (tower, ann, _) = open_airstrip(one_stand)
    id = book(ann, arrival("tents", :small, 6_000, "08:00"), "stand 1 08:00-09:10")
    expect report(ann, id, :airborne).status() == 200
    wait_until("08:05")
    closure = runway_out("08:05", "09:00")
    next_day = OutageForm { ..closure, from: at("08:00") + 24h, until: at("09:00") + 24h }
    for form in [next_day, runway_out("18:00", "19:00"), stand_out(1, "10:00", "11:00")] {
      expect risked_by(tower, form).is_empty() and not shows_risk(ann, id)
    }

    expect risked_by(tower, closure) == [id] and shows_risk(ann, id)
    expect standing_of(ann, id) == "airborne stand 1 08:00-09:10"
    expect report(ann, id, :landed).json_at("at_risk") == "false"
  })
}

test "a late plane that's still booked isn't at risk, but can't take off" {
  with_server(() => {
    (tower, ann, _) = open_airstrip(one_stand)
    id = book(ann, arrival("tents", :small, 6_000, "08:00"), "stand 1 08:00-09:10")
    wait_until("08:05")
    expect risked_by(tower, runway_out("08:05", "09:00")).is_empty() and not shows_risk(ann, id)
    refusal = report(ann, id, :airborne)
    expect refusal.status() == 409 and refusal.text_at("error") == "at_risk"
  })
}

test "a plane is late from the end of its landing until its day closes, by the day's hours now" {
  with_server(() => {
    (tower, ann, _) = open_airstrip(one_stand)
    id = book(ann, arrival("tents", :small, 6_000, "08:00"), "stand 1 08:00-09:10")
    expect report(ann, id, :airborne).status() == 200
    expect risked_by(tower, runway_out("17:55", "20:00")).is_empty()
    for clock in ["08:04", "08:05", "17:59", "18:00"] {
      wait_until(clock)
      expect shows_risk(ann, id) == (clock is "08:05" | "17:59")
    }

    form = day_form("{today}T06:00:00Z", "{today}T19:00:00Z", one_stand)
    expect tower.put("/days/{today}", form).status() == 200 and shows_risk(ann, id)
  })
}

test "an outage's reply lists late planes among the others, once each and by their landings" {
  with_server(() => {
    (tower, ann, _) = open_airstrip(one_stand)
    on_time = book(ann, arrival("tents", :small, 500, "09:00"), "stand 1 09:00-09:15")
    late_and_met = book(ann, arrival("tents", :small, 500, "08:15"), "stand 1 08:15-08:30")
    late = book(ann, arrival("tents", :small, 500, "08:00"), "stand 1 08:00-08:15")
    ids: List<Text> = [late, late_and_met, on_time]
    for id in ids { expect report(ann, id, :airborne).status() == 200 }
    wait_until("08:20")
    expect risked_by(tower, runway_out("08:20", "10:00")) == ids
    expect risked_by(tower, crew_out("red", "09:00", "10:00")) == [on_time]
  })
}
