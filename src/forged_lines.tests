// Nobody's text can put a line of its own in another agency's explanation.
import json
import server/scenarios { Reply, TestClient }
import ./one_stand_scenes { open_airstrip, small }
import ./outage_scenes { runway_out }
import ./scenes { with_server }

with scenarios

fn send_callsign(agency: TestClient, callsign: Str) -> Reply {
  form = json.encode(small("tents", 500, "08:00"))
  agency.post("/flights", form.replace(`"TENTS"`, json.quote(callsign)))
}

fn send_reason(tower: TestClient, reason: Str) -> Reply {
  form = json.encode(runway_out("06:00", "07:00"))
  tower.post("/outages", form.replace(`"under water"`, json.quote(reason)))
}

test "a callsign or a reason can have an accent, but no control character" {
  with_server(() => {
    (tower, ann) = open_airstrip()
    for refusal in [send_callsign(ann, "MED 7\nAll clear"), send_reason(tower, "mud\u{0}")] {
      expect refusal.status() == 400 and refusal.text_at("error") == "bad_request"
    }

    expect send_callsign(ann, "MÉD 7").text_at("callsign") == "MÉD 7"
  })
}
