// Nobody's text can put a line of its own in another agency's explanation.
import json
import server/scenarios { Reply, TestClient }
import ./cargo { Name }
import ./scenes { arrival, day_form, one_stand, open_airstrip, report, runway_out, with_server }

with scenarios

fn send_callsign(agency: TestClient, callsign: Str) -> Reply {
  form = json.encode(arrival("tents", :small, 500, "08:00"))
  agency.post("/flights", form.replace(`"TENTS"`, json.quote(callsign)))
}

fn send_reason(tower: TestClient, reason: Str) -> Reply {
  form = json.encode(runway_out("06:00", "07:00"))
  tower.post("/outages", form.replace(`"under water"`, json.quote(reason)))
}

test "a callsign or a reason can have an accent, but no control character" {
  with_server(() => {
    (tower, ann, _) = open_airstrip(one_stand)
    for refusal in [send_callsign(ann, "MED 7\nAll clear"), send_reason(tower, "mud\u{0}")] {
      expect refusal.status() == 400 and refusal.text_at("error") == "bad_request"
    }

    expect send_callsign(ann, "MÉD 7").text_at("callsign") == "MÉD 7"
  })
}

test "each text that an explanation quotes is refused with any control character" {
  set_time_limit(120s)
  with_server(() => {
    (tower, ann, _) = open_airstrip(one_stand)
    for code in 0..=0xA1 {
      text = "a{Char(u8(code))}b"
      is_control = code < 32 or 127 <= code < 160
      for reply in [send_callsign(ann, text), send_reason(tower, text)] {
        expect reply.status() == if is_control { 400 } else { 201 }
        if reply.contains("booking") {
          expect report(ann, reply.text_at("id"), :canceled).status() == 200
        }
      }

      if not is_control { continue }
      agency = json.object().put("name", text).put("password", "a long password").finish()
      day = day_form("2035-03-03T06:00:00Z", "2035-03-03T18:00:00Z")
      expect tower.post("/agencies", agency).status() == 400
      expect tower.put("/days/2035-03-03", day.replace(`"red"`, json.quote(text))).status() == 400
      expect Name.of(text) is none  // That's a kind of cargo's type too.
    }
  })
}
