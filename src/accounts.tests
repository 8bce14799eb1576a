import server/saved_state
import server/scenarios { TestClient, anonymous, as_user, start }
import ./main
import ./scenes {
  book_at, coordinator, equal_stands, new_agency, open_airstrip, open_day, report, tomorrow,
  with_server,
}

with scenarios

test "the health check needs no token" {
  with_server(() => { expect anonymous().get("/healthz").status() == 200 })
}

test "only the coordinator adds agencies" {
  with_server(() => {
    (tower, ann) = (coordinator(), new_agency("ann"))
    bo = `{"name":"bo","password":"a long password"}`
    expect anonymous().post("/agencies", bo).status() == 401
    expect ann.post("/agencies", bo).status() == 403
    expect tower.post("/agencies", bo).status() == 201
    expect tower.post("/agencies", bo).status() == 409
    expect tower.post("/agencies", bo.replace("bo", "bo@example.org")).status() == 400
  })
}

test "an agency changes its password, and the coordinator can reset it" {
  with_server(() => {
    change = `{"old_password":"ann password","password":"known only to ann"}`
    ann = as_user("ann").with_login(new_agency("ann").put("/password", change))
    expect anonymous().post("/login", `{"name":"ann","password":"ann password"}`).status() == 401
    expect ann.get("/cargo").status() == 200

    expect coordinator().put("/agencies/ann/password", `{"password":"a fresh start"}`).status()
      == 204
    expect ann.get("/cargo").status() == 401
    expect anonymous().post("/login", `{"name":"ann","password":"a fresh start"}`).status() == 200
  })
}

// Restarts the server with that coordinator's name, and returns them signed in.
fn hand_over(name: Str) -> TestClient {
  start(["COORDINATOR_NAME={name}", "COORDINATOR_PASSWORD={name} password"])
  scenes.log_in(name)
}

fn reset(client: TestClient, name: Str, password: Str = "a fresh start") -> Int {
  form = json.object().put("password", password).finish()
  client.put("/agencies/{name.percent_encode()}/password", form).status()
}

test "a new coordinator can shut out the old one, who can't do the same" {
  with_server(() => {
    (tower, ann, _) = open_airstrip(equal_stands)
    id = book_at(ann, "tents", "12:00")
    relief = hand_over("relief")
    start([])
    expect reset(tower, "relief") == 403 and reset(ann, "tower") == 403
    expect reset(relief, "tower") == 204
    open_day(relief, tomorrow, equal_stands)
    expect report(relief, id, :canceled).text_at("canceled_by") == "relief"
    expect tower.get("/cargo").status() == 401

    // The old settings don't let it back in.
    start(["COORDINATOR_NAME=tower", "COORDINATOR_PASSWORD=tower password"])
    expect anonymous().post("/login", `{"name":"tower","password":"tower password"}`).status()
      == 401
    expect tower.get("/cargo").status() == 401
  })
}

test "a login's role is 0 for an agency, and higher for each new coordinator" {
  with_server(() => {
    _ = (new_agency("ann"), hand_over("relief"))
    for role, name in ["ann", "tower", "relief"] {
      login = anonymous().post("/login", "name={name}&password={name}+password", :form)
      expect login.int_at("role") == role
    }
  })
}

// The sign-in library looks up a name that's an address in a way of its own.
table Coordinator | account: Str {
  tower           | "tower"
  relief          | "relief"
  night           | "night"
  duty            | "duty@example.org"
}

test "after any handovers, a coordinator can shut out just those who came earlier" (
  starts: [Coordinator; 4],
) {
  set_time_limit(120s)
  with_server(() => {
    _ = new_agency("ann")
    var names: List<Text> = ["ann", "tower"]
    for next in starts {
      _ = hand_over(next.account)
      names.push_unique(next.account)
    }

    for place, name in names {
      caller = scenes.log_in(name)
      for other_place, other in names {
        session = scenes.log_in(other)
        expect (reset(caller, other, "{other} password"), session.get("/cargo").status())
          == if other_place < place { (204, 401) } else { (403, 200) }
      }
    }
  })
}

// Earlier builds gave every coordinator the same role.
fn add_as_earlier_builds_did() {
  with saved_state.Store = database.open() {
    members.add_admin_from_env("OLD_NAME", "OLD_PASSWORD", database, role: 1)
  }
}

fn main_with_older_data() -> u8 {
  add_as_earlier_builds_did() catch _ { return 1 }
  main.main()
}

test "coordinators in older data are equals, and a new one can shut out each of them" {
  scenarios.run(main_with_older_data, autostart: false, () => {
    for name in ["tower", "relief"] { start(["OLD_NAME={name}", "OLD_PASSWORD={name} password"]) }
    (relief, tower) = (hand_over("relief"), scenes.log_in("tower"))
    expect reset(relief, "tower") == 403 and reset(tower, "relief") == 403
    night = hand_over("night")
    expect reset(night, "tower") == 204 and reset(night, "relief") == 204
  })
}
