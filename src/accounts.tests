import server/scenarios { anonymous, as_user }
import ./scenes { coordinator, new_agency, with_server }

with scenarios

test "only the coordinator adds agencies" {
  with_server(() => {
    (tower, ann) = (coordinator(), new_agency("ann"))
    bo = `{"name":"bo","password":"a long password"}`
    expect anonymous().post("/agencies", bo).status() == 401
    expect ann.post("/agencies", bo).status() == 403
    expect tower.post("/agencies", bo).status() == 201
    expect tower.post("/agencies", bo).status() == 409
    expect tower.post("/agencies", bo.replace("bo", "bo@example.org")).status() == 400
  })
}

test "an agency changes its password, and the coordinator can reset it" {
  with_server(() => {
    change = `{"old_password":"ann password","password":"known only to ann"}`
    ann = as_user("ann").with_login(new_agency("ann").put("/password", change))
    expect anonymous().post("/login", `{"name":"ann","password":"ann password"}`).status() == 401
    expect ann.get("/cargo").status() == 200

    expect coordinator().put("/agencies/ann/password", `{"password":"a fresh start"}`).status()
      == 204
    expect ann.get("/cargo").status() == 401
    expect anonymous().post("/login", `{"name":"ann","password":"a fresh start"}`).status() == 200
  })
}
