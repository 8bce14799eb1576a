import server/scenarios { anonymous, kill, start }
import ./scenes { coordinator, new_agency, with_server }

with scenarios

test "the coordinator ranks cargo, and agencies read the list after a crash" {
  with_server(() => {
    (tower, ann) = (coordinator(), new_agency("ann"))
    expect tower.put("/cargo/water", `{"priority":"routine"}`).status() == 200
    expect tower.put("/cargo/water", `{"priority":"urgent"}`).status() == 200
    expect ann.put("/cargo/water", `{"priority":"critical"}`).status() == 403

    kill()
    start([])
    expect ann.get("/cargo").body == `{"water":"urgent"}`
    expect anonymous().get("/cargo").status() == 401
  })
}

test "an unknown priority and a badly spelled kind are refused" {
  with_server(() => {
    expect coordinator().put("/cargo/water", `{"priority":"top"}`).status() == 400
    expect coordinator().put("/cargo/Water", `{"priority":"urgent"}`).status() == 404
  })
}
