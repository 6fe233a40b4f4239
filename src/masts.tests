import server/scenarios { anonymous, kill, start }
import ./scenes { add_mast, signed_in, with_server }

with scenarios

test "a mast's id stays taken after a crash" {
  with_server(() => {
    owner = signed_in("owner")
    add_mast(owner, "kibera")
    kill()
    start([])
    expect owner.post("/masts", `{"id":"kibera","place":"School"}`).text_at("error") == "taken"
  })
}

test "a mast needs a plain id, and someone signed in to add it" {
  with_server(() => {
    expect signed_in("owner").post("/masts", `{"id":"Kibera 2","place":"School"}`).status() == 400
    expect anonymous().post("/masts", `{"id":"kibera","place":"School"}`).status() == 401
  })
}

test "a technician finds the masts by id" {
  with_server(() => {
    masts = scenes.set_up().technician.client.get("/masts")
    expect masts.json_at("masts.0") == `{"id":"kibera","place":"Market roof"}`
    expect masts.int_at("masts.size") == 2 and anonymous().get("/masts").status() == 401
  })
}
