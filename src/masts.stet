// The routes for the list of masts.
import error
import json { Json }
import server/http { Created, Reply, Request, Response, Staff }
import server/verbs { Verbs }
import ./state { database, Mast, MastId, Place }

pub fn add_routes(edit router: http.Router<Text>) { router.write("POST /masts", add) }

data MastView is Json { id: Text, place: Text }
data NewMast is Json { id: MastId, place: Place }

fn add(staff: Staff<Text>, request: Request, new: NewMast) -> Response {
  database.write(request, staff, (state, _) => {
    if state.masts.has(new.id) { fail error.conflict("a mast has that id", code: "taken") }
    state.masts.insert(new.id, Mast { place: new.place })
    Created(MastView { id: new.id, place: new.place }).respond()
  })
}
