// The routes for the list of masts.
import error
import json { Json }
import server/http { Created, Reply, Request, Response, SignedIn, Staff }
import server/verbs { Verbs }
import ./inputs
import ./paging { Wanted }
import ./state { database, Mast, MastId, Place }

pub fn add_routes(edit router: http.Router<Text>) {
  router.write("POST /masts", add)
  router.read("GET /masts", list)
}

data MastView is Json { id: Text, place: Text }
data NewMast is Json { id: MastId, place: Place }

fn add(staff: Staff<Text>, request: Request, new: NewMast) -> Response {
  database.write(request, staff, (state, _) => {
    inputs.require_no_query(request)
    if state.masts.has(new.id) { fail error.conflict("a mast has that id", code: "taken") }
    state.masts.insert(new.id, Mast { place: new.place })
    Created(MastView { id: new.id, place: new.place }).respond()
  })
}

data MastPage is Json { masts: List<MastView>, next: Text? }

fn list(_: SignedIn<Text>, request: Request, wanted: Wanted) -> MastPage {
  database.read(request, state => {
    page = state.masts.all()
      .page(wanted.from, wanted.limit, (id, mast) => MastView { id, place: mast.place })
    MastPage { masts: page.items, next: page.next }
  })
}
