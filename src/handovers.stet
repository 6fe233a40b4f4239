// Passing a sheet from one shop to another, and the trail that this leaves.
import error
import json { Json }
import server/http { Created, Reply, Request, Response, SignedIn }
import server/verbs { Verbs }
import ./accounts
import ./allowance
import ./inputs
import ./paging { Wanted }
import ./sheets
import ./state { database, Handover }

pub fn add_routes(edit router: http.Router<Text>) {
  router.write("POST /sheets/:id/handovers", hand_over)
  router.read("GET /sheets/:id/handovers", list)
}

data HandoverView is Json { from: Text, to: Text, recorded_by: Text, at: Moment }

fn view(handover: Handover) -> HandoverView {
  Handover { from, to, recorded_by, at } = handover
  HandoverView { from, to, recorded_by, at }
}

data NewHandover is Json { to: Text }

fn hand_over(caller: SignedIn<Text>, request: Request, id: Str, new: NewHandover) -> Response {
  database.write(request, caller, (state, tx) => {
    var sheet = sheets.find(state, id, tx.user_id, tx.role)
    inputs.require_no_query(request)
    if sheet.theft is not none {
      fail error.conflict("this sheet was reported stolen", code: "stolen")
    }

    accounts.require_open_shop(tx.members, new.to)
    if new.to == sheet.holder {
      fail error.conflict("that shop has the sheet", code: "same_shop")
    }

    handover = Handover { from: sheet.holder, to: new.to, recorded_by: tx.user_id, at: tx.now }
    state.handovers.insert((id, state.handovers.count_under(id)), handover)
    allowance.require_within(state, tx, :handovers)

    sheet.holder = new.to
    state.sheets.put(id, sheet)
    Created(view(handover)).respond()
  })
}

data HandoverPage is Json { handovers: List<HandoverView>, next: Text? }

fn list(caller: SignedIn<Text>, request: Request, id: Str, wanted: Wanted) -> HandoverPage {
  database.read(request, state => {
    _ = sheets.find(state, id, caller.id, caller.role)
    page = state.handovers.all().under(id).page(wanted.from, wanted.limit, (_, row) => view(row))
    HandoverPage { handovers: page.items, next: page.next }
  })
}
