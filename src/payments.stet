// Recording what a shop has paid, and voiding a mistake.
import error
import json { Json }
import server/http { Created, Reply, Request, Response, SignedIn, Staff }
import server/verbs { Verbs }
import ./access
import ./accounts
import ./inputs
import ./paging { Wanted }
import ./state { database, Amount, Payment, Reference, State }

pub fn add_routes(edit router: http.Router<Text>) {
  router.write("POST /shops/:shop/payments", record)
  router.write("POST /shops/:shop/payments/:id/void", void)
  router.read("GET /shops/:shop/payments", list)
}

fn is_in_use(state: State, reference: Reference) -> Bool {
  state.payments.count_by(it => it.reference, reference.lower_ascii()) > 0
}

data PaymentView is Json {
  id: Text,
  amount: Int,
  reference: Text,
  at: Moment,
  recorded_by: Text,
  voided: Bool,
  voided_by: Text?,
}

fn view(id: Str, payment: Payment) -> PaymentView {
  Payment { amount, reference, recorded_by, at, voided_by } = payment
  PaymentView { id, amount, reference, at, recorded_by, voided: voided_by is not none, voided_by }
}

data NewPayment is Json { amount: Amount, reference: Reference }

fn record(staff: Staff<Text>, request: Request, shop: Str, new: NewPayment) -> Response {
  database.write(request, staff, (state, tx) => {
    access.restate_staff(tx.role)
    accounts.require_shop(tx.members, shop)
    inputs.require_no_query(request)
    if is_in_use(state, new.reference) {
      fail error.conflict("a payment has that reference", code: "duplicate_reference")
    }

    id = tx.new_id()
    payment = Payment {
      amount: new.amount,
      reference: new.reference,
      recorded_by: tx.user_id,
      at: tx.now,
    }

    state.payments.insert((shop, id), payment)
    Created(view(id, payment)).respond()
  })
}

fn void(staff: Staff<Text>, request: Request, shop: Str, id: Str) -> Response {
  database.write(request, staff, (state, tx) => {
    access.restate_staff(tx.role)
    var payment = error.found(state.payments.get((shop, id)))
    inputs.require_no_query_or_body(request)
    if payment.voided_by is none {
      payment.voided_by = tx.user_id
      state.payments.put((shop, id), payment)
    }

    http.json_of(200, view(id, payment))
  })
}

data PaymentPage is Json { payments: List<PaymentView>, next: Text? }

fn list(caller: SignedIn<Text>, request: Request, shop: Str, wanted: Wanted) -> PaymentPage {
  accounts.require_shop_access(database.members(), shop, caller.id, caller.role)
  database.read(request, state => {
    recorded = state.payments.all().under(shop)
    page = recorded.page(wanted.from, wanted.limit, ((_, id), payment) => view(id, payment))
    PaymentPage { payments: page.items, next: page.next }
  })
}
