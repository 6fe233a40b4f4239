// Steps that the scenes share. A scene runs the real server on a simulated network, disk and clock.
import json { Json }
import server/scenarios { Reply, TestClient, anonymous, as_user }
import ./main

pub fn with_server(scene: fn()) {
  scenarios.run(main.main, settings: ["ADMIN_NAME=owner", "ADMIN_PASSWORD=owner password"], scene)
}

pub fn is_refused(reply: Reply, status: Int, error: Str) -> Bool {
  reply.status() == status and reply.text_at("error") == error
}

pub fn signed_in(name: Str) -> TestClient {
  as_user(name)
    .with_login(anonymous().post("/login", "name={name}&password={name}+password", :form))
}

pub fn add_mast(staff: TestClient, id: Str) {
  body = json.object().put("id", id).put("place", "Market roof").finish()
  expect staff.post("/masts", body).status() == 201
}

pub data Account { id: Text, client: TestClient }

pub fn ask_for_account(client: TestClient, name: Str, role: Str) -> Reply {
  body = json.object().put("name", name).put("password", "{name} password").put("role", role)
  client.post("/accounts", body.finish())
}

pub fn add_account(staff: TestClient, name: Str, role: Str) -> Account {
  id = ask_for_account(staff, name, role).text_at("id")
  Account { id, client: signed_in(name) }
}

// The admin, two shops, a technician, and the masts "kibera" and "mathare". The admin may do all
// that staff may, and more, so a test of what just staff can do has to add an account.
pub data Town { admin: TestClient, ann: Account, bo: Account, technician: Account }

pub fn set_up() -> Town {
  admin = signed_in("owner")
  for id in ["kibera", "mathare"] { add_mast(admin, id) }

  ann = add_account(admin, "ann", "shop")
  bo = add_account(admin, "bo", "shop")
  technician = add_account(admin, "tom", "technician")
  Town { admin, ann, bo, technician }
}

data SheetOrder is Json { shop: Text, minutes: Int, size: Int, price: Int?, commission: Int? }

// Returns the sheet's id.
pub fn new_sheet(
  town: Town,
  shop: Account,
  minutes: Int = 60,
  size: Int = 3,
  price: Int? = none,
  commission: Int? = none,
) -> Text {
  order = SheetOrder { shop: shop.id, minutes, size, price, commission }
  town.admin.post("/sheets", json.encode(order)).text_at("id")
}

pub fn price_sheet(client: TestClient, sheet: Str, price: Int, commission: Int) -> Reply {
  body = json.object().put("price", price).put("commission", commission).finish()
  client.put("/sheets/{sheet}/price", body)
}

pub fn code_on(town: Town, sheet: Str, number: Int) -> Text {
  town.admin.get("/sheets/{sheet}/codes").text_at("vouchers.{number - 1}.code")
}

pub fn pass_on(client: TestClient, sheet: Str, to: Account) -> Reply {
  client.post("/sheets/{sheet}/handovers", json.object().put("to", to.id).finish())
}

pub fn sell(shop: Account, sheet: Str, number: Int) -> Reply {
  shop.client.put("/sheets/{sheet}/vouchers/{number}/sale", "")
}

pub fn undo_sale(client: TestClient, sheet: Str, number: Int) -> Reply {
  client.delete("/sheets/{sheet}/vouchers/{number}/sale")
}

// Returns the status of each voucher on the sheet, as in "sold unsold unsold".
pub fn statuses(town: Town, sheet: Str) -> Text {
  reply = town.admin.get("/sheets/{sheet}/vouchers")
  size = reply.int_at("vouchers.size")
  List.filled_by(size, at => reply.text_at("vouchers.{at}.status")).join(" ")
}

pub fn report_theft(client: TestClient, shop: Account) -> Reply {
  client.post("/shops/{shop.id}/thefts", "")
}

pub fn enter(code: Str, device: Str = "phone", mast: Str = "kibera") -> Reply {
  body = json.object().put("code", code).put("device", device).put("mast", mast).finish()
  anonymous().post("/pass/connect", body)
}

pub fn inquire(code: Str) -> Reply {
  anonymous().post("/pass/status", json.object().put("code", code).finish())
}

// Returns the code of a new voucher that Ann holds.
pub fn new_code(town: Town, minutes: Int = 60) -> Text {
  code_on(town, new_sheet(town, town.ann, minutes, size: 1), 1)
}

pub fn is_online(gateway: TestClient, device: Str = "phone", mast: Str = "kibera") -> Bool {
  gateway.get("/masts/{mast}/devices/{device}").json_at("is_allowed") == "true"
}

pub fn report_outage(
  client: TestClient,
  from: Moment,
  until: Moment,
  mast: Str = "kibera",
) -> Reply {
  body = json.object().put("from", "{from}").put("until", "{until}").finish()
  client.post("/masts/{mast}/outages", body)
}

pub fn report_ongoing(client: TestClient, from: Moment, mast: Str = "kibera") -> Reply {
  client.post("/masts/{mast}/outages", json.object().put("from", "{from}").finish())
}

// With no `until`, the outage ends now.
pub fn end_outage(
  client: TestClient,
  id: Str,
  until: Moment? = none,
  mast: Str = "kibera",
) -> Reply {
  body: Text = if until is some(end) { json.object().put("until", "{end}").finish() } else { `{}` }
  client.post("/masts/{mast}/outages/{id}/end", body)
}

// Activates a new voucher, and returns its code and when its pass began.
pub fn start_pass(town: Town, minutes: Int = 60, mast: Str = "kibera") -> (Text, Moment) {
  code = new_code(town, minutes)
  ends_at = json.decode<Moment>(enter(code, mast: mast).json_at("ends_at"))
  (code, ends_at - minutes * 1m)
}

pub fn bill(client: TestClient, shop: Account) -> Reply {
  client.post("/shops/{shop.id}/statements", "")
}

// Returns `sold`, `gross`, `commission` and `due`.
pub fn totals_in(reply: Reply, prefix: Str = "") -> (Int, Int, Int, Int) {
  totals = ["sold", "gross", "commission", "due"].map(field => reply.int_at(prefix + field))
  (totals[0], totals[1], totals[2], totals[3])
}

pub fn pay(client: TestClient, shop: Account, amount: Int, reference: Str) -> Reply {
  body = json.object().put("amount", amount).put("reference", reference).finish()
  client.post("/shops/{shop.id}/payments", body)
}

pub fn void_payment(client: TestClient, shop: Account, id: Str) -> Reply {
  client.post("/shops/{shop.id}/payments/{id}/void", "")
}

pub data Figures {
  billed: Int,
  paid: Int,
  owed: Int,
  unbilled: Int,
  unpriced_sales: Int,
  stock: Int,
}

pub Figures is Json

pub fn balance(client: TestClient, shop: Account) -> Figures {
  json.decode_strict<Figures>(client.get("/shops/{shop.id}/balance").body)
}
