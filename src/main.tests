// Tests of the whole server. The first two find each route by themselves.
import json
import tasks
import server/access_test { Customer }
import server/request_search
import server/scenarios { Reply, TestClient, power_loss, start, wait }
import ./scenes {
  Figures, add_account, add_mast, balance, bill, code_on, enter, inquire, is_online, new_sheet,
  pass_on, pay, price_sheet, report_ongoing, report_outage, report_theft, sell, set_up, signed_in,
  start_pass, statuses, undo_sale, with_server,
}

with scenarios

// The customer that's kept apart here is a pair of shops. Their history passes through every route.
fn set_up_shop(name: Str) -> Customer {
  admin = signed_in("owner")
  mast = "mast-{name}"
  add_mast(admin, mast)
  other = add_account(admin, "{name}_2", "shop")
  var shop = add_account(admin, name, "shop")
  change = json.object().put("old_password", "{name} password").put("password", "{name} password")
  shop.client = shop.client.with_login(shop.client.put("/me/password", change.finish()))
  technician = add_account(admin, "{name}_technician", "technician")
  gateway = add_account(admin, "{name}_gateway", "gateway").client
  town = scenes.Town { admin, ann: shop, bo: other, technician }

  _ = new_sheet(town, shop, size: 1, price: 1000, commission: 100)
  _ = report_theft(shop.client, shop)
  sheet = new_sheet(town, other)
  _ = pass_on(other.client, sheet, shop)
  for number in [1, 3] { _ = sell(shop, sheet, number) }

  _ = undo_sale(shop.client, sheet, 3)
  code = code_on(town, sheet, 2)
  _ = enter(code, mast: mast)
  _ = inquire(code)
  _ = is_online(gateway, mast: mast)

  began = Clock.now()
  wait(2s)
  _ = report_outage(technician.client, began, began + 1s, mast)
  _ = report_ongoing(technician.client, began, mast)

  _ = price_sheet(admin, sheet, 2000, 200)
  _ = bill(admin, shop)
  _ = pay(admin, shop, 1000, "{name}1")
  _ = sell(shop, sheet, 3)  // This one can still be undone.
  Customer {
    people: [shop.client, other.client],
    staff: [admin, technician.client, gateway],
    staff_only: [
      "/accounts/*",
      "POST /masts",
      "/masts/:mast/*",
      "POST /sheets",
      "/sheets/:id/codes",
      "/sheets/:id/price",
      "POST /shops/:shop/statements",
      "POST /shops/:shop/payments/*",
      "/balances",
    ],
    refused: [
      (
        technician.client,
        "/* except /login /logout /me/* /pass/* /healthz /masts /masts/:mast/outages/*",
      ),
      (gateway, "/* except /login /logout /me/* /pass/* /healthz /masts /masts/:mast/devices/*"),
    ],
  }
}

test "each route keeps shops apart, and each role to its own work" {
  set_time_limit(5m)
  access_test.run(with_server, set_up_shop, [
    :shared("GET /shops"),
    :shared("GET /masts"),
    :shared_input("POST /sheets/:id/handovers", "to"),  // A sheet may go to any open shop.
    :shared_input("POST /pass/connect", "code"),
    :shared_input("POST /pass/status", "code"),
  ])
}

test "no sequence of requests breaks a rule" (seed: request_search.Seed) {
  set_time_limit(5m)
  request_search.run(with_server, seed, set_up_shop)
}

// Each run has a different crash, power loss or disk fault inside `simulate`.
test "whatever fails, an acknowledged write is kept, and a retry repays nothing twice" {
  set_time_limit(5m)
  with_server(() => {
    town = set_up()
    (code, began) = start_pass(town)
    sheet = new_sheet(town, town.bo, size: 2)
    wait(3s)
    (sale, theft, outage) = simulate(
      () => (
        sell(town.bo, sheet, 1),
        report_theft(town.bo.client, town.bo),
        report_outage(town.technician.client, began, began + 2s),
      )
    )

    power_loss()
    start([])
    if sale.end is :status(200) { expect statuses(town, sheet).starts_with("sold") }
    if theft.end is :status(201) { expect statuses(town, sheet).ends_with("canceled") }
    if outage.end is :status(201) { expect inquire(code).int_at("seconds_repaid") == 2 }

    expect report_outage(town.technician.client, began, began + 2s).status() == 201
    expect inquire(code).text_at("ends_at") == "{began + 1h + 2s}"
  })
}

test "whatever fails, a retried statement bills each sale once, and a retried payment counts once" {
  set_time_limit(5m)
  with_server(() => {
    town = set_up()
    for price in [100, 2000] {
      _ = sell(town.ann, new_sheet(town, town.ann, price: price, commission: 0), 1)
    }

    (statement, payment) =
      simulate(() => (bill(town.admin, town.ann), pay(town.admin, town.ann, 500, "QAB")))
    power_loss()
    start([])

    retries = [
      (statement, bill(town.admin, town.ann)),
      (payment, pay(town.admin, town.ann, 500, "QAB")),
    ]
    for (first, retry) in retries {
      if first.end is :status(201) { expect retry.status() == 409 }
    }

    expect town.admin.get("/shops/{town.ann.id}/statements/1/lines").int_at("lines.size") == 2
    expect balance(town.admin, town.ann) is Figures { billed: 2100, paid: 500, unbilled: 0, .. }
  })
}

test "a repeated theft report spares the stock that arrived after the first" {
  with_server(() => {
    town = set_up()
    ann = town.ann.client.with_header("idempotency-key", "break-in")
    first = report_theft(ann, town.ann)
    sheet = new_sheet(town, town.ann, size: 1)
    expect report_theft(ann, town.ann).body == first.body and statuses(town, sheet) == "unsold"
  })
}
