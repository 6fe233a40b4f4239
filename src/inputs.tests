import server/scenarios { BodyType, TestClient, served_routes, stored_rows, wait }
import ./scenes { Town, new_code, new_sheet, pay, report_ongoing, set_up, statuses, with_server }

with scenarios

test "a sale or an outage's end that says more than is read is refused" {
  with_server(() => {
    town = set_up()
    (ann, tom) = (town.ann.client, town.technician.client)
    sheet = new_sheet(town, town.ann, size: 1)
    sale = "/sheets/{sheet}/vouchers/1/sale"
    expect ann.put(sale, `{"sold":false}`).status() == 400 and statuses(town, sheet) == "unsold"

    began = Clock.now()
    end = "/masts/kibera/outages/{report_ongoing(tom, began).text_at("id")}/end"
    wait(1h)
    expect tom.post("{end}?until={began + 1m}", `{}`).status() == 400
    expect not tom.get("/masts/kibera/outages").contains("until")

    expect ann.put(sale, `{}`).status() == 200 and tom.post(end, `{}`).status() == 200
  })
}

// `values` fill in the route's path, and `body` is empty if it takes none.
data Write { route: Text, values: List<Text> = [], body: Text = "" }

fn Write.send(self, client: TestClient, query: Str, body: Str, kind: BodyType = :json) -> Int {
  var parts = List<Text>(), used = 0
  (method, pattern) = @route.cut(' ')
  for part in (pattern else panic("a route has a path")).split('/') {
    parts.push(if part.starts_with(":") { @values[used] } else { part })
    used += Int(part.starts_with(":"))
  }

  client.call(method, parts.join("/") + query, body, kind).status()
}

// The admin can make these one after another.
fn every_write(town: Town) -> List<Write> {
  (ann, bo) = (town.ann.id, town.bo.id)
  sheet = new_sheet(town, town.ann)
  payment = pay(town.admin, town.ann, 1, "A").text_at("id")
  outage = report_ongoing(town.admin, Clock.now()).text_at("id")
  [
    Write { route: "POST /masts", body: `{"id":"kisumu","place":"Roof"}` },
    Write { route: "POST /sheets", body: `{"minutes":1,"size":1,"shop":"` + ann + `"}` },
    Write { route: "PUT /sheets/:id/price", values: [sheet], body: `{"price":100}` },
    Write { route: "PUT /sheets/:id/vouchers/:number/sale", values: [sheet, "1"] },
    Write { route: "PUT /sheets/:id/vouchers/:number/sale", values: [sheet, "2"] },
    Write { route: "DELETE /sheets/:id/vouchers/:number/sale", values: [sheet, "2"] },
    Write { route: "POST /sheets/:id/handovers", values: [sheet], body: `{"to":"` + bo + `"}` },
    Write { route: "POST /shops/:shop/thefts", values: [bo] },
    Write { route: "POST /shops/:shop/statements", values: [ann] },
    Write {
      route: "POST /shops/:shop/payments",
      values: [ann],
      body: `{"amount":1,"reference":"B"}`,
    },
    Write { route: "POST /shops/:shop/payments/:id/void", values: [ann, payment] },
    Write {
      route: "POST /masts/:mast/outages",
      values: ["kibera"],
      body: `{"from":"2027-03-01T08:00:00Z"}`,
    },
    Write { route: "POST /masts/:mast/outages/:id/end", values: ["kibera", outage], body: `{}` },
    Write { route: "POST /accounts", body: `{"name":"cy","password":"cy password","role":"shop"}` },
    Write { route: "POST /accounts/:id/disable", values: [bo] },
    Write { route: "POST /accounts/:id/enable", values: [bo] },
    Write { route: "PUT /accounts/:id/password", values: [bo], body: `{"password":"a new one"}` },
    Write {
      route: "PUT /me/password",
      body: `{"old_password":"owner password","password":"owner password"}`,
    },
    Write { route: "POST /logout" },
  ]
}

test "every signed-in write refuses a query, and a body that it doesn't take, and changes nothing" {
  set_time_limit(5m)
  with_server(() => {
    writes = every_write(set_up())
    for (method, path) in served_routes() {
      if method == "GET" or path is "/login" | "/pass/connect" | "/pass/status" { continue }
      expect writes.any(write => write.route == "{method} {path}")
    }

    for write in writes {
      admin = scenes.signed_in("owner")
      before = stored_rows()
      for query in ["?dry_run=true", "?x", "?="] {
        expect write.send(admin, query, write.body) == 400
      }

      if write.body.is_empty() {
        for body in [`{"sold":false}`, `[]`, `null`, `{`, `{}{}`, " ", "a=b"] {
          for kind in [BodyType.json, :form, :text, :bytes] {
            expect write.send(admin, "", body, kind) == 400
          }
        }
      }

      expect stored_rows() == before
      expect write.send(admin, "", if write.body.is_empty() { `{}` } else { write.body }) < 300
      expect stored_rows() != before
    }
  })
}

test "a login and a customer's requests still ignore a query" {
  with_server(() => {
    town = set_up()
    code = json.object().put("code", new_code(town))
    (inquiry, entry) = (code.finish(), code.put("device", "phone").put("mast", "kibera").finish())
    for client in [scenarios.anonymous(), town.ann.client] {
      expect client.post("/pass/connect?from=portal", entry).status() == 200
      expect client.post("/pass/status?from=portal", inquiry).status() == 200
      expect client.post("/login?from=portal", "name=bo&password=bo+password", :form).status()
        == 200
    }
  })
}
