import server/scenarios
import ./codes
import ./scenes {
  code_on, is_refused, new_sheet, pass_on, price_sheet, report_theft, sell, set_up, statuses,
  with_server,
}

with scenarios

test "staff issue a sheet of different codes to a shop" {
  with_server(() => {
    town = set_up()
    id = new_sheet(town, town.ann, minutes: 60, size: 20)
    printed = List.filled_by(20, at => code_on(town, id, at + 1))
    expect Set.of(printed).size == 20 and printed.all(code => codes.parse(code) == some(code))

    sheet = town.ann.client.get("/sheets/{id}")
    expect sheet.text_at("shop") == town.ann.id and sheet.int_at("minutes") == 60
    expect not sheet.contains(printed[0])
  })
}

test "only its shop sees a sheet, and only staff see its codes" {
  with_server(() => {
    town = set_up()
    id = new_sheet(town, town.ann)
    expect town.ann.client.get("/sheets/{id}/codes").status() == 403
    expect town.bo.client.get("/sheets/{id}").status() == 404
    expect town.bo.client.get("/shops/{town.ann.id}/sheets").status() == 404
    expect town.technician.client.get("/sheets/{id}").status() == 403
  })
}

test "a sheet needs a size, a value and an open shop" {
  with_server(() => {
    town = set_up()
    expect town.admin.post("/accounts/{town.bo.id}/disable", "").status() == 204
    for (shop, minutes, size) in [
      (town.ann.id, 0, 1),
      (town.ann.id, 1, 0),
      (town.ann.id, 1, 501),
      (town.bo.id, 1, 1),
      (town.technician.id, 1, 1),
    ] {
      body = json.object().put("shop", shop).put("minutes", minutes).put("size", size).finish()
      expect town.admin.post("/sheets", body).status() == 400
    }
  })
}

test "a shop's sheets come in pages" {
  with_server(() => {
    town = set_up()
    ids = [town.ann, town.bo, town.ann].map(shop => new_sheet(town, shop))
    path = "/shops/{town.ann.id}/sheets?limit=1"
    first = town.ann.client.get(path)
    second = town.ann.client.get("{path}&from={first.text_at("next")}")
    expect first.text_at("sheets.0.id") == ids[0] and second.text_at("sheets.0.id") == ids[2]
    expect not second.contains("next\"")
  })
}

test "a sheet shows its price and commission, and its printout only the price" {
  with_server(() => {
    town = set_up()
    id = new_sheet(town, town.ann, price: 2000, commission: 200)
    sheet = town.ann.client.get("/sheets/{id}")
    expect sheet.int_at("price") == 2000 and sheet.int_at("commission") == 200
    expect town.ann.client.get("/shops/{town.ann.id}/sheets").json_at("sheets.0") == sheet.body
    printout = town.admin.get("/sheets/{id}/codes")
    expect printout.int_at("price") == 2000 and not printout.contains("commission")
    expect price_sheet(town.admin, id, 2000, 200).text_at("error") == "priced"

    unpriced = new_sheet(town, town.ann)
    for path in ["/sheets/{unpriced}", "/sheets/{unpriced}/codes"] {
      expect ["price", "commission"].all(field => not town.admin.get(path).contains(field))
    }
  })
}

test "only staff price a sheet, and only once, even after a sale, a handover and a theft" {
  with_server(() => {
    town = set_up()
    id = new_sheet(town, town.ann)
    expect sell(town.ann, id, 1).status() == 200
    expect pass_on(town.ann.client, id, town.bo).status() == 201
    expect report_theft(town.bo.client, town.bo).int_at("canceled") == 2
    for other in [town.ann, town.bo, town.technician] {
      expect price_sheet(other.client, id, 1, 1).status() == 403
    }

    price = each(0, 5000)
    priced = price_sheet(town.admin, id, price, price / 10)
    expect priced.status() == 200 and priced.int_at("price") == price
    expect is_refused(price_sheet(town.admin, id, 100, 0), 409, "priced")
    expect town.bo.client.get("/sheets/{id}").body == priced.body
    expect statuses(town, id) == "sold canceled canceled"
    expect price_sheet(town.admin, "missing", 100, 0).status() == 404
  })
}

test "a price is in range, and a commission is part of it" {
  with_server(() => {
    town = set_up()
    cases: List<(Text, (Int, Int)?)> = [
      (`"price":0`, (0, 0)),
      (`"price":100`, (100, 0)),
      (`"price":100,"commission":null`, (100, 0)),
      (`"price":10000000,"commission":10000000`, (10_000_000, 10_000_000)),
      (`"price":100,"commission":101`, none),
      (`"price":100,"commission":-1`, none),
      (`"commission":10`, none),
      (`"price":null,"commission":0`, none),
      (`"price":-1`, none),
      (`"price":1.5`, none),
      (`"price":10000001`, none),
    ]
    terms = `"minutes":1,"size":1,"shop":` + json.quote(town.ann.id)
    for (fields, expected) in cases {
      for reply in [
        town.admin.post("/sheets", "\{{terms},{fields}}"),
        town.admin.put("/sheets/{new_sheet(town, town.ann)}/price", "\{{fields}}"),
      ] {
        if expected is none {
          expect reply.status() == 400
        } else {
          expect (reply.int_at("price"), reply.int_at("commission")) == expected
        }
      }
    }
  })
}
