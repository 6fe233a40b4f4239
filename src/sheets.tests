import server/scenarios
import ./codes
import ./scenes { code_on, new_sheet, set_up, with_server }

with scenarios

test "staff issue a sheet of different codes to a shop" {
  with_server(() => {
    town = set_up()
    id = new_sheet(town, town.ann, minutes: 60, size: 20)
    printed = List.filled_by(20, at => code_on(town, id, at + 1))
    expect Set.of(printed).size == 20 and printed.all(code => codes.parse(code) == some(code))

    sheet = town.ann.client.get("/sheets/{id}")
    expect sheet.text_at("shop") == town.ann.id and sheet.int_at("minutes") == 60
    expect not sheet.contains(printed[0])
  })
}

test "only its shop sees a sheet, and only staff see its codes" {
  with_server(() => {
    town = set_up()
    id = new_sheet(town, town.ann)
    expect town.ann.client.get("/sheets/{id}/codes").status() == 403
    expect town.bo.client.get("/sheets/{id}").status() == 404
    expect town.bo.client.get("/shops/{town.ann.id}/sheets").status() == 404
    expect town.technician.client.get("/sheets/{id}").status() == 403
  })
}

test "a sheet needs a size, a value and an open shop" {
  with_server(() => {
    town = set_up()
    expect town.staff.post("/accounts/{town.bo.id}/disable", "").status() == 204
    for (shop, minutes, size) in [
      (town.ann.id, 0, 1),
      (town.ann.id, 1, 0),
      (town.ann.id, 1, 501),
      (town.bo.id, 1, 1),
      (town.technician.id, 1, 1),
    ] {
      body = json.object().put("shop", shop).put("minutes", minutes).put("size", size).finish()
      expect town.staff.post("/sheets", body).status() == 400
    }
  })
}

test "a shop's sheets come in pages" {
  with_server(() => {
    town = set_up()
    ids = [town.ann, town.bo, town.ann].map(shop => new_sheet(town, shop))
    path = "/shops/{town.ann.id}/sheets?limit=1"
    first = town.ann.client.get(path)
    second = town.ann.client.get("{path}&from={first.text_at("next")}")
    expect first.text_at("sheets.0.id") == ids[0] and second.text_at("sheets.0.id") == ids[2]
    expect not second.contains("next\"")
  })
}
