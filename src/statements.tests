import tasks
import server/scenarios { Reply, move_clock }
import ./scenes {
  bill, code_on, enter, new_sheet, pass_on, price_sheet, report_theft, sell, set_up, totals_in,
  with_server,
}

with scenarios

test "a statement bills a shop's own sales once, each at its sheet's price" {
  with_server(() => {
    town = set_up()
    (ann, bo) = (town.ann, town.bo)
    sent = new_sheet(town, ann, price: 2000, commission: 200)
    stolen = new_sheet(town, ann, price: 50, commission: 7)
    unpriced = new_sheet(town, ann)
    expect bill(town.admin, ann).text_at("error") == "nothing_to_bill"

    for sheet in [unpriced, stolen, sent] { expect sell(ann, sheet, 1).status() == 200 }

    expect enter(code_on(town, sent, 2)).status() == 200
    expect pass_on(ann.client, sent, bo).status() == 201 and sell(bo, sent, 3).status() == 200
    expect report_theft(ann.client, ann).int_at("canceled") == 4

    first = bill(town.admin, ann)
    expect first.status() == 201 and first.int_at("number") == 1 and first.is_time_near("at", 0s)
    expect first.text_at("made_by") == town.admin.get("/accounts").text_at("accounts.0.id")
    expect totals_in(first) == (3, 4050, 407, 3643)
    lines = ann.client.get("/shops/{ann.id}/statements/1/lines")
    expect lines.int_at("lines.size") == 2
    expect lines.text_at("lines.0.sheet") == sent and lines.text_at("lines.1.sheet") == stolen
    expect totals_in(lines, "lines.0.") == (2, 4000, 400, 3600)
    expect totals_in(lines, "lines.1.") == (1, 50, 7, 43)
    expect bill(town.admin, ann).status() == 409

    expect price_sheet(town.admin, unpriced, 10, 10).status() == 200
    expect totals_in(bill(town.admin, ann)) == (1, 10, 10, 0)
    expect totals_in(bill(town.admin, bo)) == (1, 2000, 200, 1800)
  })
}

test "statements and their lines come in pages" {
  with_server(() => {
    town = set_up()
    (ann, path) = (town.ann.client, "/shops/{town.ann.id}/statements")
    sheets = List.filled_by(2, _ => new_sheet(town, town.ann, size: 11, price: 100, commission: 0))
    for number in 1..=11 {
      for sheet in reverse sheets { expect sell(town.ann, sheet, number).status() == 200 }

      expect bill(town.admin, town.ann).body == ann.get(path).json_at("statements.{number - 1}")
    }

    rest = ann.get("{path}?from={ann.get("{path}?limit=10").text_at("next")}")
    expect rest.int_at("statements.0.number") == 11 and not rest.contains("next\"")

    first = ann.get("{path}/1/lines?limit=1")
    second = ann.get("{path}/1/lines?limit=1&from={first.text_at("next")}")
    expect [first, second].map(page => page.text_at("lines.0.sheet")) == sheets
    expect not second.contains("next\"")
    for number in [-1, 0, 12] { expect ann.get("{path}/{number}/lines").status() == 404 }
  })
}

test "only staff make a statement, only for a shop, and no other shop reads it" {
  with_server(() => {
    town = set_up()
    expect sell(town.ann, new_sheet(town, town.ann, price: 100, commission: 0), 1).status() == 200
    for other in [town.ann, town.bo, town.technician] {
      expect bill(other.client, town.ann).status() == 403
    }

    expect bill(town.admin, town.technician).status() == 404
    expect town.admin.get("/shops/{town.technician.id}/statements").status() == 404
    expect bill(town.admin, town.ann).status() == 201
    readers = [town.admin, town.ann.client, town.bo.client, town.technician.client]
    for path in ["statements", "statements/1/lines"] {
      expect readers.map(reader => reader.get("/shops/{town.ann.id}/{path}").status())
        == [200, 200, 404, 403]
    }
  })
}

test "statements that race each other, sales and a price bill each sale once" {
  with_server(() => {
    town = set_up()
    priced = new_sheet(town, town.ann, price: 100, commission: 10)
    unpriced = new_sheet(town, town.ann)
    for sheet in [priced, unpriced] { expect sell(town.ann, sheet, 1).status() == 200 }

    code = code_on(town, priced, 2)
    var replies = simulate(only: [], () => tasks.map_index(5, at => match at {
      0 => sell(town.ann, priced, 2)
      1 => enter(code)
      2 => price_sheet(town.admin, unpriced, 5000, 0)
      else => bill(town.admin, town.ann)
    }))

    replies.push(bill(town.admin, town.ann))
    made = replies.filter(reply => reply.status() == 201)
    expect made.sum(reply => reply.int_at("due")) == 5180
    expect made.map(reply => reply.int_at("number")).sorted()
      == List.filled_by(made.size, at => at + 1)
  })
}

// test/busy_shops.stet does this with 100 sheets of 500, but can't move the clock.
test "statements that come two at a time add up and leave no gap, though the clock is set back" {
  set_time_limit(5m)
  with_server(() => {
    town = set_up()
    for turn in 0..6 {
      sheet = new_sheet(town, town.ann, size: 10, price: 1000, commission: 100)
      for number in 1..=10 {
        if (turn, number) == (3, 5) { move_clock(-1h) }
        _ = tasks.map_index(3, at => {
          if at == number % 3 { sell(town.ann, sheet, number) } else { bill(town.admin, town.ann) }
        })
      }
    }

    _ = bill(town.admin, town.ann)
    listed = town.ann.client.get("/shops/{town.ann.id}/statements?limit=200")
    made = List.filled_by(listed.int_at("statements.size"), at => "statements.{at}")
    for at, statement in made { expect listed.int_at("{statement}.number") == at + 1 }

    for (field, total) in [("sold", 60), ("gross", 60_000), ("commission", 6000), ("due", 54_000)] {
      expect made.sum(statement => listed.int_at("{statement}.{field}")) == total
    }
  })
}
