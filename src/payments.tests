import tasks
import server/scenarios { move_clock }
import ./scenes { add_account, is_refused, pay, set_up, void_payment, with_server }

with scenarios

test "a payment is voided once, stays listed, and frees its reference" {
  with_server(() => {
    town = set_up()
    sam = add_account(town.admin, "sam", "staff")
    paid = pay(sam.client, town.ann, 10_000, "Qab12")
    expect paid.status() == 201 and paid.is_time_near("at", 0s)
    expect paid.int_at("amount") == 10_000 and paid.text_at("reference") == "Qab12"
    expect paid.text_at("recorded_by") == sam.id and paid.json_at("voided") == "false"
    for shop in [town.ann, town.bo] {
      expect is_refused(pay(town.admin, shop, 1, "qAB12"), 409, "duplicate_reference")
    }

    for other in ["Qab1", "Qab123"] { expect pay(town.admin, town.bo, 1, other).status() == 201 }

    voided = void_payment(sam.client, town.ann, paid.text_at("id"))
    expect voided.status() == 200 and voided.json_at("voided") == "true"
    expect voided.text_at("voided_by") == sam.id
    expect pay(town.admin, town.bo, 1, "qAB12").status() == 201

    expect void_payment(town.admin, town.ann, paid.text_at("id")).body == voided.body
    expect pay(town.admin, town.ann, 1, "Qab12").status() == 409
    expect town.ann.client.get("/shops/{town.ann.id}/payments").json_at("payments")
      == "[{voided.body}]"
  })
}

test "a payment needs an amount in range, and a reference of letters and digits" {
  with_server(() => {
    town = set_up()
    for amount in [-1, 0, 10_000_000_001] {
      expect pay(town.admin, town.ann, amount, "A").status() == 400
    }

    for reference in ["", "QA B", "QA-B", "A\n", "é", "A".repeat(41)] {
      expect pay(town.admin, town.ann, 1, reference).status() == 400
    }

    expect pay(town.admin, town.ann, 1, "7").status() == 201
    expect pay(town.admin, town.ann, 10_000_000_000, "A".repeat(40)).status() == 201
  })
}

test "only staff record or void a payment, even a disabled shop's, and no other shop reads it" {
  with_server(() => {
    town = set_up()
    id = pay(town.admin, town.ann, 1, "A").text_at("id")
    for other in [town.ann, town.bo, town.technician] {
      expect pay(other.client, town.ann, 1, "B").status() == 403
      expect void_payment(other.client, town.ann, id).status() == 403
    }

    readers = [town.admin, town.ann.client, town.bo.client, town.technician.client]
    expect readers.map(reader => reader.get("/shops/{town.ann.id}/payments").status())
      == [200, 200, 404, 403]
    expect pay(town.admin, town.technician, 1, "B").status() == 404
    expect town.admin.get("/shops/{town.technician.id}/payments").status() == 404
    expect void_payment(town.admin, town.bo, id).status() == 404

    expect town.admin.post("/accounts/{town.ann.id}/disable", "").status() == 204
    expect pay(town.admin, town.ann, 1, "B").status() == 201
    expect void_payment(town.admin, town.ann, id).status() == 200
  })
}

test "payments come in pages, in the order that they were recorded, whatever the clock does" {
  with_server(() => {
    town = set_up()
    for reference in ["Z", "A"] {
      expect pay(town.admin, town.ann, 1, reference).status() == 201
      move_clock(-1h)
    }

    path = "/shops/{town.ann.id}/payments?limit=1"
    first = town.ann.client.get(path)
    second = town.ann.client.get("{path}&from={first.text_at("next")}")
    expect [first, second].map(page => page.text_at("payments.0.reference")) == ["Z", "A"]
    expect not second.contains("next\"")
  })
}

test "a receipt that's recorded several times at once counts once" {
  with_server(() => {
    town = set_up()
    replies = simulate(only: [], () => tasks.map_index(3, at => match at {
      0 => pay(town.admin, town.bo, 1, "qab")
      else => pay(town.admin, town.ann, 1, "QAB")
    }))

    expect replies.map(reply => reply.status()).sorted() == [201, 409, 409]
  })
}
