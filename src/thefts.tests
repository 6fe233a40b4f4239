import json
import sim
import tasks
import server/scenarios { BodyType, stored_rows }
import ./scenes {
  is_refused, new_sheet, pass_on, report_theft, sell, set_up, statuses, with_server,
}

with scenarios

test "a theft cancels what the shop holds unsold, and nothing else" {
  with_server(() => {
    town = set_up()
    kept = new_sheet(town, town.ann)
    sent = new_sheet(town, town.ann)
    received = new_sheet(town, town.bo)
    expect sell(town.ann, kept, 1).status() == 200 and sell(town.bo, received, 3).status() == 200
    expect pass_on(town.ann.client, sent, town.bo).status() == 201
    expect pass_on(town.bo.client, received, town.ann).status() == 201

    theft = report_theft(town.ann.client, town.ann)
    expect theft.int_at("canceled") == 4
    expect statuses(town, kept) == "sold canceled canceled"
    expect statuses(town, received) == "canceled canceled sold"
    expect statuses(town, sent) == "unsold unsold unsold"
    expect town.ann.client.get("/sheets/{kept}").text_at("theft") == theft.text_at("id")
    expect town.ann.client.get("/shops/{town.ann.id}/thefts").json_at("thefts.0") == theft.body
  })
}

test "a stolen sheet can't be sold from or passed on, and new stock is good" {
  with_server(() => {
    town = set_up()
    stolen = new_sheet(town, town.ann)
    expect report_theft(town.ann.client, town.ann).int_at("canceled") == 3
    expect sell(town.ann, stolen, 1).text_at("error") == "canceled"
    expect pass_on(town.ann.client, stolen, town.bo).text_at("error") == "stolen"

    expect sell(town.ann, new_sheet(town, town.ann), 1).status() == 200
    expect report_theft(town.ann.client, town.ann).int_at("canceled") == 2
  })
}

test "staff can report for a shop that they've shut out, and nobody else can" {
  with_server(() => {
    town = set_up()
    _ = new_sheet(town, town.ann)
    expect town.admin.post("/accounts/{town.ann.id}/disable", "").status() == 204
    expect report_theft(town.bo.client, town.ann).status() == 404
    expect report_theft(town.technician.client, town.ann).status() == 403
    expect report_theft(town.admin, town.technician).status() == 404
    expect report_theft(town.admin, town.ann).int_at("canceled") == 3
  })
}

test "a sale or a handover that races a theft report either stands or is refused" {
  with_server(() => {
    town = set_up()
    (kept, sent) = (new_sheet(town, town.ann, size: 1), new_sheet(town, town.ann, size: 1))
    replies = simulate(only: [], () => tasks.map_index(3, at => match at {
      0 => report_theft(town.admin, town.ann)
      1 => sell(town.ann, kept, 1)
      else => pass_on(town.ann.client, sent, town.bo)
    }))

    (was_sold, was_sent) = (replies[1].status() == 200, replies[2].status() == 201)
    expect statuses(town, kept) == if was_sold { "sold" } else { "canceled" }
    expect statuses(town, sent) == if was_sent { "unsold" } else { "canceled" }
    expect replies[0].int_at("canceled") == [was_sold, was_sent].count(escaped => not escaped)
  })
}

test "a shop can't flood the register with reports, and a real theft is still recorded" {
  set_time_limit(5m)
  with_server(() => {
    town = set_up()
    for _ in 0..5_000 {
      expect report_theft(town.ann.client, town.ann).status() == 201
    }

    expect report_theft(town.ann.client, town.ann).status() == 429
    _ = new_sheet(town, town.ann)
    expect report_theft(town.ann.client, town.ann).int_at("canceled") == 3
  })
}

test "a report that names a sheet, or says anything else, is refused and cancels nothing" {
  with_server(() => {
    town = set_up()
    (ann, path) = (town.ann.client, "/shops/{town.ann.id}/thefts")
    held = List.filled_by(2, _ => new_sheet(town, town.ann, size: 20))
    named = json.encode(held[..1])
    for client in [ann, town.admin] {
      for body in ["\{\"sheets\":{named}}", `{"note":"x"}`, named, `{`] {
        expect client.post(path, body).status() == 400
      }

      expect client.post("{path}?sheet={held[0]}", `{}`).status() == 400
    }

    for sheet in held { expect statuses(town, sheet).count("unsold") == 20 }

    expect ann.get(path).int_at("thefts.size") == 0

    expect sell(town.ann, held[0], 1).status() == 200
    with_object = ann.post(path, `{}`)
    expect with_object.status() == 201 and with_object.int_at("canceled") == 39
    _ = new_sheet(town, town.ann, size: 3)
    with_no_body = ann.post(path, "")
    expect with_no_body.status() == 201 and with_no_body.int_at("canceled") == 3
  })
}

type Spaces = Int where 0 <= it <= 2

type SentBody =
  | nothing
  | empty_object(Spaces)
  | value(json.Sample)
  | cut_short(json.Sample)
  | text(Text)

fn SentBody.written(self) -> Text {
  match self {
    :nothing => ""
    :empty_object(spaces) => ["", `{`, `}`, ""].join(" \n".repeat(spaces))
    :value(sample) => json.encode(sample.tree())
    :cut_short(sample) => `{"sheets":` + json.encode(sample.tree())
    :text(text) => text
  }
}

fn says_nothing(body: Str) -> Bool {
  body.is_empty() or body.bytes.filter(byte => byte is not ' ' | '\t' | '\r' | '\n') == `{}`.bytes
}

test "the stock is canceled exactly when a report could mean nothing less" (
  reports: [(SentBody, (Text, Text?)?); 20],
) {
  set_time_limit(5m)
  with_server(() => {
    town = set_up()
    for (sent, parameter) in reports {
      sheet = new_sheet(town, town.ann, size: 1)
      before = (stored_rows("sheets"), stored_rows("thefts"))
      query: Text = match parameter {
        none => ""
        some((name, none)) => "?{name.percent_encode()}"
        some((name, some(value))) => "?{name.percent_encode()}={value.percent_encode()}"
      }

      client = sim.one_of([town.ann.client, town.admin])
      body_type = sim.one_of([BodyType.json, :form, :text])
      reply = client.post("/shops/{town.ann.id}/thefts{query}", sent.written(), body_type)
      if says_nothing(sent.written()) and query is "" | "?" {
        expect reply.status() == 201 and statuses(town, sheet) == "canceled"
      } else {
        expect is_refused(reply, 400, "bad_request")
        expect (stored_rows("sheets"), stored_rows("thefts")) == before
      }
    }
  })
}
