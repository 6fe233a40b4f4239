import tasks
import server/scenarios { day, wait }
import ./scenes { add_account, new_sheet, pass_on, set_up, with_server }

with scenarios

test "a sheet that's passed on leaves one shop for the other, and has a trail" {
  with_server(() => {
    town = set_up()
    id = new_sheet(town, town.ann)
    expect pass_on(town.ann.client, id, town.bo).status() == 201
    expect town.ann.client.get("/shops/{town.ann.id}/sheets").int_at("sheets.size") == 0
    expect town.bo.client.get("/shops/{town.bo.id}/sheets").text_at("sheets.0.id") == id
    expect pass_on(town.ann.client, id, town.ann).status() == 404
    expect town.ann.client.get("/sheets/{id}/handovers").status() == 404

    expect pass_on(town.admin, id, town.ann).status() == 201
    trail = town.ann.client.get("/sheets/{id}/handovers")
    expect trail.int_at("handovers.size") == 2
    expect trail.text_at("handovers.0.recorded_by") == town.ann.id
    expect trail.text_at("handovers.1.from") == town.bo.id
  })
}

test "a sheet can only be passed to another open shop" {
  with_server(() => {
    town = set_up()
    id = new_sheet(town, town.ann)
    expect town.admin.post("/accounts/{town.bo.id}/disable", "").status() == 204
    expect pass_on(town.ann.client, id, town.ann).text_at("error") == "same_shop"
    expect pass_on(town.ann.client, id, town.bo).text_at("error") == "unknown_shop"
    expect pass_on(town.ann.client, id, town.technician).text_at("error") == "unknown_shop"
  })
}

test "a sheet that's passed to two shops at once goes to one" {
  with_server(() => {
    town = set_up()
    shops = [town.bo, add_account(town.admin, "cy", "shop")]
    id = new_sheet(town, town.ann)
    statuses = simulate(only: [], () => {
      tasks.map_index(2, at => pass_on(town.ann.client, id, shops[at]).status())
    })

    expect statuses.sorted() == [201, 404]
    winner = if statuses[0] == 201 { shops[0].id } else { shops[1].id }
    expect town.admin.get("/sheets/{id}").text_at("shop") == winner
  })
}

test "a shop can pass on 5,000 sheets in a day, and staff any number" {
  set_time_limit(5m)
  with_server(() => {
    town = set_up()
    id = new_sheet(town, town.ann)
    for _ in 0..5_000 {
      expect pass_on(town.ann.client, id, town.bo).status() == 201
      expect pass_on(town.admin, id, town.ann).status() == 201
    }

    expect pass_on(town.ann.client, id, town.bo).text_at("error") == "daily_limit"
    expect pass_on(town.admin, id, town.bo).status() == 201
    expect pass_on(town.bo.client, id, town.ann).status() == 201
    wait(day)
    expect pass_on(town.ann.client, id, town.bo).status() == 201
  })
}
