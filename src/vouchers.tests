import server/scenarios { wait }
import ./scenes { new_sheet, pass_on, set_up, statuses, with_server }

with scenarios

test "a voucher is sold once, by the shop that held it then" {
  with_server(() => {
    town = set_up()
    id = new_sheet(town, town.ann)
    first = scenes.sell(town.ann, id, 2)
    expect first.text_at("sold_by") == town.ann.id
    expect pass_on(town.ann.client, id, town.bo).status() == 201

    wait(1m)
    expect scenes.sell(town.bo, id, 2).body == first.body
    expect scenes.sell(town.bo, id, 3).text_at("sold_by") == town.bo.id
    expect statuses(town, id) == "unsold sold sold"
  })
}

test "a shop can't sell a voucher that it doesn't hold" {
  with_server(() => {
    town = set_up()
    id = new_sheet(town, town.ann)
    expect scenes.sell(town.bo, id, 1).status() == 404
    for number in [-1, 0, 4] { expect scenes.sell(town.ann, id, number).status() == 404 }

    expect statuses(town, id) == "unsold unsold unsold"
  })
}
