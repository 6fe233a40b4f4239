import server/scenarios { anonymous }
import ./scenes {
  add_account, ask_for_account, bill, is_refused, new_sheet, sell, set_up, signed_in, with_server,
}

with scenarios

test "only staff make accounts, and none above their own" {
  with_server(() => {
    owner = signed_in("owner")
    body = `{"name":"eve","password":"eve password","role":"admin"}`
    for role in ["shop", "technician", "gateway", "staff"] {
      expect add_account(owner, "a_{role}", role).client.post("/accounts", body).status() == 403
    }

    accounts = owner.get("/accounts")
    expect accounts.int_at("accounts.size") == 5 and not accounts.contains("eve")
  })
}

test "a disabled shop is signed out, and leaves the list of shops until it's enabled" {
  with_server(() => {
    owner = signed_in("owner")
    (ann, bo) = (add_account(owner, "ann", "shop"), add_account(owner, "bo", "shop"))
    expect owner.post("/accounts/{ann.id}/disable", "").status() == 204
    expect ann.client.get("/shops").status() == 401
    expect bo.client.get("/shops").json_at("shops") == `[{"id":"` + bo.id + `","name":"bo"}]`

    expect owner.post("/accounts/{ann.id}/enable", "").status() == 204
    expect signed_in("ann").get("/shops").int_at("shops.size") == 2
  })
}

test "a shop changes its password, and staff reset one that's forgotten" {
  with_server(() => {
    owner = signed_in("owner")
    ann = add_account(owner, "ann", "shop")
    change = `{"old_password":"ann password","password":"one of my own"}`
    expect ann.client.put("/me/password", change).status() == 200
    expect anonymous().post("/login", `{"name":"ann","password":"ann password"}`).status() == 401

    expect owner.put("/accounts/{ann.id}/password", `{"password":"ann password"}`).status() == 204
    expect signed_in("ann").get("/shops").status() == 200
  })
}

test "staff can't take over or disable the admin's account" {
  with_server(() => {
    owner = signed_in("owner")
    id = owner.get("/accounts").text_at("accounts.0.id")
    staff = add_account(owner, "sam", "staff").client
    expect staff.put("/accounts/{id}/password", `{"password":"taken over now"}`).status() == 403
    expect staff.post("/accounts/{id}/disable", "").status() == 403
  })
}

test "the admin can't create an admin, but creates staff and disables them" {
  with_server(() => {
    owner = signed_in("owner")
    expect is_refused(ask_for_account(owner, "second", "admin"), 403, "outranked")
    expect not owner.get("/accounts").contains("second")
    login = `{"name":"second","password":"second password"}`
    expect anonymous().post("/login", login).status() == 401

    created = ask_for_account(owner, "second", "staff")
    expect created.status() == 201
    expect owner.post("/accounts/{created.text_at("id")}/disable", "").status() == 204
  })
}

test "staff can't create staff, but create the lower roles and disable them" {
  with_server(() => {
    sam = add_account(signed_in("owner"), "sam", "staff").client
    expect is_refused(ask_for_account(sam, "second", "staff"), 403, "outranked")

    for role in ["shop", "technician", "gateway"] {
      created = ask_for_account(sam, "a_{role}", role)
      expect created.status() == 201
      expect sam.post("/accounts/{created.text_at("id")}/disable", "").status() == 204
    }
  })
}

test "whoever can create an account can shut it out" {
  with_server(() => {
    owner = signed_in("owner")
    for own in Role.all {
      creator = if own is :admin {
        owner
      } else {
        add_account(owner, "a_{own.name}", own.name).client
      }

      for wanted in Role.all {
        name = "{wanted.name}_of_{own.name}"
        reply = ask_for_account(creator, name, wanted.name)
        if reply.status() != 201 {
          expect reply.status() == 403 and not owner.get("/accounts").contains(name)
          continue
        }

        created = signed_in(name)
        expect creator.post("/accounts/{reply.text_at("id")}/disable", "").status() == 204
        expect created.get("/masts").status() == 401
      }
    }
  })
}

test "only the admin manages staff, and an account outlasts its creator" {
  with_server(() => {
    owner = signed_in("owner")
    (sam, sue) = (add_account(owner, "sam", "staff"), add_account(owner, "sue", "staff"))
    shop = add_account(sue.client, "ann", "shop")
    (path, reset) = ("/accounts/{sue.id}", `{"password":"a new password"}`)
    expect sam.client.post("{path}/disable", "").status() == 403
    expect sam.client.put("{path}/password", reset).status() == 403

    expect owner.put("{path}/password", reset).status() == 204
    expect owner.post("{path}/disable", "").status() == 204
    expect shop.client.get("/shops/{shop.id}/balance").status() == 200
  })
}

test "staff read a disabled shop's records, another account has none, and a gateway reads none" {
  with_server(() => {
    town = set_up()
    (ann, sam) = (town.ann, add_account(town.admin, "sam", "staff").client)
    gateway = add_account(sam, "gate", "gateway")
    expect sell(ann, new_sheet(town, ann, price: 100), 1).status() == 200
    expect bill(sam, ann).status() == 201
    expect sam.post("/accounts/{ann.id}/disable", "").status() == 204

    for records in ["sheets", "thefts", "statements", "statements/1/lines", "payments", "balance"] {
      paths = [ann.id, gateway.id].map(id => "/shops/{id}/{records}")
      expect paths.map(path => sam.get(path).status()) == [200, 404]
      for path in paths {
        expect is_refused(gateway.client.get(path), 403, "not_allowed")
      }
    }
  })
}
