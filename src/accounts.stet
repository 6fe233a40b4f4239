// The routes for accounts. Staff make them, since nobody joins by themselves, and customers have
// none.
import error
import json { Json }
import server/account
import server/http { Anyone, Created, NoLimit, Reply, Request, Response, SignedIn, Staff }
import server/members { Member }
import server/verbs { Verbs }
import ./access { Role }
import ./inputs
import ./state { database }

pub fn add_routes(edit router: http.Router<Text>) {
  router.write("POST /logout", log_out)
  router.read("GET /accounts", list)
  router.write("POST /accounts/:id/disable", disable)
  router.write("POST /accounts/:id/enable", enable)
  router.read("GET /shops", list_shops)

  // These hash a password, so they get a longer time limit.
  router.with(members.slow, group => {
    group.write("POST /login", log_in)
    group.write("PUT /me/password", change_password)
    group.write("POST /accounts", add)
    group.write("PUT /accounts/:id/password", reset_password)
  })
}

// server/members limits the rate of logins itself.
fn log_in(_: Anyone<NoLimit>, request: Request) -> Response {
  members.log_in_by_name(request, database)
}

fn log_out(caller: SignedIn<Text>, request: Request) -> Response {
  inputs.require_no_query_or_body(request)
  members.log_out(request, caller, database)
}

data PasswordChange is Json { old_password: account.Password, password: account.Password }

fn change_password(caller: SignedIn<Text>, request: Request, change: PasswordChange) -> Response {
  inputs.require_no_query(request)
  members.new_password(
    request,
    caller,
    change.old_password,
    change.password,
    database,
    (_, member) => { member.to_response() },
  )
}

data AccountView is Json { id: Text, name: Text, role: Role, is_disabled: Bool }
data Accounts is Json { accounts: List<AccountView> }

fn view(member: Member) -> AccountView {
  role = access.role_of(member.role)
  AccountView { id: member.id, name: member.name, role, is_disabled: member.disabled }
}

fn list(_: Staff<Text>) -> Accounts {
  Accounts { accounts: database.members().list().items.map(view) }
}

data NewAccount is Json { name: Text, password: Text, role: Role }

fn add(staff: Staff<Text>, request: Request, new: NewAccount) -> Response {
  // Whoever creates an account outranks it, which is what it takes to disable one.
  claim before members.set_role(_, _, rank, _, _) { rank < staff.role }

  access.require_above(new.role, staff.role)
  inputs.require_no_query(request)
  hash = members.hash_password(new.password, database)
  database.write(request, staff, (_, tx) => {
    added = members.add_account(edit tx, new.name, hash, database)
    members.set_role(edit tx, added.id, new.role.rank, members.as_staff(staff), database)
    Created(view(error.found(tx.members.get(added.id)))).respond()
  })
}

data NewPassword is Json { password: Text }

fn reset_password(staff: Staff<Text>, request: Request, id: Str, new: NewPassword) -> Response {
  inputs.require_no_query(request)
  hash = members.hash_password(new.password, database)
  database.write(request, staff, (_, tx) => {
    members.set_password(edit tx, id, hash, members.as_staff(staff), database)
    http.empty(204)
  })
}

fn disable(staff: Staff<Text>, request: Request, id: Str) -> Response {
  inputs.require_no_query_or_body(request)
  database.write(request, staff, (_, tx) => {
    members.disable(edit tx, id, members.as_staff(staff), database)
    http.empty(204)
  })
}

fn enable(staff: Staff<Text>, request: Request, id: Str) -> Response {
  inputs.require_no_query_or_body(request)
  database.write(request, staff, (_, tx) => {
    members.enable(edit tx, id, members.as_staff(staff), database)
    http.empty(204)
  })
}

data ShopView is Json { id: Text, name: Text }
data Shops is Json { shops: List<ShopView> }

pub fn is_shop(member: Member) -> Bool { member.role == Role.shop.rank }
fn is_open_shop(member: Member) -> Bool { is_shop(member) and not member.disabled }

// For a shop that's named in a path, which may be disabled.
pub fn require_shop(everyone: members.Members, id: Str) {
  if everyone.get(id)?.role != Role.shop.rank { fail error.not_found() }
}

// For a route under /shops/:shop that the shop itself may call, as well as staff.
pub fn require_shop_access(everyone: members.Members, shop: Str, user_id: Str, rank: Int) {
  access.require_acts_for(shop, user_id, rank)
  require_shop(everyone, shop)
}

// For a shop that's to be given a sheet.
pub fn require_open_shop(everyone: members.Members, id: Str) {
  is_open = everyone.get(id) is some(member) and is_open_shop(member)
  error.check(is_open, "no open shop has that id", code: "unknown_shop")
}

// A shop finds here the id of another that it wants to pass a sheet to.
fn list_shops(caller: SignedIn<Text>) -> Shops {
  access.require_shop_or_staff(caller.role)
  shops = database.members().list().items.filter(is_open_shop)
  Shops { shops: shops.map(shop => ShopView { id: shop.id, name: shop.name }) }
}
