// Who may do what. Handlers ask here, and don't test a caller's role themselves.
import error
import json { Json }

// `rank` is the role that server/members saves with an account, so never renumber one. Someone can
// create and manage only accounts of a lower rank. Otherwise, a higher rank doesn't include a lower
// one.
pub table Role | rank: Int {
  shop         | 1
  technician   | 2
  gateway      | 3
  staff        | 4
  admin        | 5
}

pub Role is Json

pub fn role_of(rank: Int) -> Role {
  Role.all.first_where(role => role.rank == rank) else panic("every account is given a role")
}

pub fn is_staff(rank: Int) -> Bool { rank >= Role.staff.rank }
pub fn is_technician_or_staff(rank: Int) -> Bool { rank == Role.technician.rank or is_staff(rank) }

pub fn require_staff(rank: Int) { require_role(rank, :staff) }
pub fn require_shop_or_staff(rank: Int) { require_role(rank, :shop) }
pub fn require_technician_or_staff(rank: Int) { require_role(rank, :technician) }
pub fn require_gateway_or_staff(rank: Int) { require_role(rank, :gateway) }

// A handler that takes `Staff` has already refused everyone else, but the proofs of `State.rules`
// don't see that. So it calls this in any change that a rule allows only to staff.
pub fn restate_staff(rank: Int) { require_staff(rank) }

// A shop acts for itself. Staff act for any shop, as they must when its phone was stolen too.
pub fn require_acts_for(shop: Str, user_id: Str, rank: Int) {
  require_shop_or_staff(rank)
  if user_id != shop and not is_staff(rank) { fail error.not_found() }
}

pub fn require_above(role: Role, rank: Int) {
  if rank <= role.rank {
    fail error.forbidden("an account can create only roles below its own", code: "outranked")
  }
}

// Records are kept for good, so an account that isn't staff may add only this many of a kind in a
// day. A shop that passed on a million codes in full sheets would need 2,000.
pub const daily_allowance = 5_000

// `made_today` includes the record that's being added.
pub fn require_within_allowance(made_today: Int, rank: Int) {
  if made_today > daily_allowance and not is_staff(rank) {
    fail error.new(429, "this account has made too many of these today", code: "daily_limit")
  }
}

// A slip in a date looks just like a long outage, and repaid time is never taken back.
const longest_technicians_outage = 72 * 60 * 60

pub fn require_may_repay(outage_seconds: Int, rank: Int) {
  claim succeeds == (outage_seconds <= 72 * 3_600 or rank >= Role.staff.rank)

  if outage_seconds > longest_technicians_outage and not is_staff(rank) {
    fail error.forbidden(
      "this is over 72 hours, so check the dates, and then ask staff or report it in parts",
      code: "needs_staff",
    )
  }
}

fn require_role(rank: Int, role: Role) {
  if rank != role.rank and not is_staff(rank) { fail error.forbidden(code: "not_allowed") }
}
