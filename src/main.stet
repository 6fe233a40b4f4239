// A register of the vouchers that a wireless network sells through shops. NOTES.md lists the rules
// that must always hold, and README.md says what checks each of them.

import cores
import settings
import system
import server/auth
import server/config
import server/http
import server/members
import server/saved_state
import ./access { Role }
import ./accounts
import ./masts
import ./sheets
import ./handovers
import ./vouchers
import ./thefts
import ./passes
import ./gateway
import ./outages
import ./statements
import ./payments
import ./balances
import ./privacy
import ./state { database }

// Only the staff's printout reads a code, and only a customer's two routes look one up.
claim never uses state.State.codes_on except [sheets.print]
claim never uses state.State.voucher_with except [passes.enter_code, passes.show]

// A role comes only from the settings, or from the one route that's proved to give a lower one.
claim never uses members.set_role except [accounts.add, members.add_admin_from_env]

fn add_routes(edit router: http.Router<Text>) {
  accounts.add_routes(edit router)
  masts.add_routes(edit router)
  sheets.add_routes(edit router)
  handovers.add_routes(edit router)
  vouchers.add_routes(edit router)
  thefts.add_routes(edit router)
  passes.add_routes(edit router)
  gateway.add_routes(edit router)
  outages.add_routes(edit router)
  statements.add_routes(edit router)
  payments.add_routes(edit router)
  balances.add_routes(edit router)
  router.health("/healthz", () => true)
}

fn sign_in(request: http.SignInRequest) -> auth.SignIn<Text> {
  members.identify_caller(request, database.members())
}

pub fn main() {
  system.private_file_modes()  // so that this machine's other users can't read what it saves
  host = settings.host("HOST") else "127.0.0.1"
  port = settings.port("PORT") else 8080
  http_config = http.Config { max_body: 65_536, staff_role: Role.staff.rank }

  // A theft report, a statement and an outage's repayment are each one change, however many sheets
  // or passes they reach. bulk.stet raises their other limits.
  store_options = saved_state.Options { max_change_bytes: system.no_limit }

  // Check the settings first, since opening the data may upgrade it, and that can't be undone.
  http_config.validate(host)
  with saved_state.Store = database.open(store_options) {
    members.add_admin_from_env("ADMIN_NAME", "ADMIN_PASSWORD", database, role: Role.admin.rank)
    cores.each(config.core_count(port), _ => {
      http.serve(
        host,
        port,
        http_config,
        sign_in,
        http.coded_errors,
        add_routes,
        store: database.upkeep(),
      )
    })
  }
}
