// A butcher shop's book of how each carcass became cuts, and what each cut cost.
//
// What enforces each rule in NOTES.md, by its number there:
//  1. Weights: `Costing`'s claims, `breakdown_rules.keep_submissions`, `carcass_rules.keep_figures`
//  2. Costs: the same
//  3. Approval: `Breakdown.status`, and both functions in breakdown_rules.stet
//  4. After a big loss: `carcass_rules.keep_big_losses`
//  5. Later prices and limits: `breakdown_rules.keep_history`, `report.ignores_prices_and_limit`
//  6. Counting once: `breakdown_rules.keep_submissions`, and the claims of `report.of`
//  7. Nothing is erased: `carcass_rules.keep_history`, `breakdown_rules.keep_history`
//  8. Roles: the claims on routes below, shop_rules.stet, `carcass_rules.keep_history`
//  9. Accounts: the claims on `members` below, `access.next_owner_rank`
// 10. What's shown: the claims of `breakdown_view.of` and `carcasses.view`
// 11. Reports: the claims of `report.of`
// 12. Queries: the claim in `add_routes`, `query.check_names`

import cores
import settings
import system
import server/auth
import server/config
import server/http
import server/members
import server/saved_state
import ./access { Role }
import ./breakdowns
import ./carcasses
import ./prices
import ./query
import ./reports
import ./staff
import ./state { database }
import ./waste_limit

// Only staff see the book.
claim before http.Router.adds(_, route, _) {
  route.entry is :credential | :staff or route.text == "POST /login" or route.text == "GET /healthz"
}

// Only managers read reports. `Config.staff_role`, below, makes a `Staff` caller a manager.
claim before http.Router.adds(_, route, _) { route.text != "GET /report" or route.entry is :staff }

// Only the owner manages staff, and no route makes a second owner. package.stet rules out the
// library's other ways to change an account.
claim before members.add_account inside saved_state.Database.write { is_by_owner() }
claim before members.set_password inside saved_state.Database.write { is_by_owner() }
claim before members.disable inside saved_state.Database.write { is_by_owner() }
claim before members.enable inside saved_state.Database.write { is_by_owner() }

claim before members.set_role(_, _, rank, _, _) inside saved_state.Database.write {
  is_by_owner() and access.is_below_owner(rank)
}

claim never uses members.add_admin_from_env except [add_owner]

spec fn is_by_owner() -> Bool { access.check_may_manage_staff returned _ }

spec fn shows_one_thing(route: Str) -> Bool {
  route is "GET /carcasses/:id" | "GET /breakdowns/:id" | "GET /waste-limit" | "GET /healthz"
}

fn add_routes(edit router: http.Router<Text>) {
  // No list or report ignores a name in its query. A new route that reads is taken for a list,
  // unless it's named in `shows_one_thing`.
  claim before http.answers(by, request, answer) {
    if by is :route(route) and answer is :passed(_) {
      route.writes or shows_one_thing(route.text) or query.check_names(request) returned _
    }
  }

  staff.add_routes(edit router)
  prices.add_routes(edit router)
  waste_limit.add_routes(edit router)
  carcasses.add_routes(edit router)
  breakdowns.add_routes(edit router)
  reports.add_routes(edit router)
  router.health("/healthz", () => true)
}

fn sign_in(request: http.SignInRequest) -> auth.SignIn<Text> {
  members.identify_caller(request, database.members())
}

// Nobody can join by themselves, so a book with no owner could never be used.
fn add_owner() {
  rank = access.next_owner_rank(database.members().list().items)
  members.add_admin_from_env("OWNER_NAME", "OWNER_PASSWORD", database, role: rank)
  if database.members().list(limit: 1).items.is_empty() {
    fail settings.invalid("OWNER_NAME", "is needed on the first start, with OWNER_PASSWORD")
  }
}

pub fn main() {
  system.private_file_modes()  // so that this machine's other users can't read what it saves
  host = settings.host("HOST") else "127.0.0.1"
  port = settings.port("PORT") else 8080
  http_config = http.Config {
    max_body: 65_536,
    staff_role: Role.manager.rank,
    logged_params: ["id", "product"],
  }

  // Check the settings first, since opening the data may upgrade it, and that can't be undone.
  http_config.validate(host)
  with saved_state.Store = database.open() {
    add_owner()
    cores.each(config.core_count(port), _ => {
      http.serve(
        host,
        port,
        http_config,
        sign_in,
        http.coded_errors,
        add_routes,
        store: database.upkeep(),
      )
    })
  }
}
