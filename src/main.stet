// A butcher shop's book of how each carcass became cuts, and what each cut cost.
//
// What must never happen, and what stops it:
// - Weights or cents don't add up. `Costing`'s claims rule that out, and `State.rules` ties each
//   Costing to its carcass and to the price list.
// - A cent goes to the wrong piece. `State.rules` has each route prove `Costing.is_fair`.
// - A butcher is shown a wrong yield, cost or name. The claims of `breakdown_view.of` rule that
//   out.
// - Too much waste, or a write-off, is closed without a second person. `Breakdown.status` is worked
//   out from the figures and the approval, and `State.rules` says who may give one, or void an open
//   breakdown.
// - A cost is written off though a piece could carry it. `Costing`'s claims rule that out.
// - A manager chooses their own waste limit. `State.rules` holds each breakdown to the shop's too.
// - A carcass's cost is counted twice. `State.rules` refuses that.
// - Someone who isn't a manager changes a price or a carcass. `State.rules` refuses that.
// - Someone who isn't an owner changes the shop's waste limit. `State.rules` refuses that.
// - An entry is erased, or edited with no correction to show for it, as by a later price.
//   `State.rules` refuses that.
// - A correction is lost, or hides who made it or what it replaced. `State.rules` refuses that.
// - A correction leaves a carcass at odds with its breakdown. `State.rules` refuses a new weight or
//   cost for one that's cut.
// - One manager hides a big loss, by voiding its carcass or changing its weight or
//   cost. `State.rules` leaves those to an owner.
// - A carcass is bought before 2000, or after tomorrow. `State.rules` refuses that.
// - A report doesn't add up, or counts a carcass twice, a void one, or a breakdown that isn't
//   closed. The claims of `report.of` rule that out.
// - A later price or limit alters a report. `report.ignores_prices_and_limit` rules that out.
// - A slip in a query passes the whole book off as a part of it. A claim below has each list and
//   report call `query.check_names`, and query.tests sees that it reads every name that it allows.
// - A butcher reads a report. A claim below says that its route takes a `Staff` caller.
// - A manager approves their own work from a second account. The claims below leave accounts to the
//   owner.
// - A thief keeps a stolen owner's account. `access.next_owner_rank` puts a new owner above them.
// - A stranger reads the book. A claim below says that every route but /login and /healthz takes a
//   signed-in caller, and main.tests tries each one.

import cores
import settings
import system
import server/auth
import server/config
import server/http
import server/members
import server/saved_state
import ./access { Role }
import ./breakdowns
import ./carcasses
import ./prices
import ./query
import ./reports
import ./staff
import ./state { database }
import ./waste_limit

// Only staff see the book.
claim before http.Router.adds(_, route, _) {
  route.entry is :credential | :staff or route.text == "POST /login" or route.text == "GET /healthz"
}

// Only managers read reports. `Config.staff_role`, below, makes a `Staff` caller a manager.
claim before http.Router.adds(_, route, _) { route.text != "GET /report" or route.entry is :staff }

// Only the owner manages staff, and no route makes a second owner. package.stet rules out the
// library's other ways to change an account.
claim before members.add_account inside saved_state.Database.write { is_by_owner() }
claim before members.set_password inside saved_state.Database.write { is_by_owner() }
claim before members.disable inside saved_state.Database.write { is_by_owner() }
claim before members.enable inside saved_state.Database.write { is_by_owner() }

claim before members.set_role(_, _, rank, _, _) inside saved_state.Database.write {
  is_by_owner() and access.is_below_owner(rank)
}

claim never uses members.add_admin_from_env except [add_owner]

spec fn is_by_owner() -> Bool { access.check_may_manage_staff returned _ }

spec fn shows_one_thing(route: Str) -> Bool {
  route is "GET /carcasses/:id" | "GET /breakdowns/:id" | "GET /waste-limit" | "GET /healthz"
}

fn add_routes(edit router: http.Router<Text>) {
  // No list or report ignores a name in its query. A new route that reads is taken for a list,
  // unless it's named in `shows_one_thing`.
  claim before http.answers(by, request, answer) {
    if by is :route(route) and answer is :passed(_) {
      route.writes or shows_one_thing(route.text) or query.check_names(request) returned _
    }
  }

  staff.add_routes(edit router)
  prices.add_routes(edit router)
  waste_limit.add_routes(edit router)
  carcasses.add_routes(edit router)
  breakdowns.add_routes(edit router)
  reports.add_routes(edit router)
  router.health("/healthz", () => true)
}

fn sign_in(request: http.SignInRequest) -> auth.SignIn<Text> {
  members.identify_caller(request, database.members())
}

// Nobody can join by themselves, so a book with no owner could never be used.
fn add_owner() {
  rank = access.next_owner_rank(database.members().list().items)
  members.add_admin_from_env("OWNER_NAME", "OWNER_PASSWORD", database, role: rank)
  if database.members().list(limit: 1).items.is_empty() {
    fail settings.invalid("OWNER_NAME", "is needed on the first start, with OWNER_PASSWORD")
  }
}

pub fn main() {
  system.private_file_modes()  // so that this machine's other users can't read what it saves
  host = settings.host("HOST") else "127.0.0.1"
  port = settings.port("PORT") else 8080
  http_config = http.Config {
    max_body: 65_536,
    staff_role: Role.manager.rank,
    logged_params: ["id", "product"],
  }

  // Check the settings first, since opening the data may upgrade it, and that can't be undone.
  http_config.validate(host)
  with saved_state.Store = database.open() {
    add_owner()
    cores.each(config.core_count(port), _ => {
      http.serve(
        host,
        port,
        http_config,
        sign_in,
        http.coded_errors,
        add_routes,
        store: database.upkeep(),
      )
    })
  }
}
