// Spreads a last-minute change in a construction bid across the unit rates of its bill.
//
// What must never happen, and what stops it:
// - The printed lines don't add up to the bid. See the claims on Line, Schedule and
//   `Schedule.sections`.
// - A rate ignores a mark, a limit or a link, or a target that's out of range is priced. See the
//   claims on `adjust.to_target`.
// - A target in the range is refused, or its change is left as the remainder. See the same claims.
// - Working down the remainder drives a rate far from its share. See `permitted.keep_to_shares`.
// - A named section's rates depend on the bid or another section's target, or pricing in parts
//   breaks a link. See the claims on `parts.to_targets`.
// - Balancing leaves a remainder, moves another rate, or moves one that has to stay. See the claims
//   on `balance.add_remainder` and `dry_run.try_target`, and `permitted.is_balancing`.
// - A section is printed in two pieces, or an item outside any. See `sections.are_whole`.
// - A slip in one item's link unlinks it in silence. See `links.first_suspect`.
// - An upload has a step that would round its rate to nil. See `bills.find_rate_below_step`.
// - An empty row changes the bill that's read. See `upload.blank_out_empty_rows`.
// - A saved dry run doesn't suit its bill. See `DryRun.prices`, and `State.rules` and
//   `State.is_valid` in state_rules.stet.
// - The client gets prices that no director accepted. See `State.rules` and
//   `State.accepted_schedule`.
// - The client sees a cost, a margin or a section target. Their copy is written from a Schedule,
//   which has none. See `schedule.holds_nothing_internal` and
//   `client_copy.reveals_nothing_internal`.
// - A tender has too many dry runs to be deleted, or they're left behind. See `State.rules`,
//   `State.is_valid` and the claims on `deletion.remove_tender`.
// - An admin who was replaced can still get in, or no admin is left. See `accounts.appoint_admin`.

import cores
import settings
import system
import server/auth
import server/config
import server/http
import server/members
import server/saved_state
import ./access { Role }
import ./accounts
import ./bills
import ./client_copy
import ./deletion
import ./dry_runs
import ./refusals
import ./state { database }
import ./tenders

fn add_routes(edit router: http.Router<Text>) {
  accounts.add_routes(edit router)
  tenders.add_routes(edit router)
  deletion.add_routes(edit router)

  // These go through a whole bill, and the largest takes longer than the default limit allows.
  router.with(http.Options { cpu: 10s }, group => {
    bills.add_routes(edit group)
    dry_runs.add_routes(edit group)
    client_copy.add_routes(edit group)
  })

  router.health("/healthz", () => true)
}

fn sign_in(request: http.SignInRequest) -> auth.SignIn<Text> {
  members.identify_caller(request, database.members())
}

// HOSTS lists the names that the server answers to, and DATA is the folder for its data.
fn main() {
  system.private_file_modes()  // so that this machine's other users can't read what it saves
  host = settings.host("HOST") else "127.0.0.1"
  port = settings.port("PORT") else 8080

  http_config = http.Config {
    max_body: 65_536,
    staff_role: Role.admin.rank,
    logged_params: ["id", "run_id"],
  }

  // Check the settings first, since opening the data may upgrade it, and that can't be undone.
  http_config.validate(host)
  with saved_state.Store = database.open() {
    accounts.appoint_admin()
    cores.each(config.core_count(port), _ => {
      http.serve(
        host,
        port,
        http_config,
        sign_in,
        refusals.respond,
        add_routes,
        store: database.upkeep(),
      )
    })
  }
}
