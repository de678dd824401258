// A contest in which teams seal row count estimates, and are ranked by the true cost of the join
// orders that those estimates choose. NOTES.md lists the rules that must always hold.

import cores
import logging
import net
import settings
import system
import server/auth
import server/config
import server/http
import server/members
import server/private_rows
import server/rules
import server/saved_state
import ./accounts
import ./contests
import ./entries
import ./feedback
import ./results
import ./state { database, organizer_role }

// Before closing, no route can read true counts or another team's entry. That takes these claims
// and those in access.stet.
// - It doesn't cover the request that brings the counts, or someone who can read the data folder.
claim never uses private_rows.read_as except [
  state.State.true_counts,
  state.State.own_entry,
  state.State.ranking_of,
  state.State.plans,
]

claim never uses private_rows.Private.read_for_index

// The rules only see what's saved. Without this, a route could close a copy of the State and read
// it.
claim never uses state.State.close except [contests.close]

// The state module can mark a copy as closed without that call. So only the routes that give
// results may ask for true counts at all, and those that validate a request never do.
claim never uses state.State.true_counts except [
  contests.close,
  feedback.report_for,
  feedback.assess_estimates,
  results.query_ranking,
  results.show_truth,
]

// The same goes for other teams' plans.
claim never uses state.State.plans except [results.query_ranking]

fn add_routes(edit router: http.Router<Text>) {
  accounts.add_routes(edit router)
  contests.add_routes(edit router)
  entries.add_routes(edit router)
  results.add_routes(edit router)
  feedback.add_routes(edit router)
  router.health("/healthz", () => true)
}

fn sign_in(request: http.SignInRequest) -> auth.SignIn<Text> {
  members.identify_caller(request, database.members())
}

fn serve(host: net.Host, port: net.Port, http_config: http.Config) {
  // Only the settings can add or dismiss an organizer, and no request can.
  claim never uses members.add_admin_from_env
  claim never uses members.disable

  http.serve(
    host,
    port,
    http_config,
    sign_in,
    http.coded_errors,
    add_routes,
    store: database.upkeep(),
  )
}

// It's for good, since package.stet lets nobody enable an account again.
fn dismiss_organizer(name: Str) {
  was_dismissed = database.change(rules.no_caller(), (_, tx) => {
    // `by_name` would miss an organizer whose name is an email address that isn't confirmed.
    member = tx.members.any_by_name(name) else return false
    if member.role < organizer_role { return false }
    tx.allow_when_full()
    members.disable(edit tx, member.id, members.allowed_by_app(), database)
    true
  })

  if was_dismissed {
    logging.info("an organizer is dismissed", [("name", "{name}")])
  } else {
    logging.warn("DISMISS_ORGANIZER isn't an organizer's name, so nobody was dismissed", [
      ("name", "{name}"),
    ])
  }
}

// HOSTS lists the names that the server answers to, and DATA is the folder for its data.
fn main() {
  system.private_file_modes()  // so that this machine's other users can't read the true counts
  host = settings.host("HOST") else "127.0.0.1"
  port = settings.port("PORT") else 8080
  to_dismiss = settings.text("DISMISS_ORGANIZER")
  http_config = http.Config { max_body: 65_536, staff_role: organizer_role, logged_params: ["id"] }

  // Check the settings first, since opening the data may upgrade it, and that can't be undone.
  http_config.validate(host)
  with saved_state.Store = database.open() {
    members.add_admin_from_env("ORGANIZER_NAME", "ORGANIZER_PASSWORD", database, organizer_role)

    // This comes second, so that a start which both adds and dismisses a name leaves it shut out.
    if to_dismiss is some(name) { dismiss_organizer(name) }

    cores.each(config.core_count(port), _ => serve(host, port, http_config))
  }
}
