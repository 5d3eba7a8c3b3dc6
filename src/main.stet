// A service that checks bulk redirects against those already live, and exports a flat table.
//
// What must never happen, and what stops it:
// - The table has an address that takes more than one hop, or fails. `Live`'s claim rules that out.
// - The wrong rule wins. `RuleSet.best_for` claims the spec's order, and `survey.survey` claims
//   that the table is what following those choices gives.
// - A rule that feeds itself makes its own report too slow to read. `RuleIndex` keeps each hop
//   cheap, and survey.tests holds it to a budget.
// - An unsound rule goes live, or a good redirect is lost. `review.review` claims that neither is.
// - A line of the table reads as some other pair. `Live.table_text` claims that it reads back, and
//   `State.rules` refuses a batch with an address that could break a line.
// - A working address fails without being retired. `acceptance.accept` claims that it doesn't, and
//   `State.rules` is proved to hold for whichever route saves a release.
// - A working redirect is sent elsewhere with a clean report. `report.report_on` claims to list it.
// - An address that the report says fails goes live unannounced. `report.report_on` claims to name
//   its page.
// - A fallback takes over a working address, or hides a typo in another rule. `review.review`
//   claims that neither happens, and that a caught address goes by the longest fallback over its
//   dead end.
// - A page that was dropped by mistake is quietly caught, or taken over by an old rule.
//   `report.report_on` claims to list it.
// - A live rule that the table needs is called flawed, so someone removes it. `review.review`
//   claims that none is.
// - An ignored address gets a line, or `ignore` hides a page or an exact rule's address.
//   `review.review` claims that neither happens, and that an ignored address that worked is broken.
// - The owner accepts something other than the report showed. Accepting names the report's version,
//   `State.rules` keeps a staged batch fixed, and `releases.put_live` claims to save its review.
// - Someone sees a site that isn't theirs. `access.viewer_for` is the only way to its rows, and
//   privacy.stet proves that a refusal gives nothing away.
// - Someone but the owner changes what's live. No route can, by the proof of `State.rules`.
// - A crash leaves half of a batch live. A release and its receipt are saved in one change.

import cores
import settings
import system
import server/auth
import server/config
import server/http
import server/members
import server/private_rows
import server/saved_state
import ./access
import ./accounts
import ./batches
import ./privacy
import ./releases
import ./sites
import ./state { database, State }

// A site's rows can only be read for one of its people, or by the store's rules.
claim never uses private_rows.read_as except [access.viewer_for, State.rules]

// Every release is saved by the one function that's proved to save just what was reviewed.
claim never uses State.set_release except [releases.put_live]

fn add_routes(edit router: http.Router<Text>) {
  accounts.add_routes(edit router)
  sites.add_routes(edit router)
  batches.add_routes(edit router)
  releases.add_routes(edit router)
  router.health("/healthz", () => true)
}

fn sign_in(request: http.SignInRequest) -> auth.SignIn<Text> {
  members.identify_caller(request, database.members())
}

// HOSTS lists the names that the server answers to, and DATA is the folder for its data.
fn main() {
  system.private_file_modes()  // so that this machine's other users can't read what it saves
  host = settings.host("HOST") else "127.0.0.1"
  port = settings.port("PORT") else 8080

  http_config = http.Config { max_body: 65_536, logged_params: ["site", "batch"] }

  // Check the settings first, since opening the data may upgrade it, and that can't be undone.
  http_config.validate(host)
  with saved_state.Store = database.open() {
    // Up to four cores serve requests. They share what's provided above, and each has its own
    // copy of anything that's created inside this call.
    cores.each(config.core_count(port), _ => {
      http.serve(
        host,
        port,
        http_config,
        sign_in,
        http.coded_errors,
        add_routes,
        store: database.upkeep(),
      )
    })
  }
}
