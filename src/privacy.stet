// Proves that a site's reports, previews, table and rules tell nothing to anyone but its people.
// Nothing calls this code.
import error
import server/http
import server/private_rows
import ./batches
import ./releases
import ./state { State }

// Add a case for each new GET that reads one row of a site.
pub type Get = batch(id: Text) | preview(id: Text) | flat_table | live_rules

type Outcome = replied(http.Response) | refused(error.Error)

fn reply_to(state: State, member: Str, site: Str, get: Get) -> http.Response {
  match get {
    :batch(id) => batches.batch_reply(state, member, site, id)
    :preview(id) => batches.preview_reply(state, member, site, id)
    :flat_table => releases.table_reply(state, member, site)
    :live_rules => releases.rules_reply(state, member, site)
  }
}

fn outcome_of(state: State, member: Str, site: Str, get: Get) -> Outcome {
  :replied(reply_to(state, member, site, get) catch refusal { return :refused(refusal) })
}

// This doesn't call `has_person`, or a mistake there would change the rule along with the code.
spec fn is_outsider(state: State, member: Str, site_id: Str) -> Bool {
  if state.sites.row(site_id)?.read(private_rows.read_as(site_id)) is some(site) {
    site.owner != member and not site.editors.has(member)
  }
}

// An outsider gets the same reply from any two States, whatever the site holds in each, and whether
// or not it exists. `fails nothing` makes sure that refusals are compared too.
pub fn outsider_learns_nothing(
  one: State,
  other: State,
  member: Str,
  site: Str,
  get: Get,
) -> ProofOnly<Bool> fails nothing {
  claim result

  (first, second) = (outcome_of(one, member, site, get), outcome_of(other, member, site, get))
  proof_only(
    if is_outsider(one, member, site) and is_outsider(other, member, site) {
      identical(first, second)
    }
  )
}
