// The routes that put a batch live, and show what's live.
import error
import json { Json }
import server/http { Request, Response, SignedIn }
import server/private_rows { Private }
import server/verbs { Verbs }
import ./acceptance { Refusal }
import ./access { Viewer }
import ./address { Address }
import ./batch { Batch }
import ./batches
import ./limits { TooLarge }
import ./plan { is_as_reviewed, Outdated, Plan }
import ./rule_set { Rule }
import ./state { database, is_next_stage, Release, State }
import ./upload

// This has room to retire every address of the largest site.
const max_decision_bytes = 30_000_000

pub fn add_routes(edit router: http.Router<Text>) {
  router.with(batches.large, group => {
    group.read("GET /sites/:site/table", download)
    group.read("GET /sites/:site/rules", list_rules)
  })

  router.with(http.Options { ..batches.large, max_body: max_decision_bytes }, group => {
    group.write("POST /sites/:site/batches/:batch/accept", accept)
  })
}

// `version` is the one in the report that the owner read.
data Decision is Json { version: Size, retire: List<Text> = [] }

data Outcome is Json { version: Size, redirects: Size, left_out: Size, retired: Size }

// The batch is reviewed before the change, because other writers would have to wait for that. The
// change then tests that the site still has the version that was reviewed.
fn accept(
  caller: SignedIn<Text>,
  request: Request,
  site: Str,
  batch: Str,
  decision: Decision,
) -> Response {
  plan = database.read(request, state => {
    viewer = access.viewer_for(state, caller.id, site)
    contents = acceptable_batch(state, viewer, batch, decision.version)
    retire = upload.read_addresses(decision.retire, "retire")
    Frozen.of(plan_for(viewer.release(state), batch, contents, retire))
  }) catch error.Error(e) {
    if e.status != 409 { fail e }

    // A retry finds its batch accepted. If it has an idempotency key, `write` repeats the first
    // reply.
    return database.write(request, caller, (_, _) => fail e)
  }

  database.write(request, caller, (state, tx) => {
    viewer = access.viewer_for(state, tx.user_id, site)
    put_live(edit state, viewer, batch, decision.version, plan.value, tx.now)
    http.json_of(200, Outcome {
      version: plan.release.version,
      redirects: plan.release.live.redirects.size,
      left_out: plan.receipt.left_out.size,
      retired: plan.receipt.retired.size,
    })
  })
}

pub fn put_live(
  edit state: State,
  viewer: Viewer,
  id: Str,
  version: Size,
  plan: Plan,
  now: Moment,
) {
  // What goes live is the review of the staged batch against what was live, at the owner's version.
  claim if succeeds {
    viewer.release(old state).version == version
      and viewer.batch(old state, id).stage is :staged(batch)
      and viewer.batch(state, id).stage is :accepted(_, receipt)
      and is_as_reviewed(
        viewer.release(state),
        receipt.value,
        viewer.release(old state),
        batch.value,
      )
  }

  claim if succeeds { is_next_stage(old state, state, viewer.site_id(), id) }
  claim state.batches.differs_only_at((old state).batches, viewer.key(id))
  claim state.releases.differs_only_at((old state).releases, viewer.site_id())

  contents = acceptable_batch(state, viewer, id, version)
  if not plan.is_for(viewer.release(state), id, contents.value) {
    panic("a staged batch never changes, and nor does a version")
  }

  prove plan.release.version == version + 1  // The steps here keep the proof quick.

  var stored = viewer.batch(state, id)
  stored.stage = :accepted(now, plan.receipt)
  state.batches.put(viewer.key(id), Private(viewer.site_id(), stored))
  state.set_release(viewer.site_id(), plan.release)

  prove identical(viewer.release(state), plan.release)
  prove viewer.batch(state, id).stage is :accepted(_, saved) and identical(saved, plan.receipt)
}

fn acceptable_batch(state: State, viewer: Viewer, id: Str, version: Size) -> Frozen<Batch> {
  viewer.require_owner()
  :staged(contents) = viewer.batch(state, id).stage else fail batches.already_accepted()
  if viewer.release(state).version != version {
    fail error.conflict("the site isn't at that version, so read the report again", "wrong_version")
  }

  contents
}

fn plan_for(current: Release, id: Str, batch: Frozen<Batch>, retire: [Address]) -> Plan {
  Plan(current, id, batch, retire) catch e {
    fail match e {
      Outdated(_) =>
        error.conflict("a newer page list is live, so upload the batch again", "outdated")
      TooLarge(passed) => batches.too_large(passed)
      Refusal(:not_retired) => error.conflict(
        "redirect or retire each address that the report calls broken",
        "not_retired",
      )
      Refusal(:not_broken(index)) => error.with_field(
        error.conflict("isn't broken by this batch", "not_broken"),
        "retire[{index}]",
      )
    }
  }
}

fn download(caller: SignedIn<Text>, request: Request, site: Str) -> Response {
  database.read(request, state => table_reply(state, caller.id, site))
}

pub fn table_reply(state: State, member: Str, site: Str) -> Response {
  release = access.viewer_for(state, member, site).release(state)
  http.text(200, release.live.table_text()).header("site-version", "{release.version}")
}

data LiveRules is Json { version: Size, rules: List<Rule> }

fn list_rules(caller: SignedIn<Text>, request: Request, site: Str) -> Response {
  database.read(request, state => rules_reply(state, caller.id, site))
}

pub fn rules_reply(state: State, member: Str, site: Str) -> Response {
  release = access.viewer_for(state, member, site).release(state)
  http.json_of(200, LiveRules { version: release.version, rules: release.live.rules.list() })
}
