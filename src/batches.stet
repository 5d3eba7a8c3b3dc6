// The routes for staging a batch and reading its report.
import error
import json { Json }
import server/http { Created, Reply, Request, Response, SignedIn }
import server/private_rows { Private }
import server/verbs { Verbs }
import ./access
import ./address { Address }
import ./live { Live }
import ./review { Batch, Finding, Review }
import ./rule_set { Source }
import ./state { database, StoredBatch }
import ./survey { Problem, TooLarge }
import ./upload { Upload }

// For a route that works through a whole site.
pub const large = http.Options { time_limit: 60s, cpu: 2s, memory: 1 << 30 }

pub fn add_routes(edit router: http.Router<Text>) {
  router.read("GET /sites/:site/batches", list)
  router.write("DELETE /sites/:site/batches/:batch", delete)
  router.with(large, group => group.read("GET /sites/:site/batches/:batch", report))
  router.with(http.Options { ..large, max_body: upload.max_bytes }, group => {
    group.write("POST /sites/:site/batches", stage)
  })
}

data Staged is Json { id: Text }

fn stage(caller: SignedIn<Text>, request: Request, site: Str, sent: Upload) -> Response {
  contents = request.compute(() => Frozen.of(sent.to_batch()))
  database.write(request, caller, (state, tx) => {
    viewer = access.viewer_for(state, tx.user_id, site)
    id = tx.new_id()
    stored = StoredBatch { uploaded_by: tx.user_id, uploaded_at: tx.now, contents }
    state.batches.insert(viewer.key(id), Private(site, stored))
    Created(Staged { id }).respond()
  })
}

// `uploaded_by` is a name, and is left out once that account is deleted.
data BatchSummary is Json { id: Text, uploaded_by: Text?, uploaded_at: Moment }
data BatchList is Json { batches: List<BatchSummary> }

fn list(caller: SignedIn<Text>, request: Request, site: Str) -> BatchList {
  members = database.members()
  database.read(request, state => {
    viewer = access.viewer_for(state, caller.id, site)
    var batches = List<BatchSummary>()
    for row in state.batches.all().under(viewer.site_id()) {
      stored = viewer.read_batch(row.value())
      uploaded_by = members.get(stored.uploaded_by)?.name
      batches.push(BatchSummary { id: row.key().1, uploaded_by, uploaded_at: stored.uploaded_at })
    }

    BatchList { batches }
  })
}

fn delete(caller: SignedIn<Text>, request: Request, site: Str, batch: Str) -> Response {
  database.write(request, caller, (state, tx) => {
    viewer = access.viewer_for(state, tx.user_id, site)
    _ = viewer.batch(state, batch)
    state.batches.remove(viewer.key(batch))
    http.empty(204)
  })
}

data Report is Json {
  sound_rules: Size,
  redirects: Size,
  flawed_rules: List<Finding>,
  problems: List<Problem>,
  unknown_removals: List<Source>,
  broken: List<Address>,
}

fn report(caller: SignedIn<Text>, request: Request, site: Str, batch: Str) -> Response {
  database.read(request, state => {
    stored = access.viewer_for(state, caller.id, site).batch(state, batch)
    checked = review.review(Live.empty(), stored.contents.value) catch TooLarge(_) {
      fail too_large()
    }

    http.json_of(200, Report {
      sound_rules: checked.sound.size,
      redirects: checked.next.redirects.size,
      flawed_rules: checked.findings,
      problems: checked.problems,
      unknown_removals: checked.unknown_removals,
      broken: checked.broken,
    })
  })
}

pub fn too_large() -> error.Error {
  error.new(422, "this batch would make the site too large", "site_too_large")
}
