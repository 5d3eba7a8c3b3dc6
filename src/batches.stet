// The routes for staging a batch and reading its report.
import error
import json { Json }
import server/http { Created, Reply, Request, Response, SignedIn }
import server/private_rows { Private }
import server/verbs { Verbs }
import ./access
import ./address { Address }
import ./judging { Finding }
import ./limits { TooLarge }
import ./report { Report, report_on }
import ./review
import ./state { database, Receipt, State, StoredBatch }
import ./upload { Upload }

// For a route that works through a whole site.
pub const large = http.Options { time_limit: 2m, cpu: 2s, memory: 1 << 30 }

pub fn add_routes(edit router: http.Router<Text>) {
  router.read("GET /sites/:site/batches", list)
  router.write("DELETE /sites/:site/batches/:batch", delete)
  router.with(large, group => {
    group.read("GET /sites/:site/batches/:batch", show)
    group.read("GET /sites/:site/batches/:batch/preview", preview)
  })

  router.with(http.Options { ..large, max_body: upload.max_batch_bytes }, group => {
    group.write("POST /sites/:site/batches", stage)
  })
}

data Staged is Json { id: Text }

fn stage(caller: SignedIn<Text>, request: Request, site: Str, sent: Upload) -> Response {
  contents = request.compute(() => Frozen.of(sent.to_batch()))
  database.write(request, caller, (state, tx) => {
    viewer = access.viewer_for(state, tx.user_id, site)
    id = tx.new_id()
    stored = StoredBatch { uploaded_by: tx.user_id, uploaded_at: tx.now, stage: :staged(contents) }
    state.batches.insert(viewer.key(id), Private(site, stored))
    Created(Staged { id }).respond()
  })
}

type Status = staged | accepted

// `uploaded_by` is a name, and is left out once that account is deleted.
data BatchSummary is Json { id: Text, status: Status, uploaded_by: Text?, uploaded_at: Moment }
data BatchList is Json { batches: List<BatchSummary> }

fn list(caller: SignedIn<Text>, request: Request, site: Str) -> BatchList {
  members = database.members()
  database.read(request, state => {
    viewer = access.viewer_for(state, caller.id, site)
    var batches = List<BatchSummary>()
    for row in state.batches.all().under(viewer.site_id()) {
      stored = viewer.read_batch(row.value())
      uploaded_by = members.get(stored.uploaded_by)?.name
      status: Status = if stored.stage is :staged(_) { :staged } else { :accepted }
      batches.push(BatchSummary {
        id: row.key().1,
        status,
        uploaded_by,
        uploaded_at: stored.uploaded_at,
      })
    }

    BatchList { batches }
  })
}

fn delete(caller: SignedIn<Text>, request: Request, site: Str, batch: Str) -> Response {
  database.write(request, caller, (state, tx) => {
    viewer = access.viewer_for(state, tx.user_id, site)
    viewer.permit_deleting(viewer.batch(state, batch))
    state.batches.remove(viewer.key(batch))
    http.empty(204)
  })
}

data Record { version: Size, accepted_at: Moment, left_out: List<Finding>, retired: List<Address> }

type BatchView = staged(Report) | accepted(Record)
BatchView is Json { tag = :member("status") }

fn show(caller: SignedIn<Text>, request: Request, site: Str, batch: Str) -> Response {
  database.read(request, state => batch_reply(state, caller.id, site, batch))
}

pub fn batch_reply(state: State, member: Str, site: Str, batch: Str) -> Response {
  viewer = access.viewer_for(state, member, site)
  view: BatchView = match viewer.batch(state, batch).stage {
    :staged(contents) => {
      release = viewer.release(state)
      :staged(report_on(release, batch, contents.value) catch TooLarge(e) { fail too_large(e) })
    }
    :accepted(accepted_at, receipt) => {
      Receipt { version, left_out, retired } = receipt.value
      :accepted(Record { version, accepted_at, left_out, retired })
    }
  }

  http.json_of(200, view)
}

// Shows the table that accepting the batch would make.
fn preview(caller: SignedIn<Text>, request: Request, site: Str, batch: Str) -> Response {
  database.read(request, state => preview_reply(state, caller.id, site, batch))
}

pub fn preview_reply(state: State, member: Str, site: Str, batch: Str) -> Response {
  viewer = access.viewer_for(state, member, site)
  :staged(contents) = viewer.batch(state, batch).stage else fail already_accepted()
  release = viewer.release(state)
  checked = review.review(release.live.value, contents.value) catch TooLarge(e) {
    fail too_large(e)
  }

  http.text(200, checked.next.table_text())
}

pub fn already_accepted() -> error.Error {
  error.conflict("this batch has been accepted", "already_accepted")
}

pub fn too_large(passed: TooLarge) -> error.Error {
  error.new(422, "this batch would take the site past {passed.limit}", "site_too_large")
}
