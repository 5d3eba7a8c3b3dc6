// Who may do what. Handlers look inside rows only through these functions, and don't test the
// caller themselves.

import error
import server/private_rows { Private, Reader }
import ./state { Release, Site, State, StoredBatch }

// A site's owner, or one of its editors. The reader is private, so that handlers can't read a row
// themselves.
pub check Viewer { reader: Reader, member: Text, pub readonly site: Site }

// Someone else's site gets 404, as if it didn't exist.
pub fn viewer_for(state: State, member: Str, site_id: Str) -> Viewer {
  claim if succeeds {
    result.reader.owner == site_id and result.site.has_person(member)
  }

  claim if succeeds {
    state.sites.row(site_id) is some(row)
      and row.read(result.reader) is some(saved)
      and identical(saved, result.site)
      and (saved.owner == member or saved.editors.has(member))
  }

  reader = private_rows.read_as(site_id)
  stored = error.found(state.sites.get(site_id))
  site: Site = stored.read(reader) else panic("a row belongs to the site in its key")
  if not site.has_person(member) { fail error.not_found() }
  Viewer { reader, member, site }
}

pub fn Viewer.is_owner(self) -> Bool { @site.owner == @member }

pub fn Viewer.require_owner(self) {
  if not @is_owner() {
    fail error.forbidden("only the site's owner can do that", "not_owner")
  }
}

// An editor may leave, but can't remove anyone else.
pub fn Viewer.permit_removing(self, editor: Str) {
  if editor != @member { @require_owner() }
}

// An editor may withdraw their own batch until it's accepted.
pub fn Viewer.permit_deleting(self, batch: StoredBatch) {
  if batch.uploaded_by != @member or batch.stage is not :staged(_) { @require_owner() }
}

pub fn Viewer.site_id(self) -> Str { @reader.owner }

pub fn Viewer.key(self, batch_id: Str) -> (Text, Text) { (@site_id(), batch_id) }

pub fn Viewer.read_batch(self, stored: Private<StoredBatch>) -> StoredBatch {
  stored.read(@reader) else panic("a row belongs to the site in its key")
}

pub fn Viewer.batch(self, state: State, id: Str) -> StoredBatch {
  @read_batch(error.found(state.batches.get(@key(id))))
}

pub fn Viewer.release(self, state: State) -> Release {
  stored = state.releases.get(@site_id()) else return Release.empty()
  stored.read(@reader) else panic("a row belongs to the site in its key")
}
