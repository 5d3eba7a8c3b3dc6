// The routes for sites and their editors.
import error
import json { Json }
import server/http { Created, Reply, Request, Response, SignedIn }
import server/private_rows { Private }
import server/saved_state { Tx }
import server/verbs { Verbs }
import ./access
import ./state { database, Site, SiteName, State }

pub fn add_routes(edit router: http.Router<Text>) {
  router.write("POST /sites", create)
  router.read("GET /sites", list)
  router.read("GET /sites/:site", show)
  router.write("DELETE /sites/:site", delete)
  router.write("PUT /sites/:site/editors/:name", add_editor)
  router.write("DELETE /sites/:site/editors/:name", remove_editor)
}

data NewSite is Json { name: SiteName }
data SiteSummary is Json { id: Text, name: Text }

fn create(caller: SignedIn<Text>, request: Request, new: NewSite) -> Response {
  database.write(request, caller, (state, tx) => {
    id = tx.new_id()
    state.sites.insert(id, Private(id, Site { name: new.name, owner: tx.user_id }))
    Created(SiteSummary { id, name: new.name }).respond()
  })
}

data Wanted is http.Query { from: Text = "" }
data SiteList is Json { sites: List<SiteSummary>, next: Text? }

const sites_per_page = 100

fn list(caller: SignedIn<Text>, request: Request, wanted: Wanted) -> SiteList {
  database.read(request, state => {
    rows = state.sites.all_with_key(it => it.person, caller.id)
    page = rows.page(wanted.from, sites_per_page, (id, _) => {
      SiteSummary { id, name: access.viewer_for(state, caller.id, id).site.name }
    })

    SiteList { sites: page.items, next: page.next }
  })
}

// People are shown by name. One who has just deleted their account is left out.
data SiteView is Json { id: Text, name: Text, owner: Text?, editors: List<Text>, version: Size }

fn show(caller: SignedIn<Text>, request: Request, site: Str) -> SiteView {
  members = database.members()
  database.read(request, state => {
    viewer = access.viewer_for(state, caller.id, site)
    SiteView {
      id: site,
      name: viewer.site.name,
      owner: members.get(viewer.site.owner)?.name,
      editors: viewer.site.editors.filter_map(editor => members.get(editor)?.name),
      version: viewer.release(state).version,
    }
  })
}

fn delete(caller: SignedIn<Text>, request: Request, site: Str) -> Response {
  database.write(request, caller, (state, tx) => {
    access.viewer_for(state, tx.user_id, site).require_owner()
    state.remove_site(site)
    http.empty(204)
  })
}

fn add_editor(caller: SignedIn<Text>, request: Request, site: Str, name: Str) -> Response {
  database.write(request, caller, (state, tx) => {
    viewer = access.viewer_for(state, tx.user_id, site)
    viewer.require_owner()
    editor = error.found(tx.members.by_name(name)).id
    if editor == viewer.site.owner { fail error.conflict("that's the site's owner", "is_owner") }

    var changed = copy viewer.site
    changed.editors.add(editor)
    state.sites.put(site, Private(site, changed))
    http.empty(204)
  })
}

fn remove_editor(caller: SignedIn<Text>, request: Request, site: Str, name: Str) -> Response {
  database.write(request, caller, (state, tx) => {
    viewer = access.viewer_for(state, tx.user_id, site)
    editor = error.found(tx.members.by_name(name)).id
    if not viewer.site.editors.has(editor) { fail error.not_found() }

    viewer.permit_removing(editor)
    state.sites.put(site, Private(site, viewer.site.without_editor(editor)))
    http.empty(204)
  })
}

// Deletes a removed member's own sites, and takes them off the others. The library calls it as that
// member.
pub fn remove_member(edit state: State, edit tx: Tx, _member_id: Str) {
  claim state.only_loses(tx.user_id, old state)

  for id in state.sites.all_with_key(it => it.person, tx.user_id).keys() {
    invariant state.only_loses(tx.user_id, old state)

    viewer = access.viewer_for(state, tx.user_id, id)
    prove identical(state.sites.row(id), (old state).sites.row(id))
    if viewer.is_owner() {
      state.remove_site(id)
    } else {
      state.sites.put(id, Private(id, viewer.site.without_editor(tx.user_id)))
    }
  }
}
