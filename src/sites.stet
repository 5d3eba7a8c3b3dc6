// The routes for sites.
import json { Json }
import server/http { Created, Reply, Request, Response, SignedIn }
import server/private_rows { Private }
import server/verbs { Verbs }
import ./access
import ./state { database, Site, SiteName }

pub fn add_routes(edit router: http.Router<Text>) {
  router.write("POST /sites", create)
  router.read("GET /sites", list)
}

data NewSite is Json { name: SiteName }
data SiteSummary is Json { id: Text, name: Text }

fn create(caller: SignedIn<Text>, request: Request, new: NewSite) -> Response {
  database.write(request, caller, (state, tx) => {
    id = tx.new_id()
    state.sites.insert(id, Private(id, Site { name: new.name, owner: tx.user_id }))
    Created(SiteSummary { id, name: new.name }).respond()
  })
}

data Wanted is http.Query { from: Text = "" }
data SiteList is Json { sites: List<SiteSummary>, next: Text? }

const sites_per_page = 100

fn list(caller: SignedIn<Text>, request: Request, wanted: Wanted) -> SiteList {
  database.read(request, state => {
    rows = state.sites.all_with_key(it => it.owner, caller.id)
    page = rows.page(wanted.from, sites_per_page, (id, _) => {
      SiteSummary { id, name: access.viewer_for(state, caller.id, id).site.name }
    })

    SiteList { sites: page.items, next: page.next }
  })
}
