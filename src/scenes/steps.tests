// What people do in the scenes, and two batches for a scene that needs no special ones.
import json
import server/scenarios { Reply, TestClient, anonymous, as_user }
import ../review { Batch }

pub const first_batch = `{"rules":[{"kind":"exact","from":"/about.html","to":"/about"}],"pages":["/about","/blog/a","/blog/b"]}`

// This moves /blog/a, and deletes /blog/b.
pub const second_batch = `{"rules":[{"kind":"prefix","from":"/blog/","to":"/news/"},{"kind":"exact","from":"/x","to":"/x"}],"pages":["/about","/news/a"]}`

pub const first_table = "/about.html /about\n"
pub const second_table = "/about.html /about\n/blog/a /news/a\n"

pub fn sign_up(name: Str) -> TestClient {
  as_user(name).with_login(anonymous().post("/join", "name={name}&password={name}+password", :form))
}

pub fn log_in(name: Str) -> TestClient {
  as_user(name)
    .with_login(anonymous().post("/login", "name={name}&password={name}+password", :form))
}

// Returns the new site's path.
pub fn add_site(owner: TestClient, name: Str = "example.com") -> Text {
  "/sites/{owner.post("/sites", "\{\"name\":\"{name}\"}").text_at("id")}"
}

// Returns the new batch's path.
pub fn upload(client: TestClient, site: Str, body: Str) -> Text {
  "{site}/batches/{client.post("{site}/batches", body).text_at("id")}"
}

pub fn body_of(batch: Batch) -> Text {
  json.object()
    .put("rules", batch.rules)
    .put("pages", batch.pages)
    .put("addresses", batch.addresses)
    .put("remove", batch.remove)
    .put("ignore", batch.ignore)
    .finish()
}

pub fn report_for(client: TestClient, site: Str, batch: Batch) -> Reply {
  client.get(upload(client, site, body_of(batch)))
}

pub fn accept(client: TestClient, batch: Str, version: Int, retire: [Text] = []) -> Reply {
  client.post(
    "{batch}/accept",
    json.object().put("version", version).put("retire", retire).finish(),
  )
}

// Returns the path of a new site on which the first batch is live.
pub fn add_live_site(owner: TestClient) -> Text {
  site = add_site(owner)
  expect accept(owner, upload(owner, site, first_batch), 0).status() == 200
  site
}

// Returns the path of a new site on which this batch is live.
pub fn add_site_with(owner: TestClient, batch: Batch) -> Text {
  site = add_site(owner)
  expect accept(owner, upload(owner, site, body_of(batch)), 0).status() == 200
  site
}
