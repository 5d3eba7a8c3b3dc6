// What people do in the scenes, and two batches for a scene that needs no special ones.
import json
import server/scenarios { Reply, TestClient, anonymous, as_user }
import ../batch { Batch }
import ../examples { exact, prefix }

pub const first_batch = Batch {
  rules: [exact("/about.html", "/about")],
  pages: ["/about", "/blog/a", "/blog/b"],
}

// This moves /blog/a, and deletes /blog/b.
pub const second_batch = Batch {
  rules: [prefix("/blog/", "/news/"), exact("/x", "/x")],
  pages: ["/about", "/news/a"],
}

pub const first_table = "/about.html /about\n"
pub const second_table = "/about.html /about\n/blog/a /news/a\n"

pub fn sign_up(name: Str) -> TestClient {
  as_user(name).with_login(anonymous().post("/join", "name={name}&password={name}+password", :form))
}

pub fn log_in(name: Str) -> TestClient {
  as_user(name)
    .with_login(anonymous().post("/login", "name={name}&password={name}+password", :form))
}

// Returns the new site's path.
pub fn add_site(owner: TestClient, name: Str = "example.com") -> Text {
  "/sites/{owner.post("/sites", "\{\"name\":\"{name}\"}").text_at("id")}"
}

// Returns the new batch's path.
pub fn upload(client: TestClient, site: Str, batch: Batch) -> Text {
  upload_json(client, site, body_of(batch))
}

// The same, for a body that's written by hand.
pub fn upload_json(client: TestClient, site: Str, body: Str) -> Text {
  "{site}/batches/{client.post("{site}/batches", body).text_at("id")}"
}

// Leaves out an optional list that's empty, as an editor would.
pub fn body_of(batch: Batch) -> Text {
  var body = json.object().put("rules", batch.rules).put("pages", batch.pages)
  if not batch.addresses.is_empty() { body = body.put("addresses", batch.addresses) }
  if not batch.remove.is_empty() { body = body.put("remove", batch.remove) }
  if not batch.ignore.is_empty() { body = body.put("ignore", batch.ignore) }
  body.finish()
}

pub fn report_for(client: TestClient, site: Str, batch: Batch) -> Reply {
  client.get(upload(client, site, batch))
}

pub fn accept(client: TestClient, batch: Str, version: Int, retire: [Text] = []) -> Reply {
  client.post(
    "{batch}/accept",
    json.object().put("version", version).put("retire", retire).finish(),
  )
}

// Returns the path of a new site on which this batch is live.
pub fn add_site_with(owner: TestClient, batch: Batch) -> Text {
  site = add_site(owner)
  expect accept(owner, upload(owner, site, batch), 0).status() == 200
  site
}
