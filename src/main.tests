// These tests run the real server on a simulated network, disk and clock.
import server/access_test { Customer }
import server/request_search
import server/scenarios { Reply, TestClient, anonymous, as_user, day, kill, start, wait }
import server/two_worlds

fn with_server(scenario: fn()) { scenarios.run(main, scenario) }

fn sign_up(name: Str) -> TestClient {
  as_user(name).with_login(anonymous().post("/join", "name={name}&password={name}+password", :form))
}

fn log_in(name: Str) -> TestClient {
  as_user(name)
    .with_login(anonymous().post("/login", "name={name}&password={name}+password", :form))
}

// Returns the new site's path.
fn add_site(owner: TestClient, name: Str = "example.com") -> Text {
  "/sites/{owner.post("/sites", "\{\"name\":\"{name}\"}").text_at("id")}"
}

// Returns the new batch's path.
fn upload(client: TestClient, site: Str, body: Str) -> Text {
  "{site}/batches/{client.post("{site}/batches", body).text_at("id")}"
}

const first_batch = `{"rules":[{"kind":"exact","from":"/about.html","to":"/about"}],"pages":["/about","/blog/a","/blog/b"]}`

test "a site is saved once for each idempotency key, and survives a crash" with scenarios {
  with_server(() => {
    ann = sign_up("ann")
    for _ in 0..2 { _ = add_site(ann.with_header("idempotency-key", "k")) }

    kill()
    start([])
    expect ann.get("/sites").int_at("sites.size") == 1
  })
}

test "a report shows loops, dead ends and hidden rules" with scenarios {
  with_server(() => {
    ann = sign_up("ann")
    rules = [
      `{"kind":"exact","from":"/good","to":"/page"}`,
      `{"kind":"exact","from":"/self","to":"/self"}`,
      `{"kind":"exact","from":"/dead","to":"/gone"}`,
      `{"kind":"prefix","from":"/old/","to":"/new/"}`,
    ]
    report =
      ann.get(upload(ann, add_site(ann), "\{\"rules\":[{rules.join(",")}],\"pages\":[\"/page\"]}"))
    expect report.int_at("sound_rules") == 1 and report.int_at("redirects") == 1
    expect report.json_at("flawed_rules.0")
      == "\{\"index\":1,\"rule\":{rules[1]},\"flaw\":\"loop\"}"
    expect report.text_at("flawed_rules.1.flaw") == "missing_destination"
    expect report.text_at("flawed_rules.2.flaw") == "unused"
    expect report.text_at("problems.0.destination") == "/gone"
    expect report.text_at("problems.1.fault") == "loop"
  })
}

test "a bad upload says what's wrong, and saves nothing" with scenarios {
  with_server(() => {
    ann = sign_up("ann")
    site = add_site(ann)
    reply = ann.post("{site}/batches", `{"rules":[],"pages":["/a","/b?c"]}`)
    expect reply.status() == 400 and reply.text_at("field") == "pages[1]"
    expect reply.text_at("message").contains("can't have a query")
    expect ann.get("{site}/batches").int_at("batches.size") == 0
  })
}

test "a batch is listed until it's deleted" with scenarios {
  with_server(() => {
    ann = sign_up("ann")
    site = add_site(ann)
    batch = upload(ann, site, first_batch)
    expect ann.get("{site}/batches").text_at("batches.0.uploaded_by") == "ann"
    expect ann.delete(batch).status() == 204
    expect ann.get(batch).status() == 404 and ann.get("{site}/batches").int_at("batches.size") == 0
  })
}

test "an old session needs the password to delete the account" with scenarios {
  with_server(() => {
    ann = sign_up("ann")
    wait(day)
    expect ann.delete("/me").status() == 403
    expect ann.call("DELETE", "/me", `{"password":"ann password"}`).status() == 204
  })
}

// The next three tests find each route by themselves. If one of them can't make a request work,
// send that route one here.
fn set_up_customer(name: Str) -> Customer {
  (owner, spare) = (sign_up(name), log_in(name))
  site = add_site(owner, name)
  _ = upload(owner, site, first_batch.replace("about", name))
  Customer { people: [owner], leavers: [(spare, spare.new_request("POST", "/logout", ""))] }
}

test "each route keeps customers apart" with scenarios {
  set_time_limit(5m)
  access_test.run(with_server, set_up_customer)
}

test "no sequence of requests breaks a rule" (seed: request_search.Seed) with scenarios {
  request_search.run(with_server, seed, set_up_customer)
}

test "nobody else can tell that Ann has another site" with scenarios {
  two_worlds.run(with_server, worlds => {
    (ann, bo) = (set_up_customer("ann").people[0], set_up_customer("bo").people[0])
    _ = worlds.secretly(
      owner: ann,
      outsiders: [bo, anonymous()],
      () => ann.post("/sites", `{"name":"secret.example"}`),
    )
  })
}
