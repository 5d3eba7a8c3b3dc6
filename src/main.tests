// These tests run the real server on a simulated network, disk and clock.
import json
import tasks
import server/access_test { Customer }
import server/request_search
import server/scenarios { Reply, TestClient, anonymous, as_user, day, kill, start, wait }
import server/two_worlds
import ./address { Address }
import ./examples { exact, fallback, prefix }
import ./model
import ./review { Batch, Finding, Flaw }
import ./rule_set { Rule }

fn with_server(scenario: fn()) { scenarios.run(main, scenario) }

fn sign_up(name: Str) -> TestClient {
  as_user(name).with_login(anonymous().post("/join", "name={name}&password={name}+password", :form))
}

fn log_in(name: Str) -> TestClient {
  as_user(name)
    .with_login(anonymous().post("/login", "name={name}&password={name}+password", :form))
}

// Returns the new site's path.
fn add_site(owner: TestClient, name: Str = "example.com") -> Text {
  "/sites/{owner.post("/sites", "\{\"name\":\"{name}\"}").text_at("id")}"
}

// Returns the new batch's path.
fn upload(client: TestClient, site: Str, body: Str) -> Text {
  "{site}/batches/{client.post("{site}/batches", body).text_at("id")}"
}

const first_batch = `{"rules":[{"kind":"exact","from":"/about.html","to":"/about"}],"pages":["/about","/blog/a","/blog/b"]}`

// This moves /blog/a, and deletes /blog/b.
const second_batch = `{"rules":[{"kind":"prefix","from":"/blog/","to":"/news/"},{"kind":"exact","from":"/x","to":"/x"}],"pages":["/about","/news/a"]}`

const first_table = "/about.html /about\n"
const second_table = "/about.html /about\n/blog/a /news/a\n"

fn accept(client: TestClient, batch: Str, version: Int, retire: [Text] = []) -> Reply {
  client.post(
    "{batch}/accept",
    json.object().put("version", version).put("retire", retire).finish(),
  )
}

// Returns the path of a new site on which the first batch is live.
fn add_live_site(owner: TestClient) -> Text {
  site = add_site(owner)
  expect accept(owner, upload(owner, site, first_batch), 0).status() == 200
  site
}

test "a site is saved once for each idempotency key, and survives a crash" with scenarios {
  with_server(() => {
    ann = sign_up("ann")
    for _ in 0..2 { _ = add_site(ann.with_header("idempotency-key", "k")) }

    kill()
    start([])
    expect ann.get("/sites").int_at("sites.size") == 1
  })
}

test "a report shows loops, dead ends and hidden rules" with scenarios {
  with_server(() => {
    ann = sign_up("ann")
    rules = [
      `{"kind":"exact","from":"/good","to":"/page"}`,
      `{"kind":"exact","from":"/self","to":"/self"}`,
      `{"kind":"exact","from":"/dead","to":"/gone"}`,
      `{"kind":"prefix","from":"/old/","to":"/new/"}`,
    ]
    report =
      ann.get(upload(ann, add_site(ann), "\{\"rules\":[{rules.join(",")}],\"pages\":[\"/page\"]}"))
    expect report.int_at("sound_rules") == 1 and report.int_at("redirects") == 1
    expect report.json_at("flawed_rules.0")
      == "\{\"index\":1,\"rule\":{rules[1]},\"flaw\":\"loop\"}"
    expect report.text_at("flawed_rules.1.flaw") == "missing_destination"
    expect report.text_at("flawed_rules.2.flaw") == "unused"
    expect report.text_at("problems.0.destination") == "/gone"
    expect report.text_at("problems.1.fault") == "loop"
  })
}

test "a bad upload says what's wrong, and saves nothing" with scenarios {
  with_server(() => {
    ann = sign_up("ann")
    site = add_site(ann)
    reply = ann.post("{site}/batches", `{"rules":[],"pages":["/a","/b?c"]}`)
    expect reply.status() == 400 and reply.text_at("field") == "pages[1]"
    expect reply.text_at("message").contains("can't have a query")
    expect ann.get("{site}/batches").int_at("batches.size") == 0
  })
}

test "a batch is listed until it's deleted" with scenarios {
  with_server(() => {
    ann = sign_up("ann")
    site = add_site(ann)
    batch = upload(ann, site, first_batch)
    expect ann.get("{site}/batches").text_at("batches.0.uploaded_by") == "ann"
    expect ann.delete(batch).status() == 204
    expect ann.get(batch).status() == 404 and ann.get("{site}/batches").int_at("batches.size") == 0
  })
}

test "the sound rules go live once the owner retires what breaks" with scenarios {
  with_server(() => {
    ann = sign_up("ann")
    site = add_live_site(ann)
    batch = upload(ann, site, second_batch)
    expect ann.get(batch).json_at("broken") == `["/blog/b"]`
      and ann.get(batch).int_at("version") == 1

    expect accept(ann, batch, 1).text_at("error") == "not_retired"
    expect accept(ann, batch, 1, ["/blog/b", "/about"]).text_at("field") == "retire[1]"
    expect ann.get("{site}/table").body == first_table

    expect accept(ann, batch, 1, ["/blog/%62"]).body
      == `{"version":2,"redirects":2,"left_out":1,"retired":1}`
    expect accept(ann, batch, 2).text_at("error") == "already_accepted"

    kill()
    start([])
    download = ann.get("{site}/table")
    expect download.body == second_table and download.header("site-version") == "2"
    record = ann.get(batch)
    expect record.text_at("status") == "accepted" and record.json_at("retired") == `["/blog/b"]`
    expect record.text_at("left_out.0.rule.from") == "/x"
  })
}

test "a preview shows the next table, and only sound rules are listed as live" with scenarios {
  with_server(() => {
    ann = sign_up("ann")
    site = add_live_site(ann)
    batch = upload(ann, site, second_batch)
    expect ann.get("{batch}/preview").body == second_table
    expect ann.get("{site}/table").body == first_table

    expect accept(ann, batch, 1, ["/blog/b"]).status() == 200
    expect ann.get("{batch}/preview").status() == 409
    listed = ann.get("{site}/rules")
    expect listed.int_at("version") == 2 and listed.int_at("rules.size") == 2
    expect listed.json_at("rules.1") == `{"kind":"prefix","from":"/blog/","to":"/news/"}`
  })
}

// The model's addresses are all lowercase letters, and no claim covers an upload or a download.
test "the table keeps the case, the final slash and the needed escapes of an upload"
    with scenarios {
  with_server(() => {
    ann = sign_up("ann")
    site = add_site(ann)
    rules = [
      `{"kind":"exact","from":"/About","to":"/about"}`,
      `{"kind":"exact","from":"/about/","to":"/Team/"}`,
      `{"kind":"prefix","from":"/Old/","to":"/caf%c3%a9/"}`,
    ]
    rest = `"pages":["/about","/Team/","/café/A%2fb"],"addresses":["/Old/%41%2Fb","/old/A%2Fb"]`
    batch = upload(ann, site, "\{\"rules\":[{rules.join(",")}],{rest}}")
    table_text = "/About /about\n/Old/A%2Fb /caf%C3%A9/A%2Fb\n/about/ /Team/\n"
    expect ann.get("{batch}/preview").body == table_text
    expect accept(ann, batch, 0).status() == 200 and ann.get("{site}/table").body == table_text
  })
}

test "a report has to be read again after another batch goes live" with scenarios {
  with_server(() => {
    ann = sign_up("ann")
    site = add_site(ann)
    (first, second) = (upload(ann, site, first_batch), upload(ann, site, second_batch))
    expect ann.get(second).int_at("broken.size") == 0
    expect accept(ann, first, 0).status() == 200
    expect accept(ann, second, 0).text_at("error") == "wrong_version"
    expect ann.get(second).json_at("broken") == `["/blog/b"]`
  })
}

test "an older batch can't bring back an older page list" with scenarios {
  with_server(() => {
    ann = sign_up("ann")
    site = add_site(ann)
    same_pages = upload(ann, site, `{"rules":[],"pages":["/news/a","/about"]}`)
    older = upload(ann, site, first_batch)
    expect accept(ann, upload(ann, site, second_batch), 0).status() == 200
    expect accept(ann, same_pages, 1).status() == 200
    expect ann.get(older).json_at("outdated") == "true"
    expect accept(ann, older, 2, ["/news/a"]).text_at("error") == "outdated"
  })
}

fn body_of(batch: Batch) -> Text {
  json.object()
    .put("rules", batch.rules)
    .put("pages", batch.pages)
    .put("addresses", batch.addresses)
    .put("remove", batch.remove)
    .put("ignore", batch.ignore)
    .finish()
}

// Returns the path of a new site on which this batch is live.
fn add_site_with(owner: TestClient, batch: Batch) -> Text {
  site = add_site(owner)
  expect accept(owner, upload(owner, site, body_of(batch)), 0).status() == 200
  site
}

fn report_for(client: TestClient, site: Str, batch: Batch) -> Reply {
  client.get(upload(client, site, body_of(batch)))
}

test "an older batch's report names the redirects that it would send elsewhere" with scenarios {
  with_server(() => {
    ann = sign_up("ann")
    site = add_site(ann)
    pages: List<Address> = ["/plans", "/pricing"]
    older = upload(ann, site, body_of(Batch { rules: [exact("/prices", "/plans")], pages }))
    rules: List<Rule> = [exact("/prices", "/pricing"), exact("/cost", "/prices")]
    newer = upload(ann, site, body_of(Batch { rules, pages }))
    expect ann.get(newer).json_at("repointed") == "[]"
    expect accept(ann, newer, 0).status() == 200

    report = ann.get(older)
    cost = `{"address":"/cost","before":"/pricing","after":"/plans"}`
    prices = `{"address":"/prices","before":"/pricing","after":"/plans"}`
    expect report.json_at("repointed") == "[{cost},{prices}]"
    for list in ["flawed_rules", "problems", "unknown_removals", "broken"] {
      expect report.json_at(list) == "[]"
    }

    expect ann.post("{older}/accept", `{"version":1}`).status() == 200
    expect ann.get("{site}/table").body == "/cost /plans\n/prices /plans\n"
  })
}

test "a redirect that follows its page isn't repointed, and nor is the page" with scenarios {
  with_server(() => {
    ann = sign_up("ann")
    site = add_site_with(ann, Batch { rules: [exact("/hello", "/blog/a")], pages: ["/blog/a"] })
    moving = Batch { rules: [prefix("/blog/", "/news/")], pages: ["/news/a"] }
    batch = upload(ann, site, body_of(moving))
    expect ann.get("{batch}/preview").body == "/blog/a /news/a\n/hello /news/a\n"
    expect ann.get(batch).json_at("repointed") == "[]" and ann.get(batch).json_at("broken") == "[]"
  })
}

test "a redirect is repointed if its page is gone, or has moved somewhere else" with scenarios {
  with_server(() => {
    ann = sign_up("ann")
    first = Batch { rules: [exact("/old", "/a"), exact("/older", "/a")], pages: ["/a", "/b"] }
    site = add_site_with(ann, first)
    repointed = `[{"address":"/old","before":"/a","after":"/b"}]`
    gone = report_for(ann, site, Batch { rules: [exact("/old", "/b")], pages: ["/b"] })
    expect gone.json_at("repointed") == repointed and gone.json_at("broken") == `["/a","/older"]`

    moving = Batch { rules: [exact("/old", "/b"), exact("/a", "/c")], pages: ["/b", "/c"] }
    moved = report_for(ann, site, moving)
    expect moved.json_at("repointed") == repointed and moved.json_at("broken") == "[]"
  })
}

test "a redirect that becomes a page is repointed, unless its page moved there" with scenarios {
  with_server(() => {
    ann = sign_up("ann")
    site = add_site_with(ann, Batch { rules: [exact("/old", "/a")], pages: ["/a"] })
    beside = report_for(ann, site, Batch { rules: [], pages: ["/a", "/old"] })
    expect beside.json_at("repointed") == `[{"address":"/old","before":"/a","after":"/old"}]`

    moved = report_for(ann, site, Batch { rules: [exact("/a", "/old")], pages: ["/old"] })
    expect moved.json_at("repointed") == "[]"
  })
}

test "removing an exact rule repoints its address if a prefix takes over" with scenarios {
  with_server(() => {
    ann = sign_up("ann")
    rules: List<Rule> = [exact("/blog/a", "/about"), prefix("/blog/", "/news/")]
    pages: List<Address> = ["/about", "/news/a", "/news/b"]
    site = add_site_with(ann, Batch { rules, pages, addresses: ["/blog/b"] })
    report = report_for(ann, site, Batch { rules: [], pages, remove: [rules[0].source()] })
    expect report.json_at("repointed")
      == `[{"address":"/blog/a","before":"/about","after":"/news/a"}]`
    expect report.json_at("broken") == "[]"
  })
}

test "a problem says where its address goes if a prefix serves it after all" with scenarios {
  with_server(() => {
    ann = sign_up("ann")
    site = add_site(ann)
    batch = upload(ann, site, body_of(Batch {
      rules: [exact("/blog/a", "/typo"), prefix("/blog/", "/news/")],
      pages: ["/news/a", "/news/b"],
      addresses: ["/blog/b", "/blog/c"],
    }))

    report = ann.get(batch)
    expect accept(ann, batch, 0).status() == 200
    expect ann.get("{site}/table").body == "/blog/a /news/a\n/blog/b /news/b\n"

    served = `{"address":"/blog/a","fault":"missing_destination","rule":{"kind":"exact","from":"/blog/a"},"destination":"/typo","goes_to":"/news/a"}`
    failing = `{"address":"/blog/c","fault":"missing_destination","rule":{"kind":"prefix","from":"/blog/"},"destination":"/news/c"}`
    expect report.json_at("problems") == "[{served},{failing}]"
    expect report.json_at("repointed") == "[]"
  })
}

test "a problem says where its address goes if its live rule stays" with scenarios {
  with_server(() => {
    ann = sign_up("ann")
    site = add_site_with(ann, Batch { rules: [exact("/old", "/a")], pages: ["/a"] })
    report = report_for(ann, site, Batch { rules: [exact("/old", "/old")], pages: ["/a"] })
    expect report.json_at("problems")
      == `[{"address":"/old","fault":"loop","rule":{"kind":"exact","from":"/old"},"goes_to":"/a"}]`
    expect report.json_at("repointed") == "[]" and report.json_at("broken") == "[]"
  })
}

// Checks each of a report's lists, as JSON. Those that aren't given have to be empty.
fn expect_lists(report: Reply, lists: [(Text, Text)]) {
  for name in "flawed_rules problems unknown_removals broken repointed caught taken_over".words() {
    expect report.json_at(name) == (lists.first_where(list => list.0 == name)?.1 else "[]")
  }
}

fn caught(items: [(Text, Text, Text)]) -> (Text, Text) {
  objects = items.map(((address, from, page)) => {
    json.object().put("address", address).put("fallback", from).put("goes_to", page).finish()
  })

  ("caught", "[{objects.join(",")}]")
}

// Each item is a rule's index in the batch, the rule and its flaw.
fn flawed(items: [(Size?, Rule, Flaw)]) -> (Text, Text) {
  ("flawed_rules", json.encode(items.map(((index, rule, flaw)) => Finding { index, rule, flaw })))
}

test "a fallback closes a shop, and later reports only what it newly catches" with scenarios {
  with_server(() => {
    ann = sign_up("ann")
    (promo, shop) = (exact("/promo", "/shop/a"), fallback("/shop/", "/products"))
    pages: List<Address> = ["/products", "/shop/help"]
    site = add_site_with(ann, Batch { rules: [promo], pages: pages + ["/shop/", "/shop/a"] })
    batch = upload(ann, site, body_of(Batch { rules: [shop], pages }))
    expect ann.get(batch).int_at("sound_rules") == 1
    expect_lists(ann.get(batch), [
      caught([
        ("/promo", "/shop/", "/products"),
        ("/shop/", "/shop/", "/products"),
        ("/shop/a", "/shop/", "/products"),
      ]),
    ])

    expect ann.post("{batch}/accept", `{"version":1}`).status() == 200
    kill()
    start([])
    expect ann.get("{site}/table").body == "/promo /products\n/shop/ /products\n/shop/a /products\n"
    listed = ann.get("{site}/rules")
    expect listed.json_at("rules") == json.encode([promo, shop])
    expect listed.json_at("rules.1") == `{"kind":"fallback","from":"/shop/","to":"/products"}`

    later = report_for(ann, site, Batch { rules: [], pages, addresses: ["/shop/z"] })
    expect_lists(later, [caught([("/shop/z", "/shop/", "/products")])])
  })
}

test "once a folder has moved, its fallback belongs on the new one" with scenarios {
  with_server(() => {
    ann = sign_up("ann")
    site = add_site_with(ann, Batch { rules: [], pages: ["/blog/a", "/blog/b"] })
    rules: List<Rule> = [
      prefix("/blog/", "/news/"),
      fallback("/blog/", "/news/"),
      fallback("/news/", "/news/"),
    ]
    batch = upload(ann, site, body_of(Batch { rules, pages: ["/news/", "/news/a"] }))
    expect_lists(ann.get(batch), [
      flawed([(1, rules[1], :shadowed)]),
      caught([("/blog/b", "/news/", "/news/")]),
    ])
    expect ann.get("{batch}/preview").body == "/blog/a /news/a\n/blog/b /news/\n"
  })
}

test "a shorter fallback serves in place of a new one with a typo" with scenarios {
  with_server(() => {
    ann = sign_up("ann")
    rules: List<Rule> = [
      fallback("/", "/home"),
      fallback("/shop/", "/products"),
      fallback("/shop/toys/", "/typo"),
    ]
    addresses: List<Address> = ["/shop", "/shop/a", "/shop/toys/b"]
    batch = Batch { rules, pages: ["/home", "/products"], addresses }
    expect_lists(report_for(ann, add_site(ann), batch), [
      flawed([(2, rules[2], :missing_destination)]),
      caught([
        ("/shop", "/", "/home"),
        ("/shop/a", "/shop/", "/products"),
        ("/shop/toys/b", "/shop/", "/products"),
      ]),
    ])
  })
}

test "a fallback never hides a typo in a new rule" with scenarios {
  with_server(() => {
    ann = sign_up("ann")
    rules: List<Rule> = [
      exact("/shop/a", "/shop/typo"),
      exact("/team", "/shop/typo"),
      fallback("/shop/", "/products"),
    ]
    team = `{"address":"/team","fault":"missing_destination","rule":{"kind":"exact","from":"/team"},"destination":"/shop/typo"}`
    expect_lists(report_for(ann, add_site(ann), Batch { rules, pages: ["/products"] }), [
      flawed([(0, rules[0], :missing_destination), (1, rules[1], :missing_destination)]),
      caught([("/shop/a", "/shop/", "/products")]),
      ("problems", "[{team}]"),
    ])
  })
}

test "a live fallback follows its page, and its addresses break if that's gone" with scenarios {
  with_server(() => {
    ann = sign_up("ann")
    rules: List<Rule> = [fallback("/", "/home"), fallback("/shop/", "/products")]
    first = Batch { rules, pages: ["/home", "/products"], addresses: ["/x", "/shop/a"] }
    site = add_site_with(ann, first)
    expect_lists(report_for(ann, site, Batch { rules: [], pages: ["/home"] }), [
      flawed([(none, rules[1], :missing_destination)]),
      caught([("/products", "/", "/home")]),
      ("problems", `[{"address":"/shop/a","fault":"no_rule"}]`),
      ("broken", `["/shop/a"]`),
    ])

    moving = Batch { rules: [exact("/products", "/catalog")], pages: ["/home", "/catalog"] }
    batch = upload(ann, site, body_of(moving))
    expect_lists(ann.get(batch), [caught([("/shop/a", "/shop/", "/catalog")])])
    expect ann.get("{batch}/preview").body == "/products /catalog\n/shop/a /catalog\n/x /home\n"
  })
}

test "a caught address can become a page, and only breaks once its fallback goes" with scenarios {
  with_server(() => {
    ann = sign_up("ann")
    shop = fallback("/shop/", "/products")
    first = Batch { rules: [shop], pages: ["/products"], addresses: ["/shop/a", "/shop/b"] }
    site = add_site_with(ann, first)
    batch = upload(ann, site, body_of(Batch { rules: [], pages: ["/products", "/shop/a"] }))
    expect_lists(ann.get(batch), [
      ("repointed", `[{"address":"/shop/a","before":"/products","after":"/shop/a"}]`),
    ])
    refusal = accept(ann, batch, 1, ["/shop/b"])
    expect refusal.status() == 409 and refusal.text_at("error") == "not_broken"

    removing = Batch { rules: [], pages: ["/products"], remove: [shop.source()] }
    expect_lists(report_for(ann, site, removing), [
      (
        "problems",
        `[{"address":"/shop/a","fault":"no_rule"},{"address":"/shop/b","fault":"no_rule"}]`,
      ),
      ("broken", `["/shop/a","/shop/b"]`),
    ])
  })
}

test "a fallback can be unused or a duplicate, and can't lean on another" with scenarios {
  with_server(() => {
    ann = sign_up("ann")
    site = add_site_with(ann, Batch {
      rules: [exact("/a", "/b"), fallback("/", "/home")],
      pages: ["/b", "/home"],
      addresses: ["/x"],
    })

    rules: List<Rule> = [
      fallback("/old/", "/home"),
      fallback("/old/", "/home"),
      fallback("/y/", "/a"),
    ]
    expect_lists(report_for(ann, site, Batch { rules, pages: ["/home"] }), [
      flawed([
        (0, rules[0], :unused),
        (1, rules[1], :duplicate),
        (2, rules[2], :missing_destination),
      ]),
      caught([("/a", "/", "/home"), ("/b", "/", "/home")]),
    ])
  })
}

test "a caught address that a longer fallback takes over is repointed too" with scenarios {
  with_server(() => {
    ann = sign_up("ann")
    pages: List<Address> = ["/home", "/products"]
    first = Batch { rules: [fallback("/", "/home")], pages, addresses: ["/shop/a", "/x"] }
    batch = Batch { rules: [fallback("/shop/", "/products")], pages }
    expect_lists(report_for(ann, add_site_with(ann, first), batch), [
      caught([("/shop/a", "/shop/", "/products")]),
      ("repointed", `[{"address":"/shop/a","before":"/home","after":"/products"}]`),
    ])
  })
}

test "a fallback that isn't from a folder is refused" with scenarios {
  with_server(() => {
    ann = sign_up("ann")
    batch = Batch { rules: [fallback("/shop", "/products")], pages: ["/products"] }
    reply = ann.post("{add_site(ann)}/batches", body_of(batch))
    expect reply.status() == 400 and reply.text_at("error") == "bad_address"
    expect reply.text_at("field") == "rules[0].from"
  })
}

test "ignored addresses aren't caught, until a later batch brings one up" with scenarios {
  with_server(() => {
    ann = sign_up("ann")
    site = add_site(ann)
    batch = upload(ann, site, body_of(Batch {
      rules: [fallback("/", "/home")],
      pages: ["/home"],
      addresses: ["/.env", "/old", "/wp-admin", "/wp-admin/", "/wp-admin/x"],
      ignore: ["/.env", "/wp-admin/"],
    }))

    expect_lists(ann.get(batch), [caught([("/old", "/", "/home"), ("/wp-admin", "/", "/home")])])
    expect ann.post("{batch}/accept", `{"version":0}`).status() == 200
    expect ann.get("{site}/table").body == "/old /home\n/wp-admin /home\n"

    later = report_for(ann, site, Batch { rules: [], pages: ["/home"], addresses: ["/.env"] })
    expect_lists(later, [caught([("/.env", "/", "/home")])])
  })
}

test "ignored addresses aren't problems, however their items are spelled" with scenarios {
  with_server(() => {
    ann = sign_up("ann")
    body = `{"rules":[],"pages":["/"],"addresses":["/a","/a/b","/A","/café"],"ignore":["/%61","/caf%c3%a9","/nothing"]}`
    expect_lists(ann.get(upload(ann, add_site(ann), body)), [
      ("problems", `[{"address":"/A","fault":"no_rule"},{"address":"/a/b","fault":"no_rule"}]`),
    ])
  })
}

test "an ignored address makes no rule sound or shadowed" with scenarios {
  with_server(() => {
    ann = sign_up("ann")
    rule = prefix("/old/", "/new/")
    sent = Batch { rules: [rule], pages: ["/new/a"], addresses: ["/old/a"], ignore: ["/old/"] }
    batch = upload(ann, add_site(ann), body_of(sent))
    expect_lists(ann.get(batch), [flawed([(0, rule, :unused)])])
    expect ann.get(batch).int_at("sound_rules") == 0 and ann.get("{batch}/preview").body == ""
  })
}

test "the address of a new or a live exact rule is never ignored" with scenarios {
  with_server(() => {
    ann = sign_up("ann")
    site = add_site(ann)
    later = Batch { rules: [], pages: ["/draft/b"], ignore: ["/draft/"] }
    first = Batch { ..later, rules: [exact("/draft/a", "/draft/b")], addresses: ["/draft/c"] }
    batch = upload(ann, site, body_of(first))
    expect_lists(ann.get(batch), [])
    expect ann.get(batch).int_at("sound_rules") == 1 and accept(ann, batch, 0).status() == 200
    expect ann.get("{site}/table").body == "/draft/a /draft/b\n"

    again = upload(ann, site, body_of(later))
    expect_lists(ann.get(again), [])
    expect ann.get("{again}/preview").body == "/draft/a /draft/b\n"
  })
}

test "an address may pass through an ignored one, and the list outlasts a crash" with scenarios {
  with_server(() => {
    ann = sign_up("ann")
    batch = upload(
      ann,
      add_site(ann),
      body_of(Batch {
        rules: [exact("/promo", "/old/a"), prefix("/old/", "/new/")],
        pages: ["/new/a"],
        addresses: ["/old/a"],
        ignore: ["/old/"],
      }),
    )

    report = ann.get(batch)
    expect_lists(report, [])
    expect report.int_at("sound_rules") == 2
    expect ann.get("{batch}/preview").body == "/promo /new/a\n"

    kill()
    start([])
    expect ann.get(batch).body == report.body
    expect ann.get("{batch}/preview").body == "/promo /new/a\n"
  })
}

test "an item to ignore that isn't an address is refused" with scenarios {
  with_server(() => {
    ann = sign_up("ann")
    reply = ann.post("{add_site(ann)}/batches", `{"rules":[],"pages":["/"],"ignore":["/a","b"]}`)
    expect reply.status() == 400 and reply.text_at("error") == "bad_address"
    expect reply.text_at("field") == "ignore[1]"
  })
}

test "junk that's already live leaves the table once the owner retires it" with scenarios {
  with_server(() => {
    ann = sign_up("ann")
    first = Batch {
      rules: [fallback("/", "/home")],
      pages: ["/home"],
      addresses: ["/.env", "/old"],
    }

    site = add_site_with(ann, first)
    batch = upload(ann, site, body_of(Batch { rules: [], pages: ["/home"], ignore: ["/.env"] }))
    expect_lists(ann.get(batch), [("broken", `["/.env"]`)])
    expect accept(ann, batch, 1).text_at("error") == "not_retired"
    expect accept(ann, batch, 1, ["/.env"]).status() == 200
    expect ann.get("{site}/table").body == "/old /home\n"
    expect_lists(report_for(ann, site, Batch { rules: [], pages: ["/home"] }), [])
  })
}

test "a dropped page is named if its old redirect takes it over, even when that's repeated"
    with scenarios {
  with_server(() => {
    ann = sign_up("ann")
    old_rule = exact("/pricing", "/")
    site = add_site_with(ann, Batch { rules: [old_rule], pages: ["/"] })
    back = upload(ann, site, body_of(Batch { rules: [], pages: ["/", "/pricing"] }))
    expect accept(ann, back, 1).status() == 200

    listed = `[{"address":"/pricing","rule":{"kind":"exact","from":"/pricing"},"goes_to":"/"}]`
    dropping = upload(ann, site, body_of(Batch { rules: [], pages: ["/"] }))
    expect_lists(ann.get(dropping), [("taken_over", listed)])
    repeating = Batch { rules: [old_rule], pages: ["/"] }
    expect_lists(report_for(ann, site, repeating), [("taken_over", listed)])
    moving = Batch { rules: [exact("/pricing", "/plans")], pages: ["/", "/plans"] }
    expect_lists(report_for(ann, site, moving), [])
    expect ann.post("{dropping}/accept", `{"version":2}`).status() == 200
  })
}

test "a dropped page is named if a live prefix takes it over, but not if it's moved or caught"
    with scenarios {
  with_server(() => {
    ann = sign_up("ann")
    site = add_site_with(ann, Batch {
      rules: [prefix("/uk/", "/")],
      pages: ["/a", "/blog/a", "/terms", "/uk/terms", "/uk/x"],
      addresses: ["/uk/a"],
    })

    rules: List<Rule> = [prefix("/blog/", "/news/"), fallback("/", "/a")]
    terms = `{"address":"/uk/terms","rule":{"kind":"prefix","from":"/uk/"},"goes_to":"/terms"}`
    expect_lists(report_for(ann, site, Batch { rules, pages: ["/a", "/news/a", "/terms"] }), [
      ("taken_over", "[{terms}]"),
      caught([("/uk/x", "/", "/a")]),
    ])
  })
}

test "fallbacks catch what's lost when a site moves into a folder" with scenarios {
  with_server(() => {
    ann = sign_up("ann")
    site = add_site_with(ann, Batch { rules: [], pages: ["/a", "/gone", "/shop/x"] })
    rules: List<Rule> = [prefix("/", "/en/"), fallback("/en/", "/en/"), fallback("/en/shop/", "/a")]
    pages: List<Address> = ["/en/", "/en/a"]
    batch = upload(ann, site, body_of(Batch { rules, pages, addresses: ["/en/shop/y"] }))
    expect ann.get(batch).int_at("sound_rules") == 3
    expect_lists(ann.get(batch), [
      caught([
        ("/en/shop/y", "/en/shop/", "/en/a"),
        ("/gone", "/en/", "/en/"),
        ("/shop/x", "/en/shop/", "/en/a"),
      ]),
    ])
    expect ann.get("{batch}/preview").body
      == "/a /en/a\n/en/shop/y /en/a\n/gone /en/\n/shop/x /en/a\n"

    gone = `{"address":"/gone","fault":"runaway","rule":{"kind":"prefix","from":"/"}}`
    expect_lists(report_for(ann, site, Batch { rules: [rules[0]], pages }), [
      ("problems", "[{gone},{gone.replace("/gone", "/shop/x")}]"),
      ("broken", `["/gone","/shop/x"]`),
    ])
  })
}

test "a fallback leaves an address that an inward rule takes to a page in two hops" with scenarios {
  with_server(() => {
    ann = sign_up("ann")
    rules: List<Rule> = [prefix("/a/", "/a/b/"), fallback("/", "/home")]
    sent = Batch { rules, pages: ["/home", "/a/b/b/x"], addresses: ["/a/x"] }
    batch = upload(ann, add_site(ann), body_of(sent))
    expect ann.get("{batch}/preview").body == "/a/x /a/b/b/x\n"
    expect_lists(ann.get(batch), [flawed([(1, rules[1], :shadowed)])])
  })
}

test "a live rule that keeps working isn't flawed for a typo further along" with scenarios {
  with_server(() => {
    ann = sign_up("ann")
    first = Batch { rules: [exact("/a", "/b"), exact("/b", "/p")], pages: ["/p"] }
    typo = exact("/b", "/typo")
    a = `{"address":"/a","fault":"missing_destination","rule":{"kind":"exact","from":"/a"},"destination":"/typo","goes_to":"/p"}`
    expect_lists(report_for(ann, add_site_with(ann, first), Batch { ..first, rules: [typo] }), [
      flawed([(0, typo, :missing_destination)]),
      ("problems", "[{a},{a.replace("/a", "/b")}]"),
    ])
  })
}

test "a live prefix that keeps working isn't shadowed by a typo" with scenarios {
  with_server(() => {
    ann = sign_up("ann")
    first = Batch { rules: [prefix("/old/", "/new/")], pages: ["/new/a"], addresses: ["/old/a"] }
    typo = exact("/old/a", "/typo")
    batch = Batch { rules: [typo], pages: first.pages }
    expect_lists(report_for(ann, add_site_with(ann, first), batch), [
      flawed([(0, typo, :missing_destination)]),
      (
        "problems",
        `[{"address":"/old/a","fault":"missing_destination","rule":{"kind":"exact","from":"/old/a"},"destination":"/typo","goes_to":"/new/a"}]`,
      ),
    ])
  })
}

// The batches are all staged first, so most are reviewed against a later version than they met.
test "a report, its preview and what goes live all agree with the model" (
  uploads: [model.Upload; 4],
  is_swapped: [Bool; 3],
  crash_after: u8,
) with scenarios {
  set_time_limit(120s)
  with_server(() => {
    ann = sign_up("ann")
    site = add_site(ann)
    paths = uploads.map(drawn => upload(ann, site, body_of(drawn.batch())))
    var order = [0, 1, 2, 3]
    for at, swaps in is_swapped {
      if swaps { order.swap(at, at + 1) }
    }

    var modeled = model.Site {}, version = 0, newest = 0, live_pages = Set<Text>()
    for at in order {
      (batch, path) = (uploads[at].batch(), paths[at])
      expected = modeled.expected_for(batch)
      pages = Set.of(batch.pages.map(page => "{page}"))
      is_outdated = at < newest and pages != live_pages

      report = ann.get(path)
      expect report.int_at("version") == version and report.json_at("outdated") == "{is_outdated}"
      expect report.int_at("sound_rules") == expected.sound.size
      expect report.int_at("redirects") == expected.next.table_text.lines().size
      expect report.json_at("flawed_rules") == json.encode(expected.findings)
      expect report.json_at("problems") == json.encode(expected.problems)
      expect report.json_at("unknown_removals") == json.encode(expected.unknown_removals)
      expect report.json_at("broken") == json.encode(expected.broken)
      expect report.json_at("repointed") == json.encode(expected.repointed)
      expect report.json_at("caught") == json.encode(expected.caught)
      expect report.json_at("taken_over") == json.encode(expected.taken_over)
      expect ann.get("{path}/preview").body == expected.next.table_text

      reply = accept(ann, path, version, expected.broken.map(address => "{address}"))
      if at == crash_after % 4 {
        kill()
        start([])
      }

      if is_outdated {
        expect reply.text_at("error") == "outdated"
      } else {
        (modeled, version, newest, live_pages) =
          (expected.next, version + 1, max(newest, at), pages)
        record = ann.get(path)
        left_out = expected.findings.filter(found => found.index is not none)
        expect reply.int_at("version") == version and record.int_at("version") == version
        expect record.json_at("left_out") == json.encode(left_out)
        expect record.json_at("retired") == json.encode(expected.broken)
      }

      download = ann.get("{site}/table")
      expect download.body == modeled.table_text and download.header("site-version") == "{version}"
      expect ann.get("{site}/rules").json_at("rules") == json.encode(modeled.rules)
    }
  })
}

// Each batch is safe alone, but either would break the other's pages.
test "of two batches accepted at once, only one goes live" with scenarios {
  with_server(() => {
    ann = sign_up("ann")
    site = add_site(ann)
    batches = [
      upload(ann, site, first_batch),
      upload(ann, site, `{"rules":[{"kind":"exact","from":"/old","to":"/new"}],"pages":["/new"]}`),
    ]
    statuses =
      simulate(only: [], () => tasks.map_index(2, i => accept(ann, batches[i], 0).status()))
    expect statuses.sorted() == [200, 409]
    expect ann.get("{site}/table").body
      == if statuses[0] == 200 { first_table } else { "/old /new\n" }
  })
}

test "a batch that's deleted while it's accepted goes live whole or not at all" with scenarios {
  with_server(() => {
    ann = sign_up("ann")
    site = add_site(ann)
    batch = upload(ann, site, first_batch)
    statuses = simulate(only: [], () => tasks.map_index(2, i => {
      if i == 0 { accept(ann, batch, 0).status() } else { ann.delete(batch).status() }
    }))

    table_text = ann.get("{site}/table").body
    expect [([200, 204], first_table), ([404, 204], "")].any(
      ((expected, text)) => statuses == expected and table_text == text
    )
  })
}

test "whatever fails, a batch goes live whole or not at all, and a retry is safe" with scenarios {
  with_server(() => {
    ann = sign_up("ann")
    site = add_live_site(ann)
    batch = upload(ann, site, second_batch)
    keyed = ann.with_header("idempotency-key", "k")
    reply = simulate(() => accept(keyed, batch, 1, ["/blog/b"]))

    is_accepted = ann.get(batch).text_at("status") == "accepted"
    if reply.end is :status(200) { expect is_accepted }
    expect ann.get("{site}/table").body == if is_accepted { second_table } else { first_table }

    expect accept(keyed, batch, 1, ["/blog/b"]).int_at("version") == 2
    expect ann.get("{site}/table").body == second_table
  })
}

test "whatever fails, an acknowledged upload is kept, and a retry doesn't save it twice"
    with scenarios {
  with_server(() => {
    ann = sign_up("ann")
    path = "{add_site(ann)}/batches"
    keyed = ann.with_header("idempotency-key", "k")
    reply = simulate(() => keyed.post(path, first_batch))
    if reply.end is :status(201) { expect ann.get(path).contains(reply.text_at("id")) }

    expect keyed.post(path, first_batch).status() == 201
    expect ann.get(path).int_at("batches.size") == 1
  })
}

test "an editor stages batches, and only the owner puts them live" with scenarios {
  with_server(() => {
    (ann, ed) = (sign_up("ann"), sign_up("ed"))
    site = add_site(ann)
    expect ed.post("{site}/batches", first_batch).status() == 404
    expect ann.put("{site}/editors/ed", "").status() == 204
    expect ed.get("/sites").int_at("sites.size") == 1
      and ed.get(site).json_at("editors") == `["ed"]`

    (kept, withdrawn) = (upload(ed, site, first_batch), upload(ed, site, first_batch))
    expect ed.delete(withdrawn).status() == 204
    expect ed.delete(upload(ann, site, first_batch)).status() == 403
    expect accept(ed, kept, 0).status() == 403 and accept(ann, kept, 0).status() == 200
    expect ed.delete(kept).status() == 403 and ed.delete(site).status() == 403
    expect ed.get("{site}/table").body == first_table

    expect each(ann, ed).delete("{site}/editors/ed").status() == 204
    expect ed.get("{site}/table").status() == 404 and ed.get("/sites").int_at("sites.size") == 0
  })
}

// Nothing here confirms an address, so an owner could never add that member as an editor.
test "an email address is refused as a name" with scenarios {
  with_server(() => {
    login = `{"name":"ed@example.com","password":"a long password"}`
    reply = anonymous().post("/join", login)
    expect reply.status() == 400 and reply.text_at("error") == "bad_name"
    expect anonymous().post("/login", login).status() == 401
  })
}

// Random text seldom has the signs that mean something in a name or in a path.
table Sign | text: Str {
  nothing  | ""
  at       | "@"
  dot      | "."
  plus     | "+"
  slash    | "/"
  percent  | "%"
  colon    | ":"
  space    | " "
  capital  | "É"
}

test "whoever can sign up can be made an editor, and taken off again" (first: Sign, last: Sign)
    with scenarios {
  name = "{first.text}ed{each(Sign.all).text}example{last.text}"
  with_server(() => {
    login = json.object().put("name", name).put("password", "a long password").finish()
    joined = anonymous().post("/join", login)
    if joined.status() != 200 {
      expect joined.text_at("error") == "bad_name"
      return
    }

    (ann, ed) = (sign_up("ann"), as_user("ed").with_login(joined))
    site = add_site(ann)
    seat = "{site}/editors/{name.bytes.percent_encode()}"
    expect ann.put(seat, "").status() == 204 and ed.get(site).text_at("editors.0") == name
    expect ann.delete(seat).status() == 204 and ed.get(site).status() == 404
  })
}

test "a site outlives its editor's account, but not its owner's" with scenarios {
  with_server(() => {
    (ann, ed, flo) = (sign_up("ann"), sign_up("ed"), sign_up("flo"))
    site = add_live_site(ann)
    for name in ["ed", "flo"] { _ = ann.put("{site}/editors/{name}", "") }
    expect ed.delete("{site}/editors/flo").status() == 403

    expect ed.delete("/me").status() == 204
    wait(1h)
    expect flo.get(site).json_at("editors") == `["flo"]`

    expect ann.call("DELETE", "/me", `{"password":"ann password"}`).status() == 204
    wait(1h)
    expect flo.get(site).status() == 404
  })
}

test "an old session needs the password to delete the account" with scenarios {
  with_server(() => {
    ann = sign_up("ann")
    wait(day)
    expect ann.delete("/me").status() == 403
    expect ann.call("DELETE", "/me", `{"password":"ann password"}`).status() == 204
  })
}

// The next three tests find each route by themselves. If one of them can't make a request work,
// send that route one here.
fn set_up_customer(name: Str) -> Customer {
  (owner, editor, spare) = (sign_up(name), sign_up("{name}-editor"), sign_up("{name}-spare"))
  site = add_site(owner, name)
  for role in ["editor", "spare"] { _ = owner.put("{site}/editors/{name}-{role}", "") }
  _ = upload(editor, site, second_batch.replace("about", name))
  _ = accept(owner, upload(owner, site, first_batch.replace("about", name)), 0)
  _ = accept(owner, upload(owner, site, second_batch.replace("about", name)), 1, ["/blog/b"])
  _ = upload(owner, site, second_batch.replace("about", name))
  other_session = log_in(name)
  Customer {
    people: [owner, editor],
    refused: [(editor, "POST /sites/:site/batches/:batch/accept"), (editor, "DELETE /sites/:site")],
    leavers: [
      (spare, owner.new_request("DELETE", "{site}/editors/{name}-spare", "")),
      (other_session, other_session.new_request("POST", "/logout", "")),
    ],
  }
}

test "each route keeps customers apart" with scenarios {
  set_time_limit(5m)

  // An owner may name any member as an editor.
  access_test.run(with_server, set_up_customer, [
    :shared_input("PUT /sites/:site/editors/:name", "name"),
  ])
}

test "no sequence of requests breaks a rule" (seed: request_search.Seed) with scenarios {
  set_time_limit(120s)
  request_search.run(with_server, seed, set_up_customer)
}

test "nobody else can tell that Ann has another site" with scenarios {
  two_worlds.run(with_server, worlds => {
    (ann, bo) = (set_up_customer("ann").people[0], set_up_customer("bo").people[0])
    _ = worlds.secretly(
      owner: ann,
      outsiders: [bo, anonymous()],
      () => ann.post("/sites", `{"name":"secret.example"}`),
    )
  })
}

test "a removed editor can't tell what's been staged or accepted since" with scenarios {
  is_accepted = each(false, true)
  two_worlds.run(with_server, worlds => {
    (ann, ed) = (sign_up("ann"), sign_up("ed"))
    site = add_live_site(ann)
    _ = add_live_site(ed)
    _ = ann.put("{site}/editors/ed", "")
    batch = upload(ed, site, second_batch)
    expect ann.delete("{site}/editors/ed").status() == 204

    _ = worlds.secretly(owner: ann, outsiders: [ed, anonymous()], () => {
      if is_accepted {
        accept(ann, batch, 1, ["/blog/b"])
      } else {
        ann.post("{site}/batches", first_batch)
      }
    })
  })
}
