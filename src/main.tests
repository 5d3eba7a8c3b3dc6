// These tests run the real server on a simulated network, disk and clock. They cover races, crashes
// and who may send each request. Each feature has its own scenes in scenes/.
import tasks
import server/access_test { Customer }
import server/request_search
import server/scenarios { anonymous, kill, start }
import server/two_worlds
import ./batch { Batch }
import ./examples { exact }
import ./scenes/steps {
  accept, add_site, add_site_with, body_of, first_batch, first_table, log_in, second_batch,
  second_table, sign_up, upload, upload_json,
}

pub fn with_server(scenario: fn()) { scenarios.run(main, scenario) }

// The tests that use this find each route by themselves. If one of them can't make a request work,
// send that route one here.
fn set_up_customer(name: Str) -> Customer {
  (owner, editor, spare) = (sign_up(name), sign_up("{name}-editor"), sign_up("{name}-spare"))
  site = add_site(owner, name)
  for role in ["editor", "spare"] { _ = owner.put("{site}/editors/{name}-{role}", "") }
  first = body_of(first_batch).replace("about", name)
  second = body_of(second_batch).replace("about", name)
  _ = upload_json(editor, site, second)
  _ = accept(owner, upload_json(owner, site, first), 0)
  _ = accept(owner, upload_json(owner, site, second), 1, ["/blog/b"])
  _ = upload_json(owner, site, second)
  other_session = log_in(name)
  Customer {
    people: [owner, editor],
    refused: [(editor, "POST /sites/:site/batches/:batch/accept"), (editor, "DELETE /sites/:site")],
    leavers: [
      (spare, owner.new_request("DELETE", "{site}/editors/{name}-spare", "")),
      (other_session, other_session.new_request("POST", "/logout", "")),
    ],
  }
}

// Each batch is safe alone, but either would break the other's pages.
test "of two batches accepted at once, only one goes live" with scenarios {
  with_server(() => {
    ann = sign_up("ann")
    site = add_site(ann)
    batches = [
      upload(ann, site, first_batch),
      upload(ann, site, Batch { rules: [exact("/old", "/new")], pages: ["/new"] }),
    ]
    statuses =
      simulate(only: [], () => tasks.map_index(2, i => accept(ann, batches[i], 0).status()))
    expect statuses.sorted() == [200, 409]
    expect ann.get("{site}/table").body
      == if statuses[0] == 200 { first_table } else { "/old /new\n" }
  })
}

test "a batch that's deleted while it's accepted goes live whole or not at all" with scenarios {
  with_server(() => {
    ann = sign_up("ann")
    site = add_site(ann)
    batch = upload(ann, site, first_batch)
    statuses = simulate(only: [], () => tasks.map_index(2, i => {
      if i == 0 { accept(ann, batch, 0).status() } else { ann.delete(batch).status() }
    }))

    table_text = ann.get("{site}/table").body
    expect [([200, 204], first_table), ([404, 204], "")].any(
      ((expected, text)) => statuses == expected and table_text == text
    )
  })
}

test "a site is saved once for each idempotency key, and survives a crash" with scenarios {
  with_server(() => {
    ann = sign_up("ann")
    for _ in 0..2 { _ = add_site(ann.with_header("idempotency-key", "k")) }

    kill()
    start([])
    expect ann.get("/sites").int_at("sites.size") == 1
  })
}

test "whatever fails, a batch goes live whole or not at all, and a retry is safe" with scenarios {
  with_server(() => {
    ann = sign_up("ann")
    site = add_site_with(ann, first_batch)
    batch = upload(ann, site, second_batch)
    keyed = ann.with_header("idempotency-key", "k")
    reply = simulate(() => accept(keyed, batch, 1, ["/blog/b"]))

    is_accepted = ann.get(batch).text_at("status") == "accepted"
    if reply.end is :status(200) { expect is_accepted }
    expect ann.get("{site}/table").body == if is_accepted { second_table } else { first_table }

    expect accept(keyed, batch, 1, ["/blog/b"]).int_at("version") == 2
    expect ann.get("{site}/table").body == second_table
  })
}

test "whatever fails, an acknowledged upload is kept, and a retry doesn't save it twice"
    with scenarios {
  with_server(() => {
    ann = sign_up("ann")
    path = "{add_site(ann)}/batches"
    keyed = ann.with_header("idempotency-key", "k")
    reply = simulate(() => keyed.post(path, body_of(first_batch)))
    if reply.end is :status(201) { expect ann.get(path).contains(reply.text_at("id")) }

    expect keyed.post(path, body_of(first_batch)).status() == 201
    expect ann.get(path).int_at("batches.size") == 1
  })
}

test "each route keeps customers apart" with scenarios {
  set_time_limit(5m)

  // An owner may name any member as an editor.
  access_test.run(with_server, set_up_customer, [
    :shared_input("PUT /sites/:site/editors/:name", "name"),
  ])
}

test "no sequence of requests breaks a rule" (seed: request_search.Seed) with scenarios {
  set_time_limit(120s)
  request_search.run(with_server, seed, set_up_customer)
}

test "nobody else can tell that Ann has another site" with scenarios {
  two_worlds.run(with_server, worlds => {
    (ann, bo) = (set_up_customer("ann").people[0], set_up_customer("bo").people[0])
    _ = worlds.secretly(
      owner: ann,
      outsiders: [bo, anonymous()],
      () => ann.post("/sites", `{"name":"secret.example"}`),
    )
  })
}

test "a removed editor can't tell what's been staged or accepted since" with scenarios {
  is_accepted = each(false, true)
  two_worlds.run(with_server, worlds => {
    (ann, ed) = (sign_up("ann"), sign_up("ed"))
    site = add_site_with(ann, first_batch)
    _ = add_site_with(ed, first_batch)
    _ = ann.put("{site}/editors/ed", "")
    batch = upload(ed, site, second_batch)
    expect ann.delete("{site}/editors/ed").status() == 204

    _ = worlds.secretly(owner: ann, outsiders: [ed, anonymous()], () => {
      if is_accepted {
        accept(ann, batch, 1, ["/blog/b"])
      } else {
        ann.post("{site}/batches", body_of(first_batch))
      }
    })
  })
}
