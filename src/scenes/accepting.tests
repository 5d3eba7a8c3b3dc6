// Putting a batch live.
import json
import server/scenarios { Reply, kill, start }
import ../batch { Batch }
import ../examples { exact }
import ../main { with_server }
import ../model
import ../series { expect_what_the_model_says, Record, Seen }
import ./lists { expect_lists, Failing }
import ./steps {
  accept, add_site, add_site_with, first_batch, first_table, report_for, second_batch, second_table,
  sign_up, upload,
}

// Checks the report on `second_batch`, once `first_batch` is live.
fn expect_blog_b_to_break(report: Reply) {
  (moved, circle) = (second_batch.rules[0], second_batch.rules[1])
  expect report.int_at("version") == 1
  expect_lists(
    report,
    flawed_rules: [(1, circle, "loop")],
    problems: [
      Failing {
        address: "/blog/b",
        fault: "missing_destination",
        by: moved,
        destination: "/news/b",
      },
      Failing { address: "/x", fault: "loop", by: circle },
    ],
    broken: ["/blog/b"],
  )
}

test "the sound rules go live once the owner retires what breaks" with scenarios {
  with_server(() => {
    ann = sign_up("ann")
    site = add_site_with(ann, first_batch)
    batch = upload(ann, site, second_batch)
    expect_blog_b_to_break(ann.get(batch))

    expect accept(ann, batch, 1).text_at("error") == "not_retired"
    expect accept(ann, batch, 1, ["/blog/b", "/about"]).text_at("field") == "retire[1]"
    expect ann.get("{site}/table").body == first_table

    expect accept(ann, batch, 1, ["/blog/%62"]).body
      == `{"version":2,"redirects":2,"left_out":1,"retired":1}`
    expect accept(ann, batch, 2).text_at("error") == "already_accepted"

    kill()
    start([])
    download = ann.get("{site}/table")
    expect download.body == second_table and download.header("site-version") == "2"
    record = ann.get(batch)
    expect record.text_at("status") == "accepted" and record.json_at("retired") == `["/blog/b"]`
    expect record.text_at("left_out.0.rule.from") == "/x"
  })
}

test "a preview shows the next table, and only sound rules are listed as live" with scenarios {
  with_server(() => {
    ann = sign_up("ann")
    site = add_site_with(ann, first_batch)
    batch = upload(ann, site, second_batch)
    expect ann.get("{batch}/preview").body == second_table
    expect ann.get("{site}/table").body == first_table

    expect accept(ann, batch, 1, ["/blog/b"]).status() == 200
    expect ann.get("{batch}/preview").status() == 409
    listed = ann.get("{site}/rules")
    expect listed.int_at("version") == 2 and listed.int_at("rules.size") == 2
    expect listed.json_at("rules.1") == `{"kind":"prefix","from":"/blog/","to":"/news/"}`
  })
}

test "a report has to be read again after another batch goes live" with scenarios {
  with_server(() => {
    ann = sign_up("ann")
    site = add_site(ann)
    (first, second) = (upload(ann, site, first_batch), upload(ann, site, second_batch))
    (moved, circle) = (second_batch.rules[0], second_batch.rules[1])
    expect_lists(
      ann.get(second),
      flawed_rules: [(0, moved, "unused"), (1, circle, "loop")],
      problems: [Failing { address: "/x", fault: "loop", by: circle }],
    )

    expect accept(ann, first, 0).status() == 200
    expect accept(ann, second, 0).text_at("error") == "wrong_version"
    expect_blog_b_to_break(ann.get(second))
  })
}

test "an older batch can't bring back an older page list" with scenarios {
  with_server(() => {
    ann = sign_up("ann")
    site = add_site(ann)
    same_pages = upload(ann, site, Batch { rules: [], pages: ["/news/a", "/about"] })
    older = upload(ann, site, first_batch)
    expect accept(ann, upload(ann, site, second_batch), 0).status() == 200
    expect accept(ann, same_pages, 1).status() == 200
    expect ann.get(older).json_at("outdated") == "true"
    expect accept(ann, older, 2, ["/news/a"]).text_at("error") == "outdated"
  })
}

test "a retired address is forgotten, until a batch names it again" with scenarios {
  with_server(() => {
    ann = sign_up("ann")
    (rule, plain) = (exact("/a", "/p"), Batch { rules: [], pages: ["/p"] })
    site = add_site_with(ann, Batch { ..plain, rules: [rule] })
    removing = upload(ann, site, Batch { ..plain, remove: [rule.source()] })
    expect accept(ann, removing, 1, ["/a"]).status() == 200

    expect_lists(report_for(ann, site, plain))
    expect_lists(report_for(ann, site, Batch { ..plain, addresses: ["/a"] }), problems: [
      Failing { address: "/a", fault: "no_rule" },
    ])
  })
}

test "deleting an accepted batch leaves its table live, and an older batch outdated"
    with scenarios {
  with_server(() => {
    ann = sign_up("ann")
    site = add_site(ann)
    older = upload(ann, site, Batch { rules: [], pages: ["/old"] })
    newer = upload(ann, site, Batch { rules: [exact("/a", "/new")], pages: ["/new"] })
    expect accept(ann, newer, 0).status() == 200
    expect ann.delete(newer).status() == 204 and ann.get(newer).status() == 404

    download = ann.get("{site}/table")
    expect download.body == "/a /new\n" and download.header("site-version") == "1"
    report = ann.get(older)
    expect report.json_at("outdated") == "true"
    refusal = accept(ann, older, 1, json.decode<List<Text>>(report.json_at("broken")))
    expect refusal.status() == 409 and refusal.text_at("error") == "outdated"
  })
}

// `reply` is to an acceptance, and `shown` is the batch as it was read afterward.
fn record_after(reply: Reply, shown: Reply) -> Record? {
  if reply.status() != 200 {
    expect reply.text_at("error") == "outdated"
    return none
  }

  version = Size(shown.int_at("version"))
  expect reply.int_at("version") == version
  Record { version, left_out: shown.json_at("left_out"), retired: shown.json_at("retired") }
}

// The batches are all staged first, so most are reviewed against a later version than they met.
test "a report, its preview and what goes live all agree with the model" (
  uploads: [model.Upload; 4],
  is_swapped: [Bool; 3],
  crash_after: u8,
) with scenarios {
  set_time_limit(120s)
  with_server(() => {
    ann = sign_up("ann")
    site = add_site(ann)
    batches = uploads.map(drawn => drawn.batch())
    paths = batches.map(batch => upload(ann, site, batch))
    var order: List<Size> = [0, 1, 2, 3]
    for at, swaps in is_swapped {
      if swaps { order.swap(at, at + 1) }
    }

    expect_what_the_model_says(batches, order, turn => {
      path = paths[turn.at]
      (report, preview) = (ann.get(path).body, ann.get("{path}/preview").body)
      reply = accept(ann, path, turn.version, turn.expected.broken.map(address => "{address}"))
      if turn.at == crash_after % 4 {
        kill()
        start([])
      }

      download = ann.get("{site}/table")
      Seen {
        report,
        preview,
        record: record_after(reply, ann.get(path)),
        version: Size(download.header("site-version").to_int() else panic("it's a number")),
        table_text: download.body,
        rules: ann.get("{site}/rules").json_at("rules"),
      }
    })
  })
}
