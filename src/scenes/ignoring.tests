// Leaving junk addresses out of a batch.
import server/scenarios { kill, start }
import ../batch { Batch }
import ../examples { exact, fallback, prefix }
import ../main { with_server }
import ./lists { expect_lists, Failing }
import ./steps { accept, add_site, add_site_with, report_for, sign_up, upload, upload_json }

test "ignored addresses aren't caught, until a later batch brings one up" with scenarios {
  with_server(() => {
    ann = sign_up("ann")
    site = add_site(ann)
    batch = upload(ann, site, Batch {
      rules: [fallback("/", "/home")],
      pages: ["/home"],
      addresses: ["/.env", "/old", "/wp-admin", "/wp-admin/", "/wp-admin/x"],
      ignore: ["/.env", "/wp-admin/"],
    })

    expect_lists(ann.get(batch), caught: [("/old", "/", "/home"), ("/wp-admin", "/", "/home")])
    expect ann.post("{batch}/accept", `{"version":0}`).status() == 200
    expect ann.get("{site}/table").body == "/old /home\n/wp-admin /home\n"

    later = report_for(ann, site, Batch { rules: [], pages: ["/home"], addresses: ["/.env"] })
    expect_lists(later, caught: [("/.env", "/", "/home")])
  })
}

test "ignored addresses aren't problems, however their items are spelled" with scenarios {
  with_server(() => {
    ann = sign_up("ann")
    body = `{"rules":[],"pages":["/"],"addresses":["/a","/a/b","/A","/café"],"ignore":["/%61","/caf%c3%a9","/nothing"]}`
    expect_lists(ann.get(upload_json(ann, add_site(ann), body)), problems: [
      Failing { address: "/A", fault: "no_rule" },
      Failing { address: "/a/b", fault: "no_rule" },
    ])
  })
}

test "an ignored address makes no rule sound or shadowed" with scenarios {
  with_server(() => {
    ann = sign_up("ann")
    rule = prefix("/old/", "/new/")
    sent = Batch { rules: [rule], pages: ["/new/a"], addresses: ["/old/a"], ignore: ["/old/"] }
    batch = upload(ann, add_site(ann), sent)
    expect_lists(ann.get(batch), flawed_rules: [(0, rule, "unused")])
    expect ann.get(batch).int_at("sound_rules") == 0 and ann.get("{batch}/preview").body == ""
  })
}

test "the address of a new or a live exact rule is never ignored" with scenarios {
  with_server(() => {
    ann = sign_up("ann")
    site = add_site(ann)
    later = Batch { rules: [], pages: ["/draft/b"], ignore: ["/draft/"] }
    first = Batch { ..later, rules: [exact("/draft/a", "/draft/b")], addresses: ["/draft/c"] }
    batch = upload(ann, site, first)
    expect_lists(ann.get(batch))
    expect ann.get(batch).int_at("sound_rules") == 1 and accept(ann, batch, 0).status() == 200
    expect ann.get("{site}/table").body == "/draft/a /draft/b\n"

    again = upload(ann, site, later)
    expect_lists(ann.get(again))
    expect ann.get("{again}/preview").body == "/draft/a /draft/b\n"
  })
}

test "an address may pass through an ignored one, and the list outlasts a crash" with scenarios {
  with_server(() => {
    ann = sign_up("ann")
    batch = upload(ann, add_site(ann), Batch {
      rules: [exact("/promo", "/old/a"), prefix("/old/", "/new/")],
      pages: ["/new/a"],
      addresses: ["/old/a"],
      ignore: ["/old/"],
    })

    report = ann.get(batch)
    expect_lists(report)
    expect report.int_at("sound_rules") == 2
    expect ann.get("{batch}/preview").body == "/promo /new/a\n"

    kill()
    start([])
    expect ann.get(batch).body == report.body
    expect ann.get("{batch}/preview").body == "/promo /new/a\n"
  })
}

test "junk that's already live leaves the table once the owner retires it" with scenarios {
  with_server(() => {
    ann = sign_up("ann")
    first = Batch {
      rules: [fallback("/", "/home")],
      pages: ["/home"],
      addresses: ["/.env", "/old"],
    }

    site = add_site_with(ann, first)
    batch = upload(ann, site, Batch { rules: [], pages: ["/home"], ignore: ["/.env"] })
    expect_lists(ann.get(batch), broken: ["/.env"])
    expect accept(ann, batch, 1).text_at("error") == "not_retired"
    expect accept(ann, batch, 1, ["/.env"]).status() == 200
    expect ann.get("{site}/table").body == "/old /home\n"
    expect_lists(report_for(ann, site, Batch { rules: [], pages: ["/home"] }))
  })
}
