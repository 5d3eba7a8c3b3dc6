// What a report says of flawed rules, problems, repointed redirects and pages that are taken over.
import server/scenarios
import ../address { Address }
import ../examples { exact, fallback, prefix }
import ../main { with_server }
import ../review { Batch }
import ../rule_set { Rule }
import ./lists { caught, expect_lists, flawed }
import ./steps { accept, add_site, add_site_with, report_for, sign_up, upload, upload_json }

test "a report shows loops, dead ends and hidden rules" with scenarios {
  with_server(() => {
    ann = sign_up("ann")
    rules = [
      `{"kind":"exact","from":"/good","to":"/page"}`,
      `{"kind":"exact","from":"/self","to":"/self"}`,
      `{"kind":"exact","from":"/dead","to":"/gone"}`,
      `{"kind":"prefix","from":"/old/","to":"/new/"}`,
    ]
    report = ann.get(
      upload_json(ann, add_site(ann), "\{\"rules\":[{rules.join(",")}],\"pages\":[\"/page\"]}")
    )
    expect report.int_at("sound_rules") == 1 and report.int_at("redirects") == 1
    expect report.json_at("flawed_rules.0")
      == "\{\"index\":1,\"rule\":{rules[1]},\"flaw\":\"loop\"}"
    expect report.text_at("flawed_rules.1.flaw") == "missing_destination"
    expect report.text_at("flawed_rules.2.flaw") == "unused"
    expect report.text_at("problems.0.destination") == "/gone"
    expect report.text_at("problems.1.fault") == "loop"
  })
}

test "a live rule that keeps working isn't flawed for a typo further along" with scenarios {
  with_server(() => {
    ann = sign_up("ann")
    first = Batch { rules: [exact("/a", "/b"), exact("/b", "/p")], pages: ["/p"] }
    typo = exact("/b", "/typo")
    a = `{"address":"/a","fault":"missing_destination","rule":{"kind":"exact","from":"/a"},"destination":"/typo","goes_to":"/p"}`
    expect_lists(report_for(ann, add_site_with(ann, first), Batch { ..first, rules: [typo] }), [
      flawed([(0, typo, :missing_destination)]),
      ("problems", "[{a},{a.replace("/a", "/b")}]"),
    ])
  })
}

test "a live prefix that keeps working isn't shadowed by a typo" with scenarios {
  with_server(() => {
    ann = sign_up("ann")
    first = Batch { rules: [prefix("/old/", "/new/")], pages: ["/new/a"], addresses: ["/old/a"] }
    typo = exact("/old/a", "/typo")
    batch = Batch { rules: [typo], pages: first.pages }
    expect_lists(report_for(ann, add_site_with(ann, first), batch), [
      flawed([(0, typo, :missing_destination)]),
      (
        "problems",
        `[{"address":"/old/a","fault":"missing_destination","rule":{"kind":"exact","from":"/old/a"},"destination":"/typo","goes_to":"/new/a"}]`,
      ),
    ])
  })
}

test "a problem says where its address goes if a prefix serves it after all" with scenarios {
  with_server(() => {
    ann = sign_up("ann")
    site = add_site(ann)
    batch = upload(ann, site, Batch {
      rules: [exact("/blog/a", "/typo"), prefix("/blog/", "/news/")],
      pages: ["/news/a", "/news/b"],
      addresses: ["/blog/b", "/blog/c"],
    })

    report = ann.get(batch)
    expect accept(ann, batch, 0).status() == 200
    expect ann.get("{site}/table").body == "/blog/a /news/a\n/blog/b /news/b\n"

    served = `{"address":"/blog/a","fault":"missing_destination","rule":{"kind":"exact","from":"/blog/a"},"destination":"/typo","goes_to":"/news/a"}`
    failing = `{"address":"/blog/c","fault":"missing_destination","rule":{"kind":"prefix","from":"/blog/"},"destination":"/news/c"}`
    expect report.json_at("problems") == "[{served},{failing}]"
    expect report.json_at("repointed") == "[]"
  })
}

test "a problem says where its address goes if its live rule stays" with scenarios {
  with_server(() => {
    ann = sign_up("ann")
    site = add_site_with(ann, Batch { rules: [exact("/old", "/a")], pages: ["/a"] })
    report = report_for(ann, site, Batch { rules: [exact("/old", "/old")], pages: ["/a"] })
    expect report.json_at("problems")
      == `[{"address":"/old","fault":"loop","rule":{"kind":"exact","from":"/old"},"goes_to":"/a"}]`
    expect report.json_at("repointed") == "[]" and report.json_at("broken") == "[]"
  })
}

test "an older batch's report names the redirects that it would send elsewhere" with scenarios {
  with_server(() => {
    ann = sign_up("ann")
    site = add_site(ann)
    pages: List<Address> = ["/plans", "/pricing"]
    older = upload(ann, site, Batch { rules: [exact("/prices", "/plans")], pages })
    rules: List<Rule> = [exact("/prices", "/pricing"), exact("/cost", "/prices")]
    newer = upload(ann, site, Batch { rules, pages })
    expect ann.get(newer).json_at("repointed") == "[]"
    expect accept(ann, newer, 0).status() == 200

    report = ann.get(older)
    cost = `{"address":"/cost","before":"/pricing","after":"/plans"}`
    prices = `{"address":"/prices","before":"/pricing","after":"/plans"}`
    expect report.json_at("repointed") == "[{cost},{prices}]"
    for list in ["flawed_rules", "problems", "unknown_removals", "broken"] {
      expect report.json_at(list) == "[]"
    }

    expect ann.post("{older}/accept", `{"version":1}`).status() == 200
    expect ann.get("{site}/table").body == "/cost /plans\n/prices /plans\n"
  })
}

test "a redirect that follows its page isn't repointed, and nor is the page" with scenarios {
  with_server(() => {
    ann = sign_up("ann")
    site = add_site_with(ann, Batch { rules: [exact("/hello", "/blog/a")], pages: ["/blog/a"] })
    moving = Batch { rules: [prefix("/blog/", "/news/")], pages: ["/news/a"] }
    batch = upload(ann, site, moving)
    expect ann.get("{batch}/preview").body == "/blog/a /news/a\n/hello /news/a\n"
    expect ann.get(batch).json_at("repointed") == "[]" and ann.get(batch).json_at("broken") == "[]"
  })
}

test "a redirect is repointed if its page is gone, or has moved somewhere else" with scenarios {
  with_server(() => {
    ann = sign_up("ann")
    first = Batch { rules: [exact("/old", "/a"), exact("/older", "/a")], pages: ["/a", "/b"] }
    site = add_site_with(ann, first)
    repointed = `[{"address":"/old","before":"/a","after":"/b"}]`
    gone = report_for(ann, site, Batch { rules: [exact("/old", "/b")], pages: ["/b"] })
    expect gone.json_at("repointed") == repointed and gone.json_at("broken") == `["/a","/older"]`

    moving = Batch { rules: [exact("/old", "/b"), exact("/a", "/c")], pages: ["/b", "/c"] }
    moved = report_for(ann, site, moving)
    expect moved.json_at("repointed") == repointed and moved.json_at("broken") == "[]"
  })
}

test "a redirect that becomes a page is repointed, unless its page moved there" with scenarios {
  with_server(() => {
    ann = sign_up("ann")
    site = add_site_with(ann, Batch { rules: [exact("/old", "/a")], pages: ["/a"] })
    beside = report_for(ann, site, Batch { rules: [], pages: ["/a", "/old"] })
    expect beside.json_at("repointed") == `[{"address":"/old","before":"/a","after":"/old"}]`

    moved = report_for(ann, site, Batch { rules: [exact("/a", "/old")], pages: ["/old"] })
    expect moved.json_at("repointed") == "[]"
  })
}

test "removing an exact rule repoints its address if a prefix takes over" with scenarios {
  with_server(() => {
    ann = sign_up("ann")
    rules: List<Rule> = [exact("/blog/a", "/about"), prefix("/blog/", "/news/")]
    pages: List<Address> = ["/about", "/news/a", "/news/b"]
    site = add_site_with(ann, Batch { rules, pages, addresses: ["/blog/b"] })
    report = report_for(ann, site, Batch { rules: [], pages, remove: [rules[0].source()] })
    expect report.json_at("repointed")
      == `[{"address":"/blog/a","before":"/about","after":"/news/a"}]`
    expect report.json_at("broken") == "[]"
  })
}

test "a dropped page is named if its old redirect takes it over, even when that's repeated"
    with scenarios {
  with_server(() => {
    ann = sign_up("ann")
    old_rule = exact("/pricing", "/")
    site = add_site_with(ann, Batch { rules: [old_rule], pages: ["/"] })
    back = upload(ann, site, Batch { rules: [], pages: ["/", "/pricing"] })
    expect accept(ann, back, 1).status() == 200

    listed = `[{"address":"/pricing","rule":{"kind":"exact","from":"/pricing"},"goes_to":"/"}]`
    dropping = upload(ann, site, Batch { rules: [], pages: ["/"] })
    expect_lists(ann.get(dropping), [("taken_over", listed)])
    repeating = Batch { rules: [old_rule], pages: ["/"] }
    expect_lists(report_for(ann, site, repeating), [("taken_over", listed)])
    moving = Batch { rules: [exact("/pricing", "/plans")], pages: ["/", "/plans"] }
    expect_lists(report_for(ann, site, moving), [])
    expect ann.post("{dropping}/accept", `{"version":2}`).status() == 200
  })
}

test "a dropped page is named if a live prefix takes it over, but not if it's moved or caught"
    with scenarios {
  with_server(() => {
    ann = sign_up("ann")
    site = add_site_with(ann, Batch {
      rules: [prefix("/uk/", "/")],
      pages: ["/a", "/blog/a", "/terms", "/uk/terms", "/uk/x"],
      addresses: ["/uk/a"],
    })

    rules: List<Rule> = [prefix("/blog/", "/news/"), fallback("/", "/a")]
    terms = `{"address":"/uk/terms","rule":{"kind":"prefix","from":"/uk/"},"goes_to":"/terms"}`
    expect_lists(report_for(ann, site, Batch { rules, pages: ["/a", "/news/a", "/terms"] }), [
      ("taken_over", "[{terms}]"),
      caught([("/uk/x", "/", "/a")]),
    ])
  })
}
