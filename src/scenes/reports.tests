// What a report says of flawed rules, problems, repointed redirects and pages that are taken over.
import server/scenarios
import ../address { Address }
import ../batch { Batch }
import ../examples { exact, fallback, prefix }
import ../main { with_server }
import ../rule_set { Rule }
import ./lists { expect_lists, Failing }
import ./steps { accept, add_site, add_site_with, report_for, sign_up, upload }

test "a report shows loops, dead ends and hidden rules" with scenarios {
  with_server(() => {
    ann = sign_up("ann")
    rules: List<Rule> = [
      exact("/good", "/page"),
      exact("/self", "/self"),
      exact("/dead", "/gone"),
      prefix("/old/", "/new/"),
    ]
    report = report_for(ann, add_site(ann), Batch { rules, pages: ["/page"] })
    expect report.int_at("sound_rules") == 1 and report.int_at("redirects") == 1
    expect_lists(
      report,
      flawed_rules: [
        (1, rules[1], "loop"),
        (2, rules[2], "missing_destination"),
        (3, rules[3], "unused"),
      ],
      problems: [
        Failing {
          address: "/dead",
          fault: "missing_destination",
          by: rules[2],
          destination: "/gone",
        },
        Failing { address: "/self", fault: "loop", by: rules[1] },
      ],
    )
  })
}

test "a live rule that keeps working isn't flawed for a typo further along" with scenarios {
  with_server(() => {
    ann = sign_up("ann")
    first = Batch { rules: [exact("/a", "/b"), exact("/b", "/p")], pages: ["/p"] }
    typo = exact("/b", "/typo")
    a = Failing {
      address: "/a",
      fault: "missing_destination",
      by: first.rules[0],
      destination: "/typo",
      goes_to: "/p",
    }

    expect_lists(
      report_for(ann, add_site_with(ann, first), Batch { ..first, rules: [typo] }),
      flawed_rules: [(0, typo, "missing_destination")],
      problems: [a, Failing { ..a, address: "/b", by: typo }],
    )
  })
}

test "a live prefix that keeps working isn't shadowed by a typo" with scenarios {
  with_server(() => {
    ann = sign_up("ann")
    first = Batch { rules: [prefix("/old/", "/new/")], pages: ["/new/a"], addresses: ["/old/a"] }
    typo = exact("/old/a", "/typo")
    batch = Batch { rules: [typo], pages: first.pages }
    expect_lists(
      report_for(ann, add_site_with(ann, first), batch),
      flawed_rules: [(0, typo, "missing_destination")],
      problems: [
        Failing {
          address: "/old/a",
          fault: "missing_destination",
          by: typo,
          destination: "/typo",
          goes_to: "/new/a",
        },
      ],
    )
  })
}

test "a problem says where its address goes if a prefix serves it after all" with scenarios {
  with_server(() => {
    ann = sign_up("ann")
    site = add_site(ann)
    (typo, moved) = (exact("/blog/a", "/typo"), prefix("/blog/", "/news/"))
    batch = upload(ann, site, Batch {
      rules: [typo, moved],
      pages: ["/news/a", "/news/b"],
      addresses: ["/blog/b", "/blog/c"],
    })

    report = ann.get(batch)
    expect accept(ann, batch, 0).status() == 200
    expect ann.get("{site}/table").body == "/blog/a /news/a\n/blog/b /news/b\n"

    fault = "missing_destination"
    expect_lists(report, flawed_rules: [(0, typo, fault)], problems: [
      Failing { address: "/blog/a", fault, by: typo, destination: "/typo", goes_to: "/news/a" },
      Failing { address: "/blog/c", fault, by: moved, destination: "/news/c" },
    ])
  })
}

test "a problem says where its address goes if its live rule stays" with scenarios {
  with_server(() => {
    ann = sign_up("ann")
    site = add_site_with(ann, Batch { rules: [exact("/old", "/a")], pages: ["/a"] })
    circle = exact("/old", "/old")
    expect_lists(
      report_for(ann, site, Batch { rules: [circle], pages: ["/a"] }),
      flawed_rules: [(0, circle, "loop")],
      problems: [Failing { address: "/old", fault: "loop", by: circle, goes_to: "/a" }],
    )
  })
}

test "an older batch's report names the redirects that it would send elsewhere" with scenarios {
  with_server(() => {
    ann = sign_up("ann")
    site = add_site(ann)
    pages: List<Address> = ["/plans", "/pricing"]
    older = upload(ann, site, Batch { rules: [exact("/prices", "/plans")], pages })
    rules: List<Rule> = [exact("/prices", "/pricing"), exact("/cost", "/prices")]
    newer = upload(ann, site, Batch { rules, pages })
    expect_lists(ann.get(newer))
    expect accept(ann, newer, 0).status() == 200

    expect_lists(ann.get(older), repointed: [
      ("/cost", "/pricing", "/plans"),
      ("/prices", "/pricing", "/plans"),
    ])
    expect ann.post("{older}/accept", `{"version":1}`).status() == 200
    expect ann.get("{site}/table").body == "/cost /plans\n/prices /plans\n"
  })
}

test "a redirect that follows its page isn't repointed, and nor is the page" with scenarios {
  with_server(() => {
    ann = sign_up("ann")
    site = add_site_with(ann, Batch { rules: [exact("/hello", "/blog/a")], pages: ["/blog/a"] })
    moving = Batch { rules: [prefix("/blog/", "/news/")], pages: ["/news/a"] }
    batch = upload(ann, site, moving)
    expect ann.get("{batch}/preview").body == "/blog/a /news/a\n/hello /news/a\n"
    expect_lists(ann.get(batch))
  })
}

test "a redirect is repointed if its page is gone, or has moved somewhere else" with scenarios {
  with_server(() => {
    ann = sign_up("ann")
    first = Batch { rules: [exact("/old", "/a"), exact("/older", "/a")], pages: ["/a", "/b"] }
    site = add_site_with(ann, first)
    expect_lists(
      report_for(ann, site, Batch { rules: [exact("/old", "/b")], pages: ["/b"] }),
      flawed_rules: [(none, first.rules[1], "missing_destination")],
      problems: [
        Failing { address: "/a", fault: "no_rule" },
        Failing {
          address: "/older",
          fault: "missing_destination",
          by: first.rules[1],
          destination: "/a",
        },
      ],
      broken: ["/a", "/older"],
      repointed: [("/old", "/a", "/b")],
    )

    moving = Batch { rules: [exact("/old", "/b"), exact("/a", "/c")], pages: ["/b", "/c"] }
    expect_lists(report_for(ann, site, moving), repointed: [("/old", "/a", "/b")])
  })
}

test "a redirect that becomes a page is repointed, unless its page moved there" with scenarios {
  with_server(() => {
    ann = sign_up("ann")
    old_rule = exact("/old", "/a")
    site = add_site_with(ann, Batch { rules: [old_rule], pages: ["/a"] })
    expect_lists(
      report_for(ann, site, Batch { rules: [], pages: ["/a", "/old"] }),
      flawed_rules: [(none, old_rule, "hidden_by_page")],
      repointed: [("/old", "/a", "/old")],
    )

    moved = report_for(ann, site, Batch { rules: [exact("/a", "/old")], pages: ["/old"] })
    expect_lists(moved, flawed_rules: [(none, old_rule, "hidden_by_page")])
  })
}

test "removing an exact rule repoints its address if a prefix takes over" with scenarios {
  with_server(() => {
    ann = sign_up("ann")
    rules: List<Rule> = [exact("/blog/a", "/about"), prefix("/blog/", "/news/")]
    pages: List<Address> = ["/about", "/news/a", "/news/b"]
    site = add_site_with(ann, Batch { rules, pages, addresses: ["/blog/b"] })
    report = report_for(ann, site, Batch { rules: [], pages, remove: [rules[0].source()] })
    expect_lists(report, repointed: [("/blog/a", "/about", "/news/a")])
  })
}

test "a dropped page is named if its old redirect takes it over, even when that's repeated"
    with scenarios {
  with_server(() => {
    ann = sign_up("ann")
    old_rule = exact("/pricing", "/")
    site = add_site_with(ann, Batch { rules: [old_rule], pages: ["/"] })
    back = upload(ann, site, Batch { rules: [], pages: ["/", "/pricing"] })
    expect accept(ann, back, 1).status() == 200

    listed: (Text, Rule, Text) = ("/pricing", old_rule, "/")
    dropping = upload(ann, site, Batch { rules: [], pages: ["/"] })
    expect_lists(ann.get(dropping), taken_over: [listed])
    repeating = Batch { rules: [old_rule], pages: ["/"] }
    expect_lists(report_for(ann, site, repeating), taken_over: [listed])
    moving = Batch { rules: [exact("/pricing", "/plans")], pages: ["/", "/plans"] }
    expect_lists(report_for(ann, site, moving))
    expect ann.post("{dropping}/accept", `{"version":2}`).status() == 200
  })
}

test "a dropped page is named if a live prefix takes it over, but not if it's moved or caught"
    with scenarios {
  with_server(() => {
    ann = sign_up("ann")
    site = add_site_with(ann, Batch {
      rules: [prefix("/uk/", "/")],
      pages: ["/a", "/blog/a", "/terms", "/uk/terms", "/uk/x"],
      addresses: ["/uk/a"],
    })

    rules: List<Rule> = [prefix("/blog/", "/news/"), fallback("/", "/a")]
    expect_lists(
      report_for(ann, site, Batch { rules, pages: ["/a", "/news/a", "/terms"] }),
      caught: [("/uk/x", "/", "/a")],
      taken_over: [("/uk/terms", prefix("/uk/", "/"), "/terms")],
    )
  })
}

test "a report can have something in every list" with scenarios {
  with_server(() => {
    ann = sign_up("ann")
    (back, pages): (Rule, List<Address>) = (exact("/back", "/a"), ["/a", "/b"])
    site = add_site_with(ann, Batch { rules: [exact("/old", "/a"), back], pages })
    more = upload(ann, site, Batch { rules: [], pages: pages + ["/back", "/gone", "/shop/x"] })
    expect accept(ann, more, 1).status() == 200

    (typo, unknown) = (exact("/t", "/typo"), prefix("/old/", "/"))
    rules: List<Rule> = [exact("/old", "/b"), fallback("/shop/", "/b"), typo]
    report = report_for(ann, site, Batch { rules, pages, remove: [unknown.source()] })
    expect report.int_at("sound_rules") == 2 and report.int_at("redirects") == 3
    expect_lists(
      report,
      flawed_rules: [(2, typo, "missing_destination")],
      problems: [
        Failing { address: "/gone", fault: "no_rule" },
        Failing { address: "/t", fault: "missing_destination", by: typo, destination: "/typo" },
      ],
      unknown_removals: [unknown],
      broken: ["/gone"],
      repointed: [("/old", "/a", "/b")],
      caught: [("/shop/x", "/shop/", "/b")],
      taken_over: [("/back", back, "/a")],
    )
  })
}

test "a chain stops at a page that comes back, and goes on once that's dropped" with scenarios {
  with_server(() => {
    ann = sign_up("ann")
    onward = exact("/b", "/c")
    site = add_site_with(ann, Batch { rules: [exact("/a", "/b"), onward], pages: ["/c"] })
    back = upload(ann, site, Batch { rules: [], pages: ["/b", "/c"] })
    expect_lists(ann.get(back), flawed_rules: [(none, onward, "hidden_by_page")], repointed: [
      ("/a", "/c", "/b"),
      ("/b", "/c", "/b"),
    ])
    expect accept(ann, back, 1).status() == 200 and ann.get("{site}/table").body == "/a /b\n"

    dropping = upload(ann, site, Batch { rules: [], pages: ["/c"] })
    expect_lists(ann.get(dropping), taken_over: [("/b", onward, "/c")])
    expect ann.get("{dropping}/preview").body == "/a /c\n/b /c\n"
  })
}

test "a rule whose addresses fail in different ways has the first one's fault" with scenarios {
  with_server(() => {
    ann = sign_up("ann")
    site = add_site(ann)
    (out, back) = (prefix("/a/", "/b/"), exact("/b/y", "/a/y"))
    looping: List<Failing> = [
      Failing { address: "/a/y", fault: "loop", by: out },
      Failing { address: "/b/y", fault: "loop", by: back },
    ]

    batch = Batch { rules: [out, back], pages: ["/"], addresses: ["/a/x", "/a/y"] }
    x = Failing { address: "/a/x", fault: "missing_destination", by: out, destination: "/b/x" }
    expect_lists(
      report_for(ann, site, batch),
      flawed_rules: [(0, out, "missing_destination"), (1, back, "loop")],
      problems: [x, looping[0], looping[1]],
    )

    z = Failing { ..x, address: "/a/z", destination: "/b/z" }
    expect_lists(
      report_for(ann, site, Batch { ..batch, addresses: ["/a/z", "/a/y"] }),
      flawed_rules: [(0, out, "loop"), (1, back, "loop")],
      problems: [looping[0], z, looping[1]],
    )
  })
}
