// Catching lost addresses.
import json
import server/scenarios { kill, start }
import ../address { Address }
import ../batch { Batch }
import ../examples { exact, fallback, prefix }
import ../main { with_server }
import ../rule_set { Rule }
import ./lists { expect_lists, Failing }
import ./steps { accept, add_site, add_site_with, report_for, sign_up, upload }

test "a fallback closes a shop, and later reports only what it newly catches" with scenarios {
  with_server(() => {
    ann = sign_up("ann")
    (promo, shop) = (exact("/promo", "/shop/a"), fallback("/shop/", "/products"))
    pages: List<Address> = ["/products", "/shop/help"]
    site = add_site_with(ann, Batch { rules: [promo], pages: pages + ["/shop/", "/shop/a"] })
    batch = upload(ann, site, Batch { rules: [shop], pages })
    expect ann.get(batch).int_at("sound_rules") == 1
    expect_lists(ann.get(batch), caught: [
      ("/promo", "/shop/", "/products"),
      ("/shop/", "/shop/", "/products"),
      ("/shop/a", "/shop/", "/products"),
    ])

    expect ann.post("{batch}/accept", `{"version":1}`).status() == 200
    kill()
    start([])
    expect ann.get("{site}/table").body == "/promo /products\n/shop/ /products\n/shop/a /products\n"
    listed = ann.get("{site}/rules")
    expect listed.json_at("rules") == json.encode([promo, shop])
    expect listed.json_at("rules.1") == `{"kind":"fallback","from":"/shop/","to":"/products"}`

    later = report_for(ann, site, Batch { rules: [], pages, addresses: ["/shop/z"] })
    expect_lists(later, caught: [("/shop/z", "/shop/", "/products")])
  })
}

test "once a folder has moved, its fallback belongs on the new one" with scenarios {
  with_server(() => {
    ann = sign_up("ann")
    site = add_site_with(ann, Batch { rules: [], pages: ["/blog/a", "/blog/b"] })
    rules: List<Rule> = [
      prefix("/blog/", "/news/"),
      fallback("/blog/", "/news/"),
      fallback("/news/", "/news/"),
    ]
    batch = upload(ann, site, Batch { rules, pages: ["/news/", "/news/a"] })
    expect_lists(ann.get(batch), flawed_rules: [(1, rules[1], "shadowed")], caught: [
      ("/blog/b", "/news/", "/news/"),
    ])
    expect ann.get("{batch}/preview").body == "/blog/a /news/a\n/blog/b /news/\n"
  })
}

test "a shorter fallback serves in place of a new one with a typo" with scenarios {
  with_server(() => {
    ann = sign_up("ann")
    rules: List<Rule> = [
      fallback("/", "/home"),
      fallback("/shop/", "/products"),
      fallback("/shop/toys/", "/typo"),
    ]
    addresses: List<Address> = ["/shop", "/shop/a", "/shop/toys/b"]
    batch = Batch { rules, pages: ["/home", "/products"], addresses }
    expect_lists(
      report_for(ann, add_site(ann), batch),
      flawed_rules: [(2, rules[2], "missing_destination")],
      caught: [
        ("/shop", "/", "/home"),
        ("/shop/a", "/shop/", "/products"),
        ("/shop/toys/b", "/shop/", "/products"),
      ],
    )
  })
}

test "a fallback never hides a typo in a new rule" with scenarios {
  with_server(() => {
    ann = sign_up("ann")
    rules: List<Rule> = [
      exact("/shop/a", "/shop/typo"),
      exact("/team", "/shop/typo"),
      fallback("/shop/", "/products"),
    ]
    team = Failing {
      address: "/team",
      fault: "missing_destination",
      by: rules[1],
      destination: "/shop/typo",
    }

    expect_lists(
      report_for(ann, add_site(ann), Batch { rules, pages: ["/products"] }),
      flawed_rules: [(0, rules[0], "missing_destination"), (1, rules[1], "missing_destination")],
      problems: [team],
      caught: [("/shop/a", "/shop/", "/products")],
    )
  })
}

test "a live fallback follows its page, and its addresses break if that's gone" with scenarios {
  with_server(() => {
    ann = sign_up("ann")
    rules: List<Rule> = [fallback("/", "/home"), fallback("/shop/", "/products")]
    first = Batch { rules, pages: ["/home", "/products"], addresses: ["/x", "/shop/a"] }
    site = add_site_with(ann, first)
    expect_lists(
      report_for(ann, site, Batch { rules: [], pages: ["/home"] }),
      flawed_rules: [(none, rules[1], "missing_destination")],
      problems: [Failing { address: "/shop/a", fault: "no_rule" }],
      broken: ["/shop/a"],
      caught: [("/products", "/", "/home")],
    )

    moving = Batch { rules: [exact("/products", "/catalog")], pages: ["/home", "/catalog"] }
    batch = upload(ann, site, moving)
    expect_lists(ann.get(batch), caught: [("/shop/a", "/shop/", "/catalog")])
    expect ann.get("{batch}/preview").body == "/products /catalog\n/shop/a /catalog\n/x /home\n"
  })
}

test "a caught address can become a page, and only breaks once its fallback goes" with scenarios {
  with_server(() => {
    ann = sign_up("ann")
    shop = fallback("/shop/", "/products")
    first = Batch { rules: [shop], pages: ["/products"], addresses: ["/shop/a", "/shop/b"] }
    site = add_site_with(ann, first)
    batch = upload(ann, site, Batch { rules: [], pages: ["/products", "/shop/a"] })
    expect_lists(ann.get(batch), repointed: [("/shop/a", "/products", "/shop/a")])
    refusal = accept(ann, batch, 1, ["/shop/b"])
    expect refusal.status() == 409 and refusal.text_at("error") == "not_broken"

    removing = Batch { rules: [], pages: ["/products"], remove: [shop.source()] }
    expect_lists(
      report_for(ann, site, removing),
      problems: [
        Failing { address: "/shop/a", fault: "no_rule" },
        Failing { address: "/shop/b", fault: "no_rule" },
      ],
      broken: ["/shop/a", "/shop/b"],
    )
  })
}

test "a fallback can be unused or a duplicate, and can't lean on another" with scenarios {
  with_server(() => {
    ann = sign_up("ann")
    site = add_site_with(ann, Batch {
      rules: [exact("/a", "/b"), fallback("/", "/home")],
      pages: ["/b", "/home"],
      addresses: ["/x"],
    })

    rules: List<Rule> = [
      fallback("/old/", "/home"),
      fallback("/old/", "/home"),
      fallback("/y/", "/a"),
    ]
    expect_lists(
      report_for(ann, site, Batch { rules, pages: ["/home"] }),
      flawed_rules: [
        (0, rules[0], "unused"),
        (1, rules[1], "duplicate"),
        (2, rules[2], "missing_destination"),
      ],
      caught: [("/a", "/", "/home"), ("/b", "/", "/home")],
    )
  })
}

test "a caught address that a longer fallback takes over is repointed too" with scenarios {
  with_server(() => {
    ann = sign_up("ann")
    pages: List<Address> = ["/home", "/products"]
    first = Batch { rules: [fallback("/", "/home")], pages, addresses: ["/shop/a", "/x"] }
    batch = Batch { rules: [fallback("/shop/", "/products")], pages }
    expect_lists(
      report_for(ann, add_site_with(ann, first), batch),
      repointed: [("/shop/a", "/home", "/products")],
      caught: [("/shop/a", "/shop/", "/products")],
    )
  })
}

test "fallbacks catch what's lost when a site moves into a folder" with scenarios {
  with_server(() => {
    ann = sign_up("ann")
    site = add_site_with(ann, Batch { rules: [], pages: ["/a", "/gone", "/shop/x"] })
    rules: List<Rule> = [prefix("/", "/en/"), fallback("/en/", "/en/"), fallback("/en/shop/", "/a")]
    pages: List<Address> = ["/en/", "/en/a"]
    batch = upload(ann, site, Batch { rules, pages, addresses: ["/en/shop/y"] })
    expect ann.get(batch).int_at("sound_rules") == 3
    expect_lists(ann.get(batch), caught: [
      ("/en/shop/y", "/en/shop/", "/en/a"),
      ("/gone", "/en/", "/en/"),
      ("/shop/x", "/en/shop/", "/en/a"),
    ])
    expect ann.get("{batch}/preview").body
      == "/a /en/a\n/en/shop/y /en/a\n/gone /en/\n/shop/x /en/a\n"

    gone = Failing { address: "/gone", fault: "runaway", by: rules[0] }
    expect_lists(
      report_for(ann, site, Batch { rules: [rules[0]], pages }),
      problems: [gone, Failing { ..gone, address: "/shop/x" }],
      broken: ["/gone", "/shop/x"],
    )
  })
}

test "a fallback leaves an address that an inward rule takes to a page in two hops" with scenarios {
  with_server(() => {
    ann = sign_up("ann")
    rules: List<Rule> = [prefix("/a/", "/a/b/"), fallback("/", "/home")]
    sent = Batch { rules, pages: ["/home", "/a/b/b/x"], addresses: ["/a/x"] }
    batch = upload(ann, add_site(ann), sent)
    expect ann.get("{batch}/preview").body == "/a/x /a/b/b/x\n"
    expect_lists(ann.get(batch), flawed_rules: [(1, rules[1], "shadowed")])
  })
}

test "a caught runaway is repointed once an exact rule on its trip is retired" with scenarios {
  with_server(() => {
    ann = sign_up("ann")
    (live_rule, inward, net) =
      (exact("/a/b/b/x", "/c/x"), prefix("/c/", "/c/d/"), fallback("/a/", "/home"))
    site = add_site_with(ann, Batch { rules: [live_rule], pages: ["/c/x"] })
    pages: List<Address> = ["/home", "/a/b/p", "/c/d/p", "/a/b/b/b/x"]
    batch = upload(ann, site, Batch {
      rules: [prefix("/a/", "/a/b/"), inward, net],
      pages,
      addresses: ["/a/p", "/c/p", "/a/x"],
    })

    expect_lists(
      ann.get(batch),
      flawed_rules: [(none, live_rule, "runaway")],
      problems: [
        Failing { address: "/a/b/b/x", fault: "runaway", by: live_rule },
        Failing { address: "/c/x", fault: "runaway", by: inward },
      ],
      broken: ["/a/b/b/x", "/c/x"],
      caught: [("/a/x", "/a/", "/home")],
    )

    expect accept(ann, batch, 1, ["/a/b/b/x", "/c/x"]).status() == 200
    expect_lists(
      report_for(ann, site, Batch { rules: [], pages }),
      flawed_rules: [(none, net, "shadowed")],
      repointed: [("/a/x", "/home", "/a/b/b/b/x")],
    )
  })
}
