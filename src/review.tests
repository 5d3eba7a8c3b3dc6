import ./examples { exact, fallback, live_with, prefix }
import ./judging { Flaw }
import ./limits { TooLarge }

fn Review.flaws(self) -> List<(Size?, Flaw)> { @findings.map(found => (found.index, found.flaw)) }

test "a live redirect follows its page to a new address" {
  live = live_with(["/blog/a"], [exact("/first", "/blog/a")])
  checked = review(live, Batch { rules: [prefix("/blog/", "/news/")], pages: ["/news/a"] })
  expect checked.next.table_text() == "/blog/a /news/a\n/first /news/a\n"
  expect checked.findings.is_empty() and checked.problems.is_empty() and checked.broken.is_empty()
}

test "a new rule that makes a loop with a live one is left out" {
  live = live_with(["/b"], [exact("/a", "/b")])
  checked = review(live, Batch { rules: [exact("/b", "/a")], pages: [] })
  expect checked.flaws() == [(0, :loops), (none, :loops)]
  expect checked.sound.is_empty() and checked.broken == ["/a", "/b"]
}

test "a page can move back to where it was" {
  live = live_with(["/b"], [exact("/a", "/b")])
  checked = review(live, Batch { rules: [exact("/b", "/a")], pages: ["/a"] })
  expect checked.next.table_text() == "/b /a\n"
  expect checked.flaws() == [(none, :hidden_by_page)] and checked.broken.is_empty()
}

test "a rule replaces a live one only if it's sound" {
  live = live_with(["/b", "/c"], [exact("/a", "/b")])
  good = review(live, Batch { rules: [exact("/a", "/c")], pages: ["/b", "/c"] })
  expect good.next.table_text() == "/a /c\n"

  bad = review(live, Batch { rules: [exact("/a", "/typo")], pages: ["/b", "/c"] })
  expect bad.flaws() == [(0, :missing_destination)]
  expect bad.next.table_text() == "/a /b\n" and bad.broken.is_empty()
}

test "a prefix is sound though some of its addresses don't arrive" {
  batch = Batch { rules: [prefix("/blog/", "/news/")], pages: ["/news/a"] }
  checked = review(live_with(["/blog/a", "/blog/b"]), batch)
  expect checked.sound == batch.rules and checked.broken == ["/blog/b"]
  expect checked.problems.map(problem => problem.destination) == ["/news/b"]
}

test "each kind of hidden rule is reported" {
  rules = [
    exact("/old/a", "/page"),
    exact("/old/a", "/other"),
    exact("/page", "/other"),
    prefix("/old/", "/new/"),
    prefix("/ol/", "/new/"),
    prefix("/zzz/", "/new/"),
  ]
  checked = review(Live.empty(), Batch { rules, pages: ["/page", "/other"] })
  expect checked.flaws()
    == [(1, :duplicate), (2, :hidden_by_page), (3, :shadowed), (4, :unused), (5, :unused)]
  expect checked.next.rules.list() == [rules[0]]
}

test "an address from a log is followed too" {
  batch = Batch { rules: [prefix("/a/", "/b/")], pages: ["/b/x"], addresses: ["/a/x", "/junk"] }
  checked = review(Live.empty(), batch)
  expect checked.next.table_text() == "/a/x /b/x\n"
  expect checked.problems.map(problem => problem.fault) == [:no_rule] and checked.broken.is_empty()
}

test "removing a live rule breaks what passed through it" {
  live = live_with(["/c"], [exact("/a", "/b"), exact("/b", "/c")])
  remove: List<Source> = [Source { kind: :exact, from: "/b" }, Source { kind: :exact, from: "/x" }]
  checked = review(live, Batch { rules: [], pages: ["/c"], remove })
  expect checked.broken == ["/a", "/b"] and checked.unknown_removals == [remove[1]]
}

// The site on which this batch has been accepted.
fn live_after(batch: Batch) -> Live { review(Live.empty(), batch).next }

test "a new prefix that only a fallback would use is unused, but a live one stays and serves" {
  rules: List<Rule> = [prefix("/old/", "/new/"), fallback("/shop/", "/old/home")]
  batch = Batch { rules, pages: ["/new/home"], addresses: ["/shop/a"] }
  expect review(Live.empty(), batch).flaws() == [(0, :unused), (1, :missing_destination)]

  live = live_after(Batch { rules: [rules[0]], pages: ["/new/a"], addresses: ["/old/a"] })
  emptied = review(live, Batch { rules: [], pages: [] }).next
  checked = review(emptied, Batch { ..batch, rules: [rules[1]] })
  expect checked.findings.is_empty() and checked.next.table_text() == "/shop/a /new/home\n"
}

test "a live rule that a typo cuts off isn't flawed, whether or not a fallback needs it" {
  rules: List<Rule> = [exact("/a", "/b"), exact("/b", "/page")]
  live = live_with(["/page"], rules)
  typo = Batch { rules: [exact("/b", "/typo")], pages: ["/page"], addresses: ["/shop/x"] }
  expect review(live, typo).flaws() == [(0, :missing_destination)]

  checked = review(live, Batch { ..typo, rules: typo.rules + [fallback("/shop/", "/a")] })
  expect checked.flaws() == [(0, :missing_destination)]
  expect checked.problems.map(problem => problem.address) == ["/a", "/b"]
  expect checked.next.redirects.get("/shop/x") == "/page"
}

test "an address whose new rule loops is caught once that's left out, and a live loop isn't" {
  live = live_with(["/a"], [exact("/a", "/b"), exact("/b", "/a")])
  batch = Batch { rules: [exact("/x", "/x"), fallback("/", "/home")], pages: ["/home"] }
  checked = review(live, batch)
  expect checked.flaws() == [(0, :loops), (none, :loops), (none, :loops)]
  expect checked.next.table_text() == "/x /home\n" and checked.broken == ["/a", "/b"]
}

test "a fallback replaces a live one only if it's sound" {
  pages: List<Address> = ["/one", "/two"]
  live = live_after(Batch { rules: [fallback("/a/", "/one")], pages, addresses: ["/a/x"] })
  good = review(live, Batch { rules: [fallback("/a/", "/two")], pages })
  expect good.next.table_text() == "/a/x /two\n" and good.findings.is_empty()

  // The second is a duplicate even though the first is unsound.
  rules: List<Rule> = [fallback("/a/", "/typo"), fallback("/a/", "/two")]
  bad = review(live, Batch { rules, pages })
  expect bad.flaws() == [(0, :missing_destination), (1, :duplicate)]
  expect bad.next.table_text() == "/a/x /one\n"

  both = review(live, Batch { rules: [rules[0]], pages: ["/two"] })
  expect both.flaws() == [(0, :missing_destination), (none, :missing_destination)]

  idle = review(live, Batch { rules: [rules[1]], pages: pages + ["/a/x"] })
  expect idle.flaws() == [(0, :shadowed)]
  for checked in [bad, both, idle] { expect checked.next.rules.list() == live.rules.list() }
}

test "an ignored address can still be a dead end, or a fallback's `to`" {
  live = live_after(Batch {
    rules: [exact("/promo", "/shop/a"), prefix("/old/", "/new/")],
    pages: ["/shop/a", "/new/home"],
    addresses: ["/old/home"],
  })

  rules: List<Rule> = [fallback("/shop/", "/old/home")]
  checked = review(live, Batch { rules, pages: ["/new/home"], ignore: ["/shop/", "/old/"] })
  expect checked.next.table_text() == "/promo /new/home\n" and checked.findings.is_empty()
  expect checked.broken == ["/old/home", "/shop/a"] and checked.problems.is_empty()
}

test "a live exact rule's address is only ignored once that rule is removed" {
  rule = exact("/a/", "/page")
  live = live_with(["/page"], [rule])
  batch = Batch { rules: [], pages: ["/page"], remove: [rule.source()], ignore: ["/"] }
  removed = review(live, batch)
  expect removed.broken == ["/a/"] and removed.problems.is_empty()

  spared = each(
    Batch { ..batch, remove: [Source { kind: :prefix, from: "/a/" }] },
    Batch { ..batch, rules: [rule] },
  )
  expect review(live, spared).next.table_text() == "/a/ /page\n"
}

test "ignoring everything hides no typo, and a page still shadows a rule" {
  rules: List<Rule> = [exact("/a", "/typo"), prefix("/new/", "/newer/")]
  checked = review(Live.empty(), Batch { rules, pages: ["/new/a"], ignore: ["/"] })
  expect checked.flaws() == [(0, :missing_destination), (1, :shadowed)]
  expect checked.problems.map(problem => problem.address) == ["/a"]
}

test "a flawed live fallback is reported beside a new one just if that one's `to` fails" {
  first = Batch { rules: [fallback("/a/", "/one")], pages: ["/one", "/two"], addresses: ["/a/x"] }
  live = live_after(first)
  idle = Batch { rules: [fallback("/a/", "/two")], pages: ["/two"], ignore: ["/a/"] }
  expect review(live, idle).flaws() == [(0, :unused)]
  expect review(live, Batch { ..idle, pages: ["/two", "/a/x"] }).flaws() == [(0, :shadowed)]

  typo = Batch { ..idle, rules: [fallback("/a/", "/typo")], pages: first.pages }
  expect review(live, typo).flaws() == [(0, :missing_destination), (none, :unused)]
}

test "a runaway is caught though it runs on into an exact rule that's retired" {
  rules: List<Rule> = [prefix("/a/", "/a/b/"), prefix("/c/", "/c/d/"), exact("/a/b/b/x", "/c/x")]
  live = live_with(["/c/x"], rules)
  pages: List<Address> = ["/home", "/a/b/b/b/x"]
  checked = review(live, Batch { rules: [fallback("/a/", "/home")], pages, addresses: ["/a/x"] })
  expect checked.next.redirects.get("/a/x") == "/home" and checked.broken.has("/a/b/b/x")

  // With that rule gone, the next batch finds the page beyond it.
  expect review(checked.next, Batch { rules: [], pages }).next.redirects.get("/a/x") == pages[1]
}

test "a runaway's dead end counts as a destination just if it's caught" {
  folder: Address = "/a/" + "z".repeat(1_989) + "/"
  live = live_with([], [prefix("/a/", folder)])
  lost = List.filled_by(12_500, i => Address("/a/{i.zero_pad(7)}"))
  batch = Batch { rules: [fallback("/a/", "/home")], pages: ["/home"], addresses: lost }
  expect review(live, batch).caught.size == 12_500

  one_more = Batch { ..batch, addresses: lost + ["/x"] }
  expect review(live, one_more) fails TooLarge.destinations
  expect review(live, Batch { ..one_more, rules: [fallback("/x/", "/home")] }).problems.size
    == 12_501
}

test "a live rule that fails either way has the flaw that the whole batch gives it" {
  live = live_with(["/page"], [exact("/a", "/b"), exact("/b", "/page")])
  checked = review(live, Batch { rules: [exact("/b", "/a")], pages: [] })
  expect checked.flaws() == [(0, :loops), (none, :loops)]
}

test "a batch's copy of a live rule is judged as its own, and the live one stays" {
  rules: List<Rule> = [exact("/a", "/b"), exact("/b", "/page")]
  batch = Batch { rules: [rules[0], exact("/b", "/typo")], pages: ["/page"] }
  checked = review(live_with(["/page"], rules), batch)
  expect checked.flaws() == [(0, :missing_destination), (1, :missing_destination)]
  expect checked.next.rules.list() == rules
}
