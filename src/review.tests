import ./examples { exact, prefix, set_of }

// A site with these pages and exact rules.
fn live_with(pages: [Address], rules: [Rule] = []) -> Live {
  Live.flatten(set_of(rules), Set.of(pages), rules.map(rule => rule.from))
}

fn Review.flaws(self) -> List<(Size?, Flaw)> { @findings.map(found => (found.index, found.flaw)) }

test "a live redirect follows its page to a new address" {
  live = live_with(["/blog/a"], [exact("/first", "/blog/a")])
  checked = review(live, Batch { rules: [prefix("/blog/", "/news/")], pages: ["/news/a"] })
  expect checked.next.table_text() == "/blog/a /news/a\n/first /news/a\n"
  expect checked.findings.is_empty() and checked.problems.is_empty() and checked.broken.is_empty()
}

test "a new rule that makes a loop with a live one is left out" {
  live = live_with(["/b"], [exact("/a", "/b")])
  checked = review(live, Batch { rules: [exact("/b", "/a")], pages: [] })
  expect checked.flaws() == [(0, :loops), (none, :loops)]
  expect checked.sound.is_empty() and checked.broken == ["/a", "/b"]
}

test "a page can move back to where it was" {
  live = live_with(["/b"], [exact("/a", "/b")])
  checked = review(live, Batch { rules: [exact("/b", "/a")], pages: ["/a"] })
  expect checked.next.table_text() == "/b /a\n"
  expect checked.flaws() == [(none, :hidden_by_page)] and checked.broken.is_empty()
}

test "a rule replaces a live one only if it's sound" {
  live = live_with(["/b", "/c"], [exact("/a", "/b")])
  good = review(live, Batch { rules: [exact("/a", "/c")], pages: ["/b", "/c"] })
  expect good.next.table_text() == "/a /c\n"

  bad = review(live, Batch { rules: [exact("/a", "/typo")], pages: ["/b", "/c"] })
  expect bad.flaws() == [(0, :missing_destination)]
  expect bad.next.table_text() == "/a /b\n" and bad.broken.is_empty()
}

test "a prefix is sound though some of its addresses don't arrive" {
  batch = Batch { rules: [prefix("/blog/", "/news/")], pages: ["/news/a"] }
  checked = review(live_with(["/blog/a", "/blog/b"]), batch)
  expect checked.sound == batch.rules and checked.broken == ["/blog/b"]
  expect checked.problems.map(problem => problem.destination) == ["/news/b"]
}

test "each kind of hidden rule is reported" {
  rules = [
    exact("/old/a", "/page"),
    exact("/old/a", "/other"),
    exact("/page", "/other"),
    prefix("/old/", "/new/"),
    prefix("/ol/", "/new/"),
    prefix("/zzz/", "/new/"),
  ]
  checked = review(Live.empty(), Batch { rules, pages: ["/page", "/other"] })
  expect checked.flaws()
    == [(1, :duplicate), (2, :hidden_by_page), (3, :shadowed), (4, :unused), (5, :unused)]
  expect checked.next.rules.list() == [rules[0]]
}

test "an address from a log is followed too" {
  batch = Batch { rules: [prefix("/a/", "/b/")], pages: ["/b/x"], addresses: ["/a/x", "/junk"] }
  checked = review(Live.empty(), batch)
  expect checked.next.table_text() == "/a/x /b/x\n"
  expect checked.problems.map(problem => problem.fault) == [:no_rule] and checked.broken.is_empty()
}

test "removing a live rule breaks what passed through it" {
  live = live_with(["/c"], [exact("/a", "/b"), exact("/b", "/c")])
  remove: List<Source> = [Source { kind: :exact, from: "/b" }, Source { kind: :exact, from: "/x" }]
  checked = review(live, Batch { rules: [], pages: ["/c"], remove })
  expect checked.broken == ["/a", "/b"] and checked.unknown_removals == [remove[1]]
}
