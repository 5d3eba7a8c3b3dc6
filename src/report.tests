import ./examples { exact, prefix }
import ./rule_set { Rule }

// Returns the report on `batch`, for a site on which `first` is live.
fn report_after(first: Batch, batch: Batch) -> Report {
  live = Frozen.of(review.review(Live.empty(), first).next)
  report_on(Release { ..Release.empty(), live }, "batch", batch)
}

fn Report.goes_to(self) -> List<(Address, Address?)> {
  @problems.map(item => (item.problem.value.address, item.goes_to))
}

test "a problem that another rule takes to a new page is repointed too" {
  rules: List<Rule> = [exact("/blog/a", "/about"), prefix("/blog/", "/news/")]
  pages: List<Address> = ["/about", "/news/a", "/news/b"]
  batch = Batch { rules: [exact("/blog/a", "/typo")], pages, remove: [rules[0].source()] }
  report = report_after(Batch { rules, pages, addresses: ["/blog/b"] }, batch)
  expect report.goes_to() == [("/blog/a", "/news/a")] and report.broken.is_empty()
  expect report.repointed == [Repointed { address: "/blog/a", before: "/about", after: "/news/a" }]
}

test "an address with a dead live rule goes nowhere, even if a prefix would serve it" {
  rules: List<Rule> = [exact("/blog/a", "/about"), prefix("/blog/", "/news/")]
  first = Batch { rules, pages: ["/about", "/news/a", "/news/b"], addresses: ["/blog/b"] }
  report = report_after(first, Batch { rules: [], pages: ["/news/a", "/news/b"] })
  expect report.goes_to() == [("/about", none), ("/blog/a", none)]
  expect report.broken == ["/about", "/blog/a"] and report.repointed.is_empty()
}

test "an ignored page breaks as it moves, so a redirect that follows it is repointed" {
  first = Batch { rules: [exact("/hello", "/blog/a")], pages: ["/blog/a"] }
  batch = Batch { rules: [prefix("/blog/", "/news/")], pages: ["/news/a"], ignore: ["/blog/"] }
  report = report_after(first, batch)
  expect report.broken == ["/blog/a"] and report.problems.is_empty()
  expect report.repointed == [Repointed { address: "/hello", before: "/blog/a", after: "/news/a" }]
}

test "a dropped page is taken over by its first sound rule, unless it's ignored" {
  uk = prefix("/uk/", "/")
  pages: List<Address> = ["/a", "/terms"]
  first = Batch { rules: [uk], pages: pages + ["/uk/terms"], addresses: ["/uk/a"] }
  (batch, goes_to): (Batch, Address?) = each(
    (Batch { rules: [exact("/uk/terms", "/typo")], pages }, "/terms"),
    (Batch { rules: [uk], pages, remove: [uk.source()] }, "/terms"),
    (Batch { rules: [exact("/terms", "/a")], pages: ["/a"] }, "/a"),
    (Batch { rules: [exact("/uk/terms", "/terms")], pages }, none),
    (Batch { rules: [prefix("/uk/", "/gb/")], pages: pages + ["/gb/terms"] }, none),
    (Batch { rules: [], pages, ignore: ["/uk/terms"] }, none),
  )
  expect report_after(first, batch).taken_over == match goes_to {
    some(page) => [TakenOver { address: "/uk/terms", rule: uk.source(), goes_to: page }]
    none => []
  }
}
