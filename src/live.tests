import ./examples { exact, fallback, prefix, set_of }

fn flat(rules: RuleSet, pages: Set<Address>, addresses: [Address]) -> Live {
  Live.flatten(rules, pages, addresses).0
}

test "the table has a line for each address that arrives, in order" {
  rules = set_of([exact("/z", "/old/a"), prefix("/old/", "/new/")])
  live = flat(rules, Set.of(["/new/a"]), ["/z", "/old/a", "/old/gone", "/new/a"])
  expect live.table_text() == "/old/a /new/a\n/z /new/a\n"
  expect live.serves("/z") and live.serves("/new/a") and not live.serves("/old/gone")
  expect Live.empty().table_text() == ""
}

test "an exact rule is dropped once its address fails" {
  rules = [exact("/a", "/gone"), exact("/page", "/gone"), prefix("/old/", "/gone/")]
  live = flat(set_of(rules), Set.of(["/page"]), ["/a", "/page", "/old/"])
  expect live.rules.list() == rules[1..]
}

test "a site's addresses may take 25 MB" {
  pages = List.filled_by(12_501, i => Address("/{i}".pad_end(2_000, 'z')))
  expect flat(RuleSet {}, Set.of(pages[1..]), []).pages.size == 12_500
  expect flat(RuleSet {}, Set.of(pages), []) fails TooLarge.addresses
}

test "a site may have 100,000 rules" {
  rules = List.filled_by(100_001, i => prefix("/{i}/", "/"))
  expect flat(set_of(rules[1..]), Set(), []).rules.size() == 100_000
  expect flat(set_of(rules), Set(), []) fails TooLarge.rules
}

test "fallbacks count toward a site's rules and its bytes" {
  rules = List.filled_by(100_000, i => fallback("/{i}/", "/"))
  expect flat(set_of(rules), Set(), []).rules.size() == 100_000
  expect flat(set_of(rules + [prefix("/a/", "/")]), Set(), []) fails TooLarge.rules

  pages = Set.of(List.filled_by(12_500, i => Address("/{i}".pad_end(2_000, 'z'))))
  expect flat(set_of(rules[..1]), pages, []) fails TooLarge.addresses
}
