import ./examples { exact, fallback, live_with, prefix }

test "the table has a line for each address that arrives, in order" {
  rules = [exact("/z", "/old/a"), prefix("/old/", "/new/")]
  live = live_with(["/new/a"], rules, ["/old/a", "/old/gone", "/new/a"])
  expect live.table_text() == "/old/a /new/a\n/z /new/a\n"
  expect live.serves("/z") and live.serves("/new/a") and not live.serves("/old/gone")
  expect Live.empty().table_text() == ""
}

test "an exact rule is dropped once its address fails" {
  rules = [exact("/a", "/gone"), exact("/page", "/gone"), prefix("/old/", "/gone/")]
  live = live_with(["/page"], rules, ["/old/"])
  expect live.rules.list() == rules[1..]
}

test "a site's addresses may take 25 MB" {
  pages = List.filled_by(12_501, i => Address("/{i}".pad_end(2_000, 'z')))
  expect live_with(pages[1..]).pages.size == 12_500
  expect live_with(pages) fails TooLarge.addresses
}

test "a site may have 100,000 rules" {
  rules = List.filled_by(100_001, i => prefix("/{i}/", "/"))
  expect live_with([], rules[1..]).rules.size() == 100_000
  expect live_with([], rules) fails TooLarge.rules
}

test "fallbacks count toward a site's rules and its bytes" {
  rules = List.filled_by(100_000, i => fallback("/{i}/", "/"))
  expect live_with([], rules).rules.size() == 100_000
  expect live_with([], rules + [prefix("/a/", "/")]) fails TooLarge.rules

  pages = List.filled_by(12_500, i => Address("/{i}".pad_end(2_000, 'z')))
  expect live_with(pages, rules[..1]) fails TooLarge.addresses
}
