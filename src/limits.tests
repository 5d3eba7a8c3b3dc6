import ./batch { Batch }
import ./examples { fallback, live_with, prefix }
import ./review
import ./rule_set { Rule }

// Returns the site that a review makes of these pages and live rules.
fn site_of(pages: [Address], rules: [Rule] = []) -> Live {
  review.review(live_with([], rules), Batch { rules: [], pages: copy pages }).next
}

test "a site's addresses may take 25 MB" {
  pages = List.filled_by(12_501, i => Address("/{i}".pad_end(2_000, 'z')))
  expect site_of(pages[1..]).pages.size == 12_500
  expect site_of(pages) fails TooLarge.addresses
}

test "a site may have 100,000 rules" {
  rules = List.filled_by(100_001, i => prefix("/{i}/", "/"))
  expect site_of([], rules[1..]).rules.size() == 100_000
  expect site_of([], rules) fails TooLarge.rules
}

test "fallbacks count toward a site's rules and its bytes" {
  rules = List.filled_by(100_000, i => fallback("/{i}/", "/"))
  expect site_of([], rules).rules.size() == 100_000
  expect site_of([], rules + [prefix("/a/", "/")]) fails TooLarge.rules

  pages = List.filled_by(12_500, i => Address("/{i}".pad_end(2_000, 'z')))
  expect site_of(pages, rules[..1]) fails TooLarge.addresses
}
