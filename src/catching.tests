import tasks
import ./examples { exact, fallback, prefix, set_of }
import ./limits { TooLarge }
import ./rule_set { Rule }

fn trial_of(rules: [Rule], pages: [Address], addresses: [Address], offered: [Rule] = []) -> Trial {
  var tally = Tally()
  try_fallbacks(set_of(rules), set_of(offered).fallback, Set.of(pages), addresses, edit tally)
}

fn Trial.catches(self) -> List<(Address, Address, Address)> {
  @caught.map((address, found) => (address, found.fallback, found.page))
}

test "the longest fallback over the dead end applies, whatever the address was under" {
  rules = [
    prefix("/blog/", "/news/"),
    fallback("/", "/home"),
    fallback("/blog/", "/home"),
    fallback("/news/", "/news/"),
  ]
  trial = trial_of(rules, ["/home", "/news/", "/news/a"], ["/blog/a", "/blog/b", "/home", "/news"])
  expect trial.catches() == [("/blog/b", "/news/", "/news/"), ("/news", "/", "/home")]
}

test "a loop has no dead end, and nor has a runaway that no inward rule overshoots" {
  rules = [
    exact("/a", "/a"),
    prefix("/b/", "/c/b/"),
    prefix("/c/", "/b/"),
    prefix("/d/", "/d/e/"),
    prefix("/d/e/e/", "/d/"),
    prefix("/f/", "/f/g/"),
    prefix("/f/g/", "/f/h/"),
    fallback("/", "/home"),
  ]

  // /d/x overshoots on its loop. The inward rule keeps moving /f/x, but never from under /f/g/.
  addresses: List<Address> = ["/a", "/b/x", "/d/x", "/f/x"]
  var tally = Tally()
  found = survey.survey(set_of(rules), Set(), addresses, edit tally)
  expect found.problems.map(problem => problem.fault) == [:loops, :runaway, :loops, :runaway]

  trial = trial_of(rules, ["/home"], addresses)
  expect trial.caught.is_empty() and trial.helpers.is_empty()
}

test "a runaway's dead end is its own first overshoot, and only the rules before that help" {
  helping = [
    exact("/in", "/old/x"),
    prefix("/old/", "/a/b/"),
    fallback("/a/", "/one"),
    exact("/a/b/b/x", "/c/d/x"),
    fallback("/c/", "/two"),
  ]
  late = [prefix("/a/", "/a/b/"), exact("/a/b/b/y", "/c/y"), prefix("/c/", "/c/d/")]

  // /in overshoots at /a/b/x, and then runs on through /a/b/b/x, which has a later dead end.
  addresses: List<Address> = ["/a/b/b/x", "/in", "/old/y"]
  in_order = each(addresses, addresses.reversed())
  trial = trial_of(helping[..] + late, ["/one", "/two"], in_order)
  expect trial.catches().sorted()
    == [("/a/b/b/x", "/c/", "/two"), ("/in", "/a/", "/one"), ("/old/y", "/a/", "/one")]
  expect trial.helpers == Set.of(helping.map(rule => rule.source()))
}

test "the rule that takes an address past a limit still gives it a dead end" {
  rules = List.filled_by(51, i => prefix("/{i}/", "/{i + 1}/"))
    + [prefix("/51/", "/51/in/"), prefix("/50/", "/51/in/"), fallback("/", "/home")]
  long: Address = "/51/in/".pad_end(2_000, 'z')
  too_long: Address = "/51/".pad_end(2_000, 'z')
  trial = trial_of(rules, ["/home"], ["/0/x", "/1/x", long, too_long])
  expect trial.caught.keys() == ["/1/x", long]
}

test "a fallback's destination is followed, but never through a fallback" {
  rules = [
    exact("/products", "/catalog"),
    fallback("/", "/catalog"),
    fallback("/a/", "/products"),
    fallback("/b/", "/gone"),
  ]
  trial = trial_of(rules, ["/catalog"], ["/a/x", "/b/x"])
  expect trial.catches() == [("/a/x", "/a/", "/catalog")]
  expect trial.faults == Map.of_pairs([("/gone", Fault.missing_destination)])
}

test "an offered fallback only takes a live one's place if it reaches a page" {
  rules = [exact("/self", "/self"), prefix("/r/", "/r/r/"), fallback("/a/", "/live")]
  (to, fault, page): (Address, Fault?, Address) = each(
    ("/new", none, "/new"),
    ("/typo", :missing_destination, "/live"),
    ("/self", :loops, "/live"),
    ("/r/x", :runaway, "/live"),
  )
  trial = trial_of(rules, ["/live", "/new"], ["/a/x"], [fallback("/a/", to)])
  expect trial.faults.get(to) == fault and trial.catches() == [("/a/x", "/a/", page)]
}

test "the rules before and after a fallback are its helpers, and no others" {
  helping = [
    exact("/promo", "/store/a"),
    prefix("/store/", "/shop/"),
    fallback("/shop/", "/goods"),
    exact("/goods", "/old/list"),
    prefix("/old/", "/new/"),
  ]
  idle = [
    exact("/a", "/goods"),
    exact("/b", "/dead/x"),
    fallback("/dead/", "/c"),
    exact("/c", "/gone"),
    fallback("/idle/", "/a"),
  ]

  // /a takes the fallback's chain before any address is caught.
  trial = trial_of(helping[..] + idle, ["/new/list"], ["/a", "/b", "/promo"])
  expect trial.catches() == [("/promo", "/shop/", "/new/list")]
  expect trial.helpers == Set.of(helping.map(rule => rule.source()))
}

test "catching stops once the table would be far too large" {
  long: Address = "/" + "z".repeat(1_999)
  addresses = List.filled_by(25_000, i => Address("/{i}"))
  expect trial_of([fallback("/", long)], [long], addresses[..12_500]).caught.size == 12_500
  expect trial_of([fallback("/", long)], [long], addresses) fails TooLarge.addresses
}

// In a test, CPU time is a count of calls and loop passes, so the limit means the same everywhere.
test "long chains on both sides of many fallbacks are each walked a few times" {
  rules = List.filled_by(2_000, i => exact("/in/{i}", "/in/{i + 1}"))
    + List.filled_by(2_000, i => exact("/out/{i}", "/out/{i + 1}"))
    + List.filled_by(2_000, i => fallback("/{i}/", "/out/{i}"))
    + [fallback("/in/", "/out/0")]
  addresses = range_of("/in/", "") + range_of("/", "/x")
  limits = tasks.Limits { cpu: :total(300ms) }
  count = tasks.isolated(limits, () => trial_of(rules, ["/out/2000"], addresses).caught.size)
  expect count == 4_000
}

test "a long chain that runs away is walked a few times, whether or not it's caught" {
  (to, caught): (Address, Int) = each(("/a/x", 2_000), ("/b/x", 0))
  rules = List.filled_by(2_000, i => exact("/in/{i}", "/in/{i + 1}")) + [
    exact("/in/2000", to),
    prefix("/a/", "/a/a/"),
    prefix("/b/", "/c/b/"),
    prefix("/c/", "/b/"),
    fallback("/", "/home"),
  ]
  addresses = range_of("/in/", "")
  limits = tasks.Limits { cpu: :total(300ms) }
  expect tasks.isolated(limits, () => trial_of(rules, ["/home"], addresses).caught.size) == caught
}

fn range_of(before: Str, after: Str) -> List<Address> {
  List.filled_by(2_000, i => Address("{before}{i}{after}"))
}
