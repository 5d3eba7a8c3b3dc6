import tasks
import ./examples { exact, prefix, set_of }
import ./limits { TooLarge }
import ./rule_set { Rule }

fn survey_of(rules: [Rule], pages: [Address], addresses: [Address]) -> Survey {
  var tally = Tally()
  survey(set_of(rules), Set.of(pages), addresses, edit tally)
}

fn Survey.faults(self) -> List<Fault> { @problems.map(problem => problem.fault) }

test "a chain of both kinds of rule becomes one hop" {
  rules = [exact("/a", "/old/x"), prefix("/old/", "/new/"), exact("/new/x", "/page")]
  found = survey_of(rules, ["/page"], ["/a", "/old/x", "/page"])
  expect found.destinations == Map.of_pairs([("/a", "/page"), ("/old/x", "/page")])
  expect found.problems.is_empty() and rules.all(rule => found.usage.get(rule.source()) == :arrived)
}

test "a chain stops at the first page, even if a rule matches that" {
  found = survey_of([exact("/a", "/b"), exact("/b", "/c")], ["/b", "/c"], ["/a", "/b"])
  expect found.destinations == Map.of_pairs([("/a", "/b")])
  expect found.usage.size == 1
}

test "a dead end names the missing page" {
  first = exact("/a", "/b")
  expect survey_of([first, exact("/b", "/gone")], [], ["/a", "/z"]).problems == [
    Problem {
      address: "/a",
      fault: :missing_destination,
      rule: first.source(),
      destination: "/gone",
    },
    Problem { address: "/z", fault: :no_rule, rule: none, destination: none },
  ]
}

test "a loop is caught, whatever it's made of" {
  expect survey_of([exact("/a", "/a")], [], ["/a"]).faults() == [:loops]
  expect survey_of([prefix("/a/", "/b/"), prefix("/b/", "/a/")], [], ["/a/x"]).faults() == [:loops]

  mixed = [exact("/in", "/a/x"), prefix("/a/", "/b/"), exact("/b/x", "/a/x")]
  expect survey_of(mixed, [], ["/in", "/a/x", "/b/x"]).faults() == [:loops, :loops, :loops]
}

test "a prefix that feeds itself runs away, unless it reaches a page" {
  long: Address = "/a/" + "z".repeat(1_997)
  found = survey_of([prefix("/a/", "/a/b/")], ["/a/b/x"], ["/a/y", "/a/x", long])
  expect found.destinations == Map.of_pairs([("/a/x", "/a/b/x")])
  expect found.faults() == [:runaway, :runaway]
  expect found.usage.values() == [:arrived]
}

test "50 prefix rules may fire in a row, and an exact rule starts the count again" {
  var rules = List.filled_by(102, i => prefix("/{i}/", "/{i + 1}/"))
  expect survey_of(rules, ["/50/x"], ["/0/x"]).problems.is_empty()
  expect survey_of(rules, ["/51/x"], ["/0/x"]).faults() == [:runaway]

  rules.push(exact("/50/x", "/51/x"))
  expect survey_of(rules, ["/101/x"], ["/0/x"]).problems.is_empty()
}

test "a chain of thousands of exact rules is flattened" {
  rules = List.filled_by(5_000, i => exact("/{i}", "/{i + 1}"))
  found = survey_of(rules, ["/5000"], rules.map(rule => rule.from))
  expect found.destinations.count((_, to) => to == "/5000") == 5_000
}

test "a table that would be huge is refused" {
  long: Address = "/" + "z".repeat(1_999)
  rules = List.filled_by(12_501, i => exact("/{i}", "/hub")) + [exact("/hub", long)]
  addresses = rules.map(rule => rule.from)
  expect survey_of(rules, [long], addresses[..12_500]).destinations.size == 12_500
  expect survey_of(rules, [long], addresses[..12_501]) fails TooLarge.destinations
}

type Depth = Int where 0 <= it <= 900
type Growth = Int where 1 <= it <= 20
type Bystanders = Int where 0 <= it <= 50

// In a test, CPU time is a count of calls and loop passes, so the limit means the same everywhere.
test "a hop is cheap, however deep its address and the rules around it are" (
  depth: Depth,
  growth: Growth,
  bystanders: Bystanders,
) {
  deep = "/a/" + "b/".repeat(depth)
  rules = [prefix("/a/", "/a/" + "b/".repeat(growth))]
    + List.filled_by(bystanders, i => prefix("/a/" + "b/".repeat(depth + i) + "a/", "/"))
  addresses = List.filled_by(100, i => Address("{deep}{i}"))
  limits = tasks.Limits { cpu: :total(300ms) }
  faults = tasks.isolated(limits, () => survey_of(rules, [], addresses).faults())
  expect faults == List.filled(100, Fault.runaway)
}
