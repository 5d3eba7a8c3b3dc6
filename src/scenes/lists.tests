// Checks all of a report's lists at once. The JSON is spelled out here, and doesn't come from the
// server's own types, so that a field can't be renamed unnoticed.
import json
import server/scenarios { Reply }
import ../rule_set { Rule }

// An item of `problems`. `by` is the first rule that the address meets.
pub data Failing {
  address: Text,
  fault: Text,
  by: Rule? = none,
  destination: Text? = none,
  goes_to: Text? = none,
}

// A list that isn't given has to be empty.
pub fn expect_lists(
  report: Reply,
  flawed_rules: [(Size?, Rule, Text)] = [],  // index, rule, flaw
  problems: [Failing] = [],
  unknown_removals: [Rule] = [],
  broken: [Text] = [],
  repointed: [(Text, Text, Text)] = [],   // address, before, after
  caught: [(Text, Text, Text)] = [],      // address, fallback, goes_to
  taken_over: [(Text, Rule, Text)] = [],  // address, rule, goes_to
) {
  expect report.json_at("flawed_rules") == list_json(flawed_rules.map(finding_json))
  expect report.json_at("problems") == list_json(problems.map(problem_json))
  expect report.json_at("unknown_removals") == list_json(unknown_removals.map(source_json))
  expect report.json_at("broken") == json.encode(broken)
  expect report.json_at("repointed") == list_json(repointed.map(repointed_json))
  expect report.json_at("caught") == list_json(caught.map(caught_json))
  expect report.json_at("taken_over") == list_json(taken_over.map(taken_over_json))
}

fn finding_json(item: (Size?, Rule, Text)) -> Text {
  (index, rule, flaw) = item
  object_json([
    ("index", index.map(at => "{at}")),
    (
      "rule",
      object_json([text("kind", rule.kind.name), text("from", rule.from), text("to", rule.to)]),
    ),
    text("flaw", flaw),
  ])
}

fn problem_json(item: Failing) -> Text {
  object_json([
    text("address", item.address),
    text("fault", item.fault),
    ("rule", item.by.map(source_json)),
    ("destination", item.destination.map(address => json.quote(address))),
    ("goes_to", item.goes_to.map(page => json.quote(page))),
  ])
}

fn source_json(rule: Rule) -> Text {
  object_json([text("kind", rule.kind.name), text("from", rule.from)])
}

fn repointed_json(item: (Text, Text, Text)) -> Text {
  object_json([text("address", item.0), text("before", item.1), text("after", item.2)])
}

fn caught_json(item: (Text, Text, Text)) -> Text {
  object_json([text("address", item.0), text("fallback", item.1), text("goes_to", item.2)])
}

fn taken_over_json(item: (Text, Rule, Text)) -> Text {
  object_json([text("address", item.0), ("rule", source_json(item.1)), text("goes_to", item.2)])
}

fn text(name: Str, value: Str) -> (Text, Text?) { (name, json.quote(value)) }

// Each value is JSON already. A field with none is left out.
fn object_json(fields: [(Text, Text?)]) -> Text {
  "\{{fields.filter_map(((name, value)) => "\"{name}\":{try value}").join(",")}}"
}

fn list_json(items: [Text]) -> Text { "[{items.join(",")}]" }
