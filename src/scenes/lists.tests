// Checks all of a report's lists at once.
import json
import server/scenarios { Reply }
import ../review { Finding, Flaw }
import ../rule_set { Rule }

// Checks each of a report's lists, as JSON. Those that aren't given have to be empty.
pub fn expect_lists(report: Reply, lists: [(Text, Text)]) {
  for name in "flawed_rules problems unknown_removals broken repointed caught taken_over".words() {
    expect report.json_at(name) == (lists.first_where(list => list.0 == name)?.1 else "[]")
  }
}

pub fn caught(items: [(Text, Text, Text)]) -> (Text, Text) {
  objects = items.map(((address, from, page)) => {
    json.object().put("address", address).put("fallback", from).put("goes_to", page).finish()
  })

  ("caught", "[{objects.join(",")}]")
}

// Each item is a rule's index in the batch, the rule and its flaw.
pub fn flawed(items: [(Size?, Rule, Flaw)]) -> (Text, Text) {
  ("flawed_rules", json.encode(items.map(((index, rule, flaw)) => Finding { index, rule, flaw })))
}
