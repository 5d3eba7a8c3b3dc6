// Short ways for tests to write rules and sites.
import ./address { Address }
import ./limits { Tally }
import ./live { Live }
import ./rule_set { Rule, RuleSet }
import ./survey

pub fn exact(from: Address, to: Address) -> Rule { Rule { kind: :exact, from, to } }

pub fn prefix(from: Address, to: Address) -> Rule { Rule { kind: :prefix, from, to } }

pub fn fallback(from: Address, to: Address) -> Rule { Rule { kind: :fallback, from, to } }

pub fn set_of(rules: [Rule]) -> RuleSet {
  var set = RuleSet {}
  for rule in rules { set.put(rule) }
  set
}

// A site with these pages and rules, whose table is made from the exact rules and `addresses`.
// Nothing is caught, so a fallback mustn't be over an address that fails.
pub fn live_with(pages: [Address], rules: [Rule] = [], addresses: [Address] = []) -> Live {
  (rule_set, page_set) = (set_of(rules), Set.of(pages))
  known = rule_set.exact.keys() + addresses
  var tally = Tally()
  found = survey.survey(rule_set, page_set, known, edit tally)
  Live.flatten(rule_set, page_set, proof_only(known), found.destinations, found.problems, Map())
}
