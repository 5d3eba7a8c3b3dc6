// Short ways for tests to write rules.
import ./address { Address }
import ./rule_set { Rule, RuleSet }

pub fn exact(from: Address, to: Address) -> Rule { Rule { kind: :exact, from, to } }

pub fn prefix(from: Address, to: Address) -> Rule { Rule { kind: :prefix, from, to } }

pub fn fallback(from: Address, to: Address) -> Rule { Rule { kind: :fallback, from, to } }

pub fn set_of(rules: [Rule]) -> RuleSet {
  var set = RuleSet {}
  for rule in rules { set.put(rule) }
  set
}
