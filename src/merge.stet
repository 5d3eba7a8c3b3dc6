// Lays a batch's rules over the live ones.
part lemmas/by_source

import ./address { Address }
import ./batch { Batch, has_source }
import ./live { Live }
import ./rule_set { Rule, RuleSet, Source }

// Of several rules with one source, the first counts.
pub spec fn is_first(rule: Rule, rules: [Rule]) -> Bool {
  any at in 0..rules.size {
    rules[at] == rule and every earlier in 0..at { rules[earlier].source() != rule.source() }
  }
}

pub spec fn is_merge(merged: RuleSet, rules: RuleSet, remove: [Source], add: [Rule]) -> Bool {
  every rule: Rule {
    merged.holds(rule)
      == if add.any(added => added.source() == rule.source()) {
        is_first(rule, add)
      } else {
        rules.holds(rule) and not remove.has(rule.source())
      }
  }
}

// Returns the live rules, without the removed ones, and with the added ones in place of any that
// have the same source.
pub fn rules_after(live: Live, remove: [Source], add: [Rule]) -> RuleSet {
  claim is_merge(result, live.rules, remove, add)

  var rules = copy live.rules
  for done, source in remove {
    invariant is_merge(rules, live.rules, remove[..done], [])

    rules.remove(source)
  }

  for at, rule in reverse add {
    invariant is_merge(rules, live.rules, remove, add[at..])

    rules.put(rule)
  }

  rules
}
