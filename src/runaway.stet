// Finds the dead end of an address that runs away, as lost ones do once a site moves into a folder.
import ./address { Address }
import ./rule_index { RuleIndex }
import ./rule_set { Rule, Source }
import ./survey { max_prefix_hops }

// Returns the first place on the trip where a rule overshoots, if there is one. `start` has to run
// away. `known` has the answer for each exact rule that has been followed, so that a long chain is
// only walked once. `fired` gets the rules that this call walks through before that place.
pub fn first_overshoot(
  index: RuleIndex,
  start: Address,
  edit known: Map<Address, Frozen<Address?>>,
  edit fired: Set<Source>,
) -> Address? {
  var at = start, run = 0, exact_hops = List<Address>()
  var found: Address? = none
  loop {
    if known.get(at) is some(answer) {
      found = answer.value
      break
    }

    rule = index.best_for(at) else panic("an address that runs away always has a rule")
    if overshoots(rule, at) {
      found = at
      break
    }

    fired.add(rule.source())
    if rule.kind is :exact {
      exact_hops.push(at)
      run = 0
    } else {
      run += 1
    }

    if run > max_prefix_hops { break }
    at = rule.apply(at) else break
  }

  shared_answer = Frozen.of(found)
  for hop in exact_hops { known[hop] = shared_answer }
  found
}

// The rule points inward, and the place is already under its `to`.
fn overshoots(rule: Rule, place: Address) -> Bool {
  rule.kind is :prefix
    and rule.to.size > rule.from.size
    and rule.to.starts_with(rule.from)
    and place.starts_with(rule.to)
}
