// Finds the dead end of an address that runs away, as lost ones do once a site moves into a folder.
import ./address { Address }
import ./rule_index { RuleIndex }
import ./rule_set { Rule, Source }
import ./survey { max_prefix_hops }
import ./trip { Routing, Visitor }

spec fn is_answer(answer: Address?, address: Address, routing: Routing) -> Bool {
  every place: Address {
    (answer == place) == routing.first_overshoots(Visitor { address }, place)
  }
}

pub spec fn are_answers(known: Map<Address, Frozen<Address?>>, routing: Routing) -> Bool {
  every address, answer in known {
    routing.rules.exact.has(address) and is_answer(answer.value, address, routing)
  }
}

// The rule takes an address whose answer is known to this place, so it may not be walked again.
pub spec fn is_known(
  source: Source,
  place: Address,
  known: Map<Address, Frozen<Address?>>,
  routing: Routing,
) -> Bool {
  any address, _ in known {
    routing.first_overshoots(Visitor { address }, place)
      and routing.meets_early(Visitor { address }, source)
  }
}

spec fn overshoots_alike(address: Address, visitor: Visitor, routing: Routing) -> Bool {
  every place: Address {
    routing.first_overshoots(Visitor { address }, place) == routing.first_overshoots(visitor, place)
  }
}

// Returns the first place on the trip where a rule overshoots, if there is one. `known` has the
// answer for each exact rule that has been followed, so that a long chain is only walked once.
// `fired` gets the rules that this call walks through before that place.
pub fn first_overshoot(
  index: RuleIndex,
  pages: Set<Address>,
  start: Address,
  edit known: Map<Address, Frozen<Address?>>,
  edit fired: Set<Source>,
) -> Address? {
  spec routing = Routing { rules: index.rules, pages }
  proved require routing.runs_away(start, [])  // A loop would never end here.
  proved require are_answers(known, routing) and fired.is_empty()
  claim are_answers(known, routing) and is_answer(result, start, routing)
  claim every source in fired { source.kind is not :fallback }
  claim if result is some(place) {
    every source: Source {
      if routing.meets_early(Visitor { address: start }, source) {
        fired.has(source) or is_known(source, place, old known, routing)
      }
    }
  }

  claim every source: Source {
    every place: Address {
      if is_known(source, place, known, routing) {
        is_known(source, place, old known, routing)
          or (result == place and routing.meets_early(Visitor { address: start }, source))
      }
    }
  }

  var at = start, run = 0, exact_hops = List<Address>()
  var found: Address? = none
  loop {
    spec visitor = Visitor { address: at, run }

    invariant found is none and 0 <= run <= max_prefix_hops
    invariant every source in fired { source.kind is not :fallback }
    invariant overshoots_alike(start, visitor, routing)
    invariant every hop in exact_hops {
      index.rules.exact.has(hop) and overshoots_alike(hop, visitor, routing)
    }

    invariant every source: Source {
      routing.meets_early(Visitor { address: start }, source)
        == (fired.has(source) or routing.meets_early(visitor, source))
    }

    invariant every hop in exact_hops {
      every source: Source {
        if routing.meets_early(Visitor { address: hop }, source) {
          routing.meets_early(Visitor { address: start }, source)
        }
      }
    }

    proof routing.overshoots_by_hop(visitor)
    proof routing.overshoots_by_hop(Visitor { address: at })

    if known.get(at) is some(answer) {
      found = answer.value
      break
    }

    if pages.has(at) { panic("a runaway never reaches a page") }
    rule = index.best_for(at) else panic("a runaway always has a rule")
    if overshoots(rule, at) {
      found = at
      break
    }

    fired.add(rule.source())
    if rule.kind is :exact {
      exact_hops.push(at)
      run = 0
    } else {
      run += 1
    }

    if run > max_prefix_hops { break }
    at = rule.apply(at) else break
  }

  shared_answer = Frozen.of(found)
  for hop in exact_hops { known[hop] = shared_answer }
  found
}

// The rule points inward, and the place is already under its `to`.
fn overshoots(rule: Rule, place: Address) -> Bool {
  rule.kind is :prefix
    and rule.to.size > rule.from.size
    and rule.to.starts_with(rule.from)
    and place.starts_with(rule.to)
}
