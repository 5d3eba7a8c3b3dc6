// Why a batch's unsound rules can be left out: no address that arrives meets one.
part of review

proof fn sound_rules_are_enough(
  live: Live,
  batch: Batch,
  sound: [Rule],
  proposed: Routing,
  accepted: Routing,
  known: [Address],
) {
  require is_merge(proposed.rules, live.rules, batch.remove, batch.rules)
  require is_merge(accepted.rules, live.rules, batch.remove, sound)
  require identical(accepted.pages, proposed.pages)
  require lists_what_helps(sound, batch.rules, proposed, known)
  require every rule in sound { is_first(rule, batch.rules) }
  claim every rule in sound {
    accepted.rules.holds(rule) and (if rule.kind is :exact { proposed.arrives(rule.from) })
  }

  claim every from in known {
    every to: Address {
      if proposed.leads(from, to) { accepted.leads(from, to) }
    }
  }

  prove every rule in sound { is_first(rule, batch.rules) and proposed.rules.holds(rule) }
  prove every at, rule in sound { accepted.rules.holds(rule) } by { has_first(sound, at) }
  prove every rule in sound {
    if rule.kind is :exact { proposed.arrives(rule.from) }
  } by {
    prove every address in known {
      if proposed.helps(rule.source(), address) { proposed.arrives(rule.from) }
    } by {
      proposed.exact_rule_stops(rule.from, address)
    }
  }

  prove every source: Source {
    if accepted.rules.target(source) is not none { proposed.rules.target(source) is not none }
  } by {
    if accepted.rules.target(source) is some(to) {
      prove accepted.rules.holds(Rule { kind: source.kind, from: source.from, to })
      if batch.rules.find_where(rule => rule.source() == source) is some(at) {
        prove is_first(batch.rules[at], batch.rules)
        prove proposed.rules.holds(batch.rules[at])
      } else {
        prove proposed.rules.holds(Rule { kind: source.kind, from: source.from, to })
      }
    }
  }

  prove every source: Source {
    if any address in known { proposed.helps(source, address) } {
      accepted.rules.target(source) == proposed.rules.target(source)
    }
  } by {
    prove source.kind is not :fallback
    if proposed.rules.target(source) is some(to) {
      spec rule = Rule { kind: source.kind, from: source.from, to }
      prove proposed.rules.holds(rule)
      prove if is_first(rule, batch.rules) { sound.has(rule) }
      prove accepted.rules.holds(rule)
    }
  }

  prove every from in known {
    every to: Address {
      if proposed.leads(from, to) { accepted.leads(from, to) }
    }
  } by {
    prove every source: Source {
      if proposed.meets(Visitor { address: from }, source) { proposed.helps(source, from) }
    }

    proposed.others_can_go(accepted.rules, from, to)
  }
}

proof fn has_first(rules: [Rule], at: Int) {
  require 0 <= at < rules.size
  claim any rule in rules {
    rule.source() == rules[at].source() and is_first(rule, rules)
  }
}
