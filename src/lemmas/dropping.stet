// Lemmas on leaving out rules that a visitor doesn't meet.
part of trip

// `fewer` has the rules that the visitor meets, and no exact or prefix source that's new.
pub spec fn Routing.is_enough(self, fewer: RuleSet, visitor: Visitor) -> Bool {
  every source: Source {
    (if source.kind is not :fallback and fewer.target(source) is not none {
      @rules.target(source) is not none
    }) and (if @meets(visitor, source) { fewer.target(source) == @rules.target(source) })
  }
}

// An address that reaches a stop still does when other rules are left out.
pub proof fn Routing.others_can_go(self, fewer: RuleSet, address: Address, stop: Address) {
  require @takes(Visitor { address }, stop), @is_enough(fewer, Visitor { address })
  claim Routing { ..self, rules: fewer }.takes(Visitor { address }, stop)

  prove every hops: Hops {
    if @stop_within(Visitor { address }, hops.count) == stop {
      Routing { ..self, rules: fewer }.takes(Visitor { address }, stop)
    }
  } by {
    @same_trip(fewer, Visitor { address }, hops.count)
  }
}

proof fn Routing.same_trip(self, fewer: RuleSet, visitor: Visitor, hops: Int) {
  require @is_enough(fewer, visitor)
  decreases hops
  claim if @stop_within(visitor, hops) is some(stop) {
    Routing { ..self, rules: fewer }.stop_within(visitor, hops) == stop
  }

  if fewer.best_for(visitor.address) is some(other) {
    prove @rules.target(other.source()) is not none
  }

  if hops >= 0 and @hop(visitor) is some(next) and @rules.best_for(visitor.address) is some(rule) {
    @meets_by_hop(visitor)
    still_best(@rules, fewer, visitor.address, rule)
    @same_trip(fewer, next, hops - 1)
  }
}

proof fn still_best(rules: RuleSet, fewer: RuleSet, address: Address, best: Rule) {
  require rules.best_for(address) == best, fewer.holds(best)
  require every source: Source {
    if source.kind is not :fallback and fewer.target(source) is not none {
      rules.target(source) is not none
    }
  }

  claim fewer.best_for(address) == best

  if fewer.best_for(address) is some(other) { prove rules.target(other.source()) is not none }
}

// An exact rule's own address stops where any that meets the rule does.
pub proof fn Routing.exact_rule_stops(self, from: Address, address: Address) {
  require @meets(Visitor { address }, Source { kind: :exact, from })
  claim every stop: Address {
    if @takes(Visitor { address }, stop) { @takes(Visitor { address: from }, stop) }
  }

  prove every hops: Hops {
    if @meets_within(Visitor { address }, Source { kind: :exact, from }, hops.count) {
      every stop: Address {
        if @takes(Visitor { address }, stop) { @takes(Visitor { address: from }, stop) }
      }
    }
  } by {
    @exact_rule_ends_alike(from, Visitor { address }, hops.count)
  }
}

proof fn Routing.exact_rule_ends_alike(self, from: Address, visitor: Visitor, hops: Int) {
  decreases hops
  claim if @meets_within(visitor, Source { kind: :exact, from }, hops) {
    every stop: Address {
      if @takes(visitor, stop) { @takes(Visitor { address: from }, stop) }
    }
  }

  if hops > 0 and @hop(visitor) is some(next) { @exact_rule_ends_alike(from, next, hops - 1) }
}

// The two sets differ only in their fallbacks.
pub spec fn have_same_hops(one: RuleSet, other: RuleSet) -> Bool {
  every source: Source {
    source.kind is :fallback or one.target(source) == other.target(source)
  }
}

// No trip depends on the fallbacks.
pub proof fn Routing.fallbacks_are_ignored(self, rules: RuleSet) {
  require have_same_hops(@rules, rules)

  spec other = Routing { ..self, rules }
  claim every address: Address {
    every stop: Address {
      @takes(Visitor { address }, stop) == other.takes(Visitor { address }, stop)
    }
  } by {
    // Each set is enough for the other's trips.
    if @takes(Visitor { address }, stop) { @others_can_go(rules, address, stop) }
    if other.takes(Visitor { address }, stop) { other.others_can_go(@rules, address, stop) }
  }

  claim every address: Address { @goes_alike(other, address) } by {
    @kept_trip_goes_alike(rules, address)
  }
}
