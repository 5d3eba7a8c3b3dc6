// Lemmas on leaving out rules that a visitor doesn't meet.
part of trip

// `fewer` has the rules that the visitor meets, and no source that's new.
pub spec fn Routing.is_enough(self, fewer: RuleSet, visitor: Visitor) -> Bool {
  every source: Source {
    (if fewer.target(source) is not none { @rules.target(source) is not none })
      and (if @meets(visitor, source) { fewer.target(source) == @rules.target(source) })
  }
}

// An address that reaches a page still does when other rules are left out.
pub proof fn Routing.others_can_go(self, fewer: RuleSet, address: Address, page: Address) {
  require @leads(address, page), @is_enough(fewer, Visitor { address })
  claim Routing { ..self, rules: fewer }.leads(address, page)

  prove every hops: Hops {
    if @page_within(Visitor { address }, hops.count) == page {
      Routing { ..self, rules: fewer }.leads(address, page)
    }
  } by {
    @same_trip(fewer, Visitor { address }, hops.count)
  }
}

proof fn Routing.same_trip(self, fewer: RuleSet, visitor: Visitor, hops: Int) {
  require @is_enough(fewer, visitor)
  decreases hops
  claim if @page_within(visitor, hops) is some(page) {
    Routing { ..self, rules: fewer }.page_within(visitor, hops) == page
  }

  if hops >= 0 and @hop(visitor) is some(next) and @rules.best_for(visitor.address) is some(rule) {
    @meets_by_hop(visitor)
    still_best(@rules, fewer, visitor.address, rule)
    @same_trip(fewer, next, hops - 1)
  }
}

proof fn still_best(rules: RuleSet, fewer: RuleSet, address: Address, best: Rule) {
  require rules.best_for(address) == best, fewer.holds(best)
  require every source: Source {
    if fewer.target(source) is not none { rules.target(source) is not none }
  }

  claim fewer.best_for(address) == best

  if fewer.best_for(address) is some(other) { prove rules.target(other.source()) is not none }
}

// An exact rule that helps any address helps its own.
pub proof fn Routing.exact_rule_arrives(self, from: Address, address: Address) {
  require @helps(Source { kind: :exact, from }, address)
  claim @arrives(from)

  prove every hops: Hops {
    if @meets_within(Visitor { address }, Source { kind: :exact, from }, hops.count) {
      @arrives(from)
    }
  } by {
    @exact_rule_ends_alike(from, Visitor { address }, hops.count)
  }
}

proof fn Routing.exact_rule_ends_alike(self, from: Address, visitor: Visitor, hops: Int) {
  decreases hops
  claim if @meets_within(visitor, Source { kind: :exact, from }, hops) {
    every page: Address {
      if @takes(visitor, page) { @leads(from, page) }
    }
  }

  if hops > 0 and @hop(visitor) is some(next) { @exact_rule_ends_alike(from, next, hops - 1) }
}
