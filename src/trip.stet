// What it means for rules to lead an address to a page, for claims to use. A visitor takes one hop
// at a time, and unlike survey.stet, remembers nothing.
part lemmas/arriving, lemmas/meeting, lemmas/dropping

import ./address { Address }
import ./rule_set { Rule, RuleSet, Source }

pub spec data Routing { rules: RuleSet, pages: Set<Address> }

// A visitor at `address`, who has just been moved by `run` prefix rules in a row.
pub spec data Visitor { address: Address, run: Int = 0 }

pub spec data Hops { count: Int }

// Where the best rule sends the visitor. Nobody leaves a page, or takes 51 prefix rules in a row.
pub spec fn Routing.hop(self, visitor: Visitor) -> Visitor? {
  if @pages.has(visitor.address) { return none }
  rule = try @rules.best_for(visitor.address)
  run = if rule.kind is :exact { 0 } else { visitor.run + 1 }
  if run > 50 { return none }
  Visitor { address: try rule.apply(visitor.address), run }
}

// The page that the visitor reaches in at most `hops`.
pub spec fn Routing.page_within(self, visitor: Visitor, hops: Int) -> Address? {
  decreases hops
  claim if result is some(page) { @pages.has(page) }

  if hops < 0 { return none }
  if @pages.has(visitor.address) { return visitor.address }
  @page_within(try @hop(visitor), hops - 1)
}

// The visitor ends up at this page, however many hops it takes.
pub spec fn Routing.takes(self, visitor: Visitor, page: Address) -> Bool {
  opaque
  any hops: Hops { @page_within(visitor, hops.count) == page }
}

pub spec fn Routing.leads(self, address: Address, page: Address) -> Bool {
  @takes(Visitor { address }, page)
}

pub spec fn Routing.arrives(self, address: Address) -> Bool {
  any page: Address { @leads(address, page) }
}

// One of the visitor's first `hops` is by the rule with this source.
pub spec fn Routing.meets_within(self, visitor: Visitor, source: Source, hops: Int) -> Bool {
  decreases hops

  if hops <= 0 { return false }
  next = @hop(visitor) else return false
  @rules.best_for(visitor.address)?.source() == source or @meets_within(next, source, hops - 1)
}

pub spec fn Routing.meets(self, visitor: Visitor, source: Source) -> Bool {
  opaque
  any hops: Hops { @meets_within(visitor, source, hops.count) }
}

// The address reaches a page, and the rule with this source is on its way.
pub spec fn Routing.helps(self, source: Source, address: Address) -> Bool {
  @arrives(address) and @meets(Visitor { address }, source)
}
