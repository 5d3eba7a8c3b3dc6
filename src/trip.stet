// What it means for rules to lead an address to a page, for claims to use. A visitor takes one hop
// at a time, and unlike walk.stet, remembers nothing.
part lemmas/arriving, lemmas/meeting, lemmas/dropping, lemmas/running, lemmas/same_hops

import ./address { Address }
import ./rule_set { is_under, Rule, RuleSet, Source }

pub spec data Routing { rules: RuleSet, pages: Set<Address> }

// A visitor at `address`, who has just been moved by `run` prefix rules in a row.
pub spec data Visitor { address: Address, run: Int = 0 }

pub spec data Hops { count: Int }

// Where the best rule sends the visitor. Nobody leaves a page, or takes 51 prefix rules in a row.
pub spec fn Routing.hop(self, visitor: Visitor) -> Visitor? {
  if @pages.has(visitor.address) { return none }
  rule = try @rules.best_for(visitor.address)
  run = if rule.kind is :exact { 0 } else { visitor.run + 1 }
  if run > 50 { return none }
  Visitor { address: try rule.apply(visitor.address), run }
}

// A trip stops at a page, or where there's no exact or prefix rule.
pub spec fn Routing.is_stop(self, address: Address) -> Bool {
  @pages.has(address) or @rules.best_for(address) is none
}

// The stop that the visitor reaches in at most `hops`.
pub spec fn Routing.stop_within(self, visitor: Visitor, hops: Int) -> Address? {
  decreases hops
  claim if result is some(stop) { @is_stop(stop) }

  if hops < 0 { return none }
  if @is_stop(visitor.address) { return visitor.address }
  @stop_within(try @hop(visitor), hops - 1)
}

// The visitor ends up at this stop, however many hops it takes.
pub spec fn Routing.takes(self, visitor: Visitor, stop: Address) -> Bool {
  opaque
  any hops: Hops { @stop_within(visitor, hops.count) == stop }
}

// Exact and prefix rules alone take the address to this page.
pub spec fn Routing.leads(self, address: Address, page: Address) -> Bool {
  @pages.has(page) and @takes(Visitor { address }, page)
}

// The visitor passes a limit in at most `hops`, without coming back to a place in `run`, which has
// those that prefix rules have just moved them from. To come back is to loop.
pub spec fn Routing.runs_away_within(self, address: Address, run: [Address], hops: Int) -> Bool {
  decreases hops

  if hops < 0 or @is_stop(address) or run.has(address) { return false }
  next = @hop(Visitor { address, run: run.size }) else return true
  @runs_away_within(next.address, @run_after(address, run), hops - 1)
}

pub spec fn Routing.run_after(self, address: Address, run: [Address]) -> [Address] {
  if @rules.exact.has(address) { [] } else { run + [address] }
}

pub spec fn Routing.runs_away(self, address: Address, run: [Address]) -> Bool {
  opaque
  any hops: Hops { @runs_away_within(address, run, hops.count) }
}

// A rule that points inward fires here, at a place that's already under its `to`.
pub spec fn Routing.is_overshoot(self, place: Address) -> Bool {
  not @pages.has(place)
    and @rules.best_for(place) is some(rule)
    and rule.kind is :prefix
    and rule.to.size > rule.from.size
    and rule.to.starts_with(rule.from)
    and place.starts_with(rule.to)
}

// The first such place that the visitor reaches, in at most `hops`.
pub spec fn Routing.overshoot_within(self, visitor: Visitor, hops: Int) -> Address? {
  decreases hops
  claim if result is some(place) { @is_overshoot(place) }

  if hops < 0 { return none }
  if @is_overshoot(visitor.address) { return visitor.address }
  @overshoot_within(try @hop(visitor), hops - 1)
}

pub spec fn Routing.first_overshoots(self, visitor: Visitor, place: Address) -> Bool {
  opaque
  any hops: Hops { @overshoot_within(visitor, hops.count) == place }
}

// An address's dead end is where it stops with no page, or if it runs away, its first overshoot.
pub spec fn Routing.strands(self, address: Address, dead_end: Address) -> Bool {
  not @pages.has(dead_end)
    and (@takes(Visitor { address }, dead_end)
      or (@runs_away(address, []) and @first_overshoots(Visitor { address }, dead_end)))
}

pub spec fn Routing.arrives(self, address: Address) -> Bool {
  any page: Address { @leads(address, page) }
}

// One of the visitor's first `hops` is by the rule with this source.
pub spec fn Routing.meets_within(self, visitor: Visitor, source: Source, hops: Int) -> Bool {
  decreases hops
  claim if result { source.kind is not :fallback }

  if hops <= 0 { return false }
  next = @hop(visitor) else return false
  @rules.best_for(visitor.address)?.source() == source or @meets_within(next, source, hops - 1)
}

pub spec fn Routing.meets(self, visitor: Visitor, source: Source) -> Bool {
  opaque
  any hops: Hops { @meets_within(visitor, source, hops.count) }
}

// The address reaches a page, and the rule with this source is on its way.
pub spec fn Routing.helps(self, source: Source, address: Address) -> Bool {
  @arrives(address) and @meets(Visitor { address }, source)
}

// The address has a dead end under `folder`, and none of the fallbacks over that is longer.
pub spec fn Routing.falls_to(
  self,
  address: Address,
  folder: Address,
  fallbacks: Map<Address, Address>,
) -> Bool {
  opaque
  any dead_end: Address {
    @strands(address, dead_end) and is_longest_over(dead_end, folder, fallbacks)
  }
}

pub spec fn is_longest_over(
  dead_end: Address,
  folder: Address,
  fallbacks: Map<Address, Address>,
) -> Bool {
  is_under(dead_end, folder) and every other, _ in fallbacks {
    if is_under(dead_end, other) { other.size <= folder.size }
  }
}

// Of these fallbacks, the one from `folder` applies to the address, and its `to` leads to the page.
pub spec fn Routing.catches_by(
  self,
  fallbacks: Map<Address, Address>,
  address: Address,
  folder: Address,
  page: Address,
) -> Bool {
  fallbacks.get(folder) is some(to) and @falls_to(address, folder, fallbacks) and @leads(to, page)
}

// The rules of all three kinds give the address this page.
pub spec fn Routing.sends(self, address: Address, page: Address) -> Bool {
  @leads(address, page)
    or any folder: Address { @catches_by(@rules.fallback, address, folder, page) }
}

pub spec fn Routing.serves(self, address: Address) -> Bool {
  any page: Address { @sends(address, page) }
}

// One of the visitor's first `hops` is by the rule with this source, and comes before any
// overshoot.
pub spec fn Routing.meets_early_within(self, visitor: Visitor, source: Source, hops: Int) -> Bool {
  decreases hops

  if hops <= 0 or @is_overshoot(visitor.address) { return false }
  next = @hop(visitor) else return false
  @rules.best_for(visitor.address)?.source() == source
    or @meets_early_within(next, source, hops - 1)
}

pub spec fn Routing.meets_early(self, visitor: Visitor, source: Source) -> Bool {
  opaque
  any hops: Hops { @meets_early_within(visitor, source, hops.count) }
}

// The rule with this source fires before the address's dead end, if it has one.
pub spec fn Routing.meets_before_dead_end(self, address: Address, source: Source) -> Bool {
  if @runs_away(address, []) {
    @meets_early(Visitor { address }, source)
  } else {
    @meets(Visitor { address }, source)
  }
}

// The rule with this source is the fallback from `folder`, or is on the way to it or on from it.
pub spec fn Routing.helps_to_catch(
  self,
  fallbacks: Map<Address, Address>,
  address: Address,
  folder: Address,
  source: Source,
) -> Bool {
  source == Source { kind: :fallback, from: folder }
    or @meets_before_dead_end(address, source)
    or (fallbacks.get(folder) is some(to) and @helps(source, to))
}

// The rule with this source helps the address to its page, whether or not it's caught.
pub spec fn Routing.relies_on(self, address: Address, source: Source) -> Bool {
  @helps(source, address) or any folder: Address {
    @helps_to_catch(@rules.fallback, address, folder, source)
      and any page: Address { @catches_by(@rules.fallback, address, folder, page) }
  }
}
