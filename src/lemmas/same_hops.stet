// Lemmas on a trip that keeps every rule that fires on it, whether or not it ever stops.
part of trip

// `fewer` lacks only exact rules that the visitor doesn't meet.
pub spec fn Routing.keeps_trip(self, fewer: RuleSet, visitor: Visitor) -> Bool {
  @is_enough(fewer, visitor) and every source: Source {
    source.kind is not :prefix or fewer.target(source) == @rules.target(source)
  }
}

// The address runs away, overshoots and meets rules just as it did.
pub spec fn Routing.goes_alike(self, other: Routing, address: Address) -> Bool {
  visitor = Visitor { address }
  @runs_away(address, []) == other.runs_away(address, [])
    and (every place: Address {
      @first_overshoots(visitor, place) == other.first_overshoots(visitor, place)
    })
    and every source: Source {
      @meets(visitor, source) == other.meets(visitor, source)
        and @meets_early(visitor, source) == other.meets_early(visitor, source)
    }
}

pub proof fn Routing.kept_trip_goes_alike(self, fewer: RuleSet, address: Address) {
  spec (visitor, other) = (Visitor { address }, Routing { ..self, rules: fewer })

  require @keeps_trip(fewer, visitor)

  claim @goes_alike(other, address)

  prove every hops: Hops {
    @runs_away_within(address, [], hops.count) == other.runs_away_within(address, [], hops.count)
  } by {
    @same_runaway(fewer, address, [], hops.count)
  }

  prove every hops: Hops {
    @overshoot_within(visitor, hops.count) == other.overshoot_within(visitor, hops.count)
  } by {
    @same_overshoot(fewer, visitor, hops.count)
  }

  prove every source: Source {
    every hops: Hops { @meets_alike(other, visitor, source, hops.count) }
  } by {
    @same_meeting(fewer, visitor, source, hops.count)
  }
}

proof fn Routing.same_hop(self, fewer: RuleSet, visitor: Visitor) {
  require @keeps_trip(fewer, visitor)

  spec (at, other) = (visitor.address, Routing { ..self, rules: fewer })
  claim @pages.has(at) or fewer.best_for(at) == @rules.best_for(at)
  claim other.hop(visitor) == @hop(visitor)
  claim other.is_stop(at) == @is_stop(at) and other.is_overshoot(at) == @is_overshoot(at)
  claim @pages.has(at) or other.rules.exact.has(at) == @rules.exact.has(at)
  claim if @hop(visitor) is some(next) { @keeps_trip(fewer, next) }

  @meets_by_hop(visitor)
  if fewer.best_for(at) is some(rule) { prove @rules.target(rule.source()) is not none }
  if not @pages.has(at) and @rules.best_for(at) is some(rule) {
    prove fewer.target(rule.source()) == @rules.target(rule.source())
  }
}

proof fn Routing.same_runaway(self, fewer: RuleSet, address: Address, run: [Address], hops: Int) {
  spec visitor = Visitor { address, run: run.size }

  require @keeps_trip(fewer, visitor)
  decreases hops

  claim @runs_away_within(address, run, hops)
    == Routing { ..self, rules: fewer }.runs_away_within(address, run, hops)

  @same_hop(fewer, visitor)
  if hops >= 0 and @hop(visitor) is some(next) {
    @same_runaway(fewer, next.address, @run_after(address, run), hops - 1)
  }
}

proof fn Routing.same_overshoot(self, fewer: RuleSet, visitor: Visitor, hops: Int) {
  require @keeps_trip(fewer, visitor)
  decreases hops
  claim @overshoot_within(visitor, hops)
    == Routing { ..self, rules: fewer }.overshoot_within(visitor, hops)

  @same_hop(fewer, visitor)
  if hops >= 0 and @hop(visitor) is some(next) { @same_overshoot(fewer, next, hops - 1) }
}

spec fn Routing.meets_alike(
  self,
  other: Routing,
  visitor: Visitor,
  source: Source,
  hops: Int,
) -> Bool {
  @meets_within(visitor, source, hops) == other.meets_within(visitor, source, hops)
    and @meets_early_within(visitor, source, hops)
      == other.meets_early_within(visitor, source, hops)
}

proof fn Routing.same_meeting(self, fewer: RuleSet, visitor: Visitor, source: Source, hops: Int) {
  require @keeps_trip(fewer, visitor)
  decreases hops
  claim @meets_alike(Routing { ..self, rules: fewer }, visitor, source, hops)

  @same_hop(fewer, visitor)
  if hops >= 0 and @hop(visitor) is some(next) { @same_meeting(fewer, next, source, hops - 1) }
}
