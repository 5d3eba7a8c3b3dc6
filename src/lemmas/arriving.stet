// Lemmas on where a visitor stops, and on why a loop never does.
part of trip

// A visitor reaches the stop that they're at, or else whichever they reach after their next hop.
pub proof fn Routing.arrives_by_hop(self, visitor: Visitor) {
  claim every stop: Address {
    @takes(visitor, stop) == match @hop(visitor) {
      some(next) => @takes(next, stop)
      none => @is_stop(stop) and stop == visitor.address
    }
  }
}

// More hops, or a shorter run behind them, never stop a visitor.
proof fn Routing.slack_is_harmless(self, visitor: Visitor, hops: Int, run: Int, more: Int) {
  require run <= visitor.run, hops <= more
  decreases hops
  claim if @stop_within(visitor, hops) is some(stop) {
    @stop_within(Visitor { ..visitor, run }, more) == stop
  }

  if hops >= 0 and @hop(visitor) is some(next) and @hop(Visitor { ..visitor, run }) is some(other) {
    @slack_is_harmless(next, hops - 1, other.run, more - 1)
  }
}

// A visitor has at most one stop.
pub proof fn Routing.stops_once(self, visitor: Visitor, one: Address, other: Address) {
  require @takes(visitor, one), @takes(visitor, other)
  claim one == other

  prove every first: Hops {
    every second: Hops {
      if @stop_within(visitor, first.count) == one
          and @stop_within(visitor, second.count) == other {
        one == other
      }
    }
  } by {
    spec most = max(first.count, second.count)
    @slack_is_harmless(visitor, first.count, visitor.run, most)
    @slack_is_harmless(visitor, second.count, visitor.run, most)
  }
}

// If `earlier` reaches a stop, `later` reaches one in fewer hops.
pub spec fn Routing.is_behind(self, earlier: Address, later: Address) -> Bool {
  opaque
  every hops: Hops { @is_behind_at(earlier, later, hops.count) }
}

spec fn Routing.is_behind_at(self, earlier: Address, later: Address, hops: Int) -> Bool {
  if @stop_within(Visitor { address: earlier }, hops) is not none {
    @stop_within(Visitor { address: later }, hops - 1) is not none
  }
}

// A hop leaves behind its own address, and all that were behind that.
pub proof fn Routing.hop_leaves_behind(self, visitor: Visitor, next: Visitor) {
  require visitor.run >= 0, @hop(visitor) == next

  spec (at, after) = (visitor.address, next.address)
  claim @is_behind(at, after)
  claim every earlier: Address {
    if @is_behind(earlier, at) { @is_behind(earlier, after) }
  } by {
    prove every hops: Hops { @is_behind_at(earlier, after, hops.count) } by {
      @slack_is_harmless(Visitor { address: after }, hops.count - 2, 0, hops.count - 1)
    }
  }

  prove every hops: Hops { @is_behind_at(at, after, hops.count) } by {
    if @hop(Visitor { address: at }) is some(fresh) {
      @slack_is_harmless(fresh, hops.count - 1, 0, hops.count - 1)
    }
  }
}

// A visitor who comes back to an address never reaches a stop.
pub proof fn Routing.loop_never_arrives(self, visitor: Visitor) {
  require visitor.run >= 0, @is_behind(visitor.address, visitor.address)
  claim every stop: Address { not @takes(visitor, stop) }

  prove every hops: Hops { @stop_within(visitor, hops.count) is none } by {
    @loop_outlasts(visitor.address, hops.count)
    @slack_is_harmless(visitor, hops.count, 0, hops.count)
  }
}

proof fn Routing.loop_outlasts(self, address: Address, hops: Int) {
  require @is_behind(address, address)
  decreases hops
  claim @stop_within(Visitor { address }, hops) is none

  if hops >= 0 { @loop_outlasts(address, hops - 1) }
}

// An address that reaches a page has no dead end, so no fallback applies to it.
pub proof fn Routing.arrival_never_falls(
  self,
  address: Address,
  folder: Address,
  fallbacks: Map<Address, Address>,
) {
  require @arrives(address)
  claim not @falls_to(address, folder, fallbacks)

  if @runs_away(address, []) { @runaway_never_stops(address) }
  prove every page: Address {
    every dead_end: Address {
      if @leads(address, page) and @takes(Visitor { address }, dead_end) { page == dead_end }
    }
  } by {
    @stops_once(Visitor { address }, page, dead_end)
  }
}
