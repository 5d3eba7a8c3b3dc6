// Lemmas on which page a visitor reaches, and on why a loop reaches none.
part of trip

// A visitor reaches the page that they're on, or else whichever they reach after their next hop.
pub proof fn Routing.arrives_by_hop(self, visitor: Visitor) {
  claim every page: Address {
    @takes(visitor, page) == match @hop(visitor) {
      some(next) => @takes(next, page)
      none => @pages.has(page) and page == visitor.address
    }
  }
}

// More hops, or a shorter run behind them, never stop a visitor.
proof fn Routing.slack_is_harmless(self, visitor: Visitor, hops: Int, run: Int, more: Int) {
  require run <= visitor.run, hops <= more
  decreases hops
  claim if @page_within(visitor, hops) is some(page) {
    @page_within(Visitor { ..visitor, run }, more) == page
  }

  if hops >= 0 and @hop(visitor) is some(next) and @hop(Visitor { ..visitor, run }) is some(other) {
    @slack_is_harmless(next, hops - 1, other.run, more - 1)
  }
}

// If `earlier` reaches a page, `later` reaches one in fewer hops.
pub spec fn Routing.is_behind(self, earlier: Address, later: Address) -> Bool {
  opaque
  every hops: Hops { @is_behind_at(earlier, later, hops.count) }
}

spec fn Routing.is_behind_at(self, earlier: Address, later: Address, hops: Int) -> Bool {
  if @page_within(Visitor { address: earlier }, hops) is not none {
    @page_within(Visitor { address: later }, hops - 1) is not none
  }
}

// A hop leaves behind its own address, and all that were behind that.
pub proof fn Routing.hop_leaves_behind(self, visitor: Visitor, next: Visitor) {
  require visitor.run >= 0, @hop(visitor) == next

  spec (at, after) = (visitor.address, next.address)
  claim @is_behind(at, after)
  claim every earlier: Address {
    if @is_behind(earlier, at) { @is_behind(earlier, after) }
  } by {
    prove every hops: Hops { @is_behind_at(earlier, after, hops.count) } by {
      @slack_is_harmless(Visitor { address: after }, hops.count - 2, 0, hops.count - 1)
    }
  }

  prove every hops: Hops { @is_behind_at(at, after, hops.count) } by {
    if @hop(Visitor { address: at }) is some(fresh) {
      @slack_is_harmless(fresh, hops.count - 1, 0, hops.count - 1)
    }
  }
}

// A visitor who comes back to an address never reaches a page.
pub proof fn Routing.loop_never_arrives(self, visitor: Visitor) {
  require visitor.run >= 0, @is_behind(visitor.address, visitor.address)
  claim every page: Address { not @takes(visitor, page) }

  prove every hops: Hops { @page_within(visitor, hops.count) is none } by {
    @loop_outlasts(visitor.address, hops.count)
    @slack_is_harmless(visitor, hops.count, 0, hops.count)
  }
}

proof fn Routing.loop_outlasts(self, address: Address, hops: Int) {
  require @is_behind(address, address)
  decreases hops
  claim @page_within(Visitor { address }, hops) is none

  if hops >= 0 { @loop_outlasts(address, hops - 1) }
}
