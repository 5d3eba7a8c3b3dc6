// Lemmas on visitors who run away, and on where they first overshoot.
part of trip

// A visitor runs away if they can't take their next hop, or if they do after it.
pub proof fn Routing.runs_away_by_hop(self, address: Address, run: [Address]) {
  claim @runs_away(address, run)
    == (not @is_stop(address)
      and not run.has(address)
      and match @hop(Visitor { address, run: run.size }) {
        some(next) => @runs_away(next.address, @run_after(address, run))
        none => true
      })
}

pub proof fn Routing.runaway_never_stops(self, address: Address) {
  require @runs_away(address, [])
  claim every stop: Address { not @takes(Visitor { address }, stop) }

  prove every hops: Hops {
    if @runs_away_within(address, [], hops.count) {
      every stop: Address { not @takes(Visitor { address }, stop) }
    }
  } by {
    @runaway_outlasts(address, [], hops.count)
  }
}

proof fn Routing.runaway_outlasts(self, address: Address, run: [Address], hops: Int) {
  require @runs_away_within(address, run, hops)
  decreases hops

  spec visitor = Visitor { address, run: run.size }
  claim every stop: Address { not @takes(visitor, stop) }

  if @hop(visitor) is some(next) {
    @runaway_outlasts(next.address, @run_after(address, run), hops - 1)
  }
}

// `earlier` runs away just if `later` does after this run, and then `later` takes fewer hops.
pub spec fn Routing.runs_on(self, earlier: Address, later: Address, run: [Address]) -> Bool {
  opaque
  @runs_away(earlier, []) == @runs_away(later, run)
    and every hops: Hops { @runs_on_at(earlier, later, run, hops.count) }
}

spec fn Routing.runs_on_at(
  self,
  earlier: Address,
  later: Address,
  run: [Address],
  hops: Int,
) -> Bool {
  if @runs_away_within(earlier, [], hops) { @runs_away_within(later, run, hops - 1) }
}

proof fn Routing.more_hops_run_away(self, address: Address, run: [Address], hops: Int) {
  decreases hops
  claim if @runs_away_within(address, run, hops) { @runs_away_within(address, run, hops + 1) }

  if hops >= 0 and @hop(Visitor { address, run: run.size }) is some(next) {
    @more_hops_run_away(next.address, @run_after(address, run), hops - 1)
  }
}

// A hop carries on each earlier address's trip, and an exact rule's own.
pub proof fn Routing.hop_runs_on(self, at: Address, run: [Address], next: Visitor) {
  require @hop(Visitor { address: at, run: run.size }) == next, not run.has(at)

  spec after = @run_after(at, run)
  claim if @rules.exact.has(at) { @runs_on(at, next.address, after) }

  claim every earlier: Address {
    if @runs_on(earlier, at, run) { @runs_on(earlier, next.address, after) }
  } by {
    prove every hops: Hops { @runs_on_at(earlier, next.address, after, hops.count) } by {
      @more_hops_run_away(next.address, after, hops.count - 2)
    }
  }
}

// A visitor who comes back to an exact rule never runs away.
pub proof fn Routing.loop_never_runs_away(self, address: Address, run: [Address]) {
  require @rules.exact.has(address), @runs_on(address, address, run)
  claim not @runs_away(address, run)

  prove every hops: Hops { not @runs_away_within(address, [], hops.count) } by {
    @loop_stays(address, run, hops.count)
  }
}

proof fn Routing.loop_stays(self, address: Address, run: [Address], hops: Int) {
  require @rules.exact.has(address), @runs_on(address, address, run)
  decreases hops
  claim not @runs_away_within(address, [], hops)

  if hops >= 0 { @loop_stays(address, run, hops - 1) }
}

// A visitor first overshoots where they are, or else wherever they do after their next hop.
pub proof fn Routing.overshoots_by_hop(self, visitor: Visitor) {
  claim every place: Address {
    @first_overshoots(visitor, place)
      == if @is_overshoot(visitor.address) {
        place == visitor.address
      } else {
        @hop(visitor) is some(next) and @first_overshoots(next, place)
      }
  }

  claim every source: Source {
    @meets_early(visitor, source)
      == (not @is_overshoot(visitor.address)
        and @hop(visitor) is some(next)
        and (@rules.best_for(visitor.address)?.source() == source or @meets_early(next, source)))
  } by {
    @meets_early_in(visitor, source, 1)
  }
}

proof fn Routing.meets_early_in(self, visitor: Visitor, source: Source, count: Int) {
  claim if @meets_early_within(visitor, source, count) { @meets_early(visitor, source) }
}
