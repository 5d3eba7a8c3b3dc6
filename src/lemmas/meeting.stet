// Lemmas on which rules a visitor meets.
part of trip

// A visitor meets the rule of their next hop, and then whichever they meet after it.
pub proof fn Routing.meets_by_hop(self, visitor: Visitor) {
  claim every source: Source {
    @meets(visitor, source)
      == (@hop(visitor) is some(next)
        and (@rules.best_for(visitor.address)?.source() == source or @meets(next, source)))
  } by {
    @meets_in(visitor, source, 1)
    if @hop(visitor) is some(next) {
      prove every hops: Hops {
        if @meets_within(next, source, hops.count) { @meets(visitor, source) }
      } by {
        @meets_in(visitor, source, hops.count + 1)
      }

      prove every hops: Hops {
        if @meets_within(visitor, source, hops.count) {
          @rules.best_for(visitor.address)?.source() == source or @meets(next, source)
        }
      } by {
        @meets_in(next, source, hops.count - 1)
      }
    }
  }
}

proof fn Routing.meets_in(self, visitor: Visitor, source: Source, count: Int) {
  claim if @meets_within(visitor, source, count) { @meets(visitor, source) }

  prove @meets_within(visitor, source, Hops { count }.count)
    == @meets_within(visitor, source, count)
}
