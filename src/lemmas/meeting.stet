// Lemmas on which rules a visitor meets.
part of trip

// A visitor meets the rule of their next hop, and then whichever they meet after it.
pub proof fn Routing.meets_by_hop(self, visitor: Visitor) {
  claim every source: Source {
    @meets(visitor, source)
      == (@hop(visitor) is some(next)
        and (@rules.best_for(visitor.address)?.source() == source or @meets(next, source)))
  } by {
    @meets_in(visitor, source, 1)
  }
}

proof fn Routing.meets_in(self, visitor: Visitor, source: Source, count: Int) {
  claim if @meets_within(visitor, source, count) { @meets(visitor, source) }
}
