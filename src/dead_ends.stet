// Finds the place where a lost address is left, which decides its fallback.
import ./address { Address }
import ./rule_index { RuleIndex }
import ./rule_set { Source }
import ./trip { Routing }
import ./walk { EndCache, first_overshoot, follow, OvershootCache }

pub data DeadEnd { place: Address, is_runaway: Bool }

// Finds many addresses' dead ends under one set of rules, and walks each chain only once or twice.
pub data DeadEnds { ends: EndCache = EndCache {}, overshoots: OvershootCache = OvershootCache {} }

pub spec fn DeadEnds.is_true(self, routing: Routing) -> Bool {
  @ends.is_true(routing) and @overshoots.is_true(routing)
}

// The rule takes a cached address to this dead end, so a later walk to there may skip it.
pub spec fn DeadEnds.skips(self, source: Source, place: Address, routing: Routing) -> Bool {
  not routing.pages.has(place)
    and (@ends.skips(source, place, routing) or @overshoots.skips(source, place, routing))
}

// `fired` gets the rules that this call walks through before the dead end.
pub fn DeadEnds.find(
  edit self,
  index: RuleIndex,
  pages: Set<Address>,
  address: Address,
  edit fired: Set<Source>,
) -> DeadEnd? {
  spec routing = Routing { rules: index.rules, pages }
  proved require @is_true(routing) and fired.is_empty()
  claim @is_true(routing)
  claim every place: Address { (result?.place == place) == routing.strands(address, place) }
  claim every source in fired { source.kind is not :fallback }
  claim if result is some(dead_end) {
    every source: Source {
      if routing.meets_before_dead_end(address, source) {
        fired.has(source) or (old self).skips(source, dead_end.place, routing)
      }
    }
  }

  claim every source: Source {
    every place: Address {
      if @skips(source, place, routing) {
        (old self).skips(source, place, routing)
          or (result?.place == place and routing.meets_before_dead_end(address, source))
      }
    }
  }

  match take follow(index, pages, address, edit @ends, edit fired) {
    :missing(place) => DeadEnd { place, is_runaway: false }
    :runaway => {
      fired.clear()  // The rules after its dead end don't help it.
      place = try first_overshoot(index, pages, address, edit @overshoots, edit fired)
      DeadEnd { place, is_runaway: true }
    }
    :page(_) | :loops => none
  }
}
