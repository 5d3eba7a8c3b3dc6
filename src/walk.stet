// Walks one address through the exact and prefix rules, to answer one of two questions. `follow`
// finds where it ends, and `first_overshoot` finds the dead end of one that runs away.
//
// Both take one hop at a time, put each rule that they walk through in `fired`, and stop at the
// same limits. Both leave their answer in a cache for each exact rule on the way, so that a long
// chain is only walked once. A later walk stops there, so its `fired` skips the rest of the chain.
//
// They differ in two ways:
// - `follow` takes any address, so it keeps the places that it has been, to notice a loop.
//   `first_overshoot` takes only a runaway, which never loops, so it just counts its prefix hops.
// - `follow` goes on to the end of the trip. `first_overshoot` stops at the overshoot, since the
//   rules after that don't help the address, and their own addresses may overshoot somewhere else.
import json { Json }
import ./address { Address }
import ./rule_index { RuleIndex }
import ./rule_set { Rule, Source }
import ./trip { Routing, Visitor }

// A rule from /a/ to /a/b/ makes new addresses forever, so prefix rules need a limit on how many
// may fire in a row. A chain of exact rules can be any length.
const max_prefix_hops = 50

// `runaway` means too many prefix rules in a row, or an address that grew too long.
pub type Fault = no_rule | missing_destination | loops | runaway
pub Fault is Json { loops as "loop" }

// Where following an address ends.
pub type End = page(Address) | missing(Address) | loops | runaway

pub fn End.fault(self) -> Fault? {
  match self {
    :page(_) => none
    :missing(_) => :missing_destination
    :loops => :loops
    :runaway => :runaway
  }
}

// Each cache has an answer for the `from` of each exact rule that its walk has been through.
pub data EndCache { answers: Map<Address, Frozen<End>> = Map() }
pub data OvershootCache { answers: Map<Address, Frozen<Address?>> = Map() }

// The end is a page or a missing one just if the address stops somewhere, and then it's that stop.
// Otherwise it tells a runaway from a loop.
pub spec fn is_true_end(end: End, address: Address, routing: Routing) -> Bool {
  (if end is :page(page) { routing.leads(address, page) })
    and (if end is :missing(last) { routing.takes(Visitor { address }, last) })
    and (end is :runaway) == routing.runs_away(address, [])
    and every stop: Address {
      if routing.takes(Visitor { address }, stop) {
        if routing.pages.has(stop) { end == :page(stop) } else { end == :missing(stop) }
      }
    }
}

spec fn is_true_overshoot(overshoot: Address?, address: Address, routing: Routing) -> Bool {
  every place: Address {
    (overshoot == place) == routing.first_overshoots(Visitor { address }, place)
  }
}

pub spec fn EndCache.is_true(self, routing: Routing) -> Bool {
  every address, answer in @answers {
    routing.rules.exact.has(address) and is_true_end(answer.value, address, routing)
  }
}

pub spec fn OvershootCache.is_true(self, routing: Routing) -> Bool {
  every address, answer in @answers {
    routing.rules.exact.has(address) and is_true_overshoot(answer.value, address, routing)
  }
}

// The rule takes a cached address to this stop, so a later walk to there may skip it.
pub spec fn EndCache.skips(self, source: Source, stop: Address, routing: Routing) -> Bool {
  any address, _ in @answers {
    routing.takes(Visitor { address }, stop) and routing.meets(Visitor { address }, source)
  }
}

// The rule takes a cached address to this overshoot, so a later walk to there may skip it.
pub spec fn OvershootCache.skips(self, source: Source, place: Address, routing: Routing) -> Bool {
  any address, _ in @answers {
    routing.first_overshoots(Visitor { address }, place)
      and routing.meets_early(Visitor { address }, source)
  }
}

spec fn ends_alike(address: Address, visitor: Visitor, routing: Routing) -> Bool {
  every stop: Address {
    routing.takes(Visitor { address }, stop) == routing.takes(visitor, stop)
  }
}

spec fn overshoots_alike(address: Address, visitor: Visitor, routing: Routing) -> Bool {
  every place: Address {
    routing.first_overshoots(Visitor { address }, place) == routing.first_overshoots(visitor, place)
  }
}

// Returns where the address ends.
pub fn follow(
  index: RuleIndex,
  pages: Set<Address>,
  start: Address,
  edit cache: EndCache,
  edit fired: Set<Source>,
) -> End {
  spec routing = Routing { rules: index.rules, pages }
  proved require cache.is_true(routing) and fired.is_empty()
  claim cache.is_true(routing) and is_true_end(result, start, routing)
  claim every source in fired { source.kind is not :fallback }
  claim if result is :page(_) {
    every source in fired { routing.helps(source, start) }
  }

  claim if result is :page(stop) | :missing(stop) {
    every source: Source {
      if routing.meets(Visitor { address: start }, source) {
        fired.has(source) or (old cache).skips(source, stop, routing)
      }
    }
  }

  claim every source: Source {
    every stop: Address {
      if cache.skips(source, stop, routing) {
        (old cache).skips(source, stop, routing)
          or (routing.takes(Visitor { address: start }, stop)
            and routing.meets(Visitor { address: start }, source))
      }
    }
  }

  var at = start, end = End.runaway
  var exact_hops = Set<Address>(), prefix_hops = List<Address>()
  loop {
    spec visitor = Visitor { address: at, run: prefix_hops.size }

    invariant end is :runaway and prefix_hops.size <= max_prefix_hops
    invariant every source in fired { source.kind is not :fallback }
    invariant ends_alike(start, visitor, routing)
    invariant every hop in prefix_hops { routing.is_behind(hop, at) }
    invariant every hop in exact_hops {
      index.rules.exact.has(hop)
        and routing.is_behind(hop, at)
        and ends_alike(hop, visitor, routing)
    }

    invariant routing.runs_away(start, []) == routing.runs_away(at, prefix_hops)
    invariant every hop in prefix_hops { not index.rules.exact.has(hop) }
    invariant every hop in exact_hops { routing.runs_on(hop, at, prefix_hops) }

    invariant every source: Source {
      routing.meets(Visitor { address: start }, source)
        == (fired.has(source) or routing.meets(visitor, source))
    }

    invariant every hop in exact_hops {
      every source: Source {
        if routing.meets(Visitor { address: hop }, source) {
          routing.meets(Visitor { address: start }, source)
        }
      }
    }

    proof routing.meets_by_hop(visitor)
    proof routing.meets_by_hop(Visitor { address: at })
    proof routing.arrives_by_hop(visitor)
    proof routing.arrives_by_hop(Visitor { address: at })
    proof if routing.hop(visitor) is some(next) { routing.hop_leaves_behind(visitor, next) }
    proof routing.runs_away_by_hop(at, prefix_hops)
    proof routing.runs_away_by_hop(at, [])
    proof if routing.hop(visitor) is some(next) and not prefix_hops.has(at) {
      routing.hop_runs_on(at, prefix_hops, next)
    }

    if pages.has(at) {
      end = :page(at)
      break
    }

    if cache.answers.get(at) is some(cached) {
      end = cached.value
      break
    }

    if exact_hops.has(at) or prefix_hops.has(at) {
      proof routing.loop_never_arrives(visitor)
      proof if exact_hops.has(at) { routing.loop_never_runs_away(at, prefix_hops) }
      end = :loops
      break
    }

    rule = index.best_for(at) else {
      end = :missing(at)
      break
    }

    fired.add(rule.source())
    match rule.kind {
      :exact => {
        exact_hops.add(at)
        prefix_hops.clear()
      }
      :prefix => prefix_hops.push(at)
      :fallback => panic("`best_for` never chooses a fallback")
    }

    if prefix_hops.size > max_prefix_hops { break }
    at = rule.apply(at) else break
  }

  prove is_true_end(end, start, routing)
  prove every hop in exact_hops { routing.runs_away(hop, []) == routing.runs_away(start, []) }
  prove every hop in exact_hops { is_true_end(end, hop, routing) }
  answer = Frozen.of(end)
  for hop in exact_hops { cache.answers[hop] = answer }
  end
}

// Returns the first place on a runaway's trip where a rule overshoots, if there is one.
pub fn first_overshoot(
  index: RuleIndex,
  pages: Set<Address>,
  start: Address,
  edit cache: OvershootCache,
  edit fired: Set<Source>,
) -> Address? {
  spec routing = Routing { rules: index.rules, pages }
  proved require routing.runs_away(start, [])  // A loop would never end here.
  proved require cache.is_true(routing) and fired.is_empty()
  claim cache.is_true(routing) and is_true_overshoot(result, start, routing)
  claim every source in fired { source.kind is not :fallback }
  claim if result is some(place) {
    every source: Source {
      if routing.meets_early(Visitor { address: start }, source) {
        fired.has(source) or (old cache).skips(source, place, routing)
      }
    }
  }

  claim every source: Source {
    every place: Address {
      if cache.skips(source, place, routing) {
        (old cache).skips(source, place, routing)
          or (result == place and routing.meets_early(Visitor { address: start }, source))
      }
    }
  }

  var at = start, run = 0, exact_hops = List<Address>()
  var overshoot: Address? = none
  loop {
    spec visitor = Visitor { address: at, run }

    invariant overshoot is none and 0 <= run <= max_prefix_hops
    invariant every source in fired { source.kind is not :fallback }
    invariant overshoots_alike(start, visitor, routing)
    invariant every hop in exact_hops {
      index.rules.exact.has(hop) and overshoots_alike(hop, visitor, routing)
    }

    invariant every source: Source {
      routing.meets_early(Visitor { address: start }, source)
        == (fired.has(source) or routing.meets_early(visitor, source))
    }

    invariant every hop in exact_hops {
      every source: Source {
        if routing.meets_early(Visitor { address: hop }, source) {
          routing.meets_early(Visitor { address: start }, source)
        }
      }
    }

    proof routing.overshoots_by_hop(visitor)
    proof routing.overshoots_by_hop(Visitor { address: at })

    if cache.answers.get(at) is some(cached) {
      overshoot = cached.value
      break
    }

    if pages.has(at) { panic("a runaway never reaches a page") }
    rule = index.best_for(at) else panic("a runaway always has a rule")
    if overshoots(rule, at) {
      overshoot = at
      break
    }

    fired.add(rule.source())
    if rule.kind is :exact {
      exact_hops.push(at)
      run = 0
    } else {
      run += 1
    }

    if run > max_prefix_hops { break }
    at = rule.apply(at) else break
  }

  answer = Frozen.of(overshoot)
  for hop in exact_hops { cache.answers[hop] = answer }
  overshoot
}

// The rule points inward, and the place is already under its `to`.
fn overshoots(rule: Rule, place: Address) -> Bool {
  rule.kind is :prefix
    and rule.to.size > rule.from.size
    and rule.to.starts_with(rule.from)
    and place.starts_with(rule.to)
}
