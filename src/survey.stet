// Follows addresses through exact and prefix rules, to a page or to whatever stops them.
import json { Json }
import ./address { Address }
import ./rule_index { RuleIndex }
import ./rule_set { RuleSet, Source }
import ./trip { Routing, Visitor }

// A rule from /a/ to /a/b/ makes new addresses forever, so prefix rules need a limit on how many
// may fire in a row. A chain of exact rules can be any length.
pub const max_prefix_hops = 50

// Many short addresses can lead to one long one, so a small batch can have a huge table or report.
pub const max_destination_bytes = 25_000_000

// Each case is a limit that the batch passes. README.md says how they're counted.
pub table TooLarge | limit: Literal {
  rules            | "100,000 rules"
  redirects        | "200,000 redirects"
  addresses        | "25 MB of addresses, where a page counts again for each redirect to it"
  destinations     | "25 MB of destinations, counting missing ones, once for each address that ends there"
}

// `runaway` means too many prefix rules in a row, or an address that grew too long.
pub type Fault = no_rule | missing_destination | loops | runaway
pub Fault is Json { loops as "loop" }

// An address that doesn't reach a page. `rule` is the first that it meets, and `destination` is the
// missing page that it ends at.
pub data Problem is Json { address: Address, fault: Fault, rule: Source?, destination: Address? }

// What a rule did for the addresses that met it. One that arrives is enough for `:arrived`.
pub type Use = arrived | failed(Fault)

pub data Survey {
  destinations: Map<Address, Address>,  // The page that each redirected address reaches.
  problems: List<Problem>,
  usage: Map<Source, Use>,  // A rule that never fired isn't here.
}

pub spec fn is_one_hop(destinations: Map<Address, Address>, pages: Set<Address>) -> Bool {
  every from, to in destinations { pages.has(to) and not pages.has(from) }
}

// The table has just the addresses that the rules lead to a page, each with the page it's led to.
pub spec fn is_table_for(
  pairs: Map<Address, Address>,
  routing: Routing,
  addresses: [Address],
) -> Bool {
  every from: Address {
    every to: Address {
      (pairs.get(from) == to)
        == (addresses.has(from) and not routing.pages.has(from) and routing.leads(from, to))
    }
  }
}

// The problems are just the addresses that the rules lead to no page.
pub spec fn lists_what_fails(problems: [Problem], routing: Routing, addresses: [Address]) -> Bool {
  every address: Address {
    problems.any(problem => problem.address == address)
      == (addresses.has(address) and not routing.arrives(address))
  }
}

// A rule is marked `:arrived` just if it helps one of the addresses to a page.
pub spec fn marks_what_helps(
  usage: Map<Source, Use>,
  routing: Routing,
  addresses: [Address],
) -> Bool {
  every source: Source {
    (usage.get(source) == :arrived) == any address in addresses { routing.helps(source, address) }
  }
}

// Follows each of the addresses. A page is never redirected, even if a rule matches it.
// `counted` is the bytes of destinations that the caller has found already.
pub fn survey(
  rules: RuleSet,
  pages: Set<Address>,
  addresses: [Address],
  counted: Int = 0,
) -> Survey {
  spec routing = Routing { rules, pages }
  claim if succeeds { is_one_hop(result.destinations, pages) }
  claim if succeeds { is_table_for(result.destinations, routing, addresses) }
  claim if succeeds { lists_what_fails(result.problems, routing, addresses) }
  claim if succeeds { marks_what_helps(result.usage, routing, addresses) }

  index = RuleIndex(rules)
  var destinations = Map<Address, Address>(), problems = List<Problem>()
  var usage = Map<Source, Use>(), ends = Map<Address, Frozen<End>>(), destination_bytes = counted
  for done, address in addresses {
    // `follow` relies on the ends that it remembers from earlier addresses.
    invariant are_true(ends, routing) and is_one_hop(destinations, pages)

    // Each of the survey's claims holds for the addresses so far.
    invariant is_table_for(destinations, routing, addresses[..done])
    invariant lists_what_fails(problems, routing, addresses[..done])
    invariant marks_what_helps(usage, routing, addresses[..done])
    invariant every source: Source {
      every page in pages {
        if is_cached(source, page, ends, routing) { usage.get(source) == :arrived }
      }
    }

    proof routing.arrives_by_hop(Visitor { address })
    prove if pages.has(address) { routing.leads(address, address) }
    if pages.has(address) { continue }

    spec used_before = usage
    var fired = Set<Source>()
    end = follow(index, pages, address, edit ends, edit fired)
    note_uses(edit usage, fired, end)
    prove every source: Source {
      (usage.get(source) == :arrived)
        == (used_before.get(source) == :arrived or routing.helps(source, address))
    }

    if end is :page(last) | :missing(last) { destination_bytes += last.size }
    if destination_bytes > max_destination_bytes { fail TooLarge.destinations }

    rule = index.best_for(address)?.source()
    match end {
      :page(page) => destinations[address] = page
      :missing(_) if rule is none =>
        problems.push(Problem { address, fault: :no_rule, rule, destination: none })
      :missing(destination) =>
        problems.push(Problem { address, fault: :missing_destination, rule, destination })
      :loops => problems.push(Problem { address, fault: :loops, rule, destination: none })
      :runaway => problems.push(Problem { address, fault: :runaway, rule, destination: none })
    }
  }

  Survey { destinations, problems, usage }
}

// Where following an address ends.
pub type End = page(Address) | missing(Address) | loops | runaway

pub fn End.use(self) -> Use {
  match self {
    :page(_) => :arrived
    :missing(_) => :failed(:missing_destination)
    :loops => :failed(:loops)
    :runaway => :failed(:runaway)
  }
}

// The end is a page or a missing one just if the address stops somewhere, and then it's that stop.
// Otherwise it tells a runaway from a loop.
pub spec fn is_true(end: End, address: Address, routing: Routing) -> Bool {
  (if end is :page(page) { routing.leads(address, page) })
    and (if end is :missing(last) { routing.takes(Visitor { address }, last) })
    and (end is :runaway) == routing.runs_away(address, [])
    and every stop: Address {
      if routing.takes(Visitor { address }, stop) {
        if routing.pages.has(stop) { end == :page(stop) } else { end == :missing(stop) }
      }
    }
}

pub spec fn are_true(ends: Map<Address, Frozen<End>>, routing: Routing) -> Bool {
  every address, end in ends {
    routing.rules.exact.has(address) and is_true(end.value, address, routing)
  }
}

// The rule takes an address whose end is remembered to this stop, so `follow` may not walk through
// it again.
pub spec fn is_cached(
  source: Source,
  stop: Address,
  ends: Map<Address, Frozen<End>>,
  routing: Routing,
) -> Bool {
  any address, _ in ends {
    routing.takes(Visitor { address }, stop) and routing.meets(Visitor { address }, source)
  }
}

spec fn ends_alike(address: Address, visitor: Visitor, routing: Routing) -> Bool {
  every stop: Address {
    routing.takes(Visitor { address }, stop) == routing.takes(visitor, stop)
  }
}

// `ends` has the end of each exact rule that has been followed, so that a long chain is only walked
// once. `fired` gets the rules that this call walks through.
pub fn follow(
  index: RuleIndex,
  pages: Set<Address>,
  start: Address,
  edit ends: Map<Address, Frozen<End>>,
  edit fired: Set<Source>,
) -> End {
  spec routing = Routing { rules: index.rules, pages }
  proved require are_true(ends, routing)
  proved require fired.is_empty()
  claim are_true(ends, routing) and is_true(result, start, routing)
  claim every source in fired { source.kind is not :fallback }
  claim if result is :page(_) {
    every source in fired { routing.helps(source, start) }
  }

  claim if result is :page(stop) | :missing(stop) {
    every source: Source {
      if routing.meets(Visitor { address: start }, source) {
        fired.has(source) or is_cached(source, stop, old ends, routing)
      }
    }
  }

  claim every source: Source {
    every stop: Address {
      if is_cached(source, stop, ends, routing) {
        is_cached(source, stop, old ends, routing)
          or (routing.takes(Visitor { address: start }, stop)
            and routing.meets(Visitor { address: start }, source))
      }
    }
  }

  var at = start, end = End.runaway
  var exact_hops = Set<Address>(), prefix_hops = List<Address>()
  loop {
    spec visitor = Visitor { address: at, run: prefix_hops.size }

    invariant end is :runaway and prefix_hops.size <= max_prefix_hops
    invariant every source in fired { source.kind is not :fallback }
    invariant ends_alike(start, visitor, routing)
    invariant every hop in prefix_hops { routing.is_behind(hop, at) }
    invariant every hop in exact_hops {
      index.rules.exact.has(hop)
        and routing.is_behind(hop, at)
        and ends_alike(hop, visitor, routing)
    }

    invariant routing.runs_away(start, []) == routing.runs_away(at, prefix_hops)
    invariant every hop in prefix_hops { not index.rules.exact.has(hop) }
    invariant every hop in exact_hops { routing.runs_on(hop, at, prefix_hops) }

    invariant every source: Source {
      routing.meets(Visitor { address: start }, source)
        == (fired.has(source) or routing.meets(visitor, source))
    }

    invariant every hop in exact_hops {
      every source: Source {
        if routing.meets(Visitor { address: hop }, source) {
          routing.meets(Visitor { address: start }, source)
        }
      }
    }

    proof routing.meets_by_hop(visitor)
    proof routing.meets_by_hop(Visitor { address: at })
    proof routing.arrives_by_hop(visitor)
    proof routing.arrives_by_hop(Visitor { address: at })
    proof if routing.hop(visitor) is some(next) { routing.hop_leaves_behind(visitor, next) }
    proof routing.runs_away_by_hop(at, prefix_hops)
    proof routing.runs_away_by_hop(at, [])
    proof if routing.hop(visitor) is some(next) and not prefix_hops.has(at) {
      routing.hop_runs_on(at, prefix_hops, next)
    }

    if pages.has(at) {
      end = :page(at)
      break
    }

    if ends.get(at) is some(known) {
      end = known.value
      break
    }

    if exact_hops.has(at) or prefix_hops.has(at) {
      proof routing.loop_never_arrives(visitor)
      proof if exact_hops.has(at) { routing.loop_never_runs_away(at, prefix_hops) }
      end = :loops
      break
    }

    rule = index.best_for(at) else {
      end = :missing(at)
      break
    }

    fired.add(rule.source())
    match rule.kind {
      :exact => {
        exact_hops.add(at)
        prefix_hops.clear()
      }
      :prefix => prefix_hops.push(at)
      :fallback => panic("`best_for` never chooses a fallback")
    }

    if prefix_hops.size > max_prefix_hops { break }
    at = rule.apply(at) else break
  }

  prove is_true(end, start, routing)
  prove every hop in exact_hops { routing.runs_away(hop, []) == routing.runs_away(start, []) }
  prove every hop in exact_hops { is_true(end, hop, routing) }
  shared_end = Frozen.of(end)
  for hop in exact_hops { ends[hop] = shared_end }
  end
}

fn note_uses(edit usage: Map<Source, Use>, fired: Set<Source>, end: End) {
  claim every source: Source {
    (usage.get(source) == :arrived)
      == ((old usage).get(source) == :arrived or (end is :page(_) and fired.has(source)))
  }

  use = end.use()
  for source in fired {
    if use is :arrived or not usage.has(source) { usage[source] = use }
  }
}
