// Follows a list of addresses through exact and prefix rules, and notes what each rule did for
// them.
import json { Json }
import ./address { Address }
import ./limits { Tally }
import ./rule_index { RuleIndex }
import ./rule_set { RuleSet, Source }
import ./trip { Routing, Visitor }
import ./walk { End, EndCache, Fault, follow }

// An address that doesn't reach a page. `rule` is the first that it meets, and `destination` is the
// missing page that it ends at.
pub data Problem is Json { address: Address, fault: Fault, rule: Source?, destination: Address? }

// What a rule did for the addresses that met it. One that arrives is enough for `:arrived`.
pub type Use = arrived | failed(Fault)

pub data Survey {
  destinations: Map<Address, Address>,  // The page that each redirected address reaches.
  problems: List<Problem>,
  usage: Map<Source, Use>,  // A rule that never fired isn't here.
}

pub spec fn is_one_hop(destinations: Map<Address, Address>, pages: Set<Address>) -> Bool {
  every from, to in destinations { pages.has(to) and not pages.has(from) }
}

// The table has just the addresses that the rules lead to a page, each with the page it's led to.
pub spec fn is_table_for(
  pairs: Map<Address, Address>,
  routing: Routing,
  addresses: [Address],
) -> Bool {
  every from: Address {
    every to: Address {
      (pairs.get(from) == to)
        == (addresses.has(from) and not routing.pages.has(from) and routing.leads(from, to))
    }
  }
}

// The problems are just the addresses that the rules lead to no page.
pub spec fn lists_what_fails(problems: [Problem], routing: Routing, addresses: [Address]) -> Bool {
  every address: Address {
    problems.any(problem => problem.address == address)
      == (addresses.has(address) and not routing.arrives(address))
  }
}

// A rule is marked `:arrived` just if it helps one of the addresses to a page.
pub spec fn marks_what_helps(
  usage: Map<Source, Use>,
  routing: Routing,
  addresses: [Address],
) -> Bool {
  every source: Source {
    (usage.get(source) == :arrived) == any address in addresses { routing.helps(source, address) }
  }
}

// Follows each of the addresses. A page is never redirected, even if a rule matches it.
pub fn survey(
  rules: RuleSet,
  pages: Set<Address>,
  addresses: [Address],
  edit tally: Tally,
) -> Survey {
  spec routing = Routing { rules, pages }
  claim if succeeds { is_one_hop(result.destinations, pages) }
  claim if succeeds { is_table_for(result.destinations, routing, addresses) }
  claim if succeeds { lists_what_fails(result.problems, routing, addresses) }
  claim if succeeds { marks_what_helps(result.usage, routing, addresses) }

  index = RuleIndex(rules)
  var destinations = Map<Address, Address>(), problems = List<Problem>()
  var usage = Map<Source, Use>(), ends = EndCache {}
  for done, address in addresses {
    // `follow` relies on the ends that it remembers from earlier addresses.
    invariant ends.is_true(routing) and is_one_hop(destinations, pages)

    // Each of the survey's claims holds for the addresses so far.
    invariant is_table_for(destinations, routing, addresses[..done])
    invariant lists_what_fails(problems, routing, addresses[..done])
    invariant marks_what_helps(usage, routing, addresses[..done])
    invariant every source: Source {
      every page in pages {
        if ends.skips(source, page, routing) { usage.get(source) == :arrived }
      }
    }

    proof routing.arrives_by_hop(Visitor { address })
    prove if pages.has(address) { routing.leads(address, address) }
    if pages.has(address) { continue }

    spec used_before = usage
    var fired = Set<Source>()
    end = follow(index, pages, address, edit ends, edit fired)
    note_uses(edit usage, fired, end)
    prove every source: Source {
      (usage.get(source) == :arrived)
        == (used_before.get(source) == :arrived or routing.helps(source, address))
    }

    tally.add_end(end)
    rule = index.best_for(address)?.source()
    match end {
      :page(page) => destinations[address] = page
      :missing(_) if rule is none =>
        problems.push(Problem { address, fault: :no_rule, rule, destination: none })
      :missing(destination) =>
        problems.push(Problem { address, fault: :missing_destination, rule, destination })
      :loops => problems.push(Problem { address, fault: :loops, rule, destination: none })
      :runaway => problems.push(Problem { address, fault: :runaway, rule, destination: none })
    }
  }

  Survey { destinations, problems, usage }
}

fn note_uses(edit usage: Map<Source, Use>, fired: Set<Source>, end: End) {
  claim every source: Source {
    (usage.get(source) == :arrived)
      == ((old usage).get(source) == :arrived or (end is :page(_) and fired.has(source)))
  }

  use: Use = if end.fault() is some(fault) { :failed(fault) } else { :arrived }
  for source in fired {
    if use is :arrived or not usage.has(source) { usage[source] = use }
  }
}
