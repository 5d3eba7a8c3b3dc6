// Follows addresses through a set of rules, to a page or to whatever stops them.
import json { Json }
import ./address { Address }
import ./rule_set { RuleSet, Source }

// A rule from /a/ to /a/b/ makes new addresses forever, so prefix rules need a limit on how many
// may fire in a row. A chain of exact rules can be any length.
const max_prefix_hops = 50

// Many short addresses can lead to one long one, so a small batch can have a huge table or report.
const max_destination_bytes = 25_000_000

pub data TooLarge {}

// `runaway` means too many prefix rules in a row, or an address that grew too long.
pub type Fault = no_rule | missing_destination | loops | runaway
pub Fault is Json { loops as "loop" }

// An address that doesn't reach a page. `rule` is the first that it meets, and `destination` is the
// missing page that it ends at.
pub data Problem is Json { address: Address, fault: Fault, rule: Source?, destination: Address? }

// What a rule did for the addresses that met it. One that arrives is enough for `:arrived`.
pub type Use = arrived | failed(Fault)

pub data Survey {
  destinations: Map<Address, Address>,  // The page that each redirected address reaches.
  problems: List<Problem>,
  usage: Map<Source, Use>,  // A rule that never fired isn't here.
}

pub spec fn is_one_hop(destinations: Map<Address, Address>, pages: Set<Address>) -> Bool {
  every from, to in destinations { pages.has(to) and not pages.has(from) }
}

// Follows each of the addresses. A page is never redirected, even if a rule matches it.
pub fn survey(rules: RuleSet, pages: Set<Address>, addresses: [Address]) -> Survey {
  claim if succeeds { is_one_hop(result.destinations, pages) }

  var destinations = Map<Address, Address>(), problems = List<Problem>()
  var usage = Map<Source, Use>(), ends = Map<Address, Frozen<End>>(), destination_bytes = 0
  for address in addresses {
    if pages.has(address) { continue }

    var fired = Set<Source>()
    end = follow(rules, pages, address, edit ends, edit fired)
    for source in fired { note_use(edit usage, source, end) }
    if end is :page(last) | :missing(last) { destination_bytes += last.size }
    if destination_bytes > max_destination_bytes { fail TooLarge {} }

    rule = rules.best_for(address)?.source()
    match end {
      :page(page) => destinations[address] = page
      :missing(_) if rule is none =>
        problems.push(Problem { address, fault: :no_rule, rule, destination: none })
      :missing(destination) =>
        problems.push(Problem { address, fault: :missing_destination, rule, destination })
      :loops => problems.push(Problem { address, fault: :loops, rule, destination: none })
      :runaway => problems.push(Problem { address, fault: :runaway, rule, destination: none })
    }
  }

  Survey { destinations, problems, usage }
}

// Where following an address ends.
type End = page(Address) | missing(Address) | loops | runaway

spec fn is_true(end: End, pages: Set<Address>) -> Bool {
  if end is :page(page) { pages.has(page) }
}

spec fn are_true(ends: Map<Address, Frozen<End>>, pages: Set<Address>) -> Bool {
  every _, end in ends { is_true(end.value, pages) }
}

// `ends` has the end of each exact rule that has been followed, so that a long chain is only walked
// once. `fired` gets the rules that this call walks through.
fn follow(
  rules: RuleSet,
  pages: Set<Address>,
  start: Address,
  edit ends: Map<Address, Frozen<End>>,
  edit fired: Set<Source>,
) -> End {
  proved require are_true(ends, pages)
  claim are_true(ends, pages) and is_true(result, pages)

  var at = start, end = End.runaway
  var exact_hops = Set<Address>(), prefix_hops = List<Address>()
  loop {
    if pages.has(at) {
      end = :page(at)
      break
    }

    if ends.get(at) is some(known) {
      end = known.value
      break
    }

    if exact_hops.has(at) or prefix_hops.has(at) {
      end = :loops
      break
    }

    rule = rules.best_for(at) else {
      end = :missing(at)
      break
    }

    fired.add(rule.source())
    match rule.kind {
      :exact => {
        exact_hops.add(at)
        prefix_hops.clear()
      }
      :prefix => prefix_hops.push(at)
    }

    if prefix_hops.size > max_prefix_hops { break }
    at = rule.apply(at) else break
  }

  shared_end = Frozen.of(end)
  for hop in exact_hops { ends[hop] = shared_end }
  end
}

fn note_use(edit usage: Map<Source, Use>, source: Source, end: End) {
  use: Use = match end {
    :page(_) => :arrived
    :missing(_) => :failed(:missing_destination)
    :loops => :failed(:loops)
    :runaway => :failed(:runaway)
  }

  if use is :arrived or not usage.has(source) { usage[source] = use }
}
