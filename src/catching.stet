// Sends the addresses that exact and prefix rules leave at a dead end to their fallbacks' pages.
import ./address { Address }
import ./rule_index { RuleIndex }
import ./rule_set { Rule, RuleSet, Source }
import ./survey { End, Fault, follow, max_destination_bytes, TooLarge, Use }

// `fallback` is the `from` of the rule that catches an address.
pub data Catch { fallback: Address, page: Address }

// What happens with a batch's fallbacks in place.
pub data Trial {
  rules: RuleSet,               // It has the fallbacks that applied.
  faults: Map<Address, Fault>,  // Why a fallback's `to` reaches no page, for each that doesn't.
  caught: Map<Address, Catch>,
  helpers: Set<Source>,  // The rules of any kind that help a caught address to its page.
}

// What a fallback did, or none if its `to` works and it caught nothing.
pub fn Trial.use_of(self, fallback: Rule) -> Use? {
  if @faults.get(fallback.to) is some(fault) { return :failed(fault) }
  if @helpers.has(fallback.source()) { :arrived } else { none }
}

// `rules` has the exact and prefix rules that go live, and the live fallbacks that aren't removed.
// Each offered fallback whose `to` reaches a page is put in place, and then the addresses are
// caught.
pub fn try_fallbacks(
  take rules: RuleSet,
  offered: Map<Address, Address>,
  pages: Set<Address>,
  addresses: [Address],
) -> Trial {
  // A site with no fallbacks follows nothing here.
  if offered.is_empty() and rules.fallback.is_empty() {
    return Trial { rules, faults: Map(), caught: Map(), helpers: Set() }
  }

  faults = faults_of(rules, pages, offered.values() + rules.fallback.values())
  for from, to in offered {
    if not faults.has(to) { rules.fallback[from] = to }
  }

  (caught, helpers) = catch_lost(rules, pages, addresses)
  Trial { rules, faults, caught, helpers }
}

fn faults_of(rules: RuleSet, pages: Set<Address>, targets: [Address]) -> Map<Address, Fault> {
  index = RuleIndex(rules)
  var faults = Map<Address, Fault>(), ends = Map<Address, Frozen<End>>()
  for to in targets {
    var fired = Set<Source>()
    if follow(index, pages, to, edit ends, edit fired).use() is :failed(fault) {
      faults[to] = fault
    }
  }

  faults
}

// Returns the addresses that are caught, and the rules that help them.
fn catch_lost(
  rules: RuleSet,
  pages: Set<Address>,
  addresses: [Address],
) -> (Map<Address, Catch>, Set<Source>) {
  // A dead end finds its fallback just as an address finds its prefix rule.
  as_prefixes = RuleSet { prefix: rules.fallback }
  (index, folders) = (RuleIndex(rules), RuleIndex(as_prefixes))

  var caught = Map<Address, Catch>(), helpers = Set<Source>(), bytes = 0
  var landings = Map<Address, End>()  // Where each `to` ends, once an address has needed it.

  // `follow` only names a chain's rules the first time. If these were one Map, an address that
  // isn't caught could be the first through a chain that a fallback needs.
  var ends = Map<Address, Frozen<End>>(), onward_ends = Map<Address, Frozen<End>>()
  for address in addresses {
    var fired = Set<Source>()
    :missing(dead_end) = follow(index, pages, address, edit ends, edit fired) else continue
    rule = folders.best_for(dead_end) else continue
    if not landings.has(rule.to) {
      var onward = Set<Source>()
      landings[rule.to] = follow(index, pages, rule.to, edit onward_ends, edit onward)
      fired.add_all(onward)
    }

    :page(page) = landings[rule.to] else continue

    // The dead ends and the table's pages each have this limit. Stopping here saves the memory.
    bytes += dead_end.size + page.size
    if bytes > 2 * max_destination_bytes { fail TooLarge {} }

    caught[address] = Catch { fallback: rule.from, page }
    helpers.add_all(fired)
    helpers.add(Source { kind: :fallback, from: rule.from })
  }

  (caught, helpers)
}
