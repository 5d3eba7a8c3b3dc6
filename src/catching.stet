// Sends the addresses that exact and prefix rules leave at a dead end to their fallbacks' pages.
import ./address { Address }
import ./rule_index { RuleIndex }
import ./rule_set { Rule, RuleSet, Source }
import ./survey { End, Fault, follow, max_destination_bytes, TooLarge, Use }

// `fallback` is the `from` of the rule that catches an address.
pub data Catch { fallback: Address, page: Address }

// What happens with a batch's fallbacks in place. `faults` says why a fallback's `to` reaches no
// page, and `helpers` has the rules of any kind that help a caught address to its page.
pub data Trial {
  fallbacks: Map<Address, Address> = Map(),
  faults: Map<Address, Fault> = Map(),
  caught: Map<Address, Catch> = Map(),
  helpers: Set<Source> = Set(),
}

// What a fallback did, or none if its `to` works and it caught nothing.
pub fn Trial.use_of(self, fallback: Rule) -> Use? {
  if @faults.get(fallback.to) is some(fault) { return :failed(fault) }
  if @helpers.has(fallback.source()) { :arrived } else { none }
}

// Returns the live fallback that applied because this new one's `to` reaches no page.
pub fn Trial.left_in_place_of(self, new: Rule) -> Rule? {
  if new.kind is not :fallback or not @faults.has(new.to) { return none }
  Rule { ..new, to: try @fallbacks.get(new.from) }
}

// `rules` has the exact and prefix rules that go live, and the live fallbacks that aren't removed.
// Each offered fallback whose `to` reaches a page is put in place, and then the addresses are
// caught.
pub fn try_fallbacks(
  rules: RuleSet,
  offered: Map<Address, Address>,
  pages: Set<Address>,
  addresses: [Address],
) -> Trial {
  index = RuleIndex(rules)
  faults = faults_of(index, pages, offered.values() + rules.fallback.values())
  var fallbacks = copy rules.fallback
  for from, to in offered {
    if not faults.has(to) { fallbacks[from] = to }
  }

  (caught, helpers) = catch_lost(index, fallbacks, pages, addresses)
  Trial { fallbacks, faults, caught, helpers }
}

fn faults_of(index: RuleIndex, pages: Set<Address>, targets: [Address]) -> Map<Address, Fault> {
  var faults = Map<Address, Fault>(), ends = Map<Address, Frozen<End>>()
  for to in targets {
    var fired = Set<Source>()
    if follow(index, pages, to, edit ends, edit fired).use() is :failed(fault) {
      faults[to] = fault
    }
  }

  faults
}

// Returns the addresses that are caught, and the rules that help them.
fn catch_lost(
  index: RuleIndex,
  fallbacks: Map<Address, Address>,
  pages: Set<Address>,
  addresses: [Address],
) -> (Map<Address, Catch>, Set<Source>) {
  // A dead end finds its fallback just as an address finds its prefix rule.
  as_prefixes = RuleSet { prefix: fallbacks }
  folders = RuleIndex(as_prefixes)

  var caught = Map<Address, Catch>(), helpers = Set<Source>(), bytes = 0
  var landings = Map<Address, End>()  // Where each `to` ends, once an address has needed it.

  // `follow` only names a chain's rules the first time. If these were one Map, an address that
  // isn't caught could be the first through a chain that a fallback needs.
  var ends = Map<Address, Frozen<End>>(), onward_ends = Map<Address, Frozen<End>>()
  for address in addresses {
    var fired = Set<Source>()
    :missing(dead_end) = follow(index, pages, address, edit ends, edit fired) else continue
    rule = folders.best_for(dead_end) else continue
    if not landings.has(rule.to) {
      var onward = Set<Source>()
      landings[rule.to] = follow(index, pages, rule.to, edit onward_ends, edit onward)
      fired.add_all(onward)
    }

    :page(page) = landings[rule.to] else continue

    // The dead ends and the table's pages each have this limit. Stopping here saves the memory.
    bytes += dead_end.size + page.size
    if bytes > 2 * max_destination_bytes { fail TooLarge {} }

    caught[address] = Catch { fallback: rule.from, page }
    helpers.add_all(fired)
    helpers.add(Source { kind: :fallback, from: rule.from })
  }

  (caught, helpers)
}
