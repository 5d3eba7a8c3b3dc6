// Sends the addresses that exact and prefix rules leave at a dead end to their fallbacks' pages.
part lemmas/idle_fallbacks

import ./address { Address }
import ./limits { Tally }
import ./rule_index { FolderIndex, RuleIndex }
import ./rule_set { longest_rule, Rule, RuleSet, Source }
import ./survey { Use }
import ./trip { have_same_hops, is_longest_over, Routing }
import ./walk { End, EndCache, Fault, first_overshoot, follow, is_true_end, OvershootCache }

// `fallback` is the `from` of the rule that catches an address.
pub data Catch { fallback: Address, page: Address }

// What happens with a batch's fallbacks in place. `faults` says why a fallback's `to` reaches no
// page, and `helpers` has the rules of any kind that help a caught address to its page.
pub data Trial {
  fallbacks: Map<Address, Address> = Map(),
  faults: Map<Address, Fault> = Map(),
  caught: Map<Address, Catch> = Map(),
  helpers: Set<Source> = Set(),
}

// `caught` has just those of the addresses that these fallbacks catch, each with its rule and page.
pub spec fn lists_what_is_caught(
  caught: Map<Address, Catch>,
  routing: Routing,
  fallbacks: Map<Address, Address>,
  addresses: [Address],
) -> Bool {
  every address: Address {
    every how: Catch {
      (caught.get(address) == how)
        == (addresses.has(address)
          and routing.catches_by(fallbacks, address, how.fallback, how.page))
    }
  }
}

// A fallback is among the helpers just if it catches an address.
pub spec fn marks_what_catches(helpers: Set<Source>, caught: Map<Address, Catch>) -> Bool {
  every from: Address {
    helpers.has(Source { kind: :fallback, from }) == any _, how in caught { how.fallback == from }
  }
}

// So is each rule that helps a caught address, before its dead end or after its fallback.
pub spec fn marks_every_helper(
  helpers: Set<Source>,
  caught: Map<Address, Catch>,
  routing: Routing,
  fallbacks: Map<Address, Address>,
) -> Bool {
  opaque
  every address, how in caught {
    every source: Source {
      if routing.helps_to_catch(fallbacks, address, how.fallback, source) { helpers.has(source) }
    }
  }
}

// The trial says which of the offered fallbacks reach a page, and what its own fallbacks catch.
pub spec fn Trial.is_of(
  self,
  routing: Routing,
  offered: Map<Address, Address>,
  addresses: [Address],
) -> Bool {
  (every _, to in offered { @faults.has(to) == not routing.arrives(to) })
    and lists_what_is_caught(@caught, routing, @fallbacks, addresses)
    and marks_what_catches(@helpers, @caught)
    and marks_every_helper(@helpers, @caught, routing, @fallbacks)
}

// The `to` of the offered fallback from this folder, if there is one and it reaches a page.
pub spec fn Trial.usable(self, offered: Map<Address, Address>, from: Address) -> Address? {
  to = try offered.get(from)
  if @faults.has(to) { none } else { to }
}

// What a fallback did, or none if its `to` works and it caught nothing.
pub fn Trial.use_of(self, fallback: Rule) -> Use? {
  if @faults.get(fallback.to) is some(fault) { return :failed(fault) }
  if @helpers.has(fallback.source()) { :arrived } else { none }
}

// Returns the live fallback that applied because this new one's `to` reaches no page.
pub fn Trial.left_in_place_of(self, new: Rule) -> Rule? {
  if new.kind is not :fallback or not @faults.has(new.to) { return none }
  Rule { ..new, to: try @fallbacks.get(new.from) }
}

// `rules` has the exact and prefix rules that go live, and the live fallbacks that aren't removed.
// Each offered fallback whose `to` reaches a page is put in place, and then the addresses are
// caught.
pub fn try_fallbacks(
  rules: RuleSet,
  offered: Map<Address, Address>,
  pages: Set<Address>,
  addresses: [Address],
  edit tally: Tally,
) -> Trial {
  claim if succeeds { result.is_of(Routing { rules, pages }, offered, addresses) }
  claim if succeeds {
    every from: Address {
      result.fallbacks.get(from) == (result.usable(offered, from) else rules.fallback.get(from))
    }
  }

  index = RuleIndex(rules)
  faults = faults_of(index, pages, offered.values() + rules.fallback.values())
  var fallbacks = copy rules.fallback
  for from, to in offered {
    if not faults.has(to) { fallbacks[from] = to }
  }

  (caught, helpers) = catch_lost(index, fallbacks, pages, addresses, edit tally)
  Trial { fallbacks, faults, caught, helpers }
}

fn faults_of(index: RuleIndex, pages: Set<Address>, targets: [Address]) -> Map<Address, Fault> {
  spec routing = Routing { rules: index.rules, pages }
  claim every to: Address {
    result.has(to) == (targets.has(to) and not routing.arrives(to))
  }

  var faults = Map<Address, Fault>(), ends = EndCache {}
  for done, to in targets {
    invariant every other: Address {
      faults.has(other) == (targets[..done].has(other) and not routing.arrives(other))
    }

    var fired = Set<Source>()
    if follow(index, pages, to, edit ends, edit fired).fault() is some(fault) { faults[to] = fault }
  }

  faults
}

// It's a missing page, and the longest fallback over it has a `to` that reaches one.
spec fn has_working_fallback(
  dead_end: Address,
  fallbacks: Map<Address, Address>,
  routing: Routing,
) -> Bool {
  not routing.pages.has(dead_end)
    and longest_rule(:fallback, fallbacks, dead_end) is some(rule)
    and routing.arrives(rule.to)
}

// Returns the addresses that are caught, and the rules that help them.
fn catch_lost(
  index: RuleIndex,
  fallbacks: Map<Address, Address>,
  pages: Set<Address>,
  addresses: [Address],
  edit tally: Tally,
) -> (Map<Address, Catch>, Set<Source>) {
  spec routing = Routing { rules: index.rules, pages }
  claim if succeeds {
    lists_what_is_caught(result.0, routing, fallbacks, addresses)
  }

  claim if succeeds { marks_what_catches(result.1, result.0) }
  claim if succeeds { marks_every_helper(result.1, result.0, routing, fallbacks) }

  folders = FolderIndex(:fallback, fallbacks)

  var caught = Map<Address, Catch>(), helpers = Set<Source>()
  var landings = Map<Address, End>()  // Where each `to` ends, once an address has needed it.

  // `follow` only names a chain's rules the first time. If these were one Map, an address that
  // isn't caught could be the first through a chain that a fallback needs.
  var ends = EndCache {}, onward_ends = EndCache {}
  var overshoots = OvershootCache {}
  for done, address in addresses {
    invariant ends.is_true(routing) and onward_ends.is_true(routing)
    invariant every to, end in landings { is_true_end(end, to, routing) }
    invariant lists_what_is_caught(caught, routing, fallbacks, addresses[..done])
    invariant marks_what_catches(helpers, caught)
    invariant overshoots.is_true(routing)
    invariant marks_every_helper(helpers, caught, routing, fallbacks)

    // A rule that a later walk may skip is already among the helpers, if that walk would need it.
    invariant every source: Source {
      every last: Address {
        if ends.skips(source, last, routing) or overshoots.skips(source, last, routing) {
          helpers.has(source) or not has_working_fallback(last, fallbacks, routing)
        }
      }
    }

    invariant every source: Source {
      every page in pages {
        if onward_ends.skips(source, page, routing) { helpers.has(source) }
      }
    }

    invariant every to, _ in landings {
      every source: Source {
        if routing.helps(source, to) { helpers.has(source) }
      }
    }

    var fired = Set<Source>()
    end = follow(index, pages, address, edit ends, edit fired)
    found: Address? = match end {
      :missing(last) => last
      :runaway => {
        fired.clear()  // The rules after its dead end don't help it.
        first_overshoot(index, pages, address, edit overshoots, edit fired)
      }
      :page(_) | :loops => none
    }

    prove every last: Address { (found == last) == routing.strands(address, last) }
    prove every folder: Address {
      routing.falls_to(address, folder, fallbacks)
        == (found is some(last) and is_longest_over(last, folder, fallbacks))
    }

    dead_end = found else continue
    rule = folders.longest_for(dead_end) else continue
    prove every folder, _ in fallbacks {
      routing.falls_to(address, folder, fallbacks) == (folder == rule.from)
    }

    if not landings.has(rule.to) {
      var onward = Set<Source>()
      landings[rule.to] = follow(index, pages, rule.to, edit onward_ends, edit onward)
      fired.add_all(onward)
    }

    prove every how: Catch {
      routing.catches_by(fallbacks, address, how.fallback, how.page)
        == (how.fallback == rule.from and landings[rule.to] == :page(how.page))
    }

    :page(page) = landings[rule.to] else continue

    tally.add_catch(dead_end, end is :runaway, page)
    caught[address] = Catch { fallback: rule.from, page }
    helpers.add_all(fired)
    helpers.add(rule.source())
  }

  (caught, helpers)
}
