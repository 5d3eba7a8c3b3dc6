// Sends the addresses that exact and prefix rules leave at a dead end to their fallbacks' pages.
part lemmas/idle_fallbacks

import ./address { Address }
import ./dead_ends { DeadEnds }
import ./landings { Landings }
import ./limits { Tally }
import ./rule_index { FolderIndex, RuleIndex }
import ./rule_set { longest_rule, Rule, RuleSet, Source }
import ./survey { Use }
import ./trip { have_same_hops, is_longest_over, Routing }
import ./walk { EndCache, Fault, follow }

// `fallback` is the `from` of the rule that catches an address.
pub data Catch { fallback: Address, page: Address }

// What happens with a batch's fallbacks in place. `faults` says why a fallback's `to` reaches no
// page, and `helpers` has the rules of any kind that help a caught address to its page.
pub data Trial {
  fallbacks: Map<Address, Address> = Map(),
  faults: Map<Address, Fault> = Map(),
  caught: Map<Address, Catch> = Map(),
  helpers: Set<Source> = Set(),
}

// `caught` has just those of the addresses that these fallbacks catch, each with its rule and page.
pub spec fn lists_what_is_caught(
  caught: Map<Address, Catch>,
  routing: Routing,
  fallbacks: Map<Address, Address>,
  addresses: [Address],
) -> Bool {
  every address: Address {
    every how: Catch {
      (caught.get(address) == how)
        == (addresses.has(address)
          and routing.catches_by(fallbacks, address, how.fallback, how.page))
    }
  }
}

// A fallback is among the helpers just if it catches an address.
pub spec fn marks_what_catches(helpers: Set<Source>, caught: Map<Address, Catch>) -> Bool {
  every from: Address {
    helpers.has(Source { kind: :fallback, from }) == any _, how in caught { how.fallback == from }
  }
}

// So is each rule that helps a caught address, before its dead end or after its fallback.
pub spec fn marks_every_helper(
  helpers: Set<Source>,
  caught: Map<Address, Catch>,
  routing: Routing,
  fallbacks: Map<Address, Address>,
) -> Bool {
  opaque
  every address, how in caught {
    every source: Source {
      if routing.helps_to_catch(fallbacks, address, how.fallback, source) { helpers.has(source) }
    }
  }
}

// The trial says which of the offered fallbacks reach a page, and what its own fallbacks catch.
pub spec fn Trial.is_of(
  self,
  routing: Routing,
  offered: Map<Address, Address>,
  addresses: [Address],
) -> Bool {
  (every _, to in offered { @faults.has(to) == not routing.arrives(to) })
    and lists_what_is_caught(@caught, routing, @fallbacks, addresses)
    and marks_what_catches(@helpers, @caught)
    and marks_every_helper(@helpers, @caught, routing, @fallbacks)
}

// The `to` of the offered fallback from this folder, if there is one and it reaches a page.
pub spec fn Trial.usable(self, offered: Map<Address, Address>, from: Address) -> Address? {
  to = try offered.get(from)
  if @faults.has(to) { none } else { to }
}

// What a fallback did, or none if its `to` works and it caught nothing.
pub fn Trial.use_of(self, fallback: Rule) -> Use? {
  if @faults.get(fallback.to) is some(fault) { return :failed(fault) }
  if @helpers.has(fallback.source()) { :arrived } else { none }
}

// Returns the live fallback that applied because this new one's `to` reaches no page.
pub fn Trial.left_in_place_of(self, new: Rule) -> Rule? {
  if new.kind is not :fallback or not @faults.has(new.to) { return none }
  Rule { ..new, to: try @fallbacks.get(new.from) }
}

// `rules` has the exact and prefix rules that go live, and the live fallbacks that aren't removed.
// Each offered fallback whose `to` reaches a page is put in place, and then the addresses are
// caught.
pub fn try_fallbacks(
  rules: RuleSet,
  offered: Map<Address, Address>,
  pages: Set<Address>,
  addresses: [Address],
  edit tally: Tally,
) -> Trial {
  claim if succeeds { result.is_of(Routing { rules, pages }, offered, addresses) }
  claim if succeeds {
    every from: Address {
      result.fallbacks.get(from) == (result.usable(offered, from) else rules.fallback.get(from))
    }
  }

  index = RuleIndex(rules)
  faults = faults_of(index, pages, offered.values() + rules.fallback.values())
  var fallbacks = copy rules.fallback
  for from, to in offered {
    if not faults.has(to) { fallbacks[from] = to }
  }

  Catches { caught, helpers } = catch_lost(index, fallbacks, pages, addresses, edit tally)
  Trial { fallbacks, faults, caught, helpers }
}

fn faults_of(index: RuleIndex, pages: Set<Address>, targets: [Address]) -> Map<Address, Fault> {
  spec routing = Routing { rules: index.rules, pages }
  claim every to: Address {
    result.has(to) == (targets.has(to) and not routing.arrives(to))
  }

  var faults = Map<Address, Fault>(), ends = EndCache {}
  for done, to in targets {
    invariant every other: Address {
      faults.has(other) == (targets[..done].has(other) and not routing.arrives(other))
    }

    var fired = Set<Source>()
    if follow(index, pages, to, edit ends, edit fired).fault() is some(fault) { faults[to] = fault }
  }

  faults
}

// The longest fallback over the place has a `to` that reaches a page.
spec fn has_working_fallback(
  place: Address,
  fallbacks: Map<Address, Address>,
  routing: Routing,
) -> Bool {
  longest_rule(:fallback, fallbacks, place) is some(rule) and routing.arrives(rule.to)
}

// The addresses that are caught, and the rules that help them.
data Catches { caught: Map<Address, Catch>, helpers: Set<Source> }

fn catch_lost(
  index: RuleIndex,
  fallbacks: Map<Address, Address>,
  pages: Set<Address>,
  addresses: [Address],
  edit tally: Tally,
) -> Catches {
  spec routing = Routing { rules: index.rules, pages }
  claim if succeeds {
    lists_what_is_caught(result.caught, routing, fallbacks, addresses)
  }

  claim if succeeds { marks_what_catches(result.helpers, result.caught) }
  claim if succeeds {
    marks_every_helper(result.helpers, result.caught, routing, fallbacks)
  }

  folders = FolderIndex(:fallback, fallbacks)
  var dead_ends = DeadEnds {}, landings = Landings {}
  var caught = Map<Address, Catch>(), helpers = Set<Source>()
  for done, address in addresses {
    invariant dead_ends.is_true(routing) and landings.is_true(helpers, routing)
    invariant lists_what_is_caught(caught, routing, fallbacks, addresses[..done])
    invariant marks_what_catches(helpers, caught)
    invariant marks_every_helper(helpers, caught, routing, fallbacks)

    // A rule that a later walk may skip is already among the helpers, if that walk would need it.
    invariant every source: Source {
      every place: Address {
        if dead_ends.skips(source, place, routing) {
          helpers.has(source) or not has_working_fallback(place, fallbacks, routing)
        }
      }
    }

    var fired = Set<Source>()
    dead_end = dead_ends.find(index, pages, address, edit fired) else continue
    prove every folder: Address {
      routing.falls_to(address, folder, fallbacks)
        == is_longest_over(dead_end.place, folder, fallbacks)
    }

    rule = folders.longest_for(dead_end.place) else continue
    prove every folder, _ in fallbacks {
      routing.falls_to(address, folder, fallbacks) == (folder == rule.from)
    }

    page = landings.page_for(index, pages, rule.to, edit helpers) else continue
    prove every how: Catch {
      routing.catches_by(fallbacks, address, how.fallback, how.page)
        == (how.fallback == rule.from and how.page == page)
    }

    tally.add_catch(dead_end, page)
    caught[address] = Catch { fallback: rule.from, page }
    helpers.add_all(fired)
    helpers.add(rule.source())
  }

  Catches { caught, helpers }
}
