// Why a trial still describes the site once the fallbacks that caught nothing are left out.
part of catching

pub proof fn Trial.holds_for_same_hops(
  self,
  routing: Routing,
  rules: RuleSet,
  offered: Map<Address, Address>,
  addresses: [Address],
) {
  require @is_of(routing, offered, addresses), have_same_hops(routing.rules, rules)

  spec other = Routing { ..routing, rules }
  claim @is_of(other, offered, addresses)

  routing.fallbacks_are_ignored(rules)
  prove every address: Address {
    every folder: Address {
      routing.falls_to(address, folder, @fallbacks) == other.falls_to(address, folder, @fallbacks)
    }
  }
}

// `left` has the trial's fallbacks, apart from some that reach a page and caught nothing. It may
// have others from the same folders in their place.
pub spec fn Trial.only_loses_idle(self, left: Map<Address, Address>, routing: Routing) -> Bool {
  every from: Address { @is_kept_or_idle(left, routing, from) }
}

pub spec fn Trial.is_kept_or_idle(
  self,
  left: Map<Address, Address>,
  routing: Routing,
  from: Address,
) -> Bool {
  left.get(from) == @fallbacks.get(from)
    or (@fallbacks.get(from) is some(to)
      and routing.arrives(to)
      and not @helpers.has(Source { kind: :fallback, from }))
}

// `failing` has each known address that doesn't arrive.
pub proof fn Trial.idle_ones_can_go(
  self,
  routing: Routing,
  offered: Map<Address, Address>,
  failing: [Address],
  known: [Address],
) {
  spec left = routing.rules.fallback

  require @is_of(routing, offered, failing), @only_loses_idle(left, routing)
  require every address in failing { known.has(address) }
  require every address in known { failing.has(address) or routing.arrives(address) }

  claim lists_what_is_caught(@caught, routing, left, known)
  claim marks_every_helper(@helpers, @caught, routing, left) by {
    prove every _, how in @caught { left.get(how.fallback) == @fallbacks.get(how.fallback) }
  }

  claim every from, to in @fallbacks {
    if routing.arrives(to) {
      @helpers.has(Source { kind: :fallback, from })
        == any address in known { routing.falls_to(address, from, left) }
    }
  }

  prove every address in known {
    every folder: Address {
      if routing.falls_to(address, folder, left) { failing.has(address) }
    }
  } by {
    if routing.arrives(address) { routing.arrival_never_falls(address, folder, left) }
  }

  prove every address in failing {
    every folder: Address { @applies_alike(left, routing, address, folder) }
  } by {
    @same_fallback_applies(left, routing, failing, address, folder)
  }

  prove every from, to in @fallbacks {
    every address in known {
      if routing.arrives(to) and routing.falls_to(address, from, left) {
        @helpers.has(Source { kind: :fallback, from })
      }
    }
  } by {
    @catcher_helps(routing, failing, address, from, to)
  }

  prove every address, how in @caught {
    known.has(address) and routing.falls_to(address, how.fallback, left)
  }
}

// An address relies on a rule that isn't among the helpers only to arrive with no fallback.
pub proof fn Trial.helpers_are_all(self, routing: Routing, known: [Address], source: Source) {
  spec left = routing.rules.fallback

  require lists_what_is_caught(@caught, routing, left, known)
  require marks_every_helper(@helpers, @caught, routing, left)

  claim every address in known {
    if routing.relies_on(address, source) { routing.helps(source, address) or @helpers.has(source) }
  }
}

spec fn Trial.applies_alike(
  self,
  left: Map<Address, Address>,
  routing: Routing,
  address: Address,
  folder: Address,
) -> Bool {
  applies = routing.falls_to(address, folder, left)
  applies == routing.falls_to(address, folder, @fallbacks)
    and if applies { left.get(folder) == @fallbacks.get(folder) }
}

// The longest fallback over a dead end isn't idle, so it's in both sets.
proof fn Trial.same_fallback_applies(
  self,
  left: Map<Address, Address>,
  routing: Routing,
  failing: [Address],
  address: Address,
  folder: Address,
) {
  require lists_what_is_caught(@caught, routing, @fallbacks, failing), failing.has(address)
  require marks_what_catches(@helpers, @caught), @only_loses_idle(left, routing)
  claim @applies_alike(left, routing, address, folder)

  prove every dead_end: Address {
    if routing.strands(address, dead_end) {
      is_longest_over(dead_end, folder, left) == is_longest_over(dead_end, folder, @fallbacks)
        and if is_longest_over(dead_end, folder, left) {
          left.get(folder) == @fallbacks.get(folder)
        }
    }
  } by {
    if longest_rule(:fallback, @fallbacks, dead_end) is some(longest) {
      @catcher_helps(routing, failing, address, longest.from, longest.to)
    }
  }
}

proof fn Trial.catcher_helps(
  self,
  routing: Routing,
  failing: [Address],
  address: Address,
  from: Address,
  to: Address,
) {
  require lists_what_is_caught(@caught, routing, @fallbacks, failing), failing.has(address)
  require marks_what_catches(@helpers, @caught)
  require @fallbacks.get(from) == to, routing.falls_to(address, from, @fallbacks)
  claim if routing.arrives(to) { @helpers.has(Source { kind: :fallback, from }) }

  prove every page: Address {
    if routing.leads(to, page) { @helpers.has(Source { kind: :fallback, from }) }
  } by {
    has_catch(@caught, routing, @fallbacks, failing, address, Catch { fallback: from, page })
  }
}

proof fn has_catch(
  caught: Map<Address, Catch>,
  routing: Routing,
  fallbacks: Map<Address, Address>,
  addresses: [Address],
  address: Address,
  how: Catch,
) {
  require lists_what_is_caught(caught, routing, fallbacks, addresses), addresses.has(address)
  require routing.catches_by(fallbacks, address, how.fallback, how.page)
  claim caught.get(address) == how
}
