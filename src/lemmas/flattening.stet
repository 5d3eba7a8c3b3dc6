// Why the table is what the rules give, before and after the exact rules that fail are dropped.
part of live

// An address is sent to a page by being led there or by being caught, and never both.
pub proof fn caught_ones_are_the_rest(
  caught: Map<Address, Catch>,
  routing: Routing,
  addresses: [Address],
) {
  require lists_what_is_caught(caught, routing, routing.rules.fallback, addresses)
  claim every address, how in caught {
    addresses.has(address)
      and routing.pages.has(how.page)
      and routing.sends(address, how.page)
      and not routing.arrives(address)
      and not routing.pages.has(address)
  } by {
    if routing.arrives(address) {
      routing.arrival_never_falls(address, how.fallback, routing.rules.fallback)
    }
  }

  claim every address in addresses {
    every page: Address {
      routing.sends(address, page)
        == (routing.leads(address, page) or caught.get(address)?.page == page)
    }
  }

  claim every address in addresses {
    routing.serves(address) == (routing.arrives(address) or caught.has(address))
  }
}

proof fn dropping_is_harmless(
  left: RuleSet,
  routing: Routing,
  addresses: [Address],
  from: Address,
  to: Address,
) {
  require drops_what_fails(left, routing, addresses), routing.sends(from, to)

  spec after = Routing { ..routing, rules: left }
  claim after.sends(from, to) or runs_into_dropped_rule(from, routing, left)

  prove every folder: Address {
    left.fallback.get(folder) == routing.rules.fallback.get(folder)
  } by {
    prove left.target(Source { kind: :fallback, from: folder })
      == routing.rules.target(Source { kind: :fallback, from: folder })
  }

  // An address that's led to its page takes one trip.
  if routing.leads(from, to) { trip_survives(left, routing, addresses, from, to) }
  prove every folder: Address {
    if routing.catches_by(routing.rules.fallback, from, folder, to) {
      after.catches_by(left.fallback, from, folder, to)
        or runs_into_dropped_rule(from, routing, left)
    }
  } by {
    // One that's caught takes two: on from the fallback's `to`, and before that to its dead end.
    if left.fallback.get(folder) is some(onward) {
      trip_survives(left, routing, addresses, onward, to)
    }

    prove every dead_end: Address {
      if routing.strands(from, dead_end)
          and is_longest_over(dead_end, folder, routing.rules.fallback) {
        after.falls_to(from, folder, left.fallback) or runs_into_dropped_rule(from, routing, left)
      }
    } by {
      if routing.takes(Visitor { address: from }, dead_end) {
        trip_survives(left, routing, addresses, from, dead_end)
      } else if not runs_into_dropped_rule(from, routing, left) {
        routing.kept_trip_goes_alike(left, from)
      }
    }
  }
}

// Each exact rule on a working address's way is for an address that works too, so it stays.
proof fn trip_survives(
  left: RuleSet,
  routing: Routing,
  addresses: [Address],
  address: Address,
  stop: Address,
) {
  require drops_what_fails(left, routing, addresses), routing.serves(address)
  require routing.takes(Visitor { address }, stop)
  claim Routing { ..routing, rules: left }.takes(Visitor { address }, stop)

  prove every source: Source {
    if source.kind is :exact and routing.meets(Visitor { address }, source) {
      routing.serves(source.from)
    }
  } by {
    routing.exact_rule_stops(source.from, address)
    if routing.runs_away(address, []) { routing.runaway_never_stops(address) }
  }

  routing.others_can_go(left, address, stop)
}

pub proof fn first_rule_stays(
  left: RuleSet,
  routing: Routing,
  addresses: [Address],
  from: Address,
) {
  require drops_what_fails(left, routing, addresses), routing.serves(from)
  claim left.best_for(from) == routing.rules.best_for(from)

  if left.best_for(from) is some(rule) { prove routing.rules.target(rule.source()) == rule.to }
  if routing.rules.best_for(from) is some(rule) { prove left.target(rule.source()) == rule.to }
}
