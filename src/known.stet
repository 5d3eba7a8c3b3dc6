// Finds the known addresses, which are those that a review follows.
import ./address { Address }
import ./batch { Batch, has_source }
import ./cover { Cover }
import ./live { Live }
import ./rule_set { Source }

pub spec fn lists_what_is_known(known: [Address], live: Live, batch: Batch) -> Bool {
  every address: Address {
    known.has(address)
      == ((live.serves(address) or batch.names(address)) and not batch.ignores(address, live))
  }
}

// Returns them in order. The source of each live exact rule is a live page or redirect. The batch's
// pages are included, so that a prefix that covers only pages counts as shadowed.
pub fn known_addresses(live: Live, batch: Batch) -> List<Address> {
  claim lists_what_is_known(result, live, batch)

  var known = live.pages.keys() + live.redirects.keys() + batch.addresses
  if not batch.ignore.is_empty() {
    (junk, removed) = (Cover(batch.ignore), Set.of(batch.remove))
    known.retain(address => not junk.has(address) or keeps_exact_rule(live, removed, address))
  }

  prove every address in known { live.serves(address) or batch.addresses.has(address) }
  known.extend(batch.pages)
  spec others = known
  prove every address in others { live.serves(address) or batch.names(address) }
  for done, rule in batch.rules {
    invariant every address: Address {
      known.has(address)
        == (others.has(address)
          or has_source(batch.rules[..done], Source { kind: :exact, from: address }))
    }

    if rule.kind is :exact { known.push(rule.from) }
  }

  known.sort()
  known.dedup()
  known
}

fn keeps_exact_rule(live: Live, removed: Set<Source>, from: Address) -> Bool {
  live.rules.exact.has(from) and not removed.has(Source { kind: :exact, from })
}
