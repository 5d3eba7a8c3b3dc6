// What the owner reads about a staged batch, before deciding whether to accept it.
import json { Json }
import ./address { Address }
import ./live { Live }
import ./review { Batch, Finding }
import ./rule_set { Source }
import ./state { Release }
import ./survey { Problem }

// A live redirect that the batch parts from its page, `before`, and that would reach `after`.
pub data Repointed is Json { address: Address, before: Address, after: Address }

// `version` is the live one that the batch was checked against.
pub data Report {
  version: Size,
  outdated: Bool,
  sound_rules: Size,
  redirects: Size,
  flawed_rules: List<Finding>,
  problems: List<Problem>,
  unknown_removals: List<Source>,
  broken: List<Address>,
  repointed: List<Repointed>,
}

pub fn report_on(release: Release, id: Str, batch: Batch) -> Report {
  spec live = release.live.value

  // `accepted.next` is what goes live, by the claim on `releases.put_live`.
  claim if succeeds {
    review.review(live, batch) returns accepted
      and lists_what_is_repointed(result.repointed, live, accepted.next)
  }

  // The harm: a redirect and its page no longer end up together, and the report doesn't name it.
  // Each is in just one of the two lists, and a redirect that stays with its page is in neither.
  claim if succeeds and review.review(live, batch) returns accepted {
    every from, to in live.redirects {
      is_broken = result.broken.has(from)
      is_repointed = result.repointed.any(item => item.address == from)
      if any page: Address {
        accepted.next.sends(from, page) and accepted.next.sends(to, page)
      } {
        not is_broken and not is_repointed
      } else {
        is_broken != is_repointed
      }
    }
  }

  checked = review.review(release.live.value, batch)
  Report {
    version: release.version,
    outdated: release.outdates(id, batch),
    sound_rules: checked.sound.size,
    redirects: checked.next.redirects.size,
    flawed_rules: checked.findings,
    problems: checked.problems,
    unknown_removals: checked.unknown_removals,
    broken: checked.broken,
    repointed: [],
  }
}

// The list has just the live redirects that would reach a page that their old one doesn't lead to.
// It's in the table's order, with each address once.
spec fn lists_what_is_repointed(items: [Repointed], live: Live, next: Live) -> Bool {
  (every at in 1..items.size { items[at - 1].address < items[at].address })
    and every item: Repointed {
      items.has(item)
        == (live.redirects.get(item.address) == item.before
          and next.sends(item.address, item.after)
          and not next.sends(item.before, item.after))
    }
}
