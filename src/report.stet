// What the owner reads about a staged batch, before deciding whether to accept it.
import format { Flat }
import json { Json }
import ./address { Address }
import ./batch { Batch }
import ./catching { Catch }
import ./judging { Finding }
import ./live { Live }
import ./review { Review }
import ./rule_index { RuleIndex }
import ./rule_set { Source }
import ./state { Release }
import ./survey { Problem }

// An address that fails with the whole batch in place may still be served once the unsound rules
// are left out. `goes_to` is then its page in the table.
pub data ReportedProblem is Json { problem: Flat<Problem>, goes_to: Address? }

// A live redirect that the batch parts from its page, `before`, and that would reach `after`.
pub data Repointed is Json { address: Address, before: Address, after: Address }

// An address that a fallback would newly send to a page. `fallback` is that rule's `from`.
pub data Caught is Json { address: Address, fallback: Address, goes_to: Address }

// A live page that the batch drops, and that a live rule would redirect.
pub data TakenOver is Json { address: Address, rule: Source, goes_to: Address }

// `version` is the live one that the batch was checked against.
pub data Report {
  version: Size,
  outdated: Bool,
  sound_rules: Size,
  redirects: Size,
  flawed_rules: List<Finding>,
  problems: List<ReportedProblem>,
  unknown_removals: List<Source>,
  broken: List<Address>,
  repointed: List<Repointed>,
  caught: List<Caught>,
  taken_over: List<TakenOver>,
}

pub fn report_on(release: Release, id: Str, batch: Batch) -> Report {
  spec live = release.live.value

  // `checked.next` is what goes live, by the claim on `releases.put_live`.
  claim if succeeds {
    review.review(live, batch) returns checked
      and result.broken == checked.broken
      and result.flawed_rules == checked.findings
      and lists_what_is_repointed(result.repointed, live, checked.next)
  }

  // The harm: a redirect and its page no longer end up together, and the report doesn't name it.
  // Each is in just one of the two lists, and a redirect that stays with its page is in neither.
  claim if succeeds and review.review(live, batch) returns checked {
    every from, to in live.redirects {
      is_broken = result.broken.has(from)
      is_repointed = result.repointed.any(item => item.address == from)
      stay_together = any page: Address {
        checked.next.sends(from, page) and checked.next.sends(to, page)
      }

      if stay_together { not is_broken and not is_repointed } else { is_broken != is_repointed }
    }
  }

  // The problems are the review's, each with the page that the table would give it, if any.
  claim if succeeds and review.review(live, batch) returns checked {
    result.problems.map(item => item.problem.value) == checked.problems
      and every item in result.problems {
        item.goes_to == checked.next.redirects.get(item.problem.value.address)
      }
  }

  // The harm: an address that the report says fails takes a visitor to a page that it doesn't name.
  claim if succeeds and review.review(live, batch) returns checked {
    every item in result.problems {
      every page: Address {
        checked.next.sends(item.problem.value.address, page) == (item.goes_to == page)
      }
    }
  }

  // `caught` has just what the review catches, apart from what the live table sends there already.
  claim if succeeds and review.review(live, batch) returns checked {
    lists_what_is_new(result.caught, live, checked.caught)
  }

  // The harm: the table gets a line that no exact or prefix rule gives, and the report doesn't name
  // it.
  claim if succeeds and review.review(live, batch) returns checked {
    every address: Address {
      every page: Address {
        result.caught.any(item => item.address == address and item.goes_to == page)
          == (checked.next.redirects.get(address) == page
            and live.redirects.get(address) != page
            and not checked.accepted.leads(address, page))
      }
    }
  }

  claim if succeeds and review.review(live, batch) returns checked {
    lists_what_is_taken_over(result.taken_over, live, checked)
  }

  // The harm: a page is dropped without a word. Either the report names it, or the batch says where
  // it has moved, by a rule that isn't live yet.
  claim if succeeds and review.review(live, batch) returns checked {
    every page in live.pages {
      batch.pages.has(page)
        or result.broken.has(page)
        or result.caught.any(item => item.address == page)
        or result.taken_over.any(item => item.address == page)
        or (checked.accepted.rules.best_for(page) is some(rule)
          and batch.rules.has(rule)
          and not live.rules.holds(rule))
    }
  }

  checked = review.review(release.live.value, batch)
  problems = checked.problems.map(problem => {
    ReportedProblem { problem: Flat(problem), goes_to: checked.next.redirects.get(problem.address) }
  })

  repointed = repointed_redirects(release.live.value, checked.next)
  prove every address, before in live.redirects {
    if checked.next.page_for(address) is some(after) {
      checked.next.sends(before, after) or repointed.has(Repointed { address, before, after })
    }
  }

  caught = newly_caught(release.live.value, checked.caught)
  prove every address, how in checked.caught {
    live.redirects.get(address) == how.page
      or caught.has(Caught { address, fallback: how.fallback, goes_to: how.page })
  }

  // The list is the caught addresses' new lines of the table. Saying so keeps the proof quick.
  prove every address: Address {
    every page: Address {
      caught.any(item => item.address == address and item.goes_to == page)
        == (checked.caught.has(address)
          and checked.next.redirects.get(address) == page
          and live.redirects.get(address) != page)
    }
  }

  taken_over = pages_taken_over(release.live.value, checked)
  prove every page in live.pages {
    if checked.next.redirects.get(page) is some(goes_to) and not checked.caught.has(page) {
      checked.next.rules.best_for(page) is some(rule)
        and if live.rules.holds(rule) {
          taken_over.has(TakenOver { address: page, rule: rule.source(), goes_to })
        } else {
          batch.rules.has(rule)
        }
    }
  }

  prove every page in live.pages {
    if checked.caught.has(page) { caught.any(item => item.address == page) }
  }

  Report {
    version: release.version,
    outdated: release.outdates(id, batch),
    sound_rules: checked.sound.size,
    redirects: checked.next.redirects.size,
    flawed_rules: checked.findings,
    problems,
    unknown_removals: checked.unknown_removals,
    broken: checked.broken,
    repointed,
    caught,
    taken_over,
  }
}

spec fn lists_what_is_repointed(items: [Repointed], live: Live, next: Live) -> Bool {
  is_in_order(items) and every item: Repointed { items.has(item) == item.is_true(live, next) }
}

// It's a live redirect, and would reach a page that a visitor to its old one wouldn't.
spec fn Repointed.is_true(self, live: Live, next: Live) -> Bool {
  live.redirects.get(@address) == @before
    and next.sends(@address, @after)
    and not next.sends(@before, @after)
}

// They're in the table's order, with each address once.
spec fn is_in_order(items: [Repointed]) -> Bool {
  every at in 1..items.size { items[at - 1].address < items[at].address }
}

fn repointed_redirects(live: Live, next: Live) -> List<Repointed> {
  claim lists_what_is_repointed(result, live, next)

  var items = List<Repointed>()
  addresses = live.redirects.keys().sorted()
  for done, address in addresses {
    invariant is_in_order(items)
    invariant every item: Repointed {
      items.has(item) == (addresses[..done].has(item.address) and item.is_true(live, next))
    }

    before = live.redirects[address]
    if next.page_for(address) is some(after) and next.page_for(before) != after {
      items.push(Repointed { address, before, after })
    }
  }

  items
}

spec fn lists_what_is_new(items: [Caught], live: Live, caught: Map<Address, Catch>) -> Bool {
  (every at in 1..items.size { items[at - 1].address < items[at].address })
    and every item: Caught { items.has(item) == item.is_new(live, caught) }
}

spec fn Caught.is_new(self, live: Live, caught: Map<Address, Catch>) -> Bool {
  caught.get(@address) is some(how)
    and how.fallback == @fallback
    and how.page == @goes_to
    and live.redirects.get(@address) != @goes_to
}

// Leaves out the addresses that the live table already sends to the same page.
fn newly_caught(live: Live, caught: Map<Address, Catch>) -> List<Caught> {
  claim lists_what_is_new(result, live, caught)

  var items = List<Caught>()
  addresses = caught.keys().sorted()
  for done, address in addresses {
    invariant every at in 1..items.size { items[at - 1].address < items[at].address }
    invariant every item: Caught {
      items.has(item) == (addresses[..done].has(item.address) and item.is_new(live, caught))
    }

    Catch { fallback, page } = caught[address]
    if live.redirects.get(address) != page {
      items.push(Caught { address, fallback, goes_to: page })
    }
  }

  items
}

spec fn lists_what_is_taken_over(items: [TakenOver], live: Live, checked: Review) -> Bool {
  (every at in 1..items.size { items[at - 1].address < items[at].address })
    and every item: TakenOver { items.has(item) == item.is_true(live, checked) }
}

// It's a live page that would be in the table without being caught, and its first rule is live.
spec fn TakenOver.is_true(self, live: Live, checked: Review) -> Bool {
  live.pages.has(@address)
    and checked.next.redirects.get(@address) == @goes_to
    and not checked.caught.has(@address)
    and checked.next.rules.best_for(@address) is some(first)
    and first.source() == @rule
    and live.rules.holds(first)
}

fn pages_taken_over(live: Live, checked: Review) -> List<TakenOver> {
  claim lists_what_is_taken_over(result, live, checked)

  var items = List<TakenOver>()
  redirected = live.pages.filter(page => checked.next.redirects.has(page)).keys().sorted()
  if redirected.is_empty() { return items }

  prove every at, address in redirected {
    every earlier in 0..at { redirected[earlier] < address }
  }

  index = RuleIndex(checked.next.rules)
  for done, address in redirected {
    invariant every at in 1..items.size { items[at - 1].address < items[at].address }
    invariant every item: TakenOver {
      items.has(item) == (redirected[..done].has(item.address) and item.is_true(live, checked))
    }

    prove if items.last() is some(last) { items.has(last) and last.address < address }
    if not checked.caught.has(address)
        and index.best_for(address) is some(rule)
        and live.rules.has_rule(rule) {
      goes_to = checked.next.redirects[address]
      items.push(TakenOver { address, rule: rule.source(), goes_to })
    }
  }

  items
}
