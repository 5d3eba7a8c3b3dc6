// What the owner reads about a staged batch, before deciding whether to accept it.
part lemmas/reporting

import format { Flat }
import json { Json }
import ./address { Address }
import ./batch { Batch }
import ./catching { Catch }
import ./judging { Finding }
import ./live { Live }
import ./review { Review }
import ./rule_index { RuleIndex }
import ./rule_set { Rule, Source }
import ./state { Release }
import ./survey { Problem }

// An address that fails with the whole batch in place may still be served once the unsound rules
// are left out. `goes_to` is then its page in the table.
pub data ReportedProblem is Json { problem: Flat<Problem>, goes_to: Address? }

// A live redirect that the batch parts from its page, `before`, and that would reach `after`.
pub data Repointed is Json { address: Address, before: Address, after: Address }

// An address that a fallback would newly send to a page. `fallback` is that rule's `from`.
pub data Caught is Json { address: Address, fallback: Address, goes_to: Address }

// A live page that the batch drops, and that a live rule would redirect.
pub data TakenOver is Json { address: Address, rule: Source, goes_to: Address }

// `version` is the live one that the batch was checked against.
pub data Report {
  version: Size,
  outdated: Bool,
  sound_rules: Size,
  redirects: Size,
  flawed_rules: List<Finding>,
  problems: List<ReportedProblem>,
  unknown_removals: List<Source>,
  broken: List<Address>,
  repointed: List<Repointed>,
  caught: List<Caught>,
  taken_over: List<TakenOver>,
}

pub fn report_on(release: Release, id: Str, batch: Batch) -> Report {
  spec live = release.live.value

  // `checked.next` is what goes live, by the claim on `releases.put_live`.
  claim if succeeds {
    review.review(live, batch) returns checked
      and result.broken == checked.broken
      and result.flawed_rules == checked.findings
      and lists_what_is_repointed(result.repointed, live, checked.next)
  }

  // The harm: a redirect and its page no longer end up together, and the report doesn't name it.
  // Each is in just one of the two lists, and a redirect that stays with its page is in neither.
  claim if succeeds and review.review(live, batch) returns checked {
    every from, to in live.redirects {
      is_broken = result.broken.has(from)
      is_repointed = result.repointed.any(item => item.address == from)
      stay_together = any page: Address {
        checked.next.sends(from, page) and checked.next.sends(to, page)
      }

      if stay_together { not is_broken and not is_repointed } else { is_broken != is_repointed }
    }
  }

  // The problems are the review's, each with the page that the table would give it, if any.
  claim if succeeds and review.review(live, batch) returns checked {
    result.problems.map(item => item.problem.value) == checked.problems
      and every item in result.problems {
        item.goes_to == checked.next.redirects.get(item.problem.value.address)
      }
  }

  // The harm: an address that the report says fails takes a visitor to a page that it doesn't name.
  claim if succeeds and review.review(live, batch) returns checked {
    every item in result.problems {
      every page: Address {
        checked.next.sends(item.problem.value.address, page) == (item.goes_to == page)
      }
    }
  }

  // `caught` has just what the review catches, apart from what the live table sends there already.
  claim if succeeds and review.review(live, batch) returns checked {
    lists_what_is_newly_caught(result.caught, live, checked.caught)
  }

  // The harm: the table gets a line that no exact or prefix rule gives, and the report doesn't name
  // it.
  claim if succeeds and review.review(live, batch) returns checked {
    every address: Address {
      every page: Address {
        result.caught.any(item => item.address == address and item.goes_to == page)
          == (checked.next.redirects.get(address) == page
            and live.redirects.get(address) != page
            and not checked.accepted.leads(address, page))
      }
    }
  }

  claim if succeeds and review.review(live, batch) returns checked {
    lists_what_is_taken_over(result.taken_over, live, checked)
  }

  // The harm: a page is dropped without a word. Either the report names it, or the batch says where
  // it has moved, by a rule that isn't live yet.
  claim if succeeds and review.review(live, batch) returns checked {
    every page in live.pages {
      batch.pages.has(page)
        or result.broken.has(page)
        or result.caught.any(item => item.address == page)
        or result.taken_over.any(item => item.address == page)
        or (checked.accepted.rules.best_for(page) is some(rule)
          and batch.rules.has(rule)
          and not live.rules.holds(rule))
    }
  }

  checked = review.review(release.live.value, batch)
  problems = checked.problems.map(problem => {
    ReportedProblem { problem: Flat(problem), goes_to: checked.next.redirects.get(problem.address) }
  })

  repointed = repointed_redirects(release.live.value, checked.next)
  caught = newly_caught(release.live.value, checked.caught)
  taken_over = pages_taken_over(release.live.value, checked)

  proof names_each_parted_redirect(repointed, live, checked.next)
  proof names_each_new_line(caught, live, checked)
  proof names_each_dropped_page(taken_over, live, batch, checked)

  Report {
    version: release.version,
    outdated: release.outdates(id, batch),
    sound_rules: checked.sound.size,
    redirects: checked.next.redirects.size,
    flawed_rules: checked.findings,
    problems,
    unknown_removals: checked.unknown_removals,
    broken: checked.broken,
    repointed,
    caught,
    taken_over,
  }
}

// An item of a list that's in the table's order.
trait Item { about(self) -> Address }

Repointed is Item {
  fn about(self) -> Address { @address }
}

Caught is Item {
  fn about(self) -> Address { @address }
}

TakenOver is Item {
  fn about(self) -> Address { @address }
}

// They're in the table's order, with each address once.
spec fn is_in_order<T: Item>(items: [T]) -> Bool {
  every at in 1..items.size { items[at - 1].about() < items[at].about() }
}

// Returns the item for each of the addresses that has one.
fn in_order<T: Item + Equal>(addresses: [Address], item_for: fn(Address) -> T?) -> List<T> {
  proved require every at, address in addresses {
    (every earlier in 0..at { addresses[earlier] < address })
      and if item_for(address) is some(item) { item.about() == address }
  }

  claim is_in_order(result)
  claim every item: T {
    result.has(item) == (addresses.has(item.about()) and item_for(item.about()) == item)
  }

  var items = List<T>()
  for done, address in addresses {
    invariant is_in_order(items)
    invariant every item: T {
      items.has(item) == (addresses[..done].has(item.about()) and item_for(item.about()) == item)
    }

    if item_for(address) is some(item) { items.push(item) }
  }

  items
}

spec fn lists_what_is_repointed(items: [Repointed], live: Live, next: Live) -> Bool {
  is_in_order(items) and every item: Repointed { items.has(item) == item.is_true(live, next) }
}

// It's a live redirect, and would reach a page that a visitor to its old one wouldn't.
spec fn Repointed.is_true(self, live: Live, next: Live) -> Bool {
  live.redirects.get(@address) == @before
    and next.sends(@address, @after)
    and not next.sends(@before, @after)
}

fn repointed_redirects(live: Live, next: Live) -> List<Repointed> {
  claim lists_what_is_repointed(result, live, next)

  in_order(live.redirects.keys().sorted(), address => {
    (before, after) = (try live.redirects.get(address), try next.page_for(address))
    if next.page_for(before) == after { none } else { Repointed { address, before, after } }
  })
}

spec fn lists_what_is_newly_caught(
  items: [Caught],
  live: Live,
  caught: Map<Address, Catch>,
) -> Bool {
  is_in_order(items) and every item: Caught { items.has(item) == item.is_true(live, caught) }
}

// It's caught, and the live table doesn't already send it to the same page.
spec fn Caught.is_true(self, live: Live, caught: Map<Address, Catch>) -> Bool {
  caught.get(@address) is some(how)
    and how.fallback == @fallback
    and how.page == @goes_to
    and live.redirects.get(@address) != @goes_to
}

fn newly_caught(live: Live, caught: Map<Address, Catch>) -> List<Caught> {
  claim lists_what_is_newly_caught(result, live, caught)

  in_order(caught.keys().sorted(), address => {
    Catch { fallback, page } = try caught.get(address)
    if live.redirects.get(address) == page {
      none
    } else {
      Caught { address, fallback, goes_to: page }
    }
  })
}

spec fn lists_what_is_taken_over(items: [TakenOver], live: Live, checked: Review) -> Bool {
  is_in_order(items) and every item: TakenOver { items.has(item) == item.is_true(live, checked) }
}

// It's a live page that would be in the table without being caught, and its first rule is live.
spec fn TakenOver.is_true(self, live: Live, checked: Review) -> Bool {
  live.pages.has(@address)
    and checked.next.redirects.get(@address) == @goes_to
    and not checked.caught.has(@address)
    and checked.next.rules.best_for(@address) is some(first)
    and first.source() == @rule
    and live.rules.holds(first)
}

fn pages_taken_over(live: Live, checked: Review) -> List<TakenOver> {
  claim lists_what_is_taken_over(result, live, checked)

  redirected = live.pages.filter(page => checked.next.redirects.has(page)).keys().sorted()
  if redirected.is_empty() { return [] }

  index = RuleIndex(checked.next.rules)
  in_order(redirected, address => {
    if checked.caught.has(address) { return none }
    (rule, goes_to) = (try index.best_for(address), try checked.next.redirects.get(address))
    if not live.rules.has_rule(rule) { return none }
    TakenOver { address, rule: rule.source(), goes_to }
  })
}
