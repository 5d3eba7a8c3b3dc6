// Why a list that has just the true items leaves out nothing that would harm the owner.
part of report

proof fn names_each_parted_redirect(items: [Repointed], live: Live, next: Live) {
  require lists_what_is_repointed(items, live, next)
  claim every address, before in live.redirects {
    if next.page_for(address) is some(after) {
      next.sends(before, after) or items.has(Repointed { address, before, after })
    }
  }
}

// The list is the caught addresses' new lines of the table.
proof fn names_each_new_line(items: [Caught], live: Live, checked: Review) {
  require lists_what_is_newly_caught(items, live, checked.caught)
  require every address, how in checked.caught { checked.next.redirects.get(address) == how.page }
  claim every address: Address {
    every page: Address {
      items.any(item => item.address == address and item.goes_to == page)
        == (checked.caught.has(address)
          and checked.next.redirects.get(address) == page
          and live.redirects.get(address) != page)
    }
  }

  claim every page in live.pages {
    if checked.caught.has(page) { items.any(item => item.address == page) }
  }

  prove every address, how in checked.caught {
    live.redirects.get(address) == how.page
      or items.has(Caught { address, fallback: how.fallback, goes_to: how.page })
  }
}

// A live page that an exact or prefix rule would redirect is listed, unless that rule is the
// batch's.
proof fn names_each_dropped_page(items: [TakenOver], live: Live, batch: Batch, checked: Review) {
  spec next = checked.next

  require lists_what_is_taken_over(items, live, checked)
  require every from, _ in next.redirects {
    next.rules.best_for(from) is not none or checked.caught.has(from)
  }

  require every rule: Rule {
    if next.rules.holds(rule) { live.rules.holds(rule) or batch.rules.has(rule) }
  }

  claim every page in live.pages {
    if next.redirects.get(page) is some(goes_to) and not checked.caught.has(page) {
      next.rules.best_for(page) is some(rule)
        and if live.rules.holds(rule) {
          items.has(TakenOver { address: page, rule: rule.source(), goes_to })
        } else {
          batch.rules.has(rule)
        }
    }
  }
}
