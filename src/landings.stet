// Finds the page that a fallback's `to` leads to, once an address needs it.
import ./address { Address }
import ./rule_index { RuleIndex }
import ./rule_set { Source }
import ./trip { Routing }
import ./walk { End, EndCache, follow, is_true_end }

// A walk only names a chain's rules the first time. So this can't share a cache with `DeadEnds`, or
// an address that isn't caught could be the first through a chain that a fallback needs.
pub data Landings { ends: Map<Address, End> = Map(), cache: EndCache = EndCache {} }

// Each end is true, and each rule that helps one of the addresses to a page is among the helpers.
pub spec fn Landings.is_true(self, helpers: Set<Source>, routing: Routing) -> Bool {
  @cache.is_true(routing)
    and (every to, end in @ends { is_true_end(end, to, routing) })
    and (every to, _ in @ends {
      every source: Source {
        if routing.helps(source, to) { helpers.has(source) }
      }
    })
    and every source: Source {
      every page in routing.pages {
        if @cache.skips(source, page, routing) { helpers.has(source) }
      }
    }
}

// If there's a page, the rules on the way to it are added to `helpers`.
pub fn Landings.page_for(
  edit self,
  index: RuleIndex,
  pages: Set<Address>,
  to: Address,
  edit helpers: Set<Source>,
) -> Address? {
  spec routing = Routing { rules: index.rules, pages }
  proved require @is_true(helpers, routing)
  claim @is_true(helpers, routing)
  claim every page: Address { (result == page) == routing.leads(to, page) }
  claim every source: Source {
    helpers.has(source) == ((old helpers).has(source) or routing.helps(source, to))
  }

  if not @ends.has(to) {
    var fired = Set<Source>()
    end = follow(index, pages, to, edit @cache, edit fired)
    if end is :page(_) { helpers.add_all(fired) }
    @ends[to] = end
  }

  if @ends[to] is :page(page) { page } else { none }
}
