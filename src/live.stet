// What a site serves: its pages, its accepted rules, and the flat table that they make.
import server/store
import ./address { Address }
import ./rule_set { RuleSet, Source }
import ./survey { is_one_hop, TooLarge }

const max_rules = 100_000
const max_redirects = 200_000
const max_bytes = 25_000_000

// The rules are kept as they were written, and not flattened, so that a chain stops sooner once a
// page in the middle of it comes back.
pub type Live {
  pub readonly pages: Set<Address> = Set(),
  pub readonly rules: RuleSet = RuleSet {},
  pub readonly redirects: Map<Address, Address> = Map(),
}
  // Every address in the table reaches an existing page in one hop.
  claim is_one_hop(@redirects, @pages)

pub Live is store.Row

pub fn Live.empty() -> Live { Live {} }

// Returns the site whose table has each of the addresses that the rules lead to a page.
pub fn Live.flatten(take rules: RuleSet, take pages: Set<Address>, addresses: [Address]) -> Live {
  claim if succeeds { result.pages == old pages }

  found = survey.survey(rules, pages, addresses)

  // An exact rule makes its source a known address. Without this, one that was retired would be
  // reported with every later batch.
  for problem in found.problems { rules.remove(Source { kind: :exact, from: problem.address }) }

  live = Live { pages, rules, redirects: found.destinations }
  if live.is_too_large() { fail TooLarge {} }
  live
}

fn Live.is_too_large(self) -> Bool {
  bytes = @pages.map(page => page.size).sum()
    + text_size(@redirects)
    + text_size(@rules.exact)
    + text_size(@rules.prefix)
  @rules.size() > max_rules or @redirects.size > max_redirects or bytes > max_bytes
}

fn text_size(pairs: Map<Address, Address>) -> Int {
  pairs.map((from, to) => from.size + to.size).sum()
}

// Whether a visitor to this address gets a page.
pub fn Live.serves(self, address: Address) -> Bool {
  @pages.has(address) or @redirects.has(address)
}

// Returns the table for the web server, as a line of "from to" for each address, in order.
pub fn Live.table_text(self) -> Text {
  var text = ""
  for from in @redirects.keys().sorted() { text.add("{from} {@redirects[from]}\n") }
  text
}
