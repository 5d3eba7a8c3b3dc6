// What a site serves: its pages, its accepted rules, and the flat table that they make.
part lemmas/flattening

import server/store
import ./address { Address, is_one_word }
import ./catching { Catch, lists_what_is_caught }
import ./rule_set { RuleSet, Source }
import ./survey { is_one_hop, is_table_for, lists_what_fails, Problem }
import ./trip { is_longest_over, Routing, Visitor }

// The rules are kept as they were written, and not flattened, so that a chain stops sooner once a
// page in the middle of it comes back.
pub type Live {
  pub readonly pages: Set<Address> = Set(),
  pub readonly rules: RuleSet = RuleSet {},
  pub readonly redirects: Map<Address, Address> = Map(),
}
  // Every address in the table reaches an existing page in one hop.
  claim is_one_hop(@redirects, @pages)

pub Live is store.Row

pub fn Live.empty() -> Live { Live {} }

// Returns the site whose table has each of the addresses that the rules send to a page.
// `destinations` and `problems` are from a survey of them, and `caught` is from a trial.
pub fn Live.flatten(
  take rules: RuleSet,
  take pages: Set<Address>,
  addresses: ProofOnly<[Address]>,
  take destinations: Map<Address, Address>,
  problems: [Problem],
  caught: Map<Address, Catch>,
) -> Live {
  spec routing = Routing { rules: old rules, pages: old pages }
  proved require is_table_for(destinations, Routing { rules, pages }, addresses)
  proved require lists_what_fails(problems, Routing { rules, pages }, addresses)
  proved require lists_what_is_caught(caught, Routing { rules, pages }, rules.fallback, addresses)
  claim identical(result.pages, routing.pages)
  claim is_whole_table(result.redirects, routing, addresses)
  claim every address in addresses { result.serves(address) == routing.serves(address) }
  claim drops_what_fails(result.rules, routing, addresses)
  claim result.follows_its_rules(routing)

  redirects = with_caught(destinations, caught)
  left = without_failing(rules, problems, caught)

  proof caught_ones_are_the_rest(caught, routing, addresses)
  prove every from, to in redirects {
    Routing { rules: left, pages }.sends(from, to) or runs_into_dropped_rule(from, routing, left)
  } by {
    dropping_is_harmless(left, routing, addresses, from, to)
  }

  Live { pages, rules: left, redirects }
}

fn with_caught(
  take redirects: Map<Address, Address>,
  caught: Map<Address, Catch>,
) -> Map<Address, Address> {
  claim every address: Address {
    result.get(address) == (caught.get(address)?.page else (old redirects).get(address))
  }

  for address, how in caught { redirects[address] = how.page }
  redirects
}

// An exact rule makes its source a known address. If it stayed once that failed, a retired address
// would be reported with every later batch.
fn without_failing(
  take rules: RuleSet,
  problems: [Problem],
  caught: Map<Address, Catch>,
) -> RuleSet {
  claim lacks_failing(result, old rules, problems, caught)

  for done, problem in problems {
    invariant lacks_failing(rules, old rules, problems[..done], caught)

    if not caught.has(problem.address) {
      rules.remove(Source { kind: :exact, from: problem.address })
    }
  }

  rules
}

spec fn lacks_failing(
  left: RuleSet,
  rules: RuleSet,
  problems: [Problem],
  caught: Map<Address, Catch>,
) -> Bool {
  every source: Source {
    is_dropped = source.kind is :exact
      and problems.any(problem => problem.address == source.from)
      and not caught.has(source.from)
    left.target(source) == if is_dropped { none } else { rules.target(source) }
  }
}

// The table has just the addresses that rules of any kind send to a page, each with that page.
pub spec fn is_whole_table(
  pairs: Map<Address, Address>,
  routing: Routing,
  addresses: [Address],
) -> Bool {
  every from: Address {
    every to: Address {
      (pairs.get(from) == to)
        == (addresses.has(from) and not routing.pages.has(from) and routing.sends(from, to))
    }
  }
}

// `left` has all of the rules but the exact ones for addresses that fail.
pub spec fn drops_what_fails(left: RuleSet, routing: Routing, addresses: [Address]) -> Bool {
  every source: Source {
    fails_now =
      source.kind is :exact and addresses.has(source.from) and not routing.serves(source.from)
    left.target(source) == if fails_now { none } else { routing.rules.target(source) }
  }
}

// Each address in the table has the page that the live rules send it to. `accepted` still has the
// exact rules for addresses that fail, and only a runaway can be caught on a trip through one.
pub spec fn Live.follows_its_rules(self, accepted: Routing) -> Bool {
  every from, to in @redirects {
    Routing { rules: @rules, pages: @pages }.sends(from, to)
      or runs_into_dropped_rule(from, accepted, @rules)
  }
}

pub spec fn runs_into_dropped_rule(address: Address, accepted: Routing, left: RuleSet) -> Bool {
  accepted.runs_away(address, []) and any source: Source {
    accepted.meets(Visitor { address }, source) and left.target(source) is none
  }
}

// Each exact rule's `from` is a page or a redirect, which is how a later batch knows of it.
pub spec fn Live.serves_its_sources(self) -> Bool {
  every from, _ in @rules.exact { @serves(from) }
}

// Unlike `==`, this compares the order of the entries too.
pub spec fn Live.is_copy_of(self, other: Live) -> Bool {
  @pages.keys() == other.pages.keys()
    and @redirects.entry_list() == other.redirects.entry_list()
    and @rules.exact.entry_list() == other.rules.exact.entry_list()
    and @rules.prefix.entry_list() == other.rules.prefix.entry_list()
    and @rules.fallback.entry_list() == other.rules.fallback.entry_list()
}

// So no code can tell a copy from the original. A proof that running code relies on can't use this.
pub proof fn Live.copy_is_identical(self, other: Live) {
  claim if @is_copy_of(other) { identical(self, other) }

  maps_go_by_entries()
}

pub fn Live.is_same_as(self, other: Live) -> Bool {
  claim result == @is_copy_of(other)
  claim if result { self == other }

  @pages.keys() == other.pages.keys()
    and are_same(@redirects, other.redirects)
    and are_same(@rules.exact, other.rules.exact)
    and are_same(@rules.prefix, other.rules.prefix)
    and are_same(@rules.fallback, other.rules.fallback)
}

fn are_same(a: Map<Address, Address>, b: Map<Address, Address>) -> Bool {
  claim result == (a.entry_list() == b.entry_list())

  if a.size != b.size { return false }
  for at in 0..a.size {
    if a.key_at(at) != b.key_at(at) or a.value_at(at) != b.value_at(at) { return false }
  }

  true
}

// Whether a visitor to this address gets a page.
pub fn Live.serves(self, address: Address) -> Bool {
  @pages.has(address) or @redirects.has(address)
}

// A visitor to this address ends up on this page.
pub spec fn Live.sends(self, address: Address, page: Address) -> Bool {
  @pages.has(page) and (address == page or @redirects.get(address) == page)
}

pub fn Live.page_for(self, address: Address) -> Address? {
  claim every page: Address { (result == page) == @sends(address, page) }

  if @pages.has(address) { address } else { @redirects.get(address) }
}

pub spec fn Live.has_only_words(self) -> Bool {
  every address: Address {
    if @serves(address) { is_one_word(address) }
  }
}

// Returns the table for the web server, as a line of "from to" for each address, in order.
pub fn Live.table_text(self) -> Text {
  // Split at its newlines and spaces, the text gives back each pair once, and nothing else.
  claim if @has_only_words() { reads_back(result, @redirects.keys().sorted(), @redirects) }

  var text = ""
  sources = @redirects.keys().sorted()
  for done, from in sources {
    invariant if @has_only_words() { reads_back(text, sources[..done], @redirects) }

    spec before = text
    text.add("{from} {@redirects[from]}\n")
    proof if @has_only_words() { one_more_line(before, from, @redirects[from]) }
  }

  text
}

// The text has a line for each of `sources`, whose two words are that address and its destination.
pub spec fn reads_back(text: [u8], sources: [Address], redirects: Map<Address, Address>) -> Bool {
  lines = text.parts('\n')
  lines.size == sources.size + 1 and lines[sources.size].is_empty() and every i, from in sources {
    redirects.get(from) is some(to) and lines[i].parts(' ') == [from.bytes, to.bytes]
  }
}

proof fn one_more_line(text: [u8], from: Address, to: Address) {
  spec lines = text.parts('\n')
  spec line = from.bytes + [' '] + to.bytes

  require lines[lines.size - 1].is_empty(), is_one_word(from), is_one_word(to)

  claim (text + line + ['\n']).parts('\n') == lines[..lines.size - 1] + [line, []]
  claim line.parts(' ') == [from.bytes, to.bytes]

  if text.size > 0 {
    prove text[text.size - 1] == '\n'
    parts_join(text[..text.size - 1], '\n', [])
  }
}
