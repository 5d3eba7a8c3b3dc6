// The limits on a site's size, and how each is counted. A batch's own limits are in upload.stet.
//
// Many short addresses can lead to one long one, so a small batch can make a huge table or report.
// A `Tally` stops the work as soon as that's certain, and `check_site` then measures the result.
import ./address { Address }
import ./dead_ends { DeadEnd }
import ./live { Live }
import ./walk { End }

const max_rules = 100_000
const max_redirects = 200_000
const max_address_bytes = 25_000_000
const max_destination_bytes = 25_000_000

// Each case is a limit that the batch passes.
pub table TooLarge | limit: Literal {
  rules            | "100,000 rules"
  redirects        | "200,000 redirects"
  addresses        | "25 MB of addresses, where a page counts again for each redirect to it"
  destinations     | "25 MB of destinations, counting missing ones, once for each address that ends there"
}

// A page counts among the addresses once for itself, and again for each rule or redirect to it.
pub fn check_site(live: Live) {
  if live.rules.size() > max_rules { fail TooLarge.rules }
  if live.redirects.size > max_redirects { fail TooLarge.redirects }

  address_bytes = live.pages.map(page => page.size).sum()
    + text_size(live.redirects)
    + text_size(live.rules.exact)
    + text_size(live.rules.prefix)
    + text_size(live.rules.fallback)
  if address_bytes > max_address_bytes { fail TooLarge.addresses }
}

fn text_size(pairs: Map<Address, Address>) -> Int {
  pairs.map((from, to) => from.size + to.size).sum()
}

// Adds up the destinations under one set of rules. A review has a tally for the proposed rules, and
// another for the accepted ones. Only that second one has catches.
pub type Tally {
  destination_bytes: Int = 0,
  caught_dead_end_bytes: Int = 0,
  caught_page_bytes: Int = 0,
}

pub fn Tally.new() -> Tally { Tally {} }

// Counts where a survey leaves an address that isn't a page. A loop or a runaway counts nothing.
pub fn Tally.add_end(edit self, end: End) {
  if end is :page(last) | :missing(last) { @destination_bytes += last.size }
  if @destination_bytes > max_destination_bytes { fail TooLarge.destinations }
}

// Counts a caught address, which has yet to be surveyed.
pub fn Tally.add_catch(edit self, dead_end: DeadEnd, page: Address) {
  // The survey will count any other dead end, and will test the sum.
  if dead_end.is_runaway { @destination_bytes += dead_end.place.size }

  // Each of these is part of a sum that's tested later. Stopping now saves the memory.
  @caught_dead_end_bytes += dead_end.place.size
  @caught_page_bytes += page.size
  if @caught_dead_end_bytes > max_destination_bytes { fail TooLarge.destinations }
  if @caught_page_bytes > max_address_bytes { fail TooLarge.addresses }
}
