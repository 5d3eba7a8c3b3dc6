// Finds an address's rule by one binary search, however many folders deep the address is.
//
// In sorted order, the addresses under /blog/ are those from "/blog/" up to "/blog0", since 0 comes
// just after the slash. So each prefix rule has two edges, and from one edge to the next, every
// address has the same prefix rule.
part lemmas/edges

import ./address { Address }
import ./rule_set { is_under, Rule, RuleSet }

// `winners` has the prefix rule for each edge.
pub type RuleIndex { pub readonly rules: read RuleSet, edges: List<Address>, winners: List<Rule?> }
  claim @edges.is_sorted() and has_edges_of(@edges, @rules.prefix.keys())
  claim @winners.size == @edges.size
    and every at, edge in @edges { @winners[at] == @rules.prefix_for(edge) }

spec fn has_edges_of(edges: [Address], folders: [Address]) -> Bool {
  every folder in folders {
    if folder.ends_with("/") {
      edges.has(folder) and any edge in edges { edge.bytes == end_of(folder) }
    }
  }
}

// The first text after all of those that are under the folder.
spec fn end_of(folder: [u8]) -> [u8] { folder[..max(folder.size - 1, 0)] + ['0'] }

pub fn RuleIndex.new(rules: RuleSet) -> RuleIndex {
  claim identical(result.rules, rules)

  edges = edges_of(rules.prefix.keys())
  winners = edges.map(edge => rules.prefix_for(edge))
  RuleIndex { rules, edges, winners }
}

fn edges_of(folders: [Address]) -> List<Address> {
  claim result.is_sorted() and has_edges_of(result, folders)

  var edges = List<Address>()
  for folder in folders {
    stem = folder.strip_suffix("/") else continue
    edges.push(folder)
    edges.push("{stem}0")
  }

  edges.sort()
  edges
}

pub fn RuleIndex.best_for(self, address: Address) -> Rule? {
  claim result == @rules.best_for(address)

  if @rules.exact_for(address) is some(rule) { return rule }
  passed = @edges.partition_point(edge => edge <= address)
  prove every folder, _ in @rules.prefix {
    is_under(address, folder) == (passed > 0 and is_under(@edges[passed - 1], folder))
  } by {
    if folder.ends_with("/") { same_as_last_edge(@edges, passed, address, folder) }
  }

  if passed == 0 { none } else { @winners[passed - 1] }
}
