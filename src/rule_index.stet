// Finds an address's rule by one binary search, however many folders deep the address is.
//
// In sorted order, the addresses under /blog/ are those from "/blog/" up to "/blog0", since 0 comes
// just after the slash. So each folder has two edges, and from one edge to the next, every address
// has the same longest folder over it.
part lemmas/edges

import ./address { Address }
import ./rule_set { is_under, Kind, longest_rule, Rule, RuleSet }

// The exact and prefix rules of a set.
pub type RuleIndex { pub readonly rules: read RuleSet, prefixes: FolderIndex }
  claim @prefixes.kind is :prefix and identical(@prefixes.folders, @rules.prefix)

pub fn RuleIndex.new(rules: RuleSet) -> RuleIndex {
  claim identical(result.rules, rules)

  RuleIndex { rules, prefixes: FolderIndex(:prefix, rules.prefix) }
}

pub fn RuleIndex.best_for(self, address: Address) -> Rule? {
  claim result == @rules.best_for(address)

  if @rules.exact_for(address) is some(rule) { return rule }
  @prefixes.longest_for(address)
}

// The prefix rules of a set, or its fallbacks. `winners` has the rule for each edge.
pub type FolderIndex {
  pub readonly kind: Kind,
  pub readonly folders: read Map<Address, Address>,
  edges: List<Address>,
  winners: List<Rule?>,
}
  claim @edges.is_sorted() and has_edges_of(@edges, @folders.keys())
  claim @winners.size == @edges.size
    and every at, edge in @edges { @winners[at] == longest_rule(@kind, @folders, edge) }

spec fn has_edges_of(edges: [Address], folders: [Address]) -> Bool {
  every folder in folders {
    if folder.ends_with("/") {
      edges.has(folder) and any edge in edges { edge.bytes == end_of(folder) }
    }
  }
}

// The first text after all of those that are under the folder.
spec fn end_of(folder: [u8]) -> [u8] { folder[..max(folder.size - 1, 0)] + ['0'] }

pub fn FolderIndex.new(kind: Kind, folders: Map<Address, Address>) -> FolderIndex {
  claim result.kind == kind and identical(result.folders, folders)

  edges = edges_of(folders.keys())
  winners = edges.map(edge => longest_rule(kind, folders, edge))
  FolderIndex { kind, folders, edges, winners }
}

fn edges_of(folders: [Address]) -> List<Address> {
  claim result.is_sorted() and has_edges_of(result, folders)

  var edges = List<Address>()
  for folder in folders {
    stem = folder.strip_suffix("/") else continue
    edges.push(folder)
    edges.push("{stem}0")
  }

  edges.sort()
  edges
}

// A walk calls this at each hop, so it's inlined.
pub inline fn FolderIndex.longest_for(self, address: Address) -> Rule? {
  claim result == longest_rule(@kind, @folders, address)

  passed = @edges.partition_point(edge => edge <= address)
  prove every folder, _ in @folders {
    is_under(address, folder) == (passed > 0 and is_under(@edges[passed - 1], folder))
  } by {
    if folder.ends_with("/") { same_as_last_edge(@edges, passed, address, folder) }
  }

  if passed == 0 { none } else { @winners[passed - 1] }
}
