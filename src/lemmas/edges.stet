// Why an address is under the same folders as the last edge that it has passed.
part of rule_index

proof fn same_as_last_edge(edges: [Address], passed: Int, address: Address, folder: Address) {
  require folder.ends_with("/"), edges.is_sorted(), has_edges_of(edges, [folder])
  require 0 <= passed <= edges.size, every at, edge in edges { (edge <= address) == (at < passed) }
  claim is_under(address, folder) == (passed > 0 and is_under(edges[passed - 1], folder))

  under_is_between(address, folder)
  if passed > 0 { under_is_between(edges[passed - 1], folder) }
}

proof fn under_is_between(address: [u8], folder: [u8]) {
  require folder.ends_with("/")
  claim address.starts_with(folder) == (not address.less(folder) and address.less(end_of(folder)))

  spec shared = min(address.size, folder.size - 1)
  if address[..shared] == folder[..shared] {
    less_past(address, folder, shared)
  } else {
    less_before(address, folder, shared)
    less_before(address, end_of(folder), shared)
  }
}
