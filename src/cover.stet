// Which addresses a batch's `ignore` list covers. Each takes one lookup and one binary search,
// however long the list is, and however many folders deep the address is.
import ./address { Address }
import ./rule_set { is_under }

pub spec fn covers(items: [Address], address: Address) -> Bool {
  any item in items { item == address or is_under(address, item) }
}

// `folders` is in order, and leaves out any that's under another. So only the last one that doesn't
// come after an address can be over it.
pub type Cover { items: Set<Address>, folders: List<Address> }

pub fn Cover.new(items: [Address]) -> Cover {
  Cover { items: Set.of(items), folders: outermost(items.filter(item => item.ends_with("/"))) }
}

fn outermost(take folders: List<Address>) -> List<Address> {
  folders.sort()
  var outer = List<Address>()
  for folder in folders {
    if outer.last() is some(last) and folder.starts_with(last) { continue }
    outer.push(folder)
  }

  outer
}

pub fn Cover.has(self, address: Address) -> Bool {
  if @items.has(address) { return true }
  passed = @folders.partition_point(folder => folder <= address)
  passed > 0 and address.starts_with(@folders[passed - 1])
}
