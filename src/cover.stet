// Which addresses a batch's `ignore` list covers. Each takes one lookup and one binary search,
// however long the list is, and however many folders deep the address is.
import ./address { Address }
import ./rule_set { is_under }

pub spec fn covers(items: [Address], address: Address) -> Bool {
  any item in items { item == address or is_under(address, item) }
}

// `folders` is in order, and leaves out any that's under another. So only the last one that doesn't
// come after an address can be over it.
pub type Cover { items: Set<Address>, folders: List<Address> }
  claim are_apart(@folders)

spec fn are_apart(folders: [Address]) -> Bool {
  every at, folder in folders {
    folder.ends_with("/") and every earlier in 0..at {
      folders[earlier] <= folder and not folder.starts_with(folders[earlier])
    }
  }
}

pub spec fn Cover.includes(self, address: Address) -> Bool {
  @items.has(address) or any folder in @folders { is_under(address, folder) }
}

pub fn Cover.new(items: [Address]) -> Cover {
  claim every address: Address { result.includes(address) == covers(items, address) }

  var folders = items.filter(item => item.ends_with("/"))
  folders.sort()
  Cover { items: Set.of(items), folders: outermost(folders) }
}

spec fn are_outermost(outer: [Address], folders: [Address]) -> Bool {
  are_apart(outer) and (every kept in outer { folders.has(kept) }) and every folder in folders {
    any kept in outer { folder.starts_with(kept) }
  }
}

fn outermost(folders: [Address]) -> List<Address> {
  proved require folders.is_sorted() and every folder in folders { folder.ends_with("/") }
  claim are_outermost(result, folders)

  var outer = List<Address>()
  for done, folder in folders {
    invariant are_outermost(outer, folders[..done])

    if outer.last() is some(last) and folder.starts_with(last) { continue }
    outer.push(folder)
  }

  outer
}

pub fn Cover.has(self, address: Address) -> Bool {
  claim result == @includes(address)

  if @items.has(address) { return true }
  passed = @folders.partition_point(folder => folder <= address)
  passed > 0 and address.starts_with(@folders[passed - 1])
}
