test "an item covers its own address, and a folder covers what's under it too" {
  cover = Cover(["/wp-admin/", "/.env"])
  for address in ["/.env", "/wp-admin/", "/wp-admin/x", "/wp-admin/x/y/"] {
    expect cover.has(address)
  }

  expect not cover.has(each("/", "/.ENV", "/.env/", "/.env2", "/wp-admin", "/wp-admin0"))
  expect Cover(["/"]).has("/a/b") and not Cover([]).has("/")
}

test "a folder still covers what comes after one that's inside it" {
  expect Cover(["/a/b/", "/a/", "/a/b/", "/a/c"]).has(each("/a/a", "/a/b/x", "/a/b0", "/a/d"))
}

// The dot and the zero sort just before and just after the slash.
table Piece | text: Str {
  slash     | "/"
  dot       | "."
  zero      | "0"
}

type Pieces = List<Piece> where it.size <= 4

fn address_of(pieces: Pieces) -> Address { "/" + pieces.map(piece => piece.text).join("") }

test "a cover has what a scan of its items finds" (drawn: List<Pieces>, asked: List<Pieces>) {
  items = drawn.map(address_of)
  cover = Cover(items)
  for address in asked.map(address_of) {
    expect cover.has(address)
      == items.any(item => item == address or (item.ends_with("/") and address.starts_with(item)))
  }
}
