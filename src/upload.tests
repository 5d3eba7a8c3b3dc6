import ./examples { exact, prefix }

fn read_batch(text: Str) -> Batch { json.decode<Upload>(text).to_batch() }

fn refused_field(text: Str) -> Text? {
  _ = read_batch(text) catch error.Error(e) { return copy error.field_of(e) }
  none
}

test "every address in an upload gets its one spelling" {
  batch = read_batch("""
    \{"rules": [\{"kind": "exact", "from": "/%61", "to": "/%62"},
               \{"kind": "prefix", "from": "/%63/", "to": "/%64/"}],
     "pages": ["/%65"], "addresses": ["/%66"], "remove": [\{"kind": "exact", "from": "/%67"}]}
    """)
  expect batch == Batch {
    rules: [exact("/a", "/b"), prefix("/c/", "/d/")],
    pages: ["/e"],
    addresses: ["/f"],
    remove: [Source { kind: :exact, from: "/g" }],
  }
}

test "a bad address is refused by its field" {
  expect refused_field(`{"rules":[],"pages":["/a","b"]}`) == "pages[1]"
  expect refused_field(`{"rules":[{"kind":"prefix","from":"/a/","to":"/b"}],"pages":[]}`)
    == "rules[0].to"
  expect refused_field(`{"rules":[],"pages":[],"remove":[{"kind":"prefix","from":"/a"}]}`)
    == "remove[0].from"
}

test "the page list can't be left out" { expect read_batch(`{"rules":[]}`) fails json.Error { .. } }

test "a batch's size counts its escapes" {
  page = "/" + "\\".repeat(666) + "a"
  expect Upload { rules: [], pages: List.filled(5_000, page) }.to_batch().pages[0].size == 2_000
  expect Upload { rules: [], pages: List.filled(5_001, page) }.to_batch() fails error.Error {
    status: 413,
    ..,
  }
}
