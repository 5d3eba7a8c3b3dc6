import ./examples { exact, fallback, prefix }
import ./live { Live }
import ./review

fn read_batch(text: Str) -> Batch { json.decode<Upload>(text).to_batch() }

fn refused_field(text: Str) -> Text? {
  _ = read_batch(text) catch error.Error(e) { return copy error.field_of(e) }
  none
}

test "every address in an upload gets its one spelling" {
  batch = read_batch("""
    \{"rules": [\{"kind": "exact", "from": "/%61", "to": "/%62"},
               \{"kind": "prefix", "from": "/%63/", "to": "/%64/"}],
     "pages": ["/%65"], "addresses": ["/%66"], "remove": [\{"kind": "exact", "from": "/%67"}],
     "ignore": ["/%68/"]}
    """)
  expect batch == Batch {
    rules: [exact("/a", "/b"), prefix("/c/", "/d/")],
    pages: ["/e"],
    addresses: ["/f"],
    remove: [Source { kind: :exact, from: "/g" }],
    ignore: ["/h/"],
  }
}

test "a bad address is refused by its field" {
  expect refused_field(`{"rules":[],"pages":["/a","b"]}`) == "pages[1]"
  expect refused_field(`{"rules":[{"kind":"prefix","from":"/a/","to":"/b"}],"pages":[]}`)
    == "rules[0].to"
  expect refused_field(`{"rules":[],"pages":[],"remove":[{"kind":"prefix","from":"/a"}]}`)
    == "remove[0].from"
}

test "a fallback is from a folder, and to any address" {
  batch = read_batch(`{"rules":[{"kind":"fallback","from":"/%61/","to":"/%62"}],"pages":[]}`)
  expect batch.rules == [fallback("/a/", "/b")]
  expect refused_field(`{"rules":[{"kind":"fallback","from":"/a/","to":"b"}],"pages":[]}`)
    == "rules[0].to"
  expect refused_field(`{"rules":[],"pages":[],"remove":[{"kind":"fallback","from":"/a"}]}`)
    == "remove[0].from"
}

test "a rule that needs a folder is refused with the name of its kind" {
  (kind, message) = each(
    (Kind.prefix, "must end with / in a prefix rule"),
    (Kind.fallback, "must end with / in a fallback rule"),
  )
  _ = read_for_rule(kind, "/a", "from") catch error.Error(e) {
    expect "{e}".contains(message)
    return
  }

  expect false
}

test "the page list can't be left out" { expect read_batch(`{"rules":[]}`) fails json.Error { .. } }

test "a batch's size counts its escapes" {
  page = "/" + "\\".repeat(666) + "a"
  expect Upload { rules: [], pages: List.filled(5_000, page) }.to_batch().pages[0].size == 2_000
  expect Upload { rules: [], pages: List.filled(5_001, page) }.to_batch() fails error.Error {
    status: 413,
    ..,
  }
}

type Field = rule_from | rule_to | pages | addresses | remove | ignore

fn upload_with(field: Field, texts: [Text]) -> Upload {
  var sent = Upload { rules: [], pages: [] }
  for text in texts {
    match field {
      :rule_from => sent.rules.push(SentRule { kind: :exact, from: text, to: "/" })
      :rule_to => sent.rules.push(SentRule { kind: :exact, from: "/", to: text })
      :pages => sent.pages.push(text)
      :addresses => sent.addresses.push(text)
      :remove => sent.remove.push(SentSource { kind: :exact, from: text })
      :ignore => sent.ignore.push(text)
    }
  }

  sent
}

test "whichever escapes take a batch past its limit, in any field, the refusal says so" {
  set_time_limit(120s)
  (field, letter) = (each(Field.all), each("|", "я", "語", "🙂"))

  // Each byte is spelled with three. A rule's other address makes the item 2,000 bytes too.
  escaped = "/" + letter.repeat(660 / letter.size)
  text = escaped + "z".repeat(if field is :rule_from | :rule_to { 18 } else { 19 })
  _ = upload_with(field, List.filled(5_000, text)).to_batch()
  _ = upload_with(field, List.filled(5_001, text)).to_batch() catch error.Error(e) {
    expect e.status == 413 and "{e}".contains("10 MB") and "{e}".contains("escapes")
    return
  }

  expect false
}

test "a batch may ignore 100,000 items, which count toward its size" {
  items = List.filled(100_001, "/a")
  body = `{"rules":[],"pages":[],"ignore":ITEMS}`
  expect read_batch(body.replace("ITEMS", json.encode(items[1..]))).ignore.size == 100_000
  expect read_batch(body.replace("ITEMS", json.encode(items))) fails json.Error {
    path: "ignore",
    ..,
  }

  ignore = List.filled(5_000, "/" + "\\".repeat(666) + "a")
  expect Upload { rules: [], pages: [], ignore }.to_batch().ignore.size == 5_000
  expect Upload { rules: [], pages: ["/"], ignore }.to_batch() fails error.Error { status: 413, .. }
}

// A piece of an address as an editor might write it. Random text seldom has an escape.
type Piece =
  | slash
  | dot
  | percent
  | raw(Char)
  | escaped(u8)
  | escaped_twice(u8)
  | separator(Separator)

// What some reader might take for the end of a word or a line.
table Separator  | text: Str {
  space          | " "
  tab            | "\t"
  newline        | "\n"
  next_line      | "\u{85}"
  no_break_space | "\u{a0}"
  line_separator | "\u{2028}"
}

fn path_of(pieces: [Piece]) -> Text {
  texts = pieces.map(piece => match piece {
    :slash => "/"
    :dot => "."
    :percent => "%"
    :raw(c) => "{c}"
    :escaped(byte) => "%{byte.hex(2)}"
    :escaped_twice(byte) => "%25{byte.hex(2)}"
    :separator(separator) => "{separator.text}"
  })

  "/" + texts.join("")
}

test "however addresses are written, each line of the table reads back as one pair" (
  moves: List<(List<Piece>, List<Piece>)>,
) {
  var sent = Upload { rules: [], pages: [] }, pairs = Map<Address, Address>()
  for (old_pieces, new_pieces) in moves {
    (from, to) = ("/old" + path_of(old_pieces), "/new" + path_of(new_pieces))
    pair = (address.parse(from), address.parse(to)) catch _ { continue }
    sent.rules.push(SentRule { kind: :exact, from, to })
    sent.pages.push(to)
    if not pairs.has(pair.0) { pairs[pair.0] = pair.1 }

    // Its one spelling still names the same page.
    expect pair.0.bytes.percent_decode() == from.bytes.percent_decode()
  }

  text = review.review(Live.empty(), sent.to_batch()).next.table_text()
  expect text.bytes.all(c => c is ' '..='~' | '\n') and text.lines().size == pairs.size
  for line in text.lines() {
    words = line.split(' ').list()
    expect words.size == 2 and words.all(word => address.parse(word) == word)
    expect pairs.swap_remove(words[0]) == words[1]
  }
}
