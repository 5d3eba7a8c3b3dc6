import ./examples { exact, prefix }
import ./rule_set { Rule }

test "the owner has to retire just what breaks" {
  live = accept(Live.empty(), Batch { rules: [exact("/a", "/b")], pages: ["/b", "/c"] }, []).next
  batch = Batch { rules: [], pages: ["/c"] }
  expect accept(live, batch, []) fails Refusal.not_retired
  expect accept(live, batch, ["/b"]) fails Refusal.not_retired
  expect accept(live, batch, ["/a", "/c", "/b"]) fails Refusal.not_broken(1)

  next = accept(live, batch, ["/b", "/a", "/b"]).next
  expect next.table_text() == "" and review.review(next, batch).problems.is_empty()
}

// A plain model, written from the spec's words. It scans lists, and remembers nothing between
// addresses. Of several rules with one source, the first counts.
fn model_rule(rules: [Rule], address: Str) -> Rule? {
  var best: Rule? = none
  for rule in rules {
    if rule.kind is :exact and rule.from == address { return rule }
    is_longer = rule.from.size > (best?.from.size else 0)
    if rule.kind is :prefix and address.starts_with(rule.from) and is_longer { best = rule }
  }

  best
}

// Returns the page that the address reaches, and the rules on the way.
fn model_trip(rules: [Rule], pages: [Address], start: Address) -> (Address, List<Rule>)? {
  var at = start, used = List<Rule>()
  for _ in 0..50 {
    if pages.has(at) { return (at, used) }
    rule = try model_rule(rules, at)
    at = rule.to + at[rule.from.size..]
    used.push(rule)
  }

  none
}

// There are few folders and names, so that rules meet, overlap and loop.
table Folder | path: Str {
  root       | "/"
  a          | "/a/"
  b          | "/b/"
  a_b        | "/a/b/"
}

table Name | text: Str {
  index    | ""
  x        | "x"
  y        | "y"
}

data Place { folder: Folder, name: Name }
type Move = page(Place, Place) | folder(Folder, Folder)
data Upload { moves: List<Move>, pages: List<Place>, addresses: List<Place>, remove: List<Move> }

fn Place.address(self) -> Address { "{@folder.path}{@name.text}" }

fn Move.rule(self) -> Rule {
  match self {
    :page(from, to) => exact(from.address(), to.address())
    :folder(from, to) => prefix(from.path, to.path)
  }
}

fn Upload.batch(self) -> Batch {
  Batch {
    rules: @moves.map(move => move.rule()),
    pages: @pages.map(place => place.address()),
    addresses: @addresses.map(place => place.address()),
    remove: @remove.map(move => move.rule().source()),
  }
}

test "a series of batches does what the plain model does" (uploads: [Upload; 4]) {
  var live = Live.empty(), live_rules = List<Rule>(), working = List<Address>()
  for upload in uploads {
    batch = upload.batch()
    kept = live_rules.filter(rule => not batch.remove.has(rule.source()))
    sources = (batch.rules + live_rules).filter(rule => rule.kind is :exact).map(rule => rule.from)
    known = Set.of(working + sources + batch.pages + batch.addresses).keys().sorted()

    var used = List<Rule>(), failing = List<Address>()
    for address in known {
      match model_trip(batch.rules + kept, batch.pages, address) {
        some((_, rules)) => used.extend(rules)
        none => failing.push(address)
      }
    }

    sound = Set.of(batch.rules.filter(rule => used.has(rule))).keys()
    var table_text = "", now_working = List<Address>()
    for address in known {
      (page, _) = model_trip(sound + kept, batch.pages, address) else continue
      now_working.push(address)
      if page != address { table_text.add("{address} {page}\n") }
    }

    broken = working.filter(address => not now_working.has(address))
    if not broken.is_empty() {
      expect accept(live, batch, broken[1..]) fails Refusal.not_retired
    }

    checked = accept(live, batch, broken)
    expect checked.sound == sound and checked.broken == broken
    expect checked.problems.map(problem => problem.address) == failing
    expect checked.next.table_text() == table_text

    // Leaving out the unsound rules takes nothing from an address that the report showed as fine.
    expect known.all(address => failing.has(address) or checked.next.serves(address))

    // Each rule in the batch is either accepted or reported.
    expect sound.size + checked.findings.count(found => found.index is not none) == batch.rules.size

    live = checked.next
    working = now_working
    live_rules = (sound + kept).filter(rule => rule.kind is :prefix or working.has(rule.from))
  }
}
