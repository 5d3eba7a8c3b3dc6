// These tests break each rule in `State.rules` on purpose. The routes never do, so nothing else
// would notice if a rule were weakened or removed.
import ./examples { exact, live_with }
import ./rule_set { Rule }
import ./sites

// Returns whether the rules let `user_id` make this edit, starting from a State in which Ann owns
// the site "s", whose first version has the page /page and a redirect from /old. Ed is its editor.
fn is_allowed(user_id: Str, make_edit: fn(edit State)) -> Bool {
  is_allowed_after(_ => {}, user_id, make_edit)
}

// The same, once a batch with this id and these pages has been staged too.
fn is_allowed_with_batch(id: Str, pages: [Address], make_edit: fn(edit State)) -> Bool {
  is_allowed_after(state => put_batch(edit state, "s", id, pages), "ann", make_edit)
}

fn is_allowed_after(prepare: fn(edit State), user_id: Str, make_edit: fn(edit State)) -> Bool {
  var before = State {}
  put_site(edit before, "s", "ann", ["ed"])
  put_release(edit before, "s", 1, [exact("/old", "/page")], ["/page"])
  prepare(edit before)
  var after = copy before, tx = saved_state.fake_tx(user_id, Moment.epoch())
  make_edit(edit after)
  saved_state.run_rules(before, after, edit tx)
  tx.broken_rule is none
}

fn put_site(edit state: State, id: Str, owner: Str, editors: [Text] = []) {
  state.sites.put(id, Private(id, Site { name: "example.com", owner, editors: Set.of(editors) }))
}

test "only its owner can change a site" {
  expect is_allowed("ann", state => state.remove_site("s"))
  expect not is_allowed("bo", state => state.remove_site("s"))
  expect not is_allowed("bo", state => put_site(edit state, "s", "bo"))
  expect not is_allowed("bo", state => put_site(edit state, "t", "ann"))
}

test "a member owns at most 20 sites" {
  expect is_allowed("bo", state => for i in 0..20 { put_site(edit state, "{i}", "bo") })
  expect not is_allowed("bo", state => for i in 0..21 { put_site(edit state, "{i}", "bo") })
}

test "an editor may leave, and make no other change to the site" {
  expect is_allowed("ed", state => put_site(edit state, "s", "ann"))
  expect not is_allowed("bo", state => put_site(edit state, "s", "ann"))
  expect not is_allowed("ed", state => put_site(edit state, "s", "ann", ["ed", "bo"]))
  expect not is_allowed("ed", state => state.remove_site("s"))
}

test "a site has at most 100 editors" {
  editors = List.filled_by(101, i => "{i}")
  expect is_allowed("ann", state => put_site(edit state, "s", "ann", editors[1..]))
  expect not is_allowed("ann", state => put_site(edit state, "s", "ann", editors))
}

test "a removed member's sites are deleted, and nobody else's are" {
  var state = State {}, tx = saved_state.fake_tx("ann", Moment.epoch())
  for (owner, editor) in [("ann", "bo"), ("bo", "ann")] {
    put_site(edit state, owner, owner, [editor])
    put_release(edit state, owner, 1, [], [])
  }

  sites.remove_member(edit state, edit tx, "ann")
  expect state.sites.all().keys() == ["bo"] and state.batches.all().keys() == [("bo", "v1")]
  expect state.releases.all().keys() == ["bo"]
  expect state.sites.count_by(it => it.person, "ann") == 0
}

fn put_batch(edit state: State, site_id: Str, id: Str, pages: [Address] = []) {
  contents = Frozen.of(Batch { rules: [], pages })
  batch = StoredBatch { uploaded_by: "ann", uploaded_at: Moment.epoch(), stage: :staged(contents) }
  state.batches.put((site_id, id), Private(site_id, batch))
}

test "only a site's people can change its batches" {
  expect is_allowed(each("ann", "ed"), state => put_batch(edit state, "s", "1"))
  expect not is_allowed("bo", state => put_batch(edit state, "s", "1"))
}

test "a batch can't have an address that would break a line of the table" {
  address: Address = each("/a~", "/a b", "/a\n/b", "/é")
  batch = each(
    Batch { rules: [], pages: [address] },
    Batch { rules: [], pages: [], addresses: [address] },
    Batch { rules: [exact(address, "/")], pages: [] },
  )
  stored = StoredBatch {
    uploaded_by: "ann",
    uploaded_at: Moment.epoch(),
    stage: :staged(Frozen.of(batch)),
  }

  expect is_allowed("ann", state => state.batches.put(("s", "1"), Private("s", stored)))
    == (address == "/a~")
}

test "a site has at most 100 batches" {
  expect is_allowed("ann", state => for i in 1..100 { put_batch(edit state, "s", "{i}") })
  expect not is_allowed("ann", state => for i in 1..101 { put_batch(edit state, "s", "{i}") })
}

fn put_release(
  edit state: State,
  site_id: Str,
  version: Size,
  rules: [Rule],
  pages: [Address],
  retired: [Address] = [],
  id: Text? = none,
) {
  batch_id = id else "v{version}"
  stage = Stage.accepted(Moment.epoch(), Frozen.of(Receipt { version, left_out: [], retired }))
  batch = StoredBatch { uploaded_by: "ann", uploaded_at: Moment.epoch(), stage }
  state.batches.put((site_id, batch_id), Private(site_id, batch))

  live = live_with(pages, rules) catch _ { panic("the site is small") }

  release = Release { version, batch: batch_id, newest_batch: batch_id, live: Frozen.of(live) }
  state.releases.put(site_id, Private(site_id, release))
}

// Whether Ann may put these pages live, from a batch that has them.
fn may_release(version: Size, pages: [Address], retired: [Address] = []) -> Bool {
  is_allowed_with_batch(
    "v{version}",
    pages,
    state => put_release(edit state, "s", version, [], pages, retired),
  )
}

test "a release follows the last, and breaks just what it retires" {
  expect may_release(2, ["/old", "/page"])
  expect not may_release(3, ["/old", "/page"])
  expect may_release(2, [], ["/old", "/page"])
  expect not may_release(2, [], ["/old"])
  expect not may_release(2, [], ["/page"])
  expect not may_release(2, ["/old", "/page"], [each("/old", "/page", "/unknown")])
  expect not is_allowed("ann", state => state.releases.remove("s"))
}

test "a release has the pages of a batch that was staged" {
  pages: List<Address> = ["/old", "/page", "/new"]
  expect not is_allowed_with_batch(
    "v2",
    pages,
    state => put_release(edit state, "s", 2, [], pages[..2]),
  )
  expect not is_allowed_with_batch(
    "v2",
    pages[..2],
    state => put_release(edit state, "s", 2, [], pages),
  )
  expect not is_allowed("ann", state => put_release(edit state, "s", 2, [], pages))
}

test "an older batch goes live only with the live pages, and isn't then the newest" {
  pages: List<Address> = each(["/page"], ["/page", "/gone"])
  newest = each("v0", "v1")
  is_saved = is_allowed_with_batch("v0", pages, state => {
    put_release(edit state, "s", 2, [exact("/old", "/page")], pages, id: "v0")
    state.releases.put("s", Private("s", Release { ..state.release("s"), newest_batch: newest }))
  })

  expect is_saved == (pages.size == 1 and newest == "v1")
}

test "a batch only changes by going live" {
  expect not is_allowed_with_batch("v2", ["/a"], state => put_batch(edit state, "s", "v2", ["/b"]))
  expect not is_allowed("ann", state => put_batch(edit state, "s", "v1"))

  // It's marked as accepted, but what's live stays as it was.
  expect not is_allowed_with_batch("v2", ["/old", "/page"], state => {
    previous = state.release("s")
    put_release(edit state, "s", 2, [], ["/old", "/page"])
    state.releases.put("s", Private("s", previous))
  })
}

test "only a site's owner can change what's live" {
  user_id = each("ann", "ed", "bo")
  is_saved = is_allowed_after(
    state => put_batch(edit state, "s", "v2", ["/old", "/page"]),
    user_id,
    state => put_release(edit state, "s", 2, [], ["/old", "/page"]),
  )
  expect is_saved == (user_id == "ann")
}
