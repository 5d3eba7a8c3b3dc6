// These tests break each rule in `State.rules` on purpose. The routes never do, so nothing else
// would notice if a rule were weakened or removed.
import ./examples { exact, set_of }
import ./rule_set { Rule }
import ./sites

// Returns whether the rules let `user_id` make this edit, starting from a State in which Ann owns
// the site "s", whose first version has the page /page and a redirect from /old. Ed is its editor.
fn is_allowed(user_id: Str, make_edit: fn(edit State)) -> Bool {
  var before = State {}
  put_site(edit before, "s", "ann", ["ed"])
  put_release(edit before, "s", 1, [exact("/old", "/page")], ["/page"])
  var after = copy before, tx = saved_state.fake_tx(user_id, Moment.epoch())
  make_edit(edit after)
  saved_state.run_rules(before, after, edit tx)
  tx.broken_rule is none
}

fn put_site(edit state: State, id: Str, owner: Str, editors: [Text] = []) {
  state.sites.put(id, Private(id, Site { name: "example.com", owner, editors: Set.of(editors) }))
}

test "only its owner can change a site" {
  expect is_allowed("ann", state => state.remove_site("s"))
  expect not is_allowed("bo", state => state.remove_site("s"))
  expect not is_allowed("bo", state => put_site(edit state, "s", "bo"))
  expect not is_allowed("bo", state => put_site(edit state, "t", "ann"))
}

test "a member owns at most 20 sites" {
  expect is_allowed("bo", state => for i in 0..20 { put_site(edit state, "{i}", "bo") })
  expect not is_allowed("bo", state => for i in 0..21 { put_site(edit state, "{i}", "bo") })
}

test "an editor may leave, and make no other change to the site" {
  expect is_allowed("ed", state => put_site(edit state, "s", "ann"))
  expect not is_allowed("bo", state => put_site(edit state, "s", "ann"))
  expect not is_allowed("ed", state => put_site(edit state, "s", "ann", ["ed", "bo"]))
  expect not is_allowed("ed", state => state.remove_site("s"))
}

test "a site has at most 100 editors" {
  editors = List.filled_by(101, i => "{i}")
  expect is_allowed("ann", state => put_site(edit state, "s", "ann", editors[1..]))
  expect not is_allowed("ann", state => put_site(edit state, "s", "ann", editors))
}

test "a removed member's sites are deleted, and nobody else's are" {
  var state = State {}, tx = saved_state.fake_tx("ann", Moment.epoch())
  for (owner, editor) in [("ann", "bo"), ("bo", "ann")] {
    put_site(edit state, owner, owner, [editor])
    put_release(edit state, owner, 1, [], [])
  }

  sites.remove_member(edit state, edit tx, "ann")
  expect state.sites.all().keys() == ["bo"] and state.batches.all().keys() == [("bo", "v1")]
  expect state.releases.all().keys() == ["bo"]
  expect state.sites.count_by(it => it.person, "ann") == 0
}

fn put_batch(edit state: State, site_id: Str, id: Str) {
  contents = Frozen.of(Batch { rules: [], pages: [] })
  batch = StoredBatch { uploaded_by: "ann", uploaded_at: Moment.epoch(), stage: :staged(contents) }
  state.batches.put((site_id, id), Private(site_id, batch))
}

test "only a site's people can change its batches" {
  expect is_allowed(each("ann", "ed"), state => put_batch(edit state, "s", "1"))
  expect not is_allowed("bo", state => put_batch(edit state, "s", "1"))
}

test "a site has at most 100 batches" {
  expect is_allowed("ann", state => for i in 1..100 { put_batch(edit state, "s", "{i}") })
  expect not is_allowed("ann", state => for i in 1..101 { put_batch(edit state, "s", "{i}") })
}

fn put_release(
  edit state: State,
  site_id: Str,
  version: Size,
  rules: [Rule],
  pages: [Address],
  retired: [Address] = [],
) {
  id = "v{version}"
  stage = Stage.accepted(Moment.epoch(), Frozen.of(Receipt { version, left_out: [], retired }))
  batch = StoredBatch { uploaded_by: "ann", uploaded_at: Moment.epoch(), stage }
  state.batches.put((site_id, id), Private(site_id, batch))

  live = Live.flatten(set_of(rules), Set.of(pages), rules.map(rule => rule.from)) catch _ {
    panic("the site is small")
  }

  release = Release { version, batch: id, newest_batch: id, live: Frozen.of(live) }
  state.releases.put(site_id, Private(site_id, release))
}

test "a release follows the last, and only breaks what it retires" {
  expect is_allowed("ann", state => put_release(edit state, "s", 2, [], ["/old", "/page"]))
  expect not is_allowed("ann", state => put_release(edit state, "s", 3, [], ["/old", "/page"]))
  expect is_allowed("ann", state => put_release(edit state, "s", 2, [], [], ["/old", "/page"]))
  expect not is_allowed("ann", state => put_release(edit state, "s", 2, [], [], ["/old"]))
  expect not is_allowed("ann", state => put_release(edit state, "s", 2, [], [], ["/page"]))
  expect not is_allowed("ann", state => state.releases.remove("s"))
}

test "only a site's owner can change what's live" {
  expect not is_allowed("ed", state => put_release(edit state, "s", 2, [], ["/old", "/page"]))
}
