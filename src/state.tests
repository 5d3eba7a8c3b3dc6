// These tests break each rule in `State.rules` on purpose. The routes never do, so nothing else
// would notice if a rule were weakened or removed.

// Returns whether the rules let `user_id` make this edit, starting from a State in which Ann owns
// the site "s".
fn is_allowed(user_id: Str, make_edit: fn(edit State)) -> Bool {
  var before = State {}
  put_site(edit before, "s", "ann")
  var after = copy before, tx = saved_state.fake_tx(user_id, Moment.epoch())
  make_edit(edit after)
  saved_state.run_rules(before, after, edit tx)
  tx.broken_rule is none
}

fn put_site(edit state: State, id: Str, owner: Str) {
  state.sites.put(id, Private(id, Site { name: "example.com", owner }))
}

test "only its owner can change a site" {
  expect is_allowed("ann", state => state.remove_site("s"))
  expect not is_allowed("bo", state => state.remove_site("s"))
  expect not is_allowed("bo", state => put_site(edit state, "s", "bo"))
  expect not is_allowed("bo", state => put_site(edit state, "t", "ann"))
}

test "a member owns at most 20 sites" {
  expect is_allowed("bo", state => for i in 0..20 { put_site(edit state, "{i}", "bo") })
  expect not is_allowed("bo", state => for i in 0..21 { put_site(edit state, "{i}", "bo") })
}

test "a removed member's sites are deleted, and nobody else's are" {
  var state = State {}, tx = saved_state.fake_tx("ann", Moment.epoch())
  for owner in ["ann", "bo"] {
    put_site(edit state, owner, owner)
    put_batch(edit state, owner, "1")
  }

  state.remove_member(edit tx, "ann")
  expect state.sites.all().keys() == ["bo"] and state.batches.all().keys() == [("bo", "1")]
}

fn put_batch(edit state: State, site_id: Str, id: Str) {
  contents = Frozen.of(Batch { rules: [], pages: [] })
  batch = StoredBatch { uploaded_by: "ann", uploaded_at: Moment.epoch(), contents }
  state.batches.put((site_id, id), Private(site_id, batch))
}

test "only a site's people can change its batches" {
  expect is_allowed("ann", state => put_batch(edit state, "s", "1"))
  expect not is_allowed("bo", state => put_batch(edit state, "s", "1"))
}

test "a site has at most 100 batches" {
  expect is_allowed("ann", state => for i in 0..100 { put_batch(edit state, "s", "{i}") })
  expect not is_allowed("ann", state => for i in 0..101 { put_batch(edit state, "s", "{i}") })
}
