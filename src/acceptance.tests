import ./examples { exact }
import ./model

test "the owner has to retire just what breaks" {
  live = accept(Live.empty(), Batch { rules: [exact("/a", "/b")], pages: ["/b", "/c"] }, []).next
  batch = Batch { rules: [], pages: ["/c"] }
  expect accept(live, batch, []) fails Refusal.not_retired
  expect accept(live, batch, ["/b"]) fails Refusal.not_retired
  expect accept(live, batch, ["/a", "/c", "/b"]) fails Refusal.not_broken(1)

  next = accept(live, batch, ["/b", "/a", "/b"]).next
  expect next.table_text() == "" and review.review(next, batch).problems.is_empty()
}

test "a series of batches does what the plain model does" (uploads: [model.Upload; 4]) {
  var live = Live.empty(), site = model.Site {}
  for upload in uploads {
    batch = upload.batch()
    expected = site.expected_for(batch)
    if not expected.broken.is_empty() {
      expect accept(live, batch, expected.broken[1..]) fails Refusal.not_retired
    }

    checked = accept(live, batch, expected.broken)
    expect checked.sound == expected.sound and checked.findings == expected.findings
    expect checked.problems == expected.problems.map(item => item.problem.value)
    expect checked.broken == expected.broken
    expect checked.unknown_removals == expected.unknown_removals
    expect checked.next.table_text() == expected.next.table_text
    expect checked.next.rules.list() == expected.next.rules

    // Leaving out the unsound rules takes nothing from an address that the report showed as fine.
    failing = checked.problems.map(problem => problem.address)
    sources = batch.rules.filter(rule => rule.kind is :exact).map(rule => rule.from)
    heard_of = site.working + sources + batch.pages + batch.addresses
    known = heard_of.filter(address => not site.is_ignored(address, batch))
    expect known.all(address => failing.has(address) or checked.next.serves(address))

    // Each rule in the batch is either accepted or reported.
    left_out = checked.findings.count(found => found.index is not none)
    expect checked.sound.size + left_out == batch.rules.size

    live = checked.next
    site = expected.next
  }
}
