import ./examples { exact }

test "the owner has to retire just what breaks" {
  live = accept(Live.empty(), Batch { rules: [exact("/a", "/b")], pages: ["/b", "/c"] }, []).next
  batch = Batch { rules: [], pages: ["/c"] }
  expect accept(live, batch, []) fails Refusal.not_retired
  expect accept(live, batch, ["/b"]) fails Refusal.not_retired
  expect accept(live, batch, ["/a", "/c", "/b"]) fails Refusal.not_broken(1)

  next = accept(live, batch, ["/b", "/a", "/b"]).next
  expect next.table_text() == "" and review.review(next, batch).problems.is_empty()
}
