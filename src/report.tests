import ./model

test "each report in a series of batches says what the plain model does" (
  uploads: [model.Upload; 4],
) {
  var release = Release.empty(), site = model.Site {}
  for upload in uploads {
    batch = upload.batch()
    expected = site.expected_for(batch)
    report = report_on(release, "batch", batch)
    expect report.broken == expected.broken and report.repointed == expected.repointed
    expect report.problems == expected.problems

    release.live = Frozen.of(review.review(release.live.value, batch).next)
    site = expected.next
  }
}
