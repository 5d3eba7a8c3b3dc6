# Reviews

The owner has answered all ten questions below. 4, 5 and 7 were changed. For 6 and 9, the limits stay,
and the refusals now name them. The others are settled as built.

## 2027-01-07, at 38759de: no bug found

Everything was tried over HTTP, against the built server.
- **Answers.** 42,000 random batches, in series of ten, with all three kinds of rule, `remove`,
  `ignore` and mixed spellings. Each report, preview, table, list of rules and record matched a
  separate model in Python.
- **Odd input.** Bad escapes, dot parts, backslashes, repeated, unknown and null fields, odd member
  names, and each side of the limits on an address, on `ignore` and on a site's batches.
- **Callers.** A stranger and an editor on a site's routes, a deleted editor's name taken again, eight
  acceptances at once, and eight repeats of one.
- **Storage.** 20 kills during or just after an acceptance, each with a retry. Data from the builds
  before `ignore` and before fallbacks. A linked folder works. A journal that's cut short is refused,
  and so is a second server on one folder.
- **Size.** 100,000 pages with 200,000 redirects, twelve 74 MB reports at once, an acceptance that
  saves nearly 60 MB, and a restart with 100 batches of 9 MB. The worst list of 100,000 items to ignore
  added 31% to a report. A batch built to be slow, with a fallback, took 93 s of the route's 120.

### For the owner to decide
Each of these looks deliberate, but could hurt a user.
1. **Should a dropped page that a fallback catches need your consent?** With the live fallback / to
   /h, stage a page list that leaves out /pricing. `broken` is empty, accepting with only `version`
   gives 200, and /pricing goes to /h. Only `caught` says so, so a script that reads just `broken`
   would accept a page list that was cut short.
2. **Should malformed junk refuse a batch that ignores it?** The address /cgi-bin/../etc/passwd gives
   400 `bad_address` even with /cgi-bin/ ignored, and so does /wp-admin/x?y=1 with /wp-admin/. Nor can
   //xmlrpc.php be ignored. Access logs are full of these, so a log still has to be cleaned first.
3. **Should `ignore` cover a live page that the batch moves?** With the live page /old/a, stage the
   prefix /old/ to /new/ and the page /new/a, ignoring /old/. The rule is `unused`, and /old/a is
   `broken`. An owner who sends `broken` back as `retire` loses a real page's redirect. This is close
   to the open question in NOTES.md.
4. **Should a working live rule be called flawed for a new rule's typo?** With /a to /b and /b to /p
   live, stage /b to /typo. `flawed_rules` also has the live /a to /b, as `missing_destination`, though
   it works both before and after the batch is accepted. Someone tidying up might remove it.
5. **Should a fallback serve a site that moves into a folder?** With the live pages /a and /gone, stage
   the prefix / to /en/, the fallback /en/ to /en/, and the pages /en/ and /en/a. /gone runs away, so
   it's `broken`, and the fallback is `shadowed`. No fallback can catch a lost page of such a move.
6. **Should a batch's 10 MB count the escapes that the service adds?** A 4.3 MB upload of 70,000 pages
   such as /новости/как-выбрать-ноутбук-1 gets 413 `too_large`. A page list can't be split, so that
   site can't be checked. Neither README.md, NOTES.md nor the refusal says that escapes count.

## 2027-01-07, at f14e4c0: no bug found

This looked where the review above didn't, again over HTTP against the built server.
- **Batches out of order.** About 8,000 acceptances on 400 sites, in random order, with records deleted
  and 45 kills in between. Just the 2,983 that NOTES.md calls outdated were refused. Each table matched
  its preview, and lost just what was `broken`.
- **Rules.** Chains and rings of 49, 50 and 51 prefix rules, an address that grows to 2,000 and 2,001
  bytes, swapped folders, a move that's undone, and pages that come back and go again.
- **Input.** An escape of each byte that's allowed, text that isn't UTF-8, and uploads that are
  compressed or cut off.
- **People.** Paging through 220 sites while some are deleted, the limits on sites and editors, a batch
  asked for under another site, one idempotency key from two members, and a kill after a logout and
  after an account's deletion.
- **Races.** An acceptance against its batch's withdrawal and its site's deletion, and an upload
  against its editor's removal. Another member's requests still worked beside 32 large reports.
- **Storage.** Six kills while the journal was being rewritten. A failed write during an acceptance,
  which gave 507, changed nothing and could be retried. Deleting a site with 100 batches of 7.5 MB, and
  an owner of 20 large sites. Full memory, which lost nothing.

The table still hasn't been loaded into a real web server, since none was at hand.

### For the owner to decide
The six questions above are still open. These also look deliberate, but could hurt a user.

7. **Should the report name a dropped page that an old rule takes over?** Accept /pricing to /, and
   later a page list with /pricing again. Then stage a list that leaves it out by mistake. Every list
   in the report is empty, accepting with only `version` gives 200, and /pricing goes to /. A live
   prefix does the same: with /uk/ to /, the dropped page /uk/terms goes to /terms. This is quieter
   than question 1, since only the preview names the address.
8. **Should one member be able to stop everyone's large reports?** README.md warns that memory can be
   filled, and it takes just one site, within its limits. With `STET_MEMORY=1G`, 54 batches of 4.7 MB
   did it. Further uploads got 500 `unsure`, and another member's report on 100,000 pages got 503, even
   after a restart, until that site was deleted. Only its owner can delete it, and in one run their
   login got 507.
9. **Should a site that fits be too large to move?** Accept 100,000 pages of 84 bytes under /blog/.
   Stage the prefix /blog/ to /news/ with the moved pages. The report gets 422 `site_too_large`, though
   pages of 83 bytes pass. There are only 16.8 MB of different addresses, but a page counts again for
   each redirect to it. NOTES.md doesn't say so, and the refusal doesn't say which limit was passed.
10. **Should a newer batch that changes no page outdate an older one?** With the live page /p, stage
    the pages /p and /new. Then stage and accept /a to /p, with just the page /p. The first batch is
    now `outdated`, and has to be uploaded again. That follows NOTES.md, but README.md says that
    `outdated` means that "a newer batch has changed the page list", and none has.
