# Reviews

## 2027-01-07, at 38759de: no bug found

Everything was tried over HTTP, against the built server.
- **Answers.** 42,000 random batches, in series of ten, with all three kinds of rule, `remove`,
  `ignore` and mixed spellings. Each report, preview, table, list of rules and record matched a
  separate model in Python.
- **Odd input.** Bad escapes, dot parts, backslashes, repeated, unknown and null fields, odd member
  names, and each side of the limits on an address, on `ignore` and on a site's batches.
- **Callers.** A stranger and an editor on a site's routes, a deleted editor's name taken again, eight
  acceptances at once, and eight repeats of one.
- **Storage.** 20 kills during or just after an acceptance, each with a retry. Data from the builds
  before `ignore` and before fallbacks. A linked folder works. A journal that's cut short is refused,
  and so is a second server on one folder.
- **Size.** 100,000 pages with 200,000 redirects, twelve 74 MB reports at once, an acceptance that
  saves nearly 60 MB, and a restart with 100 batches of 9 MB. The worst list of 100,000 items to ignore
  added 31% to a report. A batch built to be slow, with a fallback, took 93 s of the route's 120.

### For the owner to decide
Each of these looks deliberate, but could hurt a user.
1. **Should a dropped page that a fallback catches need your consent?** With the live fallback / to
   /h, stage a page list that leaves out /pricing. `broken` is empty, accepting with only `version`
   gives 200, and /pricing goes to /h. Only `caught` says so, so a script that reads just `broken`
   would accept a page list that was cut short.
2. **Should malformed junk refuse a batch that ignores it?** The address /cgi-bin/../etc/passwd gives
   400 `bad_address` even with /cgi-bin/ ignored, and so does /wp-admin/x?y=1 with /wp-admin/. Nor can
   //xmlrpc.php be ignored. Access logs are full of these, so a log still has to be cleaned first.
3. **Should `ignore` cover a live page that the batch moves?** With the live page /old/a, stage the
   prefix /old/ to /new/ and the page /new/a, ignoring /old/. The rule is `unused`, and /old/a is
   `broken`. An owner who sends `broken` back as `retire` loses a real page's redirect. This is close
   to the open question in NOTES.md.
4. **Should a working live rule be called flawed for a new rule's typo?** With /a to /b and /b to /p
   live, stage /b to /typo. `flawed_rules` also has the live /a to /b, as `missing_destination`, though
   it works both before and after the batch is accepted. Someone tidying up might remove it.
5. **Should a fallback serve a site that moves into a folder?** With the live pages /a and /gone, stage
   the prefix / to /en/, the fallback /en/ to /en/, and the pages /en/ and /en/a. /gone runs away, so
   it's `broken`, and the fallback is `shadowed`. No fallback can catch a lost page of such a move.
6. **Should a batch's 10 MB count the escapes that the service adds?** A 4.3 MB upload of 70,000 pages
   such as /новости/как-выбрать-ноутбук-1 gets 413 `too_large`. A page list can't be split, so that
   site can't be checked. Neither README.md, NOTES.md nor the refusal says that escapes count.
