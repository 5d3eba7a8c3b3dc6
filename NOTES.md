# Notes

## Rules that must always hold
1. Every address in my table reaches an existing page in one hop, whether or not it's caught.
2. An exact rule beats a prefix, and a longer prefix beats a shorter one. A caught address goes by the
   longest fallback over its dead end.
3. A batch never makes a working address fail, unless I, the owner, retire it by name. Ignoring an
   address doesn't retire it, so if it works now, it's `broken`.
4. Only sound rules go live, and what goes live is what the report showed me. Each `after` and
   `goes_to` is the page that the address really reaches once I accept, and a problem without
   `goes_to` isn't in the table.
5. Only my editors and I can see my site, and only I can change what's live.
6. What the service said it saved is still there after a crash, and a batch goes live whole or not
   at all.
7. Each live redirect that a batch would part from its page is in `broken` or in `repointed`, never
   both, and `repointed` has no other address.
8. `caught` has each address that a fallback newly sends to a page, and no other.
9. `taken_over` has each dropped page that a live rule takes over, and no other address.
10. A fallback never changes the page of an address that would work with no fallbacks, and never
    makes another kind of rule sound.
11. An ignored address has no line in the table that its batch makes. A page on the batch's list, or
    the `from` of a new or kept exact rule, is never ignored.
12. A live rule that helps an address in the new table to its page is never reported as flawed. For a
    caught address, that includes the rules before its dead end and after its fallback.

## Other rules

### Addresses
- Case and a final slash matter in an address. Escapes don't: /%61 is /a, and /café is /caf%C3%A9,
  which is how the table spells it. But %2F isn't a slash.
- An escaped sign is the same as the sign, for each of `!$&'()*+,;=:@`. So the page /c%2B%2B is /c++
  in the table, and a rule from /x%2Cy to /x,y is left out.

### Following the rules
- A fallback's `from` and `to` don't make an address known.
- A chain of exact rules can be any length.
- The rule that takes a runaway past either of its limits has fired, so it can give the address a dead
  end.
- An address whose live exact rule ends at a missing page is broken, even if a prefix would serve it,
  unless a fallback over that page catches it. To let the prefix serve it, `remove` the exact rule.
- A runaway is caught by its dead end, even if its trip goes on through an exact rule that the same
  acceptance retires. Its trip changes once that rule has gone, so the next batch may report it as
  `repointed` or `broken` without touching it.

### Judging the rules
- A rule is a `duplicate` even if the earlier one with its kind and `from` is unsound.
- A rule whose addresses fail in different ways is given the fault of the first, in order.
- A sound rule replaces the live one with its kind and `from`. An unsound one leaves that in place.
- A batch's copy of a live rule is judged as the batch's own. If another new rule's typo cuts it off,
  it's in `flawed_rules` with its `index`, while the live rule isn't listed, and stays.
- A new fallback whose `to` reaches no page is left out before any address is caught, so a live one
  with its `from`, or a shorter one, may serve. A live one whose `to` reaches no page still applies,
  and its addresses fail.
- A flawed live fallback is reported beside the batch's unsound one with its `from` just when the new
  one's `to` reaches no page.
- A rule that a batch removes and adds again, with the same `to`, counts as live for `taken_over`.

### Retiring
- A live rule stays until it's replaced or removed, even if it's flawed. But an exact rule goes when
  its address is retired.
- To end a working redirect, `remove` its rule, and retire its address. An address can't be retired
  while a fallback catches it, so `ignore` it too.
- A retired address is forgotten. It can come back in a later batch as a page, a rule or an address.
- An ignored live page that the batch drops is `broken`, even if a rule would serve it. A redirect that
  follows such a page to its new address is `repointed`.

### People and records
- A name can't be an email address, so one with an @ after its first character is refused at sign-up.
  A stored account that has one can log in and own sites, but can't be made an editor.
- A removed editor's batches stay, and have no `uploaded_by` once that account is deleted.
- Deleting an accepted batch deletes only its record. The table stays, and so does the outdating of
  older batches.
