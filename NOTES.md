# Notes

## Open questions about the spec
1. Should a runaway be caught if, past its dead end, it meets an exact rule that the same acceptance
   retires? Today it is, as its dead end says. But that rule then goes, so its trip changes, and the
   next batch may report it as `repointed` or `broken` without touching it.
2. Should a batch's copy of a working live rule be spared when another new rule's typo cuts it off?
   Today it's judged as the batch's own, so it's in `flawed_rules` with its `index`. The live rule
   isn't listed, and stays.

## Rules that must always hold
1. Every address in my table reaches an existing page in one hop.
2. An exact rule beats a prefix, and a longer prefix beats a shorter one.
3. A batch never makes a working address fail, unless I, the owner, retire it by name.
4. Only sound rules go live, and what goes live is what the report showed me.
5. Only my editors and I can see my site, and only I can change what's live.
6. What the service said it saved is still there after a crash, and a batch goes live whole or not
   at all.
7. Each live redirect that a batch would part from its page is in `broken` or in `repointed`, never
   both, and `repointed` has no other address.
8. Each `after` and `goes_to` is the page that the address really reaches once I accept, and a
   problem without `goes_to` isn't in the table.
9. A fallback never changes the page of an address that would work with no fallbacks, and never
   makes another kind of rule sound.
10. Every caught address reaches an existing page in one hop, by the longest fallback over its dead
    end.
11. Each address that a fallback newly sends to a page is in `caught` with that page, and `caught`
    has no other.
12. An ignored address has no line in the table that its batch makes.
13. A page on the batch's list, or the `from` of a new or kept exact rule, is never ignored.
14. `taken_over` has each dropped page that a live rule takes over, with the page that it really
    reaches, and no other address.
15. A live rule that helps an address in the new table to its page is never reported as flawed.
16. Ignoring an address never retires it. If it works now, it's `broken`, and I have to name it.

## Other rules
- An address is a path on one site, with no query.
- Case and a final slash matter in an address. Escapes don't: /%61 is /a, and /café is /caf%C3%A9,
  which is how the table spells it. But %2F isn't a slash.
- An escaped sign is the same as the sign, for each of `!$&'()*+,;=:@`. So the page /c%2B%2B is /c++
  in the table, and a rule from /x%2Cy to /x,y is left out.
- An address can't have a raw space, a control character, `//`, or a part that is `.` or `..`. One
  bad address refuses the whole upload.
- The table has exact, known addresses, in plain `from to` lines. So a prefix rule or a fallback
  serves only known addresses. A fallback's `from` and `to` don't make an address known.
- A page beats a rule. An address on the page list is never redirected, and an exact rule for it is
  reported as hidden.
- A prefix rule is sound if one known address arrives by it. Those that don't arrive are reported.
- An address whose live exact rule ends at a missing page is broken, even if a prefix would serve it,
  unless a fallback over that page catches it. To let the prefix serve it, `remove` the exact rule.
- Of a batch's rules with the same kind and `from`, the first counts, even if it's unsound.
- A rule whose addresses fail in different ways is given the fault of the first, in order.
- A sound rule replaces the live one with its kind and `from`. An unsound one leaves that in place.
- An address whose own rule is left out may still be served by another, or caught by a fallback.
- A new fallback whose `to` reaches no page is left out before any address is caught, so a live one
  with its `from`, or a shorter one, may serve. A live one whose `to` reaches no page still applies,
  and its addresses fail.
- A flawed live fallback is reported beside the batch's unsound one with its `from` just when the new
  one's `to` reaches no page.
- A live rule that helps a caught address to its page, before its dead end or after the fallback,
  isn't flawed.
- A live rule stays until it's replaced or removed, even if it's flawed. But an exact rule goes when
  its address is retired.
- A retired address is forgotten. It can come back in a later batch as a page, a rule or an address.
- Only an address that the batch breaks can be retired. To end a working redirect, `remove` its rule.
  An address can't be retired while a fallback catches it, so `ignore` it too.
- A live redirect that's ignored is `broken`, and so is an ignored live page that the batch drops, even
  if a rule would serve it. A redirect that follows such a page to its new address is `repointed`.
- A rule that a batch removes and adds again, with the same `to`, counts as live for `taken_over`.
- A batch can't be accepted after one that was uploaded later, unless it has the live page list.
- An address runs away if over 50 prefix rules fire in a row, or it grows past 2,000 bytes. A chain
  of exact rules can be any length. The rule that passes either limit has fired, so it can give the
  address a dead end.
- A name can't be an email address, so one with an @ after its first character is refused at sign-up.
  A stored account that has one can log in and own sites, but can't be made an editor.
- A removed editor's batches stay. Deleting an accepted batch deletes only its record.
- A member may own 20 sites. A site may have 100 editors, and 100 batches, counting accepted ones.
- Anyone may sign up, and there are no further quotas. The service is for a team's own network.
