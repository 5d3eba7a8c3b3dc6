# Notes

## Open questions about the spec
- **Does a page beat a rule?** Here it does. An address on the page list is never redirected, and
  an exact rule for it is reported as hidden.
- **Is a prefix rule sound if only some of its addresses arrive?** Here it is, since leaving it out
  would break the rest. Those that don't arrive are reported, and are never exported.
- **Should the table have prefixes?** Here it has exact addresses only, because nobody can promise
  that every address under a prefix reaches a page. So a prefix rule serves only known addresses.
- **Can an address have a query, or be on another site?** Here it can't. It's a path on one site.

## Rules that must always hold
1. Every address in my table reaches an existing page in one hop.
2. An exact rule beats a prefix, and a longer prefix beats a shorter one.
3. A batch never makes a working address fail, unless I, the owner, retire it by name.
4. Only sound rules go live, and what goes live is what the report showed me.
5. Only my editors and I can see my site, and only I can change what's live.
6. What the service said it saved is still there after a crash, and a batch goes live whole or not
   at all.
