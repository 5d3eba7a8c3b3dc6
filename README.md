# Redirect Table Staging

An HTTP service that checks bulk website redirects against those already live. Editors upload exact,
prefix and fallback rules with the list of pages that now exist. The service follows every known
address, and reports loops, dead ends and rules that can never fire. The owner accepts the sound
rules, and downloads a flat table for the web server.

## Running it

    stet build
    tmp/main

It listens on `HOST` (127.0.0.1) and `PORT` (8080), and keeps its data in the folder `DATA` (data).
`HOSTS` lists the names that it answers to.

**Keep it off the open internet.** It's for a team's own network: anyone who can reach it may sign up,
and one member can store enough to fill its memory.

    URL=http://127.0.0.1:8080
    field() { sed "s/.*\"$1\":\"\([^\"]*\)\".*/\1/"; }
    TOKEN=$(curl -s $URL/join --json '{"name": "ann", "password": "a long password"}' | field token)
    api() { curl -s -H "Authorization: Bearer $TOKEN" "$@"; }

    SITE=$URL/sites/$(api $URL/sites --json '{"name": "example.com"}' | field id)
    BATCH=$SITE/batches/$(api $SITE/batches --json '{
      "rules": [
        {"kind": "exact", "from": "/hello.html", "to": "/blog/hello"},
        {"kind": "prefix", "from": "/blog/", "to": "/news/"},
        {"kind": "exact", "from": "/team", "to": "/typo"}
      ],
      "pages": ["/", "/news/hello"],
      "addresses": ["/blog/hello"]
    }' | field id)

    api $BATCH                                   # The report says that /typo is missing.
    api $BATCH/accept --json '{"version": 0}'    # The other two rules go live.
    api $SITE/table

The table has a line for each address, in order. Match them exactly, including their case, once a
request's escapes are spelled as the table's are (see NOTES.md).

    /blog/hello /news/hello
    /hello.html /news/hello

## Routes

| Route | Who | What it does |
|-|-|-|
| `POST /join`, `POST /login` | Anyone | Takes `name` and `password`, and returns a `token` |
| `POST /logout`, `DELETE /me` | Members | Ends the session, or deletes the account and its sites |
| `POST /sites`, `GET /sites` | Members | Creates a site, or lists theirs. Pass `next` as `?from=` for more |
| `GET /sites/:site` | Owner, editors | Shows its people and its version |
| `DELETE /sites/:site` | Owner | Deletes it |
| `PUT`, `DELETE /sites/:site/editors/:name` | Owner | Adds or removes an editor. An editor may also leave |
| `POST`, `GET /sites/:site/batches` | Owner, editors | Stages a batch, or lists them |
| `GET /sites/:site/batches/:batch` | Owner, editors | Shows its report, or what accepting it did |
| `GET /sites/:site/batches/:batch/preview` | Owner, editors | Shows the table that accepting it would make |
| `POST /sites/:site/batches/:batch/accept` | Owner | Puts its sound rules and its pages live |
| `DELETE /sites/:site/batches/:batch` | Owner | Deletes it. An editor may delete their own staged one |
| `GET /sites/:site/table` | Owner, editors | The flat table, with a `site-version` header |
| `GET /sites/:site/rules` | Owner, editors | The live rules as they were written: exact, prefix, then fallback |
| `GET /healthz` | Anyone | Says that the server is up |

A refusal has an `error` code, a `message`, and the `field` if one is at fault. A write can be retried
safely with an `idempotency-key` header.

**A batch** has `rules` and `pages`, which is the whole list and replaces the last one. It may have
`addresses`, which are more old ones to follow, as from an access log, and `remove`, which names live
rules by `kind` and `from`. A prefix rule's `from` and `to` end in `/`, and it keeps the rest of the
address. The known addresses are the live pages and table, each exact rule's `from`, and `addresses`,
apart from those that the batch ignores.

**To leave out junk,** give the batch a list such as `"ignore": ["/.env", "/wp-admin/"]`.
- An item covers that address. One that ends in `/` also covers every address under it, so /wp-admin/
  covers /wp-admin/x, but not /wp-admin. An item that covers nothing is fine.
- A covered address is *ignored*. It isn't followed, isn't in `problems` or `caught`, gets no line in
  the preview or the table, and makes no rule sound or `shadowed`. Another address may still pass
  through it, or have its dead end there.
- A page on the batch's list is never ignored. Nor is the `from` of an exact rule that's in the batch,
  or is live and not removed.
- **An ignored address that works now is in `broken`.** So to take junk out of the live table, ignore
  it, and `retire` it as you accept.
- The list holds for its own batch alone. Its items are spelled and checked as `addresses` are. There
  may be 100,000, and they count toward the batch's 10 MB.

**A fallback** sends a folder's lost addresses to one page, as when you close a section:
`{"kind": "fallback", "from": "/shop/", "to": "/products"}`. Its `from` ends in `/`, and its `to` is
any address.
- Exact and prefix rules are judged first, and the unsound ones are left out. A known address is then
  followed through the rest. Its *dead end* is where it stops with no page and no such rule, which may
  be the address itself.
- A prefix rule *points inward* if its `to` is a longer folder under its `from`, as / to /en/ is. A lost
  address then runs away: /gone, /en/gone, /en/en/gone and so on. A runaway's dead end is the first
  place where such a rule fires although the place is already under its `to`, here /en/gone. Only the
  rules that fired before that count as helping it. If it isn't caught, it's still a `runaway`. Loops
  and other runaways have no dead end.
- The longest fallback that the dead end is under applies. **Only the dead end counts:** once /blog/
  has moved to /news/, the fallback belongs on /news/.
- The fallback's `to` is followed through the same exact and prefix rules, and never through a
  fallback. If it reaches a page, the address is *caught*, and the table gives it that page.
  Otherwise the address fails.

**A report** is made when you ask for it, against the live `version` that it names.
- `flawed_rules` has each rule that helps no known address to a page, with its `index` in the batch
  if it's new. Its `flaw` is `loop`, `missing_destination`, `runaway` (prefix rules keep firing), or
  a way of being hidden: `duplicate`, `hidden_by_page`, `shadowed` (by pages or better rules) or
  `unused` (no known address is under it). A fallback has one of the first three if its `to` ends
  that way, and one of the last two if it catches nothing. The batch's other rules are sound.
  A live rule isn't flawed if it helps a known address to a page once the unsound rules are left out.
- `problems` has each known address that fails with all of the batch's exact and prefix rules in
  place, and isn't caught. Its `fault` is `loop`, `missing_destination`, `runaway` or `no_rule`.
  Another exact or prefix rule may still serve it once the unsound ones are left out. Just then, it
  also has `goes_to`, the page that the table would give it.
- `broken` has the addresses that work now, and wouldn't once the batch is accepted.
- `repointed` has the live redirects that would still work, but be parted from their page, in the
  table's order. Each has its `address`, its page now (`before`), and the page that it would reach
  (`after`), which is itself if it becomes a page. One isn't listed if a visitor to `before` would
  reach `after` too, as when a page moves. The list doesn't stop an acceptance.
- `caught` has each caught address that the live table doesn't already send to the same page, in the
  table's order. Each has its `address`, the `from` of its `fallback`, and the page that it `goes_to`.
  Read it for a page that was dropped by mistake, since that isn't in `broken`, and the list doesn't
  stop an acceptance.
- `taken_over` has each live page that the batch drops and an old rule would redirect, in the table's
  order. It would be in the table without being caught, and once the unsound rules are left out, the
  first rule to fire on it is already live with the same `to`, even if the batch repeats it. Each has
  its `address`, that `rule`'s `kind` and `from`, and the page that it `goes_to`. Read it as you do
  `caught`, since it doesn't stop an acceptance either.
- `unknown_removals` has the items of `remove` that aren't live, and `outdated` says that a batch
  that was uploaded later has been accepted, and this one's page list isn't the live one.

**To accept it,** send the report's `version`, and its `broken` list as `retire`. Otherwise you get
409 with `wrong_version`, `not_retired`, `not_broken`, `outdated` or `already_accepted`.

## Limits

A MB is 1,000,000 bytes. An address's size is that of its spelling in the table, **with its escapes**,
so each Cyrillic letter takes 6 bytes, as я is %D1%8F. An address may have 2,000 bytes.

A batch may have 50,000 rules, 50,000 removals, 100,000 pages, 100,000 other addresses and 100,000
items to ignore. It may have **10 MB**, both as the request's body and as the sum of the addresses in
all of its lists, with their escapes. Past either, it gets 413 `too_large`.

A batch that passes one of these gets 422 `site_too_large` for its report, its preview and an
acceptance. The message names one limit that it passes, though there may be more.

| Limit | What counts |
|-|-|
| 100,000 rules | The rules that would be live, including fallbacks |
| 200,000 redirects | The lines of the new table, including caught addresses |
| 25 MB of addresses | Each page, both addresses of each rule that would be live, and both addresses of each line of the new table. So **a page counts again for each redirect to it**, and a page that moves takes about three times its size |
| 25 MB of destinations | For each known address that isn't a page, the page or the dead end where exact and prefix rules leave it, even if it's then caught. A loop counts nothing, and nor does a runaway unless it's caught. The sum is taken with all of the batch's rules in place, where no runaway counts, and again with the unsound ones left out |

## How sure it is

Proved, for every input:
- **One hop.** Every address in the table leads to a page on the accepted batch's list, and none of
  those pages is redirected.
- **The right page.** At each step an exact rule beats a prefix, and a longer prefix beats a shorter
  one. Each address in the table has the page that the sound rules and the kept live ones lead it to,
  step by step. That's still so once retired addresses' exact rules have gone, except for a caught
  runaway whose trip goes through one. src/trip.stet says what following the rules means.
- **Only sound rules.** A new rule is sound just if it's the batch's first with its `kind` and `from`,
  and helps a known address to a page. An exact or prefix rule has to do that with no fallback's help,
  and a fallback has to catch the address. Each sound rule goes live, and no other new one does. A
  live rule goes only if it's removed or replaced, or it's an exact one whose address fails.
- **Nothing missing.** The table has each known address that the sound rules and the kept live ones
  redirect to a page. If an address reaches a page with all of the batch's exact and prefix rules in
  place, leaving out the unsound ones doesn't change that page. `problems` has just the known
  addresses that don't reach one that way, and aren't caught.
- **Fallbacks.** Once the unsound rules are left out, a known address is caught just if the longest
  fallback over its dead end has a `to` that reaches a page. That includes a runaway's dead end, and a
  loop has none. The table gives it that page, and it isn't `broken`. An address that would work with
  no fallbacks keeps its page. A report's `caught` has just the caught addresses that the live table
  doesn't already send to that page. Each is there once, in order, with its fallback and its page.
- **No page is dropped without a word.** `taken_over` has just the live pages that would be in the
  table, aren't caught, and whose first rule is already live. Each is there once, in order, with that
  rule and the page that the table gives it. Any other live page that the batch drops is in `broken`
  or `caught`, or its first rule is one of the batch's that isn't live yet.
- **A live rule that's needed isn't flawed.** No finding without an `index` names a rule that helps an
  address in the new table to its page. For a caught address, those are its fallback, the rules before
  its dead end, and the rules that the fallback's `to` goes through.
- **Ignoring.** An address is ignored just if `ignore` covers it, and it's neither a page on the
  batch's list nor the `from` of a new or kept exact rule. An ignored address makes no rule sound, and
  isn't in the table, `problems` or `caught`. It's in `broken` just if it works now.
- **Nothing breaks unless it's retired.** `broken` is just the addresses that stop working. A batch
  that isn't outdated or too large passes its review just if `retire` names those and no others.
- **What goes live is what was reviewed.** Accepting saves the review of the staged batch against what
  was live, and a report's `flawed_rules` and its lists of addresses come from that same review. That
  neither the batch nor the site changes between reviewing and saving is checked on every call.
- **The report says where visitors will go.** Each live redirect that a batch parts from its page is
  in `broken` or in `repointed`, never both. `repointed` has no other address, and has each once, in
  order. Each `after` and `goes_to` is the page that the address reaches once the batch is accepted,
  and a problem without `goes_to` reaches none.
- **The text.** An uploaded address is spelled in visible ASCII alone, so it can't break a line of the
  table. Splitting the table's text at newlines and spaces gives each pair once, and nothing else.
- **Who may change what,** for every route. Only the owner changes a site or what's live, though an
  editor may leave. Only the owner and the editors change its batches. A batch is never edited, except
  to mark it as live. A new version follows the last, has its batch's pages, and breaks just what it
  retires. These are also checked on every write.
- **Who may see what.** A route can read a site's data only on behalf of its owner or an editor.
  Anyone else gets the same reply for a batch, a preview, the table or the rules, whatever the site
  holds and whether or not it exists. The other routes' replies are only tested, and how long a reply
  takes isn't looked at.

The proofs begin at the stored batch, and end at the report's five lists of addresses, the saved table
and its text. They don't rule out a panic or a request that runs out of time, and they take the store's
word for what it saves. The rules above also rely on these, which are only tested:
- **Reading a request.** The stored batch has just what was uploaded, and each address has just one
  spelling. Each route acts for its real caller, and accepting uses the `retire` list that was sent.
- **Refusing a batch.** Which batches are outdated or too large, and which limit a refusal names. So it
  isn't proved that a good batch gets a report or can be accepted, or that an old page list is kept
  from replacing a newer one.
- **The rest of the report.** That includes the rest of `flawed_rules`, such as that an ignored address
  makes no rule `shadowed`, and each problem's `fault`, `rule` and `destination`.
- **Sending the reply.** The routes send that report and that text, and the preview is the table that
  accepting would make.

Only checked on every write, whichever route makes it: the limits on sites, editors and batches, and
that a stored batch's known addresses have only visible ASCII.

The tests compare whole reports, previews, tables and live rules with a plain model (src/model.tests),
both directly and through the server. Also only tested: which batches an editor may delete; that any
new member can be made an editor; the limits on size; the work that deep addresses take; and races,
crashes and retries. The table hasn't been loaded into a real web server.

At the largest size (100,000 pages and 200,000 redirects), a report or an acceptance takes up to about
a second, and the server peaks at 420 MB. A report with every redirect caught takes about a quarter
longer than one with none. If every address runs away, it takes 2 to 4 s. A batch that was built to be
slow, with every address near 2,000 bytes for 50 hops, took about a minute. With a fallback on the
site, each address that fails is followed once more, and a runaway again as far as its dead end, which
adds to those two. An `ignore` list of 100,000 items adds up to about 30% to the time of the largest
site's report.
