# Redirect Table Staging

When a website is reorganized, its editors write thousands of redirects, and a few of them loop, lead
nowhere or can never fire. This HTTP service finds those before they go live.

An editor uploads a *batch*, which is some redirect rules and the list of pages that now exist. The
service follows each old address through the new rules and the live ones, and reports what's wrong. The
site's owner reads the report and accepts the batch, and can then download a flat table for the web
server. Every address in that table reaches a page in one hop, and no address stops working unless the
owner *retires* it by name.

## Running it

Build the server and start it.

    stet build
    tmp/main

It listens on `HOST` (127.0.0.1) and `PORT` (8080), and keeps its data in the folder `DATA` (data).
`HOSTS` lists the names that it answers to.

**Keep it off the open internet.** It's for a team's own network: anyone who can reach it may sign up,
and one member can store enough to fill its memory.

### A first batch

In another terminal, sign up and create a site. This needs curl 7.82 or later.

    URL=http://127.0.0.1:8080
    field() { sed "s/.*\"$1\":\"\([^\"]*\)\".*/\1/"; }
    TOKEN=$(curl -s $URL/join --json '{"name": "ann", "password": "a long password"}' | field token)
    api() { curl -s -H "Authorization: Bearer $TOKEN" "$@"; echo; }
    SITE=$URL/sites/$(api $URL/sites --json '{"name": "example.com"}' | field id)

The blog has moved to /news/. Upload a batch that says so, and read its report.

    BATCH=$SITE/batches/$(api $SITE/batches --json '{
      "rules": [
        {"kind": "exact", "from": "/hello.html", "to": "/blog/hello"},
        {"kind": "prefix", "from": "/blog/", "to": "/news/"},
        {"kind": "exact", "from": "/team", "to": "/typo"}
      ],
      "pages": ["/", "/jobs", "/news/hello"],
      "addresses": ["/blog/hello"]
    }' | field id)
    api $BATCH

The report lists the third rule in `flawed_rules`, because /typo isn't a page. Accept the batch at the
report's `version`, which puts the other two rules live, and download the table.

    api $BATCH/accept --json '{"version": 0}'
    api $SITE/table

The table has a line for each redirected address, in order, with the page that it ends at.

```text
/blog/hello /news/hello
/hello.html /news/hello
```

### A second batch

Later, the page /news/hello is renamed and /jobs is deleted. The live rules stay, so this batch needs
only one new rule, and the new list of pages.

    BATCH=$SITE/batches/$(api $SITE/batches --json '{
      "rules": [{"kind": "exact", "from": "/news/hello", "to": "/news/welcome"}],
      "pages": ["/", "/news/welcome"]
    }' | field id)
    api $BATCH

The report says that /jobs is `broken`, which means that it works now and would stop working. It's
shown here with line breaks.

```json
{"status":"staged","version":1,"outdated":false,"sound_rules":1,"redirects":3,"flawed_rules":[],
"problems":[{"address":"/jobs","fault":"no_rule"}],"unknown_removals":[],"broken":["/jobs"],
"repointed":[],"caught":[],"taken_over":[]}
```

The owner could upload another batch with a rule for /jobs. Here the page is meant to go, so she
retires it. The first of these requests is refused with `not_retired`, and the second succeeds.

    api $BATCH/accept --json '{"version": 1}'
    api $BATCH/accept --json '{"version": 1, "retire": ["/jobs"]}'
    api $SITE/table

The older redirects have followed their page, and still take one hop.

```text
/blog/hello /news/welcome
/hello.html /news/welcome
/news/hello /news/welcome
```

Have the web server match these addresses exactly, including their case, once a request's escapes are
spelled as the table's are. NOTES.md gives that spelling, and the other fine points.

## What a batch has

- `rules` are added to the live ones. Each has a `kind`, a `from` and a `to`. An `exact` rule redirects
  one address. A `prefix` rule moves a folder, so its `from` and `to` end in `/`, and it keeps the rest
  of the address. The third kind, `fallback`, is described after the report.
- `pages` is the whole list of pages, and replaces the last one.
- `addresses` is optional, and has more old addresses to follow, such as those in an access log.
- `remove` is optional, and names live rules to take away, by `kind` and `from`.
- `ignore` is optional, and leaves out junk addresses. It's also described after the report.

An address is a path that begins with `/`. It can't have a query, a fragment, a raw space, a control
character, a bad escape, `//`, or a part that is `.` or `..`. One malformed address refuses the whole
upload, with 400 `bad_address`. So **an access log must first be cleaned of malformed lines,** such as
//xmlrpc.php, even ones that `ignore` covers.

## How a batch is checked

The service follows only the *known* addresses. Those are the live pages, the addresses in the live
table, the batch's `pages` and `addresses`, and the `from` of each exact rule. The table has only known
addresses, so a rule for a folder does nothing for an address that the service hasn't heard of.

Each known address goes from rule to rule. An exact rule beats a prefix, and a longer prefix beats a
shorter one. A page beats them all, and is never redirected. An address that doesn't reach a page fails
with one of these *faults*:

| Fault | What happens to the address |
|-|-|
| `no_rule` | It isn't a page, and no rule matches it |
| `missing_destination` | The rules take it to a page that doesn't exist |
| `loop` | It comes back to where it has already been |
| `runaway` | Over 50 prefix rules fire in a row, or it grows past 2,000 bytes |

A new rule is *sound* if it helps at least one known address to a page. Only the sound rules go live.
The batch's other rules are left out, and each is reported with a *flaw*. If the rule fires, its flaw is
the fault of its addresses. If it never fires, it has one of these:

| Flaw | Why the rule never fires |
|-|-|
| `duplicate` | An earlier rule in the batch has the same `kind` and `from` |
| `hidden_by_page` | It's an exact rule, and its `from` is a page |
| `shadowed` | Each known address under its folder is a page, or goes by a better rule |
| `unused` | No known address is under its folder |

## Reading the report

A report is made when you ask for it, against the live `version` that it names. It counts the batch's
`sound_rules` and the `redirects` that the new table would have, and then has these lists.

- `flawed_rules` has each rule that helps no known address to a page, with its `flaw`, and with its
  `index` in the batch if it's new. A live rule isn't flawed if it helps a known address to a page once
  the unsound rules are left out.
- `problems` has each known address that fails with all of the batch's exact and prefix rules in place,
  unless a fallback catches it. Each has its `fault`, and if there are any, the first `rule` that it
  meets and its missing `destination`. Another exact or prefix rule may still serve it once the unsound
  ones are left out. Just then, it also has `goes_to`, the page that the table would give it.
- `unknown_removals` has the items of `remove` that aren't live.
- `broken` has the addresses that work now, and wouldn't once the batch is accepted.

The last three lists are in the table's order. They don't stop an acceptance, so read them for mistakes,
such as a page that was left off the list.

- `repointed` has the live redirects that would still work, but be parted from their page. Each has its
  `address`, its page now (`before`), and the page that it would reach (`after`), which is itself if it
  becomes a page. One isn't listed if a visitor to `before` would reach `after` too, as when a page
  moves.
- `caught` has each address that a fallback would send to a page, unless the live table already sends
  it there. Each has its `address`, the `from` of its `fallback`, and the page that it `goes_to`.
- `taken_over` has each live page that the batch drops and an old rule would redirect. It would be in
  the table with no fallback's help, and once the unsound rules are left out, the first rule to fire on
  it is already live with the same `to`, even if the batch repeats it. Each has its `address`, that
  `rule`'s `kind` and `from`, and the page that it `goes_to`.

The report also says whether the batch is `outdated`. That means that a batch that was uploaded later
has been accepted, and this one's page list isn't the live one. An outdated batch can't be accepted.

**To accept a batch,** send the report's `version`, and just its `broken` list as `retire`. Otherwise
you get 409 with `wrong_version`, `not_retired`, `not_broken`, `outdated` or `already_accepted`.

## Catching lost addresses

A *fallback* sends a folder's lost addresses to one page, as when you close a section:
`{"kind": "fallback", "from": "/shop/", "to": "/products"}`. Its `from` ends in `/`, and its `to` is
any address.

- Exact and prefix rules are judged first, and the unsound ones are left out. A known address is then
  followed through the rest. Its *dead end* is where it stops with no page and no such rule, which may
  be the address itself.
- A prefix rule *points inward* if its `to` is a longer folder under its `from`, as / to /en/ is. A lost
  address then runs away: /gone, /en/gone, /en/en/gone and so on. A runaway's dead end is the first
  place where such a rule fires although the place is already under its `to`, here /en/gone. Only the
  rules that fired before that count as helping it. If it isn't caught, it's still a `runaway`. Loops
  and other runaways have no dead end.
- The longest fallback that the dead end is under applies. **Only the dead end counts:** once /blog/
  has moved to /news/, the fallback belongs on /news/.
- The fallback's `to` is followed through the same exact and prefix rules, and never through a
  fallback. If it reaches a page, the address is *caught*, and the table gives it that page.
  Otherwise the address fails.
- A fallback is sound if it catches an address. If its `to` reaches no page, its flaw says why. If it
  just catches nothing, it's `shadowed` or `unused`.

## Ignoring junk

To leave out junk, give the batch a list such as `"ignore": ["/.env", "/wp-admin/"]`.

- An item covers that address. One that ends in `/` also covers every address under it, so /wp-admin/
  covers /wp-admin/x, but not /wp-admin. An item that covers nothing is fine.
- A covered address is *ignored*, and doesn't count as known. It isn't followed, isn't in `problems` or
  `caught`, gets no line in the table, and makes no rule sound or `shadowed`. Another address may still
  pass through it, or have its dead end there.
- A page on the batch's list is never ignored. Nor is the `from` of an exact rule that's in the batch,
  or is live and not removed.
- **An ignored address that works now is in `broken`.** So to take junk out of the live table, ignore
  it, and `retire` it as you accept.
- The list holds for its own batch alone. Its items are spelled and checked as `addresses` are. There
  may be 100,000, and they count toward the batch's 10 MB.

## Routes

| Route | Who | What it does |
|-|-|-|
| `POST /join`, `POST /login` | Anyone | Takes `name` and `password`, and returns a `token` |
| `POST /logout`, `DELETE /me` | Members | Ends the session, or deletes the account and its sites |
| `POST /sites`, `GET /sites` | Members | Creates a site, or lists theirs. Pass `next` as `?from=` for more |
| `GET /sites/:site` | Owner, editors | Shows its people and its version |
| `DELETE /sites/:site` | Owner | Deletes it |
| `PUT`, `DELETE /sites/:site/editors/:name` | Owner | Adds or removes an editor. An editor may also leave |
| `POST`, `GET /sites/:site/batches` | Owner, editors | Stages a batch, or lists them |
| `GET /sites/:site/batches/:batch` | Owner, editors | Shows its report, or what accepting it did |
| `GET /sites/:site/batches/:batch/preview` | Owner, editors | Shows the table that accepting it would make |
| `POST /sites/:site/batches/:batch/accept` | Owner | Puts its sound rules and its pages live |
| `DELETE /sites/:site/batches/:batch` | Owner | Deletes it. An editor may delete their own staged one |
| `GET /sites/:site/table` | Owner, editors | The flat table, with a `site-version` header |
| `GET /sites/:site/rules` | Owner, editors | The live rules as they were written: exact, prefix, then fallback |
| `GET /healthz` | Anyone | Says that the server is up |

A refusal has an `error` code, a `message`, and the `field` if one is at fault. A write can be retried
safely with an `idempotency-key` header.

## Limits

A MB is 1,000,000 bytes. An address's size is that of its spelling in the table, **with its escapes**,
so each Cyrillic letter takes 6 bytes, as я is %D1%8F. An address may have 2,000 bytes.

A batch may have 50,000 rules, 50,000 removals, 100,000 pages, 100,000 other addresses and 100,000
items to ignore. It may have **10 MB**, both as the request's body and as the sum of the addresses in
all of its lists, with their escapes. Past either, it gets 413 `too_large`.

A batch that passes one of these gets 422 `site_too_large` for its report, its preview and an
acceptance. The message names one limit that it passes, though there may be more.

| Limit | What counts |
|-|-|
| 100,000 rules | The rules that would be live, including fallbacks |
| 200,000 redirects | The lines of the new table, including caught addresses |
| 25 MB of addresses | Each page, both addresses of each rule that would be live, and both addresses of each line of the new table. So **a page counts again for each redirect to it**, and a page that moves takes about three times its size |
| 25 MB of destinations | For each known address that isn't a page, the page or the dead end where exact and prefix rules leave it, even if it's then caught. A loop counts nothing, and nor does a runaway unless it's caught. The sum is taken with all of the batch's rules in place, where no runaway counts, and again with the unsound ones left out |

A member may own 20 sites. A site may have 100 editors, and 100 batches, counting accepted ones. There
are no further quotas.

## What's proved, and what's only tested

`stet prove --thorough` checks the proofs, and `stet test --thorough --scripts` runs the tests.

### Proved

These hold for every input.

- **One hop.** Every address in the table leads to a page on the accepted batch's list, and none of
  those pages is redirected.
- **The right page.** At each step an exact rule beats a prefix, and a longer prefix beats a shorter
  one. Each address in the table has the page that the sound rules and the kept live ones lead it to,
  step by step. That's still so once retired addresses' exact rules have gone, except for a caught
  runaway whose trip goes through one. src/trip.stet says what following the rules means.
- **Only sound rules.** A new rule is sound just if it's the batch's first with its `kind` and `from`,
  and helps a known address to a page. An exact or prefix rule has to do that with no fallback's help,
  and a fallback has to catch the address. Each sound rule goes live, and no other new one does. A
  live rule goes only if it's removed or replaced, or it's an exact one whose address fails.
- **Nothing missing.** The table has each known address that the sound rules and the kept live ones
  redirect to a page. If an address reaches a page with all of the batch's exact and prefix rules in
  place, leaving out the unsound ones doesn't change that page. `problems` has just the known
  addresses that don't reach one that way, and aren't caught.
- **Fallbacks.** Once the unsound rules are left out, a known address is caught just if the longest
  fallback over its dead end has a `to` that reaches a page. That includes a runaway's dead end, and a
  loop has none. The table gives it that page, and it isn't `broken`. An address that would work with
  no fallbacks keeps its page. A report's `caught` has just the caught addresses that the live table
  doesn't already send to that page. Each is there once, in order, with its fallback and its page.
- **No page is dropped without a word.** `taken_over` has just the live pages that would be in the
  table, aren't caught, and whose first rule is already live. Each is there once, in order, with that
  rule and the page that the table gives it. Any other live page that the batch drops is in `broken`
  or `caught`, or its first rule is one of the batch's that isn't live yet.
- **A live rule that's needed isn't flawed.** No item of `flawed_rules` without an `index` names a rule
  that helps an address in the new table to its page. For a caught address, those are its fallback, the
  rules before its dead end, and the rules that the fallback's `to` goes through.
- **Ignoring.** An address is ignored just if `ignore` covers it, and it's neither a page on the
  batch's list nor the `from` of a new or kept exact rule. An ignored address makes no rule sound, and
  isn't in the table, `problems` or `caught`. It's in `broken` just if it works now.
- **Nothing breaks unless it's retired.** `broken` is just the addresses that stop working. A batch
  that isn't outdated or too large passes its review just if `retire` names those and no others.
- **What goes live is what was reviewed.** Accepting saves the review of the staged batch against what
  was live, and a report's `flawed_rules` and its lists of addresses come from that same review. That
  neither the batch nor the site changes between reviewing and saving is checked on every call.
- **The report says where visitors will go.** Each live redirect that a batch parts from its page is
  in `broken` or in `repointed`, never both. `repointed` has no other address, and has each once, in
  order. Each `after` and `goes_to` is the page that the address reaches once the batch is accepted,
  and a problem without `goes_to` reaches none.
- **The text.** An uploaded address is spelled in visible ASCII alone, so it can't break a line of the
  table. Splitting the table's text at newlines and spaces gives each pair once, and nothing else.
- **Who may change what,** for every route. Only the owner changes a site or what's live, though an
  editor may leave. Only the owner and the editors change its batches. A batch is never edited, except
  to mark it as live. A new version follows the last, has its batch's pages, and breaks just what it
  retires. These are also checked on every write.
- **Who may see what.** A route can read a site's data only on behalf of its owner or an editor.
  Anyone else gets the same reply for a batch, a preview, the table or the rules, whatever the site
  holds and whether or not it exists. The other routes' replies are only tested, and how long a reply
  takes isn't looked at.

### Only tested

The proofs begin at the stored batch, and end at the report's five lists of addresses, the saved table
and its text. They don't rule out a panic or a request that runs out of time, and they take the store's
word for what it saves. The rules above also rely on these, which are only tested:

- **Reading a request.** The stored batch has just what was uploaded, and each address has just one
  spelling. Each route acts for its real caller, and accepting uses the `retire` list that was sent.
- **Refusing a batch.** Just the outdated and the too large are refused as such, and a refusal names a
  limit that's passed. So it isn't proved that a good batch gets a report or can be accepted, or that an
  old page list is kept from replacing a newer one.
- **The rest of the report.** Each problem has the right `fault`, `rule` and `destination`, and the rest
  of `flawed_rules` is right, so that an ignored address makes no rule `shadowed`, for example.
- **Sending the reply.** The routes send that report and that text, and the preview is the table that
  accepting would make.

The limits on sites, editors and batches aren't proved, but they're checked on every write, whichever
route makes it. So is the rule that a stored batch's known addresses have only visible ASCII.

The tests compare whole reports, previews, tables and live rules with a plain model (src/model.tests),
both directly and through the server. Tests alone also cover which batches an editor may delete, that
any new member can be made an editor, the limits on size, and the work that deep addresses take, along
with races, crashes and retries. The table hasn't been loaded into a real web server.

## Speed

At the largest size (100,000 pages and 200,000 redirects), a report or an acceptance takes up to about
a second, and the server peaks at 420 MB. A report with every redirect caught takes about a quarter
longer than one with none. If every address runs away, it takes 2 to 4 s. A batch that was built to be
slow, with every address near 2,000 bytes for 50 hops, took about a minute. With a fallback on the
site, each address that fails is followed once more, and a runaway again as far as its dead end, which
adds to those two. An `ignore` list of 100,000 items adds up to about 30% to the time of the largest
site's report.
