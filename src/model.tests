// A plain model of a site, written from the spec's words, and small batches to draw for it. It
// scans lists, remembers nothing between addresses, and calls none of the code that it checks.
import format { Flat }
import ./address { Address }
import ./batch { Batch }
import ./examples { exact, fallback, prefix }
import ./judging { Finding, Flaw }
import ./report { Caught, Repointed, ReportedProblem, TakenOver }
import ./rule_set { Rule, Source }
import ./survey { Problem }
import ./walk { Fault }

// `working` has the pages and the redirected addresses, in order, and `reached` has the page for
// each.
pub data Site {
  rules: List<Rule> = [],
  working: List<Address> = [],
  reached: List<Address> = [],
  table_text: Text = "",
}

fn Site.visit(self, address: Address) -> Address? { @reached[try @working.find(address)] }

// What a batch's report should say, and what the site should be once it's accepted.
pub data Expected {
  sound: List<Rule>,
  findings: List<Finding>,
  problems: List<ReportedProblem>,
  unknown_removals: List<Source>,
  broken: List<Address>,
  repointed: List<Repointed>,
  caught: List<Caught>,
  taken_over: List<TakenOver>,
  next: Site,
}

pub fn Site.expected_for(self, batch: Batch) -> Expected {
  kept = @rules.filter(rule => not batch.remove.has(source_of(rule)))
  sources = (batch.rules + @rules).filter(rule => rule.kind is :exact).map(rule => rule.from)
  heard_of = Set.of(@working + sources + batch.pages + batch.addresses).keys().sorted()
  known = heard_of.filter(address => not @is_ignored(address, batch))
  trips = known.map(address => trip_from(address, batch.rules + kept, batch.pages))

  // Exact and prefix rules are judged first, and the unsound ones are left out.
  firsts =
    batch.rules.filter(rule => batch.rules.first_where(other => is_alike(other, rule)) == rule)
  moves = firsts.filter(rule => rule.kind is not :fallback and flaw_of(rule, trips) is none)

  // So is a new fallback whose `to` reaches no page, before any address is caught.
  offered = firsts.filter(rule => {
    rule.kind is :fallback and trip_from(rule.to, moves + kept, batch.pages).fault is none
  })

  standing = moves + offered + kept
  settled = known.map(address => trip_from(address, standing, batch.pages))
  rescues = known.filter_map(address => rescue_of(address, standing, batch.pages))

  var sound = List<Rule>(), findings = List<Finding>()
  for index, rule in batch.rules {
    flaw: Flaw? = if has_source(batch.rules[..index], rule) {
      :duplicate
    } else if rule.kind is :fallback {
      fallback_flaw(rule, trip_from(rule.to, standing, batch.pages), rescues, known)
    } else {
      flaw_of(rule, trips)
    }

    if flaw is some(why) {
      findings.push(Finding { index, rule, flaw: why })
    } else {
      sound.push(rule)
    }
  }

  for rule in kept {
    flaw: Flaw? = if rule.kind is :fallback {
      if has_source(offered, rule) { continue }
      fallback_flaw(rule, trip_from(rule.to, standing, batch.pages), rescues, known)
    } else {
      if has_source(batch.rules, rule) or rescues.any(rescue => rescue.used.has(rule)) { continue }
      if settled.any(trip => trip.fault is none and trip.used.has(rule)) { continue }
      flaw_of(rule, trips)
    }

    if flaw is some(why) { findings.push(Finding { index: none, rule, flaw: why }) }
  }

  next = site_with(sound + kept.filter(rule => not has_source(sound, rule)), batch.pages, known)
  uncaught = trips.filter(trip => not rescues.any(rescue => rescue.address == trip.start))
  Expected {
    sound,
    findings,
    problems: uncaught.filter_map(trip => trip.problem(next)),
    unknown_removals: batch.remove.filter(source => not @rules.map(source_of).has(source)),
    broken: @working.filter(address => not next.working.has(address)),
    repointed: @working.filter_map(address => @repointed(address, next)),
    caught: rescues.filter(rescue => @visit(rescue.address) != rescue.page).map(rescue => {
      Caught { address: rescue.address, fallback: rescue.fallback.from, goes_to: rescue.page }
    }),
    taken_over: known.filter_map(address => @taken_over(address, standing, batch.pages)),
    next,
  }
}

pub fn Site.is_ignored(self, address: Address, batch: Batch) -> Bool {
  rules = batch.rules + @rules.filter(rule => not batch.remove.has(source_of(rule)))
  on_purpose = batch.pages + rules.filter(rule => rule.kind is :exact).map(rule => rule.from)
  not on_purpose.has(address)
    and batch.ignore.any(
      item => item == address or (item.ends_with("/") and address.starts_with(item))
    )
}

fn Site.repointed(self, address: Address, next: Site) -> Repointed? {
  (before, after) = (try @visit(address), try next.visit(address))
  is_in_table = before != address
  if is_in_table and next.visit(before) != after {
    Repointed { address, before, after }
  } else {
    none
  }
}

// `rules` leaves out the unsound ones. An address that they lead to a page is never caught.
fn Site.taken_over(self, address: Address, rules: [Rule], pages: [Address]) -> TakenOver? {
  trip = trip_from(address, rules, pages)
  first = try trip.used.first()
  is_live_page = @visit(address) == address
  if not is_live_page or trip.fault is not none or not @rules.has(first) { return none }
  TakenOver { address, rule: source_of(first), goes_to: trip.end }
}

fn site_with(rules: [Rule], pages: [Address], known: [Address]) -> Site {
  var working = List<Address>(), reached = List<Address>(), table_text = ""
  for address in known {
    trip = trip_from(address, rules, pages)
    page: Address = if trip.fault is none {
      trip.end
    } else {
      rescue_of(address, rules, pages)?.page else continue
    }

    working.push(address)
    reached.push(page)
    if page != address { table_text.add("{address} {page}\n") }
  }

  staying = rules.filter(rule => rule.kind is not :exact or working.has(rule.from))
  in_order =
    staying.sorted_by(rule => (rule.kind is :fallback, rule.kind is :prefix, rule.from[..]))
  Site { rules: in_order, working, reached, table_text }
}

fn source_of(rule: Rule) -> Source { Source { kind: rule.kind, from: rule.from } }

fn is_alike(one: Rule, other: Rule) -> Bool { source_of(one) == source_of(other) }

fn has_source(rules: [Rule], rule: Rule) -> Bool { rules.map(source_of).has(source_of(rule)) }

// Of several rules with one source, the first counts.
fn rule_for(address: Str, rules: [Rule]) -> Rule? {
  var best: Rule? = none
  for rule in rules {
    if rule.kind is :exact and rule.from == address { return rule }
    is_longer = rule.from.size > (best?.from.size else 0)
    if rule.kind is :prefix and address.starts_with(rule.from) and is_longer { best = rule }
  }

  best
}

// `fault` is none if `end` is a page. Each rule in `used` fired at the same position in `seen`.
data Trip { start: Address, end: Address, seen: List<Address>, used: List<Rule>, fault: Fault? }

// The drawn addresses are too short to outgrow the limit on their size.
fn trip_from(start: Address, rules: [Rule], pages: [Address]) -> Trip {
  var at = start, seen = List<Address>(), used = List<Rule>()
  while not pages.has(at) {
    if seen.has(at) { return Trip { start, end: at, seen, used, fault: :loops } }
    rule = rule_for(at, rules) else {
      fault: Fault = if used.is_empty() { :no_rule } else { :missing_destination }
      return Trip { start, end: at, seen, used, fault }
    }

    seen.push(at)
    used.push(rule)
    if used.size > 50 and used.last_items(51).all(last => last.kind is :prefix) {
      return Trip { start, end: at, seen, used, fault: :runaway }
    }

    at = rule.to + at[rule.from.size..]
  }

  Trip { start, end: at, seen, used, fault: none }
}

// Returns the dead end, and the rules that fired before it.
fn Trip.dead_end(self) -> (Address, List<Rule>)? {
  if @fault is some(:no_rule | :missing_destination) { return (@end, @used) }
  if @fault is not some(:runaway) { return none }
  for at, rule in @used {
    points_inward = rule.kind is :prefix and rule.to != rule.from and rule.to.starts_with(rule.from)
    if points_inward and @seen[at].starts_with(rule.to) { return (@seen[at], copy @used[..at]) }
  }

  none
}

fn Trip.problem(self, next: Site) -> ReportedProblem? {
  fault = try @fault
  destination: Address? = if fault is :missing_destination { @end } else { none }
  problem = Problem { address: @start, fault, rule: @used.map(source_of).first(), destination }
  ReportedProblem { problem: Flat(problem), goes_to: next.visit(@start) }
}

// `trips` has one for each known address, in order.
fn flaw_of(rule: Rule, trips: [Trip]) -> Flaw? {
  through = trips.filter(trip => trip.used.has(rule))
  if through.any(trip => trip.fault is none) { return none }
  match through.first()?.fault {
    some(:loops) => :loops
    some(:runaway) => :runaway
    some(_) => :missing_destination
    none if rule.kind is :exact => :hidden_by_page
    none if trips.any(trip => trip.start.starts_with(rule.from)) => :shadowed
    none => :unused
  }
}

// A caught address. `used` has the rules on its way, before and after the fallback.
data Rescue { address: Address, fallback: Rule, page: Address, used: List<Rule> }

// Of several fallbacks with one `from`, the first counts.
fn rescue_of(address: Address, rules: [Rule], pages: [Address]) -> Rescue? {
  (dead_end, before) = try trip_from(address, rules, pages).dead_end()
  over = rules.filter(rule => rule.kind is :fallback and dead_end.starts_with(rule.from))
  longest = try over.first_where(rule => over.all(other => other.from.size <= rule.from.size))
  onward = trip_from(longest.to, rules, pages)
  if onward.fault is not none { return none }
  Rescue { address, fallback: longest, page: onward.end, used: before + onward.used }
}

// `onward` is the trip from the fallback's `to`.
fn fallback_flaw(rule: Rule, onward: Trip, rescues: [Rescue], known: [Address]) -> Flaw? {
  match onward.fault {
    some(:loops) => :loops
    some(:runaway) => :runaway
    some(_) => :missing_destination
    none if rescues.any(rescue => rescue.fallback == rule) => none
    none if known.any(address => address.starts_with(rule.from)) => :shadowed
    none => :unused
  }
}

// There are few folders and names, so that rules meet, overlap and loop.
table Folder | path: Str {
  root       | "/"
  a          | "/a/"
  b          | "/b/"
  a_b        | "/a/b/"
}

table Name | text: Str {
  index    | ""
  x        | "x"
  y        | "y"
}

data Place { folder: Folder, name: Name }
type Move = page(Place, Place) | folder(Folder, Folder) | lost(Folder, Place)

// A longer list would usually cover every address, and leave the rules little to do.
type Junk = List<Place> where it.size <= 2

pub type Upload {
  moves: List<Move>,
  pages: List<Place>,
  addresses: List<Place>,
  remove: List<Move>,
  ignore: Junk?,
}

fn Place.address(self) -> Address { "{@folder.path}{@name.text}" }

fn Move.rule(self) -> Rule {
  match self {
    :page(from, to) => exact(from.address(), to.address())
    :folder(from, to) => prefix(from.path, to.path)
    :lost(from, to) => fallback(from.path, to.address())
  }
}

pub fn Upload.batch(self) -> Batch {
  Batch {
    rules: @moves.map(move => move.rule()),
    pages: @pages.map(place => place.address()),
    addresses: @addresses.map(place => place.address()),
    remove: @remove.map(move => source_of(move.rule())),
    ignore: (@ignore else []).map(place => place.address()),
  }
}

// Few drawn batches have a sound rule that points inward, and a fallback that works.
pub table Inward | from: Str | to: Str {
  root_to_a      | "/"       | "/a/"
  root_to_b      | "/"       | "/b/"
  root_to_a_b    | "/"       | "/a/b/"
  a_to_a_b       | "/a/"     | "/a/b/"
}

// The batch also moves a page into a folder, and has a fallback to it from each of `nets`.
pub data MoveIn { upload: Upload, inward: Inward, nets: List<Folder> }

pub fn MoveIn.batch(self) -> Batch {
  (from, to) = (@inward.from, @inward.to)
  var batch = @upload.batch()
  batch.rules.push(prefix(from, to))
  batch.rules.append(@nets.map(folder => fallback(folder.path, "{to}z")))
  batch.pages.push("{to}z")
  batch.addresses.push("{from}z")
  batch
}
