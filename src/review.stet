// Checks a batch against what's live, and works out what accepting it would do.
import json { Json }
import ./address { Address, is_one_word }
import ./live { Live }
import ./rule_set { Rule, RuleSet, Source }
import ./survey { Problem, Survey }

// - `pages` is every page that now exists, and replaces the live list.
// - `addresses` are old ones that the service wouldn't otherwise know, as from an access log.
// - `remove` names live rules to take away, before `rules` are added.
pub data Batch {
  rules: List<Rule>,
  pages: List<Address>,
  addresses: List<Address> = [],
  remove: List<Source> = [],
}

// The addresses that the batch makes known.
pub spec fn Batch.names(self, address: Address) -> Bool {
  @pages.has(address)
    or @addresses.has(address)
    or any rule in @rules { rule.kind is :exact and rule.from == address }
}

pub spec fn Batch.has_only_words(self) -> Bool {
  every address: Address {
    if @names(address) { is_one_word(address) }
  }
}

// Why a rule isn't sound. With the last four, it's hidden, and never fires.
pub type Flaw =
  | missing_destination
  | loops
  | runaway
  | duplicate       // An earlier rule in the batch has the same source.
  | hidden_by_page  // Its source is a page.
  | shadowed        // Each known address under the prefix is a page, or has a better rule.
  | unused          // No known address is under the prefix.

pub Flaw is Json { loops as "loop" }

// `index` is the rule's place in the batch, or none for a rule that's already live.
pub data Finding is Json { index: Size?, rule: Rule, flaw: Flaw }

// `findings` and `problems` describe the whole batch on top of the live rules. `next` and `broken`
// describe accepting it, which leaves out its unsound rules.
pub data Review {
  sound: List<Rule>,
  findings: List<Finding>,
  problems: List<Problem>,
  unknown_removals: List<Source>,
  next: Live,
  broken: List<Address>,
}

// A rule is sound if it helps a known address to reach a page. No such address passes through an
// unsound rule, so leaving those out can't make a sound one fail.
pub fn review(live: Live, batch: Batch) -> Review {
  claim if succeeds { lists_what_breaks(result.broken, live, result.next) }
  claim if succeeds {
    every page: Address { result.next.pages.has(page) == batch.pages.has(page) }
  }

  var kept = copy live.rules
  for source in batch.remove { kept.remove(source) }

  // The first of several rules for one source is the one that counts.
  var combined = copy kept
  for rule in reverse batch.rules { combined.put(rule) }

  pages = Set.of(batch.pages)
  known = known_addresses(live, batch)
  found = survey.survey(combined, pages, known)

  var sound = List<Rule>(), findings = List<Finding>(), in_batch = Set<Source>()
  for index, rule in batch.rules {
    flaw: Flaw? = if in_batch.has(rule.source()) { :duplicate } else { flaw_of(rule, found, known) }
    in_batch.add(rule.source())
    match flaw {
      some(why) => findings.push(Finding { index, rule, flaw: why })
      none => sound.push(rule)
    }
  }

  for rule in kept.list() {
    if not in_batch.has(rule.source()) and flaw_of(rule, found, known) is some(flaw) {
      findings.push(Finding { index: none, rule, flaw })
    }
  }

  for rule in sound { kept.put(rule) }
  next = Live.flatten(kept, pages, known)
  unknown_removals = batch.remove.filter(source => not live.rules.has(source))
  broken = broken_addresses(live, next)
  Review { sound, findings, problems: found.problems, unknown_removals, next, broken }
}

// Returns them in order. The source of each live exact rule is a live page or redirect. The batch's
// pages are included, so that a prefix that covers only pages counts as shadowed.
fn known_addresses(live: Live, batch: Batch) -> List<Address> {
  var known = live.pages.keys() + live.redirects.keys() + batch.pages + batch.addresses
  for rule in batch.rules {
    if rule.kind is :exact { known.push(rule.from) }
  }

  known.sort()
  known.dedup()
  known
}

// `known` has to be in order.
fn flaw_of(rule: Rule, found: Survey, known: [Address]) -> Flaw? {
  match found.usage.get(rule.source()) {
    some(:arrived) => none
    some(:failed(:missing_destination | :no_rule)) => :missing_destination
    some(:failed(:loops)) => :loops
    some(:failed(:runaway)) => :runaway
    none if rule.kind is :exact => :hidden_by_page
    none => {
      first_after = known.get(known.partition_point(address => address < rule.from))
      if first_after is some(address) and address.starts_with(rule.from) {
        :shadowed
      } else {
        :unused
      }
    }
  }
}

// The list has just the addresses that work before and don't work after.
pub spec fn lists_what_breaks(broken: [Address], before: Live, after: Live) -> Bool {
  every address: Address {
    broken.has(address) == (before.serves(address) and not after.serves(address))
  }
}

fn broken_addresses(before: Live, after: Live) -> List<Address> {
  claim lists_what_breaks(result, before, after)

  working = before.pages.keys() + before.redirects.keys()
  working.filter(address => not after.serves(address)).sorted()
}
