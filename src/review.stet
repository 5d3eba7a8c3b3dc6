// Checks a batch against what's live, and works out what accepting it would do.
//
// The batch's rules are laid over the live ones twice. The *proposed* rules have all of them, and
// the *accepted* rules have just the sound ones.
part lemmas/going_live, lemmas/leaving_out

import ./address { Address }
import ./batch { Batch, has_source }
import ./catching { Catch, lists_what_is_caught, marks_every_helper, Trial }
import ./judging { Finding, findings_on_live, findings_on_new, is_judged, NewRules, use_of }
import ./known { known_addresses, lists_what_is_known }
import ./limits { Tally }
import ./live { caught_ones_are_the_rest, drops_what_fails, first_rule_stays, is_whole_table, Live }
import ./merge { comes_from, is_first, is_merge, kept, merge_by_source, merge_of_some, rules_after }
import ./rule_set { Rule, RuleSet, Source }
import ./survey { lists_what_fails, Problem, Survey }
import ./trip { Routing, Visitor }

// `findings` and `problems` describe the proposed rules, apart from what the fallbacks catch and
// the live rules that the table needs. `next`, `broken` and `caught` describe the accepted rules.
pub data Review {
  sound: List<Rule>,
  findings: List<Finding>,
  problems: List<Problem>,
  unknown_removals: List<Source>,
  next: Live,
  broken: List<Address>,
  caught: Map<Address, Catch>,
  accepted: ProofOnly<Routing>,
}

// A rule is sound if it helps a known address to reach a page. No such address passes through an
// unsound rule, so leaving those out can't make a sound one fail. The exact and prefix rules are
// judged first, and the fallbacks then catch what the sound ones leave at a dead end.
pub fn review(live: Live, batch: Batch) -> Review {
  spec proposed = Routing {
    rules: rules_after(live, batch.remove, batch.rules),
    pages: Set.of(batch.pages),
  }

  claim if succeeds { lists_what_breaks(result.broken, live, result.next) }
  claim if succeeds {
    every page: Address { result.next.pages.has(page) == batch.pages.has(page) }
  }

  // The report describes the proposed rules. `arrives` and `helps` know only exact and prefix
  // rules, so a fallback never makes one of those sound.
  claim if succeeds {
    known = known_addresses(live, batch)
    lists_what_helps(result.sound, batch.rules, proposed, known) and every address: Address {
      result.problems.any(problem => problem.address == address)
        == (known.has(address) and not proposed.arrives(address) and not result.caught.has(address))
    }
  }

  // What goes live is made from the sound rules alone.
  claim if succeeds {
    identical(result.accepted.rules, rules_after(live, batch.remove, result.sound))
      and identical(result.accepted.pages, result.next.pages)
  }

  claim if succeeds {
    known = known_addresses(live, batch)
    is_whole_table(result.next.redirects, result.accepted, known)
      and drops_what_fails(result.next.rules, result.accepted, known)
      and result.next.follows_its_rules(result.accepted)
      and lists_what_is_caught(
        result.caught, result.accepted, result.accepted.rules.fallback, known,
      )
      and lists_what_catches(result.sound, batch.rules, result.accepted, known)
  }

  // The harm: a fallback takes an address from the page that it would reach with no fallbacks.
  claim if succeeds {
    without = Routing {
      ..result.accepted,
      rules: RuleSet { ..result.accepted.rules, fallback: Map() },
    }

    every from in known_addresses(live, batch) {
      every to: Address {
        if without.leads(from, to) { result.next.sends(from, to) and not result.caught.has(from) }
      }
    }
  }

  // A line of the table is a caught address's just if no exact or prefix rule gives it.
  claim if succeeds {
    every from, to in result.next.redirects {
      result.caught.has(from) == not result.accepted.leads(from, to)
    }
  }

  // An address in the table has the same first rule once it's live, and has one unless it's caught.
  claim if succeeds {
    every from, _ in result.next.redirects {
      first = result.next.rules.best_for(from)
      first == result.accepted.rules.best_for(from)
        and (first is not none or result.caught.has(from))
    }
  }

  claim if succeeds {
    every problem in result.problems { not result.next.pages.has(problem.address) }
  }

  // A caught address reaches an uploaded page in one hop, so it can't be retired.
  claim if succeeds {
    every address, how in result.caught {
      result.next.redirects.get(address) == how.page
        and batch.pages.has(how.page)
        and not result.broken.has(address)
    }
  }

  // The harm: leaving out a rule sends astray an address that the report showed as fine.
  claim if succeeds {
    every from in known_addresses(live, batch) {
      every to: Address {
        if proposed.leads(from, to) {
          result.next.serves(from) and (result.next.redirects.get(from) else from) == to
        }
      }
    }
  }

  // Each sound rule goes live, and no other new one does.
  claim if succeeds {
    every rule in result.sound { result.next.rules.holds(rule) }
  }

  claim if succeeds {
    every rule: Rule {
      if result.next.rules.holds(rule) {
        result.sound.has(rule) or (live.rules.holds(rule) and not batch.remove.has(rule.source()))
      }
    }
  }

  // A live rule stays until it's removed or replaced, or it's an exact one whose address breaks.
  claim if succeeds {
    every rule: Rule {
      if live.rules.holds(rule) and not result.next.rules.holds(rule) {
        batch.remove.has(rule.source())
          or result.sound.any(sound => sound.source() == rule.source())
          or (rule.kind is :exact and not result.next.serves(rule.from))
      }
    }
  }

  // The harm: a live rule is called flawed, though an address in the new table relies on it.
  claim if succeeds {
    every finding in result.findings {
      finding.index is not none or every address, _ in result.next.redirects {
        not result.accepted.relies_on(address, finding.rule.source())
      }
    }
  }

  // An ignored address isn't in the table, `problems` or `caught`. If it works now, it's broken.
  claim if succeeds {
    every address: Address {
      if batch.ignores(address, live) {
        not result.next.redirects.has(address)
          and not result.caught.has(address)
          and not result.problems.any(problem => problem.address == address)
          and result.broken.has(address) == live.serves(address)
      }
    }
  }

  // The harm: an exact rule's address is lost without a word, whatever `ignore` covers.
  claim if succeeds and live.serves_its_sources() {
    result.next.serves_its_sources() and every from, _ in proposed.rules.exact {
      result.next.serves(from) or result.problems.any(problem => problem.address == from)
    }
  }

  claim if succeeds and live.has_only_words() and batch.has_only_words() {
    result.next.has_only_words()
  }

  // Following the proposed rules shows which are sound.
  proposed_rules = rules_after(live, batch.remove, batch.rules)
  pages = Set.of(batch.pages)
  known = known_addresses(live, batch)
  var proposed_tally = Tally(), accepted_tally = Tally()
  found = survey.survey(proposed_rules, pages, known, edit proposed_tally)
  new = NewRules(batch.rules)
  trial = trial_of(live, batch, new, proposed_rules, found, pages, edit accepted_tally)
  sound = new.sound(found, trial)
  accepted_rules = rules_after(live, batch.remove, sound)

  spec accepted = Routing { rules: accepted_rules, pages }
  proof sound_rules_are_enough(live, batch, sound, proposed, accepted, known)
  proof sound_hops_go_live(live, batch, proposed_rules, found, trial, sound, accepted_rules)
  proof sound_fallbacks_are_enough(live, batch, proposed, found, trial, sound, accepted, known)
  proof accepted.fallbacks_are_ignored(RuleSet { ..accepted_rules, fallback: Map() })
  proof if live.serves_its_sources() { sources_are_known(live, batch, proposed_rules, known) }
  proof caught_ones_are_the_rest(trial.caught, accepted, known)
  prove every page in pages { proposed.leads(page, page) } by {
    proposed.arrives_by_hop(Visitor { address: page })
  }

  // Following the accepted rules gives the table.
  Survey { destinations, problems: failing, usage } =
    survey.survey(accepted_rules, pages, known, edit accepted_tally)
  next = Live.flatten(accepted_rules, pages, proof_only(known), destinations, failing, trial.caught)
  limits.check_site(next)
  findings = findings_on_new(new, found, trial, known)
    + findings_on_live(new, proposed_rules, found, trial, usage, known)

  prove every from, _ in next.rules.exact {
    proposed_rules.exact.has(from) and (next.serves(from) or not known.has(from))
  } by {
    spec source = Source { kind: :exact, from }
    merge_by_source(proposed_rules, live, batch, batch.rules)
    prove next.rules.target(source) is not none
    prove proposed_rules.target(source) is not none
  }

  prove every from, _ in next.redirects {
    next.rules.best_for(from) == accepted.rules.best_for(from)
      and (accepted.rules.best_for(from) is not none or trial.caught.has(from))
  } by {
    first_rule_stays(next.rules, accepted, known, from)
    accepted.arrives_by_hop(Visitor { address: from })
  }

  prove every finding in findings {
    finding.index is not none or every address, _ in next.redirects {
      not accepted.relies_on(address, finding.rule.source())
    }
  } by {
    trial.helpers_are_all(accepted, known, finding.rule.source())
  }

  var problems = take found.problems
  problems.retain(problem => not trial.caught.has(problem.address))
  unknown_removals = batch.remove.filter(source => not live.rules.has(source))
  broken = broken_addresses(live, next)
  Review {
    sound,
    findings,
    problems,
    unknown_removals,
    next,
    broken,
    caught: trial.caught,
    accepted: proof_only(accepted),
  }
}

// `sound` has just those of the batch's exact and prefix rules that are in force and help a known
// address to a page.
pub spec fn lists_what_helps(
  sound: [Rule],
  rules: [Rule],
  routing: Routing,
  known: [Address],
) -> Bool {
  every rule: Rule {
    rule.kind is :fallback
      or sound.has(rule)
        == (is_first(rule, rules)
          and any address in known { routing.helps(rule.source(), address) })
  }
}

// `sound` has just those of the batch's fallbacks that come first, reach a page, and are over a
// known address's dead end with no longer fallback in `routing`.
pub spec fn lists_what_catches(
  sound: [Rule],
  rules: [Rule],
  routing: Routing,
  known: [Address],
) -> Bool {
  every rule: Rule {
    rule.kind is not :fallback
      or sound.has(rule)
        == (is_first(rule, rules)
          and routing.arrives(rule.to)
          and any address in known { routing.falls_to(address, rule.from, routing.rules.fallback) })
  }
}

// Tries the fallbacks once the unsound exact and prefix rules are left out. An address that arrives
// by the proposed rules still does then, so only the survey's problems can be caught.
fn trial_of(
  live: Live,
  batch: Batch,
  new: NewRules,
  proposed_rules: RuleSet,
  found: Survey,
  pages: Set<Address>,
  edit tally: Tally,
) -> Trial {
  proved require new.rules == batch.rules
  proved require is_merge(proposed_rules, live.rules, batch.remove, batch.rules)
  claim if succeeds { has_usable_fallbacks(result, live, batch, proposed_rules) }
  claim if succeeds {
    every rules: RuleSet {
      if has_sound_hops(rules, live, batch, proposed_rules, found) {
        result.is_of(
          Routing { rules, pages },
          proposed_rules.fallback,
          addresses_of(found.problems),
        )
      }
    }
  }

  proof merge_by_source(proposed_rules, live, batch, batch.rules)

  if proposed_rules.fallback.is_empty() { return Trial {} }

  // No fallback is sound until it has been tried.
  sound = new.sound(found, Trial {})
  accepted_hops = rules_after(live, batch.remove, sound)
  proof merge_of_some(live, batch, proposed_rules, sound, accepted_hops)
  prove has_sound_hops(accepted_hops, live, batch, proposed_rules, found)

  failing = found.problems.map(problem => problem.address)
  trial = catching.try_fallbacks(accepted_hops, proposed_rules.fallback, pages, failing, edit tally)
  prove every rules: RuleSet {
    if has_sound_hops(rules, live, batch, proposed_rules, found) {
      trial.is_of(Routing { rules, pages }, proposed_rules.fallback, addresses_of(found.problems))
    }
  } by {
    trial.holds_for_same_hops(
      Routing { rules: accepted_hops, pages },
      rules,
      proposed_rules.fallback,
      failing,
    )
  }

  trial
}

// The list has just the addresses that work before and don't work after.
pub spec fn lists_what_breaks(broken: [Address], before: Live, after: Live) -> Bool {
  every address: Address {
    broken.has(address) == (before.serves(address) and not after.serves(address))
  }
}

fn broken_addresses(before: Live, after: Live) -> List<Address> {
  claim lists_what_breaks(result, before, after)

  working = before.pages.keys() + before.redirects.keys()
  working.filter(address => not after.serves(address)).sorted()
}
