// Why the trial of a batch's fallbacks describes what goes live.
part of review

spec fn addresses_of(problems: [Problem]) -> [Address] { problems.map(problem => problem.address) }

// `rules` has the batch's sound exact and prefix rules, on top of the live ones.
spec fn has_sound_hops(
  rules: RuleSet,
  live: Live,
  batch: Batch,
  proposed_rules: RuleSet,
  found: Survey,
) -> Bool {
  every source: Source {
    is_new = has_source(batch.rules, source) and found.usage.get(source) == :arrived
    source.kind is :fallback
      or rules.target(source)
        == if is_new { proposed_rules.target(source) } else { kept(live, batch, source) }
  }
}

// The trial has the batch's fallbacks that reach a page, on top of the live ones.
spec fn has_usable_fallbacks(
  trial: Trial,
  live: Live,
  batch: Batch,
  proposed_rules: RuleSet,
) -> Bool {
  every from: Address {
    trial.fallbacks.get(from)
      == (trial.usable(proposed_rules.fallback, from)
        else kept(live, batch, Source { kind: :fallback, from }))
  }
}

// A source goes live with the batch's rule if that's sound, and otherwise keeps its live one.
spec fn is_new_or_kept(
  accepted_rules: RuleSet,
  live: Live,
  batch: Batch,
  proposed_rules: RuleSet,
  found: Survey,
  trial: Trial,
  source: Source,
) -> Bool {
  is_new = has_source(batch.rules, source)
    and proposed_rules.target(source) is some(to)
    and use_of(Rule { kind: source.kind, from: source.from, to }, found, trial) == :arrived
  accepted_rules.target(source)
    == if is_new { proposed_rules.target(source) } else { kept(live, batch, source) }
}

proof fn sound_hops_go_live(
  live: Live,
  batch: Batch,
  proposed_rules: RuleSet,
  found: Survey,
  trial: Trial,
  sound: [Rule],
  accepted_rules: RuleSet,
) {
  require is_merge(proposed_rules, live.rules, batch.remove, batch.rules),
    is_merge(accepted_rules, live.rules, batch.remove, sound)
  require is_judged(sound, batch.rules, found, trial)
  claim every source: Source {
    is_new_or_kept(accepted_rules, live, batch, proposed_rules, found, trial, source)
  }

  claim has_sound_hops(accepted_rules, live, batch, proposed_rules, found)

  merge_by_source(proposed_rules, live, batch, batch.rules)
  merge_of_some(live, batch, proposed_rules, sound, accepted_rules)
}

proof fn sound_fallbacks_are_enough(
  live: Live,
  batch: Batch,
  proposed: Routing,
  found: Survey,
  trial: Trial,
  sound: [Rule],
  accepted: Routing,
  known: [Address],
) {
  spec failing = addresses_of(found.problems)

  require is_merge(proposed.rules, live.rules, batch.remove, batch.rules),
    is_judged(sound, batch.rules, found, trial)
  require every source: Source {
    is_new_or_kept(accepted.rules, live, batch, proposed.rules, found, trial, source)
  }

  require has_usable_fallbacks(trial, live, batch, proposed.rules),
    trial.is_of(accepted, proposed.rules.fallback, failing)
  require lists_what_fails(found.problems, proposed, known)
  require every from in known {
    every to: Address {
      if proposed.leads(from, to) { accepted.leads(from, to) }
    }
  }

  claim lists_what_is_caught(trial.caught, accepted, accepted.rules.fallback, known)
  claim marks_every_helper(trial.helpers, trial.caught, accepted, accepted.rules.fallback)
  claim lists_what_catches(sound, batch.rules, accepted, known)

  merge_by_source(proposed.rules, live, batch, batch.rules)
  prove every from: Address {
    trial.is_kept_or_idle(accepted.rules.fallback, accepted, from)
  }

  prove every address: Address {
    failing.has(address) == found.problems.any(problem => problem.address == address)
  }

  trial.idle_ones_can_go(accepted, proposed.rules.fallback, failing, known)
  prove every rule: Rule {
    if rule.kind is :fallback and is_first(rule, batch.rules) {
      sound.has(rule)
        == (accepted.arrives(rule.to) and any address in known {
          accepted.falls_to(address, rule.from, accepted.rules.fallback)
        })
    }
  }
}

proof fn sources_are_known(live: Live, batch: Batch, proposed_rules: RuleSet, known: [Address]) {
  require live.serves_its_sources(), is_merge(proposed_rules, live.rules, batch.remove, batch.rules)
  require lists_what_is_known(known, live, batch)
  claim every from, _ in proposed_rules.exact { known.has(from) } by {
    merge_by_source(proposed_rules, live, batch, batch.rules)
    prove comes_from(proposed_rules, live, batch, batch.rules, Source { kind: :exact, from })
  }
}
