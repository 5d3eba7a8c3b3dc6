// Lemmas on which rule a merge has for each source.
part of merge

// Where the live rule with this source points, unless the batch removes it.
pub spec fn kept(live: Live, batch: Batch, source: Source) -> Address? {
  if batch.remove.has(source) { none } else { live.rules.target(source) }
}

pub spec fn comes_from(
  merged: RuleSet,
  live: Live,
  batch: Batch,
  add: [Rule],
  source: Source,
) -> Bool {
  if has_source(add, source) {
    merged.target(source) is some(to)
      and is_first(Rule { kind: source.kind, from: source.from, to }, add)
  } else {
    merged.target(source) == kept(live, batch, source)
  }
}

pub proof fn merge_by_source(merged: RuleSet, live: Live, batch: Batch, add: [Rule]) {
  require is_merge(merged, live.rules, batch.remove, add)
  claim every source: Source { comes_from(merged, live, batch, add, source) } by {
    if add.find_where(rule => rule.source() == source) is none {
      if merged.target(source) is some(to) {
        prove merged.holds(Rule { kind: source.kind, from: source.from, to })
      }

      if kept(live, batch, source) is some(to) {
        prove merged.holds(Rule { kind: source.kind, from: source.from, to })
      }
    }
  }
}

pub proof fn merge_of_some(
  live: Live,
  batch: Batch,
  proposed_rules: RuleSet,
  add: [Rule],
  merged: RuleSet,
) {
  require is_merge(merged, live.rules, batch.remove, add)
  require every rule in add { proposed_rules.holds(rule) }
  claim every source: Source {
    merged.target(source)
      == if has_source(add, source) {
        proposed_rules.target(source)
      } else {
        kept(live, batch, source)
      }
  } by {
    merge_by_source(merged, live, batch, add)
  }
}
