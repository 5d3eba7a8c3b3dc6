// Says which rules are sound, and what's wrong with the others.
import json { Json }
import ./address { Address }
import ./catching { Trial }
import ./merge { is_first }
import ./rule_set { Rule, RuleSet, Source }
import ./survey { Survey, Use }

// Why a rule isn't sound. With the last four, it's hidden, and never fires.
pub type Flaw =
  | missing_destination
  | loops
  | runaway
  | duplicate       // An earlier rule in the batch has the same source.
  | hidden_by_page  // Its source is a page.
  | shadowed        // Each known address under the folder is a page, or goes by other rules.
  | unused          // No known address is under the folder.

pub Flaw is Json { loops as "loop" }

// `index` is the rule's place in the batch, or none for a rule that's already live.
pub data Finding is Json { index: Size?, rule: Rule, flaw: Flaw }

// A batch's rules, with their sources. A duplicate has the same source as an earlier rule.
pub type NewRules { pub readonly rules: [Rule], sources: Set<Source>, is_duplicate: List<Bool> }
  claim marks_duplicates(@is_duplicate, @rules)

spec fn marks_duplicates(is_duplicate: [Bool], rules: [Rule]) -> Bool {
  is_duplicate.size == rules.size and every at, rule in rules {
    is_duplicate[at] == any earlier in 0..at { rules[earlier].source() == rule.source() }
  }
}

pub fn NewRules.new(rules: [Rule]) -> NewRules {
  claim result.rules == rules

  var sources = Set<Source>(), is_duplicate = List<Bool>()
  for done, rule in rules {
    invariant every source: Source {
      sources.has(source) == any at in 0..done { rules[at].source() == source }
    }

    is_duplicate.push(not sources.add(rule.source()))
  }

  NewRules { rules, sources, is_duplicate }
}

pub spec fn is_judged(sound: [Rule], rules: [Rule], found: Survey, trial: Trial) -> Bool {
  every rule: Rule {
    sound.has(rule) == (is_first(rule, rules) and use_of(rule, found, trial) == :arrived)
  }
}

// Returns the sound ones. Exact and prefix rules are judged by the survey, and fallbacks by the
// trial.
pub fn NewRules.sound(self, found: Survey, trial: Trial) -> List<Rule> {
  claim is_judged(result, @rules, found, trial)

  var sound = List<Rule>()
  for index, rule in @rules {
    if not @is_duplicate[index] and use_of(rule, found, trial) == :arrived { sound.push(rule) }
  }

  sound
}

// Returns what's wrong with each of the others.
pub fn findings_on_new(
  new: NewRules,
  found: Survey,
  trial: Trial,
  known: [Address],
) -> List<Finding> {
  claim every finding in result { finding.index is not none }

  var findings = List<Finding>()
  for index, rule in new.rules {
    flaw: Flaw = if new.is_duplicate[index] {
      :duplicate
    } else {
      flaw_of(rule, use_of(rule, found, trial), known) else continue
    }

    findings.push(Finding { index, rule, flaw })
  }

  findings
}

// `usage` is what each of the accepted rules did, and a live one that helps an address there isn't
// flawed.
pub fn findings_on_live(
  new: NewRules,
  proposed_rules: RuleSet,
  found: Survey,
  trial: Trial,
  usage: Map<Source, Use>,
  known: [Address],
) -> List<Finding> {
  claim every finding in result {
    not trial.helpers.has(finding.rule.source()) and usage.get(finding.rule.source()) != :arrived
  }

  var findings = List<Finding>()
  for listed in proposed_rules.list() {
    rule = if new.sources.has(listed.source()) {
      trial.left_in_place_of(listed) else continue
    } else {
      listed
    }

    if trial.helpers.has(rule.source()) or usage.get(rule.source()) == :arrived { continue }
    if flaw_of(rule, use_of(rule, found, trial), known) is some(flaw) {
      findings.push(Finding { index: none, rule, flaw })
    }
  }

  findings
}

pub fn use_of(rule: Rule, found: Survey, trial: Trial) -> Use? {
  if rule.kind is :fallback { trial.use_of(rule) } else { found.usage.get(rule.source()) }
}

// `known` has to be in order.
fn flaw_of(rule: Rule, use: Use?, known: [Address]) -> Flaw? {
  match use {
    some(:arrived) => none
    some(:failed(:missing_destination | :no_rule)) => :missing_destination
    some(:failed(:loops)) => :loops
    some(:failed(:runaway)) => :runaway
    none if rule.kind is :exact => :hidden_by_page
    none => {
      first_after = known.get(known.partition_point(address => address < rule.from))
      if first_after is some(address) and address.starts_with(rule.from) {
        :shadowed
      } else {
        :unused
      }
    }
  }
}
