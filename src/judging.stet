// Says which rules are sound, and what's wrong with the others.
import json { Json }
import ./address { Address }
import ./catching { Trial }
import ./merge { is_first }
import ./rule_set { Rule, RuleSet, Source }
import ./survey { Survey, Use }

// Why a rule isn't sound. With the last four, it's hidden, and never fires.
pub type Flaw =
  | missing_destination
  | loops
  | runaway
  | duplicate       // An earlier rule in the batch has the same source.
  | hidden_by_page  // Its source is a page.
  | shadowed        // Each known address under the folder is a page, or goes by other rules.
  | unused          // No known address is under the folder.

pub Flaw is Json { loops as "loop" }

// `index` is the rule's place in the batch, or none for a rule that's already live.
pub data Finding is Json { index: Size?, rule: Rule, flaw: Flaw }

// A batch's sound rules, and the findings on its others.
pub data Verdict { sound: List<Rule>, findings: List<Finding> }

pub spec fn is_judged(sound: [Rule], rules: [Rule], found: Survey, trial: Trial) -> Bool {
  every rule: Rule {
    sound.has(rule) == (is_first(rule, rules) and use_of(rule, found, trial) == :arrived)
  }
}

// Exact and prefix rules are judged by the survey, and fallbacks by the trial.
pub fn judge_new(rules: [Rule], found: Survey, trial: Trial, known: [Address]) -> Verdict {
  claim is_judged(result.sound, rules, found, trial)
  claim every finding in result.findings { finding.index is not none }

  var sound = List<Rule>(), findings = List<Finding>(), in_batch = Set<Source>()
  for index, rule in rules {
    invariant every source: Source {
      in_batch.has(source) == any at in 0..index { rules[at].source() == source }
    }

    invariant is_judged(sound, rules[..index], found, trial)

    flaw: Flaw? = if in_batch.has(rule.source()) {
      :duplicate
    } else {
      flaw_of(rule, use_of(rule, found, trial), known)
    }

    in_batch.add(rule.source())
    match flaw {
      some(why) => findings.push(Finding { index, rule, flaw: why })
      none => sound.push(rule)
    }
  }

  Verdict { sound, findings }
}

// Returns the findings on the live rules. `usage` is what each did once the batch's unsound rules
// were left out, and one that helps an address then isn't flawed.
pub fn judge_live(
  rules: [Rule],
  proposed_rules: RuleSet,
  found: Survey,
  trial: Trial,
  usage: Map<Source, Use>,
  known: [Address],
) -> List<Finding> {
  claim every finding in result {
    not trial.helpers.has(finding.rule.source()) and usage.get(finding.rule.source()) != :arrived
  }

  in_batch = Set.of(rules.map(rule => rule.source()))
  var findings = List<Finding>()
  for listed in proposed_rules.list() {
    rule = if in_batch.has(listed.source()) {
      trial.left_in_place_of(listed) else continue
    } else {
      listed
    }

    if trial.helpers.has(rule.source()) or usage.get(rule.source()) == :arrived { continue }
    if flaw_of(rule, use_of(rule, found, trial), known) is some(flaw) {
      findings.push(Finding { index: none, rule, flaw })
    }
  }

  findings
}

pub fn use_of(rule: Rule, found: Survey, trial: Trial) -> Use? {
  if rule.kind is :fallback { trial.use_of(rule) } else { found.usage.get(rule.source()) }
}

// `known` has to be in order.
fn flaw_of(rule: Rule, use: Use?, known: [Address]) -> Flaw? {
  match use {
    some(:arrived) => none
    some(:failed(:missing_destination | :no_rule)) => :missing_destination
    some(:failed(:loops)) => :loops
    some(:failed(:runaway)) => :runaway
    none if rule.kind is :exact => :hidden_by_page
    none => {
      first_after = known.get(known.partition_point(address => address < rule.from))
      if first_after is some(address) and address.starts_with(rule.from) {
        :shadowed
      } else {
        :unused
      }
    }
  }
}
