// Redirect rules, and which of them applies to an address.
import json { Json }
import ./address { Address }

pub type Kind = exact | prefix | fallback
pub Kind is Json

// What a rule matches. A set has at most one rule for each.
pub data Source is Json { kind: Kind, from: Address }

// A prefix rule moves a folder, so both of its addresses end in a slash. It keeps the rest of the
// address, so /blog/ to /news/ sends /blog/a to /news/a. A fallback's `from` is a folder too, but
// it sends all that's lost there to one address.
pub data Rule is Json { kind: Kind, from: Address, to: Address }

pub fn Rule.source(self) -> Source { Source { kind: @kind, from: @from } }

// Returns where an exact or prefix rule sends an address that it matches, or none if that would be
// too long.
pub fn Rule.apply(self, address: Str) -> Address? {
  require address.starts_with(@from)
  claim match result {
    some(moved) => moved == @to + address[@from.size..]
    none => @to.size + address.size - @from.size > 2_000
  }

  Address.of("{@to}{address[@from.size..]}")
}

// Each Map goes from a rule's `from` to its `to`.
pub data RuleSet {
  exact: Map<Address, Address> = Map(),
  prefix: Map<Address, Address> = Map(),
  fallback: Map<Address, Address> = Map(),
}

pub fn RuleSet.size(self) -> Int { @exact.size + @prefix.size + @fallback.size }

pub fn RuleSet.has(self, source: Source) -> Bool {
  match source.kind {
    :exact => @exact.has(source.from)
    :prefix => @prefix.has(source.from)
    :fallback => @fallback.has(source.from)
  }
}

// Where the set's rule with this source points, if it has one.
pub spec fn RuleSet.target(self, source: Source) -> Address? {
  match source.kind {
    :exact => @exact.get(source.from)
    :prefix => @prefix.get(source.from)
    :fallback => @fallback.get(source.from)
  }
}

pub spec fn RuleSet.holds(self, rule: Rule) -> Bool { @target(rule.source()) == rule.to }

pub fn RuleSet.has_rule(self, rule: Rule) -> Bool {
  claim result == @holds(rule)

  match rule.kind {
    :exact => @exact.get(rule.from) == rule.to
    :prefix => @prefix.get(rule.from) == rule.to
    :fallback => @fallback.get(rule.from) == rule.to
  }
}

// Adds the rule, in place of any that has the same source.
pub fn RuleSet.put(edit self, rule: Rule) {
  match rule.kind {
    :exact => @exact[rule.from] = rule.to
    :prefix => @prefix[rule.from] = rule.to
    :fallback => @fallback[rule.from] = rule.to
  }
}

pub fn RuleSet.remove(edit self, source: Source) {
  match source.kind {
    :exact => @exact.swap_remove(source.from)
    :prefix => @prefix.swap_remove(source.from)
    :fallback => @fallback.swap_remove(source.from)
  }
}

// Returns the exact rules, the prefix rules and then the fallbacks, each in order of their sources.
pub fn RuleSet.list(self) -> List<Rule> {
  exact = @exact.map((from, to) => Rule { kind: :exact, from, to })
  prefix = @prefix.map((from, to) => Rule { kind: :prefix, from, to })
  fallback = @fallback.map((from, to) => Rule { kind: :fallback, from, to })
  exact.sorted_by(rule => rule.from[..])
    + prefix.sorted_by(rule => rule.from[..])
    + fallback.sorted_by(rule => rule.from[..])
}

pub spec fn is_under(address: Str, folder: Str) -> Bool {
  folder.ends_with("/") and address.starts_with(folder)
}

// Returns the exact or prefix rule that applies to the address, or none if neither kind matches it.
pub fn RuleSet.best_for(self, address: Address) -> Rule? {
  claim never panics
  claim terminates

  // An exact rule beats a prefix.
  claim if @exact.get(address) is some(to) { result == Rule { kind: :exact, from: address, to } }

  // Otherwise it's one of the prefix rules that match, and none that matches is longer.
  claim if not @exact.has(address) and result is some(rule) {
    rule.kind is :prefix and @prefix.get(rule.from) == rule.to and is_under(address, rule.from)
  }

  claim if not @exact.has(address) {
    every folder, _ in @prefix {
      if is_under(address, folder) { result is some(rule) and folder.size <= rule.from.size }
    }
  }

  @exact_for(address) else longest_rule(:prefix, @prefix, address)
}

pub fn RuleSet.exact_for(self, address: Address) -> Rule? {
  Rule { kind: :exact, from: address, to: try @exact.get(address) }
}

// Returns the rule for the longest folder over the address. `folders` has a set's rules of this
// kind. Looking up each folder takes the square of the address's length, so a review uses a
// `FolderIndex`.
pub fn longest_rule(kind: Kind, folders: Map<Address, Address>, address: Address) -> Rule? {
  claim never panics
  claim terminates
  claim if result is some(rule) {
    rule.kind == kind and folders.get(rule.from) == rule.to and is_under(address, rule.from)
  }

  claim every folder, _ in folders {
    if is_under(address, folder) { result is some(rule) and folder.size <= rule.from.size }
  }

  for slash in reverse 0..address.size {
    if address[slash] != '/' { continue }
    folder = address[..slash + 1]
    if folders.get(folder) is some(to) { return Rule { kind, from: folder, to } }
  }

  none
}
