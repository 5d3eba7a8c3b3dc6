// What the owner reads about a staged batch, before deciding whether to accept it.
import ./address { Address }
import ./review { Batch, Finding }
import ./rule_set { Source }
import ./state { Release }
import ./survey { Problem }

// `version` is the live one that the batch was checked against.
pub data Report {
  version: Size,
  outdated: Bool,
  sound_rules: Size,
  redirects: Size,
  flawed_rules: List<Finding>,
  problems: List<Problem>,
  unknown_removals: List<Source>,
  broken: List<Address>,
}

pub fn report_on(release: Release, id: Str, batch: Batch) -> Report {
  checked = review.review(release.live.value, batch)
  Report {
    version: release.version,
    outdated: release.outdates(id, batch),
    sound_rules: checked.sound.size,
    redirects: checked.next.redirects.size,
    flawed_rules: checked.findings,
    problems: checked.problems,
    unknown_removals: checked.unknown_removals,
    broken: checked.broken,
  }
}
