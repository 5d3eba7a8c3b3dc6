// Compares a series of batches with the plain model. The tests here call the code directly, and
// scenes/accepting.tests makes the same comparison through the server.
import format { Flat }
import json { Json }
import ./acceptance { Refusal }
import ./address { Address }
import ./batch { Batch }
import ./model { Expected }
import ./plan { Plan }
import ./report { Report, report_on }
import ./review { Review }
import ./state { Release }

// One batch's turn to be reported on, previewed and accepted. `at` is its place among the uploads,
// and `site` and `version` are what the model has live.
pub data Turn { at: Size, batch: Batch, site: model.Site, version: Size, expected: Expected }

// What a turn showed. The report and each list are JSON, as the server sends them.
pub data Seen {
  report: Text,
  preview: Text,
  record: Record?,  // This is none if the batch was refused as outdated.
  version: Size,
  table_text: Text,
  rules: Text,
}

pub data Record { version: Size, left_out: Text, retired: Text }

// The batches were uploaded in their own order, and take their turns in `order`.
pub fn expect_what_the_model_says(batches: [Batch], order: [Size], play: fn(Turn) -> Seen) {
  var site = model.Site {}, version: Size = 0, newest = 0, live_pages = Set<Address>()
  for at in order {
    batch = batches[at]
    expected = site.expected_for(batch)
    seen = play(Turn { at, batch, site, version, expected })

    is_outdated = at < newest and Set.of(batch.pages) != live_pages
    expect seen.report == report_json(expected, version, is_outdated)
    expect seen.preview == expected.next.table_text
    if is_outdated {
      expect seen.record is none
    } else {
      (site, version, newest, live_pages) =
        (expected.next, version + 1, max(newest, at), Set.of(batch.pages))
      left_out = json.encode(expected.findings.filter(found => found.index is not none))
      expect seen.record == Record { version, left_out, retired: json.encode(expected.broken) }
    }

    expect seen.version == version and seen.table_text == site.table_text
    expect seen.rules == json.encode(site.rules)
  }
}

fn report_json(expected: Expected, version: Size, is_outdated: Bool) -> Text {
  json.object()
    .put("status", "staged")
    .put("version", version)
    .put("outdated", is_outdated)
    .put("sound_rules", expected.sound.size)
    .put("redirects", expected.next.table_text.lines().size)
    .put("flawed_rules", expected.findings)
    .put("problems", expected.problems)
    .put("unknown_removals", expected.unknown_removals)
    .put("broken", expected.broken)
    .put("repointed", expected.repointed)
    .put("caught", expected.caught)
    .put("taken_over", expected.taken_over)
    .finish()
}

data StagedReport is Json { status: Text = "staged", report: Flat<Report> }

fn play_directly(edit release: Release, turn: Turn) -> Seen {
  Turn { at, batch, expected, .. } = turn
  (id, contents) = ("{at}", Frozen.of(batch))
  report = report_on(release, id, batch)
  checked = review.review(release.live.value, batch)
  expect_a_fair_review(checked, turn)
  if not expected.broken.is_empty() {
    expect Plan(release, id, contents, expected.broken[1..]) fails Refusal.not_retired
  }

  plan = Plan(release, id, contents, expected.broken)
  release = plan.release
  Seen {
    report: json.encode(StagedReport { report: Flat(report) }),
    preview: checked.next.table_text(),
    record: Record {
      version: plan.receipt.version,
      left_out: json.encode(plan.receipt.left_out),
      retired: json.encode(plan.receipt.retired),
    },
    version: release.version,
    table_text: release.live.table_text(),
    rules: json.encode(release.live.rules.list()),
  }
}

// Checks what the server doesn't show.
fn expect_a_fair_review(checked: Review, turn: Turn) {
  Turn { batch, site, expected, .. } = turn
  expect checked.sound == expected.sound

  // Leaving out the unsound rules takes nothing from an address that the report showed as fine.
  failing = checked.problems.map(problem => problem.address)
  sources = batch.rules.filter(rule => rule.kind is :exact).map(rule => rule.from)
  heard_of = site.working + sources + batch.pages + batch.addresses
  known = heard_of.filter(address => not site.is_ignored(address, batch))
  expect known.all(address => failing.has(address) or checked.next.serves(address))

  // Each rule in the batch is either accepted or reported.
  left_out = checked.findings.count(found => found.index is not none)
  expect checked.sound.size + left_out == batch.rules.size
}

fn compare_directly(batches: [Batch]) {
  var release = Release.empty()
  expect_what_the_model_says(batches, [0, 1, 2, 3], turn => play_directly(edit release, turn))
}

test "a series of batches does what the plain model does" (uploads: [model.Upload; 4]) {
  compare_directly(uploads.map(upload => upload.batch()))
}

test "a site that moves into a folder does what the plain model does" (
  first: model.Upload,
  moves: [model.MoveIn; 2],
  last: model.Upload,
) {
  compare_directly([first.batch(), moves[0].batch(), moves[1].batch(), last.batch()])
}
