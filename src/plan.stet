// The release that accepting a batch would make. It's worked out before the change that saves it,
// because other writers would have to wait for that.
import ./acceptance
import ./address { Address }
import ./batch { Batch }
import ./live { Live }
import ./review
import ./state { Receipt, Release }

pub data Outdated {}

// `base` and `batch` are what it was made from.
pub type Plan {
  base: Release,
  batch: Frozen<Batch>,
  pub readonly release: Release,
  pub readonly receipt: Frozen<Receipt>,
}
  claim @release.follows(@base, @batch.value, @receipt.value)
  claim is_review_of(@release, @receipt.value, @base.live.value, @batch.value)

// They're what reviewing the batch against `live` gives, as a report and a preview do.
pub spec fn is_review_of(release: Release, receipt: Receipt, live: Live, batch: Batch) -> Bool {
  opaque
  review.review(live, batch) returns checked
    and identical(release.live.value, checked.next)
    and receipt.retired == checked.broken
    and receipt.left_out == checked.findings.filter(found => found.index is not none)
}

// `Live.copy_is_identical` shows that reviewing against a copy makes no difference.
pub spec fn is_as_reviewed(
  release: Release,
  receipt: Receipt,
  previous: Release,
  batch: Batch,
) -> Bool {
  any live: Live {
    live.is_copy_of(previous.live.value) and is_review_of(release, receipt, live, batch)
  }
}

// `retire` has to name just the addresses that the batch breaks.
pub fn Plan.new(base: Release, id: Str, batch: Frozen<Batch>, retire: [Address]) -> Plan {
  claim if succeeds {
    result.release.batch == id and result.is_for(base, id, batch.value)
  }

  claim if succeeds {
    every address: Address { result.receipt.retired.has(address) == retire.has(address) }
  }

  claim if not base.outdates(id, batch.value)
      and review.review(base.live.value, batch.value) returns checked {
    succeeds == every address: Address { retire.has(address) == checked.broken.has(address) }
  }

  if base.outdates(id, batch.value) { fail Outdated {} }
  checked = acceptance.accept(base.live.value, batch.value, retire)

  version = base.version + 1
  left_out = checked.findings.filter(found => found.index is not none)
  newest_batch: Text = if id > base.newest_batch { id } else { base.newest_batch }
  Plan {
    base,
    batch,
    release: Release { version, batch: id, newest_batch, live: Frozen.of(checked.next) },
    receipt: Frozen.of(Receipt { version, left_out, retired: checked.broken }),
  }
}

// Whether the plan was made from just this release and this batch.
pub fn Plan.is_for(self, current: Release, id: Str, batch: Batch) -> Bool {
  claim if result {
    @release.batch == id
      and @release.follows(current, batch, @receipt.value)
      and is_as_reviewed(@release, @receipt.value, current, batch)
  }

  @base.version == current.version
    and @base.newest_batch == current.newest_batch
    and @base.live.is_same_as(current.live.value)
    and @release.batch == id
    and @batch.value == batch
}
