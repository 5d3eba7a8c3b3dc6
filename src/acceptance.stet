// The owner's decision to put a batch live.
import ./address { Address }
import ./batch { Batch }
import ./live { Live }
import ./review { Review }

// `not_broken` has a position in the list of addresses to retire.
pub type Refusal = not_retired | not_broken(Size)

// Returns the batch's review, whose `next` may go live. `retire` has to name just the addresses
// that the batch breaks. One that it doesn't break is refused, since the owner would think that
// it's gone.
pub fn accept(live: Live, batch: Batch, retire: [Address]) -> Review {
  // A working address still works, unless it's retired.
  claim if succeeds {
    every address: Address {
      if live.serves(address) { result.next.serves(address) or retire.has(address) }
    }
  }

  // The harm, put without `serves`: a visitor to an address that worked lands on an uploaded page.
  claim if succeeds {
    every address: Address {
      if (live.pages.has(address) or live.redirects.has(address)) and not retire.has(address) {
        batch.pages.has(result.next.redirects.get(address) else address)
      }
    }
  }

  // The table sends nobody to a page that wasn't uploaded, or away from one that was.
  claim if succeeds {
    every from, to in result.next.redirects { batch.pages.has(to) and not batch.pages.has(from) }
  }

  // A retired address no longer works.
  claim if succeeds {
    every address in retire { not result.next.serves(address) }
  }

  // It's the review that a report shows, and it's allowed whenever `retire` has what that calls
  // broken.
  claim if succeeds {
    review.review(live, batch) returns checked and identical(result, checked)
  }

  claim if review.review(live, batch) returns checked {
    succeeds == every address: Address { retire.has(address) == checked.broken.has(address) }
  }

  checked = review.review(live, batch)
  if refusal_for(checked.broken, retire) is some(refusal) { fail refusal }
  checked
}

fn refusal_for(broken: [Address], retire: [Address]) -> Refusal? {
  claim (result is none)
    == (broken.all(address => retire.has(address)) and retire.all(address => broken.has(address)))

  (is_broken, is_retired) = (Set.of(broken), Set.of(retire))
  if retire.find_where(address => not is_broken.has(address)) is some(at) { return :not_broken(at) }
  if broken.all(address => is_retired.has(address)) { none } else { :not_retired }
}
