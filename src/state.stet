// The stored data, and the rules that it follows. Rows are kept in memory, and each change is
// synced to a log on disk before its response is sent.
import server/private_rows { Private }
import server/saved_state { Tx }
import server/store
import ./review { Batch }

const max_sites_per_owner = 20
const max_batches_per_site = 100

pub type SiteName = Text where 1 <= it.size <= 255

// `owner` is a member's id.
pub data Site { name: SiteName, owner: Text }

pub data SiteIndexes { owner: store.Index<Text> }

pub SiteIndexes is store.Indexes<Text, Private<Site>> {
  fn add_keys(edit self, _id: Text, stored: Private<Site>) {
    @owner.add(stored.read_for_index(@owner).owner)
  }
}

// A report isn't stored. It's worked out when it's asked for, against what's live then.
pub data StoredBatch { uploaded_by: Text, uploaded_at: Moment, contents: Frozen<Batch> }

// Each row is private to its site, whose id begins its key. Handlers look inside one through
// access.stet.
pub type State {
  pub sites: store.Table<Text, Private<Site>, store.InMemory, SiteIndexes> = store.Table(),
  pub batches: store.Table<(Text, Text), Private<StoredBatch>> = store.Table(),
}

pub State is store.Tables

pub const database = saved_state.Database<State>.new()

// Deletes a removed member's sites. The library calls it as that member.
pub fn State.remove_member(edit self, edit tx: Tx, _member_id: Str) {
  for id in @sites.all_with_key(it => it.owner, tx.user_id).keys() { @remove_site(id) }
}

pub fn State.remove_site(edit self, id: Str) {
  State { sites: _, batches: _ } = self  // A new table won't compile until it's listed here.
  @sites.remove(id)
  _ = @batches.remove_range(:under(id))
}

pub State is saved_state.Stored {
  keeps_members = true

  // This runs after every change. If a rule is broken, nothing is saved.
  fn rules(before: State, after: State, edit tx: Tx) {
    State { sites, batches } = after  // A new table won't compile until it's listed here.

    by_owner = sites.all_changes(before.sites, (id, old_row, new_row) => {
      (old_row is none or before.site(id)?.owner == tx.user_id)
        and (new_row is none or after.site(id)?.owner == tx.user_id)
    })

    tx.guard_rule("only its owner can change a site", by_owner)

    tx.guard_rule(
      "a member owns a limited number of sites",
      sites.count_by(it => it.owner, tx.user_id) <= max_sites_per_owner,
      message: "You have too many sites.",
    )

    by_its_people = batches.all_changes(before.batches, ((site_id, _), _, _) => {
      before.site(site_id)?.owner == tx.user_id
    })

    tx.guard_rule("only a site's people can change its batches", by_its_people)

    within_limit = batches.all_changes(before.batches, ((site_id, _), _, _) => {
      batches.count_under(site_id) <= max_batches_per_site
    })

    tx.guard_rule(
      "a site has a limited number of batches",
      within_limit,
      message: "This site has too many batches. Delete some.",
    )
  }
}

// This reads any site's row, so it's only for the rules.
fn State.site(self, id: Str) -> Site? {
  stored = try @sites.get(id)
  try stored.read(private_rows.read_as(id))
}
