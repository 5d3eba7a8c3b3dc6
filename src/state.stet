// The stored data, and the rules that it follows. Rows are kept in memory, and each change is
// synced to a log on disk before its response is sent.
import server/private_rows { Private }
import server/saved_state { Tx }
import server/store
import ./address { Address }
import ./batch { Batch }
import ./judging { Finding }
import ./live { Live }

const max_sites_per_owner = 20
const max_batches_per_site = 100
const max_editors_per_site = 100

pub type SiteName = Text where 1 <= it.size <= 255

// `owner` and `editors` are members' ids.
pub data Site { name: SiteName, owner: Text, editors: Set<Text> = Set() }

pub fn Site.has_person(self, member: Str) -> Bool { @owner == member or @editors.has(member) }

pub fn Site.without_editor(self, member: Str) -> Site {
  claim has_left(member, self, result)

  var site = copy self
  site.editors.retain(editor => editor != member)
  site
}

// The member is no longer an editor, and nothing else has changed.
pub fn has_left(member: Str, was: Site, now: Site) -> Bool {
  Site { name, owner, editors } = now  // A new field won't compile until it's compared here.
  name == was.name
    and owner == was.owner
    and editors.all(editor => editor != member and was.editors.has(editor))
    and was.editors.all(editor => editor == member or editors.has(editor))
}

// `person` finds a site by its owner or by any of its editors.
pub data SiteIndexes { owner: store.Index<Text>, person: store.Index<Text> }

pub SiteIndexes is store.Indexes<Text, Private<Site>> {
  fn add_keys(edit self, _id: Text, stored: Private<Site>) {
    site = stored.read_for_index(@owner)
    @owner.add(site.owner)
    @person.add(site.owner)
    for editor in site.editors { @person.add(editor) }
  }
}

pub data StoredBatch { uploaded_by: Text, uploaded_at: Moment, stage: Stage }

// A report isn't stored. It's worked out when it's asked for, against what's live then.
pub type Stage = staged(Frozen<Batch>) | accepted(Moment, Frozen<Receipt>)

// What accepting a batch did. `version` is the one that it made.
pub data Receipt { version: Size, left_out: List<Finding>, retired: List<Address> }

// What's live on a site. `batch` made this version, and `newest_batch` is the last to be uploaded
// of all that have been accepted.
pub data Release { version: Size, batch: Text, newest_batch: Text, live: Frozen<Live> }

// A site has this until its first batch is accepted.
pub fn Release.empty() -> Release {
  Release { version: 0, batch: "", newest_batch: "", live: Frozen.of(Live.empty()) }
}

// Whether a newer batch has put a different page list live. The older list may have pages that are
// gone, and the table would send visitors to them. Ids sort in the order that they were made.
pub fn Release.outdates(self, id: Str, batch: Batch) -> Bool {
  id < @newest_batch and Set.of(batch.pages) != @live.pages
}

// Whether this could be what accepting the batch makes of `previous`. It doesn't follow any rules,
// since that's too slow to do while other writers wait.
pub fn Release.follows(self, previous: Release, batch: Batch, receipt: Receipt) -> Bool {
  retired = Set.of(receipt.retired)
  @version == previous.version + 1
    and receipt.version == @version
    and not previous.outdates(@batch, batch)
    and @newest_batch
      == (if @batch > previous.newest_batch { @batch } else { previous.newest_batch })
    and @live.pages == Set.of(batch.pages)
    and previous.live.pages.all(page => @live.serves(page) or retired.has(page))
    and previous.live.redirects.all((from, _) => @live.serves(from) or retired.has(from))
    and receipt.retired.all(address => previous.live.serves(address) and not @live.serves(address))
}

// Each row is private to its site, whose id begins its key. Handlers look inside one through
// access.stet.
pub type State {
  pub sites: store.Table<Text, Private<Site>, store.InMemory, SiteIndexes> = store.Table(),
  pub batches: store.Table<(Text, Text), Private<StoredBatch>> = store.Table(),
  pub readonly releases: store.Table<Text, Private<Release>> = store.Table(),
}

pub State is store.Tables

pub const database = saved_state.Database<State>.new()

// main.stet lets only `releases.put_live` call this.
pub fn State.set_release(edit self, site_id: Str, release: Release) {
  @releases.put(site_id, Private(site_id, release))
}

pub fn State.remove_site(edit self, id: Str) {
  // A new table won't compile until it's listed here.
  State { sites: _, batches: _, releases: _ } = self
  @sites.remove(id)
  @releases.remove(id)
  _ = @batches.remove_range(:under(id))
}

pub State is saved_state.Stored {
  keeps_members = true

  // This runs after every change. If a rule is broken, nothing is saved.
  fn rules(before: State, after: State, edit tx: Tx) {
    State { sites, batches, releases } = after  // A new table won't compile until it's listed here.

    by_owner = sites.all_changes(before.sites, (id, old_row, new_row) => {
      is_owner = (old_row is none or before.site(id)?.owner == tx.user_id)
        and (new_row is none or after.site(id)?.owner == tx.user_id)
      is_leaving = before.site(id) is some(was)
        and after.site(id) is some(now)
        and has_left(tx.user_id, was, now)
      is_owner or is_leaving
    })

    kept_by_owner =
      tx.keeps_rule("only its owner can change a site, though an editor may leave", by_owner)
    proved require kept_by_owner

    few_editors = sites.all_changes(before.sites, (id, _, _) => {
      (after.site(id)?.editors.size else 0) <= max_editors_per_site
    })

    tx.guard_rule(
      "a site has a limited number of editors",
      few_editors,
      message: "This site has too many editors.",
    )

    tx.guard_rule(
      "a member owns a limited number of sites",
      sites.count_by(it => it.owner, tx.user_id) <= max_sites_per_owner,
      message: "You have too many sites.",
    )

    by_its_people = batches.all_changes(before.batches, ((site_id, _), _, _) => {
      before.site(site_id) is some(site) and site.has_person(tx.user_id)
    })

    kept_by_its_people = tx.keeps_rule("only a site's people can change its batches", by_its_people)
    proved require kept_by_its_people

    printable = batches.all_changes(before.batches, ((site_id, id), _, _) => {
      if after.batch(site_id, id)?.stage is some(:staged(batch)) {
        batch.is_printable()
      } else {
        true
      }
    })

    tx.guard_rule("a batch's addresses have only visible ASCII", printable)

    within_limit = batches.all_changes(before.batches, ((site_id, _), _, _) => {
      batches.count_under(site_id) <= max_batches_per_site
    })

    tx.guard_rule(
      "a site has a limited number of batches",
      within_limit,
      message: "This site has too many batches. Delete some.",
    )

    owner_releases =
      releases.all_changes(before.releases, (id, _, _) => before.site(id)?.owner == tx.user_id)
    kept_owner_releases =
      tx.keeps_rule("only a site's owner can change what's live", owner_releases)
    proved require kept_owner_releases

    nothing_lost = releases.all_changes(before.releases, (id, _, _) => {
      not sites.has(id) or is_next_release(before, after, id)
    })

    kept_nothing_lost = tx.keeps_rule(
      "a release follows the last, has its batch's pages, and breaks just what it retires",
      nothing_lost,
    )
    proved require kept_nothing_lost

    batches_fixed = batches.all_changes(
      before.batches,
      ((site_id, id), _, _) => is_next_stage(before, after, site_id, id),
    )
    kept_batches_fixed = tx.keeps_rule("a batch only changes by going live", batches_fixed)
    proved require kept_batches_fixed
  }
}

// These read any site's rows, so they're only for the rules.

// Since `before`, the member has only deleted their own sites and left other people's.
pub spec fn State.only_loses(self, member: Str, before: State) -> Bool {
  (every id: Text {
    identical(@sites.row(id), before.sites.row(id))
      or (before.site(id) is some(site)
        and if site.owner == member {
          @sites.row(id) is none
        } else {
          @site(id) is some(now) and has_left(member, site, now)
        })
  })
    and (every id: Text {
      identical(@releases.row(id), before.releases.row(id))
        or (@releases.row(id) is none
          and @sites.row(id) is none
          and before.site(id)?.owner == member)
    })
    and every key: (Text, Text) {
      identical(@batches.row(key), before.batches.row(key))
        or (@batches.row(key) is none and before.site(key.0)?.owner == member)
    }
}

fn is_next_release(before: State, after: State, site_id: Str) -> Bool {
  next = after.release(site_id)
  some(:staged(batch)) = before.batch(site_id, next.batch)?.stage else return false
  some(:accepted(_, receipt)) = after.batch(site_id, next.batch)?.stage else return false
  next.follows(before.release(site_id), batch.value, receipt.value)
}

// A batch begins as staged, and its only change is to be accepted, along with its release.
pub fn is_next_stage(before: State, after: State, site_id: Str, id: Str) -> Bool {
  now = after.batch(site_id, id) else return true
  was = before.batch(site_id, id) else return now.stage is :staged(_)
  (previous, next) = (before.release(site_id), after.release(site_id))
  was.stage is :staged(_)
    and now.stage is :accepted(_, _)
    and now.uploaded_by == was.uploaded_by
    and now.uploaded_at == was.uploaded_at
    and next.batch == id
    and next.version > previous.version
}

fn State.batch(self, site_id: Str, id: Str) -> StoredBatch? {
  stored = try @batches.get((site_id, id))
  stored.read(private_rows.read_as(site_id)) else panic("a row belongs to the site in its key")
}

fn State.release(self, site_id: Str) -> Release {
  stored = @releases.get(site_id) else return Release.empty()
  stored.read(private_rows.read_as(site_id)) else panic("a row belongs to the site in its key")
}

fn State.site(self, id: Str) -> Site? {
  stored = try @sites.get(id)
  try stored.read(private_rows.read_as(id))
}
