// The store's state in memory: its clock, its index and its snapshots. This uses no files.
part proofs/store

import bytes { Bytes }
import sorted { SortedMap }
import ./contents { Contents, Log, encoded, replayed }
import ./index { Index, Revision, Version }
import ./listing { Id, Listing }
import ./snapshots { Snapshot, Stamp, Terms }

// The end of the year 9999, after which a time can't be written.
pub const last_moment = Moment.from_seconds(253_402_300_799)

pub type Store {
  pub readonly now: Moment = Moment.epoch(),
  pub readonly index: Index = Index.new(),
  pub readonly snapshots: SortedMap<Int, Snapshot> = SortedMap.new(),  // These are by revision.
  pub readonly edits: ProofOnly<List<Edit>> = proof_only([]),
}
  claim Moment.epoch() <= @now <= last_moment and @snapshots.is_valid()
  claim every entry in @snapshots.entries() {
    entry.key == entry.value.revision
      and entry.key <= @index.revision
      and entry.value.current_at <= @now
  }

  // A snapshot has every edit that was made before it was last current.
  claim every made in @edits {
    made.revision <= @index.revision and every entry in @snapshots.entries() {
      made.revision <= entry.key or entry.value.current_at <= made.at
    }
  }

  // Nothing that's done to a store, short of a reset, changes a visitor's pages.
  claim every pub method except [reset_clock] { @preserves(old self) }

  // Nothing at all brings back a snapshot that has gone.
  claim every pub method { @reuses_no_number(old self) }

// When an edit was made, and the first revision that shows it. Only proofs keep these.
pub data Edit { at: Moment, revision: Revision }

pub type Change =
  | put(Listing)
  | delete(Id)
  | set_clock(Moment)
  | keep(Snapshot)     // This opens a snapshot, or renews one.
  | skip_to(Revision)  // Only a history has this, to pass over revisions that were cleaned up.

pub Change is Bytes { is_saved = true }

pub fn Store.new() -> Store {
  claim result.is_built_by([]) and result.is_saved_as([])

  Store {}
}

// Whether a change makes sense now. Time never goes back, a snapshot's life is never cut short, its
// stamp never changes, and only the current revision can be called current.
pub fn Store.allows(self, change: Change) -> Bool {
  claim every held: Contents {
    if @has(held) { result == held.allows(change) }
  }

  match change {
    :put(_) | :delete(_) => true
    :set_clock(time) => @now <= time <= last_moment
    :skip_to(revision) => revision >= @index.revision
    :keep(snapshot) => {
      kept = @snapshots.get(snapshot.revision)
      if kept is some(was) and (snapshot.expires < was.expires or snapshot.stamp != was.stamp) {
        return false
      }

      if snapshot.revision == @index.revision { return snapshot.current_at <= @now }
      kept?.current_at == snapshot.current_at
    }
  }
}

// Whether every snapshot of an earlier state that hasn't expired since is still here, for at least
// as long, and shows just what it did.
pub spec fn Store.preserves(self, earlier: Store) -> Bool {
  earlier.now <= @now and every revision: Revision {
    if earlier.snapshots.get(revision) is some(was) and @now < was.expires {
      (@snapshots.get(revision) is some(kept)
          and was.expires <= kept.expires
          and kept.stamp == was.stamp)
        and every listing: Listing {
          @index.shows(revision, listing) == earlier.index.shows(revision, listing)
        }
    }
  }
}

// Whether a snapshot has this number, or may have had it.
pub spec fn Store.has_used(self, number: Int) -> Bool {
  number < @index.revision or @snapshots.has(number)
}

// Whether the numbers that an earlier state had used still count as used, and no new snapshot has
// one.
pub spec fn Store.reuses_no_number(self, earlier: Store) -> Bool {
  every number: Int {
    if earlier.has_used(number) {
      @has_used(number) and (earlier.snapshots.has(number) or not @snapshots.has(number))
    }
  }
}

// Whether two stores have the same clock, revision, snapshots and versions.
pub spec fn Store.is_same_as(self, other: Store) -> Bool {
  @now == other.now
    and @index.revision == other.index.revision
    and (every revision: Int { @snapshots.get(revision) == other.snapshots.get(revision) })
    and (every version: Version { @index.holds(version) == other.index.holds(version) })
}

// Whether these bytes are a log of changes that turn a new store into this one.
pub spec fn Store.is_saved_as(self, saved: [u8]) -> Bool {
  opaque
  any log: Log { saved == encoded(log.changes) and @is_built_by(log.changes) }
}

pub spec fn Store.is_built_by(self, changes: [Change]) -> Bool {
  replayed(changes) is some(held) and @has(held)
}

// Whether it holds just these contents.
pub spec fn Store.has(self, held: Contents) -> Bool {
  @now == held.now
    and @index.revision == held.revision
    and (every revision: Int { @snapshots.get(revision) == held.snapshots.get(revision) })
    and (every id: Int { @index.current_version(id) == held.current.get(id) })
    and (every version: Version { @index.holds_past(version) == held.past.has(version) })
}

// Whether this is what a change makes of an earlier store, by the plain rules in contents.stet.
pub spec fn Store.follows(self, earlier: Store, change: Change) -> Bool {
  every held: Contents {
    if earlier.has(held) { held.allows(change) and @has(held.after(change)) }
  }
}

pub fn Store.apply(edit self, change: Change) {
  proved require @allows(change)
  claim @follows(old self, change)

  claim @now == if change is :set_clock(time) { time } else { old @now }
  claim if change is :keep(snapshot) { @snapshots.get(snapshot.revision) == snapshot }

  // Every edit is noted, with the revision that shows it, for the claims about freshness.
  claim @edits
    == if change is :put(_) | :delete(_) {
      old @edits + [Edit { at: @now, revision: @index.revision }]
    } else {
      old @edits
    }

  claim every listing: Listing {
    spec was_current = (old @index).shows(old @index.revision, listing)
    @index.shows(@index.revision, listing) == match change {
      :put(new) => if listing.id == new.id { listing == new } else { was_current }
      :delete(id) => listing.id != id and was_current
      else => was_current
    }
  }

  match change {
    :put(listing) => {
      @prepare_edit()
      @index.put(listing)
    }
    :delete(id) => {
      @prepare_edit()
      @index.delete(id)
    }
    :set_clock(time) => @now = time
    :skip_to(revision) => @index.begin(revision)
    :keep(snapshot) => _ = @snapshots.put(snapshot.revision, snapshot)
  }
}

// The first edit after a snapshot starts a new revision.
fn Store.prepare_edit(edit self) {
  if @snapshots.has(@index.revision) { @index.begin(@index.revision + 1) }
  @edits = proof_only(@edits + [Edit { at: @now, revision: @index.revision }])
}

// Chooses the snapshot for a new visitor, which is then to be kept. That's the newest one if it's
// fresh enough, and otherwise one of the current revision.
pub fn Store.snapshot_for(self, terms: Terms, new_stamp: Stamp) -> Snapshot {
  claim @allows(:keep(result)) and result.expires >= @now + terms.lifetime
  claim @snapshots.has(result.revision) or result.stamp == new_stamp

  // It's kept no longer than some visitor's tokens need it.
  claim result.expires == @now + terms.lifetime
    or @snapshots.get(result.revision)?.expires == result.expires

  // If it's current, its age starts again, so that the next visitors can share it.
  claim if result.revision == @index.revision { result.current_at == @now }

  // A visitor gets the current listings, or an existing snapshot that's young enough.
  claim result.revision == @index.revision
    or (@snapshots.get(result.revision) is some(joined)
      and @now - joined.current_at < terms.max_age
      and @now < joined.expires)

  // A visitor never misses an edit that's as old as their limit.
  claim every made in @edits {
    made.revision <= result.revision or @now - made.at < terms.max_age
  }

  // No snapshot is opened while the newest one would do.
  claim if @snapshots.last() is some(newest)
      and @now - newest.value.current_at < terms.max_age
      and @now < newest.value.expires {
    result.revision == newest.key
  }

  expires = @now + terms.lifetime
  if @snapshots.last()?.value is some(newest) {
    renewed = Snapshot { ..newest, expires: max(newest.expires, expires) }
    if newest.revision == @index.revision { return Snapshot { ..renewed, current_at: @now } }
    if newest.can_be_joined(@now, terms.max_age) { return renewed }
  }

  Snapshot { revision: @index.revision, current_at: @now, expires, stamp: new_stamp }
}

// Whether this has exactly an earlier store's unexpired snapshots, its current versions and those
// that the snapshots see.
pub spec fn Store.is_cleanup_of(self, earlier: Store) -> Bool {
  (every revision: Revision {
    @snapshots.has(revision)
      == (earlier.snapshots.get(revision) is some(was) and @now < was.expires)
  })
    and every version: Version {
      @index.holds(version)
        == (earlier.index.holds(version)
          and (version.ended is none or any entry in earlier.snapshots.entries() {
            @now < entry.value.expires and version.is_visible_at(entry.value.revision)
          }))
    }
}

// Forgets the expired snapshots, and the versions that nobody can see any more.
pub fn Store.clean_up(edit self) {
  claim @now == old @now and @edits == old @edits
  claim @is_cleanup_of(old self)

  // It never changes the current listings.
  claim every listing: Listing {
    @index.shows(@index.revision, listing) == (old @index).shows(old @index.revision, listing)
  }

  // A snapshot's number is never used again for other listings.
  if @snapshots.get(@index.revision) is some(newest) and newest.is_expired(@now) {
    @index.begin(@index.revision + 1)
  }

  now = @now
  @snapshots.retain((_, snapshot) => not snapshot.is_expired(now))
  @index.keep_only(@snapshots.keys())
}

// Whether this has no snapshots, and exactly an earlier store's current versions.
pub spec fn Store.is_reset_of(self, earlier: Store) -> Bool {
  (every number: Int { not @snapshots.has(number) }) and every version: Version {
    @index.holds(version) == (earlier.index.holds(version) and version.ended is none)
  }
}

// Ends every snapshot, keeps just the current versions, and sets the clock to any time. No Change
// does this, so it's saved as a cleanup is, by a new history.
pub fn Store.reset_clock(edit self, time: Moment) {
  proved require Moment.epoch() <= time <= last_moment
  claim @now == time and @is_reset_of(old self)

  // It never changes the current listings.
  claim every listing: Listing {
    @index.shows(@index.revision, listing) == (old @index).shows(old @index.revision, listing)
  }

  // No snapshot's number is used again, so no clock can bring its tokens back.
  if @snapshots.has(@index.revision) { @index.begin(@index.revision + 1) }
  @snapshots = SortedMap.new()
  @index.keep_only([])
  @now = time
}

// Returns a log of changes that turn a new store into this one.
pub fn Store.history(self) -> List<u8> {
  claim @is_saved_as(result)

  steps = @steps()
  var saved = bytes.encode(Change.set_clock(@now)), reached: Revision = 1
  spec var log = [Change.set_clock(@now)][..]
  proof starts_with_the_clock(self)
  for at, (revision, change) in steps {
    invariant saved == encoded(log) and @has_written(log, steps[..at], reached)

    if revision > reached {
      bytes.encode_to(Change.skip_to(revision), edit saved)
      spec log = log + [Change.skip_to(revision)]
    }

    reached = revision
    proof takes_a_step(self, log, steps, at)
    bytes.encode_to(change, edit saved)
    spec log = log + [change]
  }

  proof ends_with_the_store(self, log, steps, reached)
  bytes.encode_to(Change.skip_to(@index.revision), edit saved)
  saved
}

// A change, and the revision in which it's made.
type Step = (Revision, Change)

// The sort is stable, so a revision has its deletes, then its puts, and then its snapshot.
fn Store.steps(self) -> List<Step> {
  claim @is_plan(result)

  var steps = List<Step>()
  for entry in @index.iter() {
    if entry.value.ended is some(end) { steps.push((end, :delete(entry.value.listing.id))) }
  }

  spec versions = @index.version_list()
  prove steps == deletes_of(versions)
  for entry in @index.iter() { steps.push((entry.value.born, :put(entry.value.listing))) }
  prove steps == deletes_of(versions) + puts_of(versions)
  for entry in @snapshots.iter() { steps.push((entry.value.revision, :keep(entry.value))) }
  proof lists_the_steps(self, steps)
  steps.sort_by_int(step => step.0)
  steps
}
