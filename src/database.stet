// A store that's kept in files. Its journal has the history as of the last cleanup, and then every
// change since.
part proofs/database

import bytes
import ./contents { Log, encoded, replayed }
import ./held_folder { HeldFolder }
import ./journal { Damaged, Journal }
import ./listing { Listing }
import ./store { Change, Store }
import ./token { Secret }

// A journal that's smaller than this isn't worth rewriting unasked.
const small_journal_bytes = 64 * 1024

pub type Database {
  pub readonly store: Store,
  journal: Journal,
  unsaved: List<u8> = [],      // The changes since the last commit.
  must_rewrite: Bool = false,  // A cleanup or a reset has no Change, so it needs a whole new log.
}
  claim every pub method {
    if succeeds and (old self).is_savable() { @is_savable() }
  }
  claim every pub method { @store.reuses_no_number(old @store) }

// Whether a commit now would leave a journal that rebuilds this store.
pub spec fn Database.is_savable(self) -> Bool {
  @must_rewrite or @store.is_saved_as(@saved() + @unsaved)
}

// The bytes that the journal holds.
pub spec fn Database.saved(self) -> [u8] { @journal.contents }

// Whether this is one of the current listings.
pub spec fn Database.lists(self, listing: Listing) -> Bool {
  @store.index.shows(@store.index.revision, listing)
}

pub fn Database.open(take held: HeldFolder) -> Database {
  // A restart gives the store that was last committed, or a new one if none has been.
  claim every earlier: Store {
    if succeeds and earlier.is_saved_as(result.saved()) {
      result.store.is_same_as(earlier) and result.is_savable()
    }
  }

  (opened, saved) = Journal.open(held)
  Database { store: replay(saved), journal: opened }
}

// Lets other runs have the store. What hasn't been committed is lost.
pub fn Database.close(take self) {}

pub fn replay(saved: [u8]) -> Store {
  // What a store has saved is always accepted, and gives the same store.
  claim every earlier: Store {
    if earlier.is_saved_as(saved) {
      succeeds and result.is_same_as(earlier) and result.is_saved_as(saved)
    }
  }

  var state = Store.new(), at = 0
  spec var count = 0
  while at < saved.size {
    invariant count >= 0
    invariant every log: Log {
      if is_log(saved, log) {
        count <= log.changes.size
          and at == encoded(log.changes[..count]).size
          and state.is_built_by(log.changes[..count])
      }
    }

    prove every log: Log {
      if is_log(saved, log) {
        count < log.changes.size and is_next(saved, at, log.changes, count)
      }
    } by {
      has_next(saved, log, count)
    }

    change = bytes.try_decode_at<Change>(saved, edit at)
      else fail Damaged { reason: "the log is in an unknown format" }
    if not state.allows(change) { fail Damaged { reason: "the log has an impossible change" } }
    state.apply(change)
    spec count += 1
  }

  prove every log: Log {
    if is_log(saved, log) { count == log.changes.size }
  } by {
    has_next(saved, log, count)
  }

  state
}

pub fn Database.secret(self) -> read Secret { @journal.secret() }

pub fn Database.apply(edit self, change: Change) {
  proved require @store.allows(change)

  bytes.encode_to(change, edit @unsaved)
  @store.apply(change)
  proof store.log_keeps_up(old @store, @store, change, @saved() + old @unsaved)
}

pub fn Database.clean_up(edit self) {
  claim @store.is_cleanup_of(old @store)

  @store.clean_up()
  @must_rewrite = true
}

pub fn Database.reset_clock(edit self, time: Moment) {
  proved require Moment.epoch() <= time <= store.last_moment

  @store.reset_clock(time)
  @must_rewrite = true
}

// Saves all that has happened since the last commit, or none of it. If the journal has doubled
// since it was last rewritten, this cleans up first, so that a store doesn't grow without limit.
pub fn Database.commit(edit self) {
  claim if succeeds and (old self).is_savable() { @store.is_saved_as(@saved()) }

  // Even with nothing to save, it only succeeds if the files are still this store's.
  claim if succeeds { Journal.check_files returned _ }

  // The cleanup that runs unasked changes no page, and no current listing.
  claim @store.preserves(old @store) and @store.now == old @store.now
  claim every listing: Listing { @lists(listing) == (old self).lists(listing) }

  if @unsaved.is_empty() and not @must_rewrite { return @journal.check_files() }
  size_limit = max(2 * @journal.size_at_last_rewrite(), small_journal_bytes)
  if @journal.size() + @unsaved.size > size_limit { @clean_up() }

  if @must_rewrite { @journal.replace(@store.history()) } else { @journal.append(@unsaved) }

  @unsaved = []
  @must_rewrite = false
}
