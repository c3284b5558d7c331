// Why a store's history rebuilds it. After any number of its steps, a log leaves just the versions
// and snapshots that those steps are about, so after all of them it leaves the whole store.
part of store

// Whether a history of this store has to take this step.
spec fn Store.needs(self, step: Step) -> Bool {
  (revision, change) = step
  match change {
    :delete(id) => any version: Version {
      @index.holds(version) and version.listing.id == id and version.ended == revision
    }
    :put(listing) => any version: Version {
      @index.holds(version) and version.listing == listing and version.born == revision
    }
    :keep(snapshot) => @snapshots.get(revision) == snapshot
    :set_clock(_) | :skip_to(_) => false
  }
}

spec fn rank(change: Change) -> Int {
  match change {
    :delete(_) => 0
    :put(_) => 1
    else => 2
  }
}

spec fn is_earlier(a: Step, b: Step) -> Bool { a.0 < b.0 or (a.0 == b.0 and rank(a.1) < rank(b.1)) }

// Whether these are just the steps that it needs, in order.
spec fn Store.is_plan(self, steps: [Step]) -> Bool {
  (every step: Step { steps.has(step) == @needs(step) }) and every j in 0..steps.size {
    every i in 0..j { not is_earlier(steps[j], steps[i]) }
  }
}

spec fn deletes_of(versions: [Version]) -> [Step] {
  versions
    .filter(version => version.ended is not none)
    .map(version => (version.ended else version.born, Change.delete(version.listing.id)))
}

spec fn puts_of(versions: [Version]) -> [Step] {
  versions.map(version => (version.born, Change.put(version.listing)))
}

spec fn keeps_of(kept: SortedMap<Int, Snapshot>) -> [Step] {
  kept.entries().map(entry => (entry.value.revision, Change.keep(entry.value)))
}

proof fn lists_the_steps(state: Store, steps: [Step]) {
  spec versions = state.index.version_list()

  require steps == deletes_of(versions) + puts_of(versions) + keeps_of(state.snapshots)

  claim every step: Step { steps.has(step) == state.needs(step) }
  claim every j in 0..steps.size {
    every i in 0..j { rank(steps[i].1) <= rank(steps[j].1) }
  }
}

spec fn has_ended(version: Version, done: [Step]) -> Bool {
  version.ended is some(end) and done.has((end, :delete(version.listing.id)))
}

spec fn is_open(version: Version, done: [Step]) -> Bool {
  done.has((version.born, :put(version.listing))) and not has_ended(version, done)
}

// Whether this is as much of the store as some of its steps make.
spec fn Store.is_partly(self, held: Contents, done: [Step]) -> Bool {
  held.now == @now
    and (every revision: Int {
      held.snapshots.get(revision)
        == if @snapshots.get(revision) is some(kept) and done.has((kept.revision, :keep(kept))) {
          some(kept)
        } else {
          none
        }
    })
    and (every version: Version {
      held.past.has(version) == (@index.holds(version) and has_ended(version, done))
    })
    and (every version: Version {
      if @index.holds(version) and is_open(version, done) {
        held.current.get(version.listing.id) == Version { ..version, ended: none }
      }
    })
    and (every id: Int {
      if held.current.has(id) {
        any version: Version {
          @index.holds(version) and version.listing.id == id and is_open(version, done)
        }
      }
    })
}

// Whether a log has taken these steps, and has reached this revision.
spec fn Store.has_written(self, log: [Change], done: [Step], reached: Int) -> Bool {
  opaque
  replayed(log) is some(held) and held.revision == reached and @is_partly(held, done)
}

proof fn starts_with_the_clock(state: Store) {
  claim state.has_written([Change.set_clock(state.now)], [], 1)
}

proof fn takes_a_step(state: Store, log: [Change], steps: [Step], at: Int) {
  require state.is_plan(steps), 0 <= at < steps.size
  require state.has_written(log, steps[..at], steps[at].0)
  claim state.has_written(log + [steps[at].1], steps[..at + 1], steps[at].0)

  held = replayed(log) else return
  done = steps[..at]

  // The plan's order is all that the three cases need to know of it.
  prove state.is_next(steps[at], done)
  match steps[at].1 {
    :delete(id) => deletes(state, held, done, id)
    :put(listing) => puts(state, held, done, listing)
    :keep(snapshot) => keeps(state, held, done, snapshot)
    else => {}
  }
}

// Whether a step is needed, and comes after those that are done and before the rest.
spec fn Store.is_next(self, next: Step, done: [Step]) -> Bool {
  @needs(next)
    and (every step in done { not is_earlier(next, step) })
    and (every step: Step {
      if @needs(step) and is_earlier(step, next) { done.has(step) }
    })
}

proof fn deletes(state: Store, held: Contents, done: [Step], id: Id) {
  require state.is_partly(held, done), state.is_next((held.revision, :delete(id)), done)
  claim held.after(:delete(id)).revision == held.revision
  claim state.is_partly(held.after(:delete(id)), done + [(held.revision, :delete(id))])
}

proof fn puts(state: Store, held: Contents, done: [Step], listing: Listing) {
  require state.is_partly(held, done), state.is_next((held.revision, :put(listing)), done)
  claim held.after(:put(listing)).revision == held.revision
  claim state.is_partly(held.after(:put(listing)), done + [(held.revision, :put(listing))])
}

proof fn keeps(state: Store, held: Contents, done: [Step], snapshot: Snapshot) {
  require state.is_partly(held, done), state.is_next((held.revision, :keep(snapshot)), done)
  claim held.allows(:keep(snapshot))
  claim state.is_partly(held.after(:keep(snapshot)), done + [(held.revision, :keep(snapshot))])
}

proof fn ends_with_the_store(state: Store, log: [Change], steps: [Step], reached: Int) {
  require state.is_plan(steps), state.has_written(log, steps, reached)
  require reached == 1 or any step in steps { step.0 == reached }
  claim state.is_built_by(log + [Change.skip_to(state.index.revision)])
}

proof fn saves(state: Store, changes: [Change]) {
  require state.is_built_by(changes)
  claim state.is_saved_as(encoded(changes))
}

// Adding a change to a store's log saves the store that follows.
pub proof fn log_keeps_up(earlier: Store, later: Store, change: Change, saved: [u8]) {
  require later.follows(earlier, change)
  claim if earlier.is_saved_as(saved) { later.is_saved_as(saved + bytes.written(change)) }

  prove every log: Log {
    if saved == encoded(log.changes) and earlier.is_built_by(log.changes) {
      later.is_saved_as(saved + bytes.written(change))
    }
  } by {
    saves(later, log.changes + [change])
  }
}

// After a restart, every revision shows what it did.
pub proof fn same_store_same_pages(earlier: Store, later: Store) {
  require later.is_same_as(earlier)
  claim later.preserves(earlier)
  claim every revision: Revision, listing: Listing {
    later.index.shows(revision, listing) == earlier.index.shows(revision, listing)
  }
}

// After a restart, a new visitor is put on the snapshot that they would have been.
pub proof fn same_store_same_snapshot(earlier: Store, later: Store, terms: Terms, stamp: Stamp) {
  require later.is_same_as(earlier)
  claim later.snapshot_for(terms, stamp) == earlier.snapshot_for(terms, stamp)

  prove every entry in later.snapshots.entries() { earlier.snapshots.get(entry.key) == entry.value }
  prove every entry in earlier.snapshots.entries() { later.snapshots.get(entry.key) == entry.value }
}
