// What a log of changes means, on plain maps. Only proofs use this.
import bytes
import ./index { Revision, Version }
import ./snapshots { Snapshot }
import ./store { Change, last_moment }

// All that a store holds.
pub spec data Contents {
  now: Moment,
  revision: Revision,
  snapshots: SpecMap<Int, Snapshot>,  // These are by revision.
  current: SpecMap<Int, Version>,     // These are by id.
  past: SpecSet<Version>,             // These have ended.
}

// A list of changes, which unlike a List may be of any length.
pub spec data Log { changes: List<Change> }

pub spec fn encoded(changes: [Change]) -> [u8] { changes.flat_map(change => bytes.written(change)) }

// What these changes leave in a new store, or none if one of them isn't allowed.
pub spec fn replayed(changes: [Change]) -> Contents? {
  last = changes.last() else return Contents {
    now: Moment.epoch(),
    revision: 1,
    snapshots: SpecMap<Int, Snapshot>(),
    current: SpecMap<Int, Version>(),
    past: SpecSet<Version>(),
  }

  earlier = try replayed(changes[..changes.size - 1])
  if earlier.allows(last) { earlier.after(last) } else { none }
}

pub spec fn Contents.allows(self, change: Change) -> Bool {
  match change {
    :put(_) | :delete(_) => true
    :set_clock(time) => @now <= time <= last_moment
    :skip_to(revision) => @revision <= revision
    :keep(snapshot) => if @snapshots.get(snapshot.revision) is some(was) {
      was.expires <= snapshot.expires
        and snapshot.stamp == was.stamp
        and if snapshot.revision == @revision {
          snapshot.current_at <= @now
        } else {
          snapshot.current_at == was.current_at
        }
    } else {
      snapshot.revision == @revision and snapshot.current_at <= @now
    }
  }
}

pub spec fn Contents.after(self, change: Change) -> Contents {
  match change {
    :put(listing) => {
      edited = @without(listing.id)
      version = Version { listing, born: edited.revision }
      Contents { ..edited, current: edited.current.with_entry(listing.id, version) }
    }
    :delete(id) => @without(id)
    :set_clock(now) => Contents { ..self, now }
    :skip_to(revision) => Contents { ..self, revision }
    :keep(snapshot) => Contents {
      ..self,
      snapshots: @snapshots.with_entry(snapshot.revision, snapshot),
    }
  }
}

spec fn Contents.without(self, id: Int) -> Contents {
  // The store itself would panic at the last Int.
  revision = if @snapshots.has(@revision) { min(@revision + 1, Int.max_value()) } else { @revision }
  past = if @current.get(id) is some(version) and version.born < revision {
    @past.with_key(Version { ..version, ended: revision })
  } else {
    @past
  }

  Contents { ..self, revision, current: @current.without(id), past }
}
