// A sorted, versioned index of listings.
//
// Edits go into the current revision. Once a later revision has begun, no edit changes what an
// earlier one shows, so a snapshot only has to remember a revision's number.
part differences, paging, proofs/differences, proofs/paging

import sorted { SortedMap }
import time { Date }
import ./listing { Filter, Id, Listing, Position }

pub type Revision = Int where it >= 1

// A listing as it is in the revisions from `born` up to, but not including, `ended`.
pub data Version { listing: Listing, born: Revision, ended: Revision? = none }

pub fn Version.is_visible_at(self, revision: Int) -> Bool {
  @born <= revision and (@ended is not some(end) or revision < end)
}

// A listing's position, and then the revision in which the version was born.
type Key = (Date, Int, Int)

fn Version.key(self) -> Key { (@listing.date, @listing.id, @born) }

pub type Index {
  pub readonly revision: Revision = 1,
  versions: SortedMap<Key, Version> = SortedMap.new(),
  current: Map<Int, Key> = Map(),  // Where each listing's current version is, by its id.
}
  claim @versions.is_valid()
  claim every entry in @versions.entries() {
    entry.key == entry.value.key()
      and entry.value.born <= @revision
      and (entry.value.ended is not some(end) or entry.value.born < end <= @revision)
      and (entry.value.ended is not none or @current.get(entry.key.1) == entry.key)
  }
  claim every id, key in @current {
    key.1 == id and @versions.get(key) is some(version) and version.ended is none
  }

  // No revision shows two versions of one listing.
  claim every a in @versions.entries() {
    every b in @versions.entries() {
      if a.key.1 == b.key.1 and a.key != b.key {
        a.value.precedes(b.value) or b.value.precedes(a.value)
      }
    }
  }

spec fn Version.precedes(self, other: Version) -> Bool { @ended is some(end) and end <= other.born }

// Whether a reader of this revision sees this listing, with exactly these details.
pub spec fn Index.shows(self, revision: Revision, listing: Listing) -> Bool {
  any entry in @versions.entries() {
    entry.value.listing == listing and entry.value.is_visible_at(revision)
  }
}

// Whether this version is stored, whether or not anyone can see it.
pub spec fn Index.holds(self, version: Version) -> Bool {
  any entry in @versions.entries() { entry.value == version }
}

pub spec fn Index.current_version(self, id: Int) -> Version? { @versions.get(try @current.get(id)) }

pub spec fn Index.holds_past(self, version: Version) -> Bool {
  version.ended is not none and @holds(version)
}

pub fn Index.new() -> Index { Index {} }

pub fn Index.listing_count(self) -> Size { @current.size }
pub fn Index.version_count(self) -> Size { @versions.size }

// Returns the current version of a listing.
pub fn Index.get(self, id: Id) -> Listing? {
  claim if result is some(found) { found.id == id and @shows(@revision, found) }
  claim if result is none {
    every listing: Listing { listing.id != id or not @shows(@revision, listing) }
  }

  key = try @current.get(id)
  (@versions.get(key) else panic("a current key is in the index")).listing
}

// Closes the current revision, and sends further edits to a later one.
pub fn Index.begin(edit self, revision: Revision) {
  require revision >= @revision
  claim @revision == revision
  claim every at: Revision, listing: Listing {
    @shows(at, listing) == (old self).shows(at, listing)
  }

  claim every id: Int { @current_version(id) == (old self).current_version(id) }
  claim every version: Version { @holds_past(version) == (old self).holds_past(version) }

  @revision = revision
}

// Whether a listing's earlier version is kept just if a closed revision shows it, and the other
// listings are as they were.
pub spec fn Index.has_retired(self, id: Id, earlier: Index) -> Bool {
  (every other: Int {
    other == id or @current_version(other) == earlier.current_version(other)
  })
    and every version: Version {
      @holds_past(version)
        == (earlier.holds_past(version)
          or (earlier.current_version(id) is some(was)
            and was.born < @revision
            and version == Version { ..was, ended: @revision }))
    }
}

// Deletes a listing from the current revision, if it's there.
pub fn Index.delete(edit self, id: Id) {
  claim @revision == old @revision and not @current.has(id)
  claim every at: Revision, listing: Listing {
    @shows(at, listing) == ((old self).shows(at, listing) and (at < @revision or listing.id != id))
  }

  claim @current_version(id) is none and @has_retired(id, old self)

  key = @current.swap_remove(id) else return
  edit version = @versions.get(key) else panic("a current key is in the index")
  if version.born < @revision {
    version.ended = @revision
  } else {
    _ = @versions.remove(key)  // No closed revision has shown it.
  }
}

// Adds a listing to the current revision, in place of any with the same id.
pub fn Index.put(edit self, take new: Listing) {
  claim @revision == old @revision
  claim every at: Revision, listing: Listing {
    @shows(at, listing)
      == if at >= @revision and listing.id == (old new).id {
        listing == old new
      } else {
        (old self).shows(at, listing)
      }
  }

  claim @current_version((old new).id) == Version { listing: old new, born: @revision }
  claim @has_retired((old new).id, old self)

  @delete(new.id)
  version = Version { listing: new, born: @revision }
  key = version.key()
  @current[key.1] = key
  _ = @versions.put(key, version)
}

// Removes every old version that none of these revisions shows, including those that fall between
// two of them.
pub fn Index.keep_only(edit self, revisions: [Int]) {
  proved require revisions.is_sorted()
  claim @revision == old @revision
  claim every version: Version {
    @holds(version)
      == ((old self).holds(version)
        and (version.ended is none or any at in revisions { version.is_visible_at(at) }))
  }

  claim every at: Revision, listing: Listing {
    if at == @revision or revisions.has(at) { @shows(at, listing) == (old self).shows(at, listing) }
  }

  @versions.retain((_, version) => version.ended is none or version.is_visible_at_any(revisions))
}

// If any revision shows a version, the first one since its birth does.
fn Version.is_visible_at_any(self, revisions: [Int]) -> Bool {
  claim if revisions.is_sorted() {
    result == any at in revisions { @is_visible_at(at) }
  }

  first = revisions.get(revisions.partition_point(at => at < @born)) else return false
  @is_visible_at(first)
}

pub spec fn Index.version_list(self) -> [Version] { @versions.entries().map(entry => entry.value) }

// Returns every version that's stored, by its key.
pub fn Index.iter(self) -> sorted.Iter<Key, Version> { @versions.iter() }
