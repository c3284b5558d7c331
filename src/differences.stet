// How a search's matches differ between two revisions of the index.
part of index

pub type Difference = added(Listing) | removed(Listing) | changed(now: Listing, was: Listing)

// The listing that a report names first, and is sorted by.
pub fn Difference.listing(self) -> read Listing {
  match self {
    :added(listing) | :removed(listing) | :changed(listing, _) => listing
  }
}

// Whether the listing lies before this position in either revision.
pub fn Difference.is_before(self, position: Position) -> Bool {
  @listing().position() < position or (self is :changed(_, was) and was.position() < position)
}

// Returns the net differences, in order. It takes one walk over the filter's dates.
pub fn Index.differences(self, from: Revision, to: Revision, filter: Filter) -> List<Difference> {
  (gone, come) = @unshared_matches(from, to, filter)
  var found = pair_up(gone, come)
  found.sort_by(difference => difference.listing().position())
  found
}

type ById = Map<Int, Listing>

// Returns the matching versions that only the first revision shows, and those that only the second
// does.
fn Index.unshared_matches(self, from: Revision, to: Revision, filter: Filter) -> (ById, ById) {
  var gone: ById = Map(), come: ById = Map()
  for entry in @between_dates(filter) {
    version = entry.value
    was_visible = version.is_visible_at(from)
    if was_visible == version.is_visible_at(to) or not filter.matches(version.listing) { continue }
    if was_visible {
      gone[version.listing.id] = version.listing
    } else {
      come[version.listing.id] = version.listing
    }
  }

  (gone, come)
}

// A listing that was put back as it was has two versions, but no difference.
fn pair_up(gone: ById, come: ById) -> List<Difference> {
  var found = List<Difference>()
  for id, was in gone {
    match come.get(id) {
      some(now) => if now != was { found.push(:changed(now, was)) }
      none => found.push(:removed(was))
    }
  }

  for id, now in come {
    if not gone.has(id) { found.push(:added(now)) }
  }

  found
}
