// How a search's matches differ between two revisions of the index.
part of index

pub type Difference = added(Listing) | removed(Listing) | changed(now: Listing, was: Listing)

// The listing that a report names first, and is sorted by.
pub fn Difference.listing(self) -> read Listing {
  match self {
    :added(listing) | :removed(listing) | :changed(listing, _) => listing
  }
}

// Whether the listing lies before this position in either revision.
pub fn Difference.is_before(self, position: Position) -> Bool {
  @listing().position() < position or (self is :changed(_, was) and was.position() < position)
}

// Whether a search of this revision finds this listing, with exactly these details.
pub spec fn Index.finds(self, revision: Revision, filter: Filter, listing: Listing) -> Bool {
  @shows(revision, listing) and filter.matches(listing)
}

pub spec fn Index.finds_id(self, revision: Revision, filter: Filter, id: Int) -> Bool {
  any listing: Listing { listing.id == id and @finds(revision, filter, listing) }
}

pub spec fn Index.differs_by(
  self,
  difference: Difference,
  from: Revision,
  to: Revision,
  filter: Filter,
) -> Bool {
  match difference {
    :added(now) => @finds(to, filter, now) and not @finds_id(from, filter, now.id)
    :removed(was) => @finds(from, filter, was) and not @finds_id(to, filter, was.id)
    :changed(now, was) =>
      @finds(from, filter, was) and @finds(to, filter, now) and now.id == was.id and now != was
  }
}

// Whether these go by date and then id, with no repeats.
pub spec fn are_in_order(differences: [Difference]) -> Bool {
  every j in 0..differences.size {
    every i in 0..j {
      differences[i].listing().position() < differences[j].listing().position()
    }
  }
}

// Returns the net differences, in order. It takes one walk over the filter's dates.
pub fn Index.differences(self, from: Revision, to: Revision, filter: Filter) -> List<Difference> {
  claim every difference: Difference {
    result.has(difference) == @differs_by(difference, from, to, filter)
  }

  claim are_in_order(result) and has_each_id_once(result)

  (gone, come) = @unshared_matches(from, to, filter)
  proof pairs_are_differences(self, gone, come, from, to, filter)
  var found = pair_up(gone, come)
  found.sort_by(difference => difference.listing().position())
  found
}

type ById = Map<Int, Listing>

// Returns the matching versions that only the first revision shows, and those that only the second
// does.
fn Index.unshared_matches(self, from: Revision, to: Revision, filter: Filter) -> (ById, ById) {
  claim @has_gathered(result.0, from, to, filter, [])
  claim @has_gathered(result.1, to, from, filter, [])

  var gone: ById = Map(), come: ById = Map()
  proof shows_one_version(self, from)
  proof shows_one_version(self, to)
  for entry in @between_dates(filter) {
    invariant @has_gathered(gone, from, to, filter, _rest.entries())
    invariant @has_gathered(come, to, from, filter, _rest.entries())

    version = entry.value
    was_visible = version.is_visible_at(from)
    if was_visible == version.is_visible_at(to) or not filter.matches(version.listing) { continue }
    if was_visible {
      gone[version.listing.id] = version.listing
    } else {
      come[version.listing.id] = version.listing
    }
  }

  (gone, come)
}

// A listing that was put back as it was has two versions, but no difference.
fn pair_up(gone: ById, come: ById) -> List<Difference> {
  proved require is_by_id(gone), is_by_id(come)
  claim every difference: Difference { result.has(difference) == is_pair(difference, gone, come) }
  claim has_each_id_once(result)

  var found = List<Difference>()
  for id, was in gone {
    invariant every difference: Difference {
      found.has(difference)
        == (is_pair(difference, gone, come)
          and difference is not :added(_)
          and not _rest.has(difference.listing().id))
    }

    match come.get(id) {
      some(now) => if now != was { found.push(:changed(now, was)) }
      none => found.push(:removed(was))
    }
  }

  for id, now in come {
    invariant every difference: Difference {
      found.has(difference)
        == (is_pair(difference, gone, come)
          and not (difference is :added(new) and _rest.has(new.id)))
    }

    if not gone.has(id) { found.push(:added(now)) }
  }

  found
}
