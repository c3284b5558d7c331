// Why one walk over the index finds the differences, and what they're good for.
part of index

// Whether applying a difference brings in this listing, or takes it out.
pub spec fn Difference.brings(self, listing: Listing) -> Bool {
  self is :added(now) | :changed(now, _) and now == listing
}

pub spec fn Difference.takes(self, listing: Listing) -> Bool {
  self is :removed(was) | :changed(_, was) and was == listing
}

// Whether it names a listing that paging on from this place won't reach.
pub spec fn Difference.is_behind(self, place: Cursor) -> Bool {
  match self {
    :added(listing) | :removed(listing) => not place.faces(listing.position())
    :changed(now, was) => not (place.faces(now.position()) and place.faces(was.position()))
  }
}

// One revision's matches, with the differences applied, are exactly the other's.
pub proof fn differences_apply(index: Index, from: Revision, to: Revision, filter: Filter) {
  spec lines = index.differences(from, to, filter)
  claim every listing: Listing {
    index.finds(to, filter, listing)
      == ((any line in lines { line.brings(listing) })
        or (index.finds(from, filter, listing) and not any line in lines { line.takes(listing) }))
  }

  // No line is needless: each does something that has to be done, and that no other line does.
  claim has_each_id_once(lines)
  claim every line in lines {
    every listing: Listing {
      (not line.brings(listing) or not index.finds(from, filter, listing))
        and (not line.takes(listing)
          or (index.finds(from, filter, listing) and not index.finds(to, filter, listing)))
    }
  }

  shows_one_version(index, from)
  shows_one_version(index, to)
  prove every listing: Listing {
    lines.has(:added(listing)) == index.differs_by(:added(listing), from, to, filter)
      and lines.has(:removed(listing)) == index.differs_by(:removed(listing), from, to, filter)
  }

  prove every now: Listing, was: Listing {
    lines.has(:changed(now, was)) == index.differs_by(:changed(now, was), from, to, filter)
  }
}

pub spec fn has_each_id_once(differences: [Difference]) -> Bool {
  every j in 0..differences.size {
    every i in 0..j { differences[i].listing().id != differences[j].listing().id }
  }
}

spec fn is_by_id(listings: ById) -> Bool {
  every id, listing in listings { listing.id == id }
}

spec fn Version.is_unshared(self, revision: Revision, other: Revision, filter: Filter) -> Bool {
  @is_visible_at(revision) and not @is_visible_at(other) and filter.matches(@listing)
}

// Whether these are the matching versions that one revision shows and the other doesn't, apart from
// those that the walk has yet to reach.
spec fn Index.has_gathered(
  self,
  gathered: ById,
  revision: Revision,
  other: Revision,
  filter: Filter,
  left: [Entry],
) -> Bool {
  is_by_id(gathered)
    and (every _, listing in gathered {
      any entry in @versions.entries() {
        entry.value.listing == listing and entry.value.is_unshared(revision, other, filter)
      }
    })
    and (every entry in @versions.entries() {
      if entry.value.is_unshared(revision, other, filter) {
        left.has(entry) or gathered.get(entry.value.listing.id) == entry.value.listing
      }
    })
}

spec fn is_pair(difference: Difference, gone: ById, come: ById) -> Bool {
  match difference {
    :added(now) => come.get(now.id) == now and not gone.has(now.id)
    :removed(was) => gone.get(was.id) == was and not come.has(was.id)
    :changed(now, was) => come.get(now.id) == now and gone.get(now.id) == was and now != was
  }
}

proof fn shows_one_version(index: Index, revision: Revision) {
  claim every a in index.versions.entries() {
    every b in index.versions.entries() {
      if a.value.listing.id == b.value.listing.id
          and a.value.is_visible_at(revision)
          and b.value.is_visible_at(revision) {
        a == b
      }
    }
  }

  claim every a: Listing, b: Listing {
    if a.id == b.id and index.shows(revision, a) and index.shows(revision, b) { a == b }
  }
}

proof fn pairs_are_differences(
  index: Index,
  gone: ById,
  come: ById,
  from: Revision,
  to: Revision,
  filter: Filter,
) {
  require index.has_gathered(gone, from, to, filter, []),
    index.has_gathered(come, to, from, filter, [])
  claim every difference: Difference {
    is_pair(difference, gone, come) == index.differs_by(difference, from, to, filter)
  }

  shows_one_version(index, from)
  shows_one_version(index, to)
}
