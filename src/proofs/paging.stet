// Why a walk over the index gives the right page.
part of index

spec fn matches_in(entries: [Entry], revision: Revision, filter: Filter) -> List<Listing> {
  entries
    .filter(entry => entry.value.is_visible_at(revision) and filter.matches(entry.value.listing))
    .map(entry => entry.value.listing)
}

spec fn Index.is_walk(self, entries: [Entry], cursor: Cursor, filter: Filter) -> Bool {
  is_sorted_by_key(entries, cursor is :before(_))
    and (every entry in entries {
      @versions.entries().has(entry) and cursor.faces(entry.value.listing.position())
    })
    and (every entry in @versions.entries() {
      if filter.matches(entry.value.listing) and cursor.faces(entry.value.listing.position()) {
        entries.has(entry)
      }
    })
}

spec fn is_sorted_by_key(entries: [Entry], is_descending: Bool) -> Bool {
  every j in 0..entries.size {
    every i in 0..j {
      if is_descending { entries[j].key < entries[i].key } else { entries[i].key < entries[j].key }
    }
  }
}

proof fn follows_its_direction(walk: sorted.Iter<Key, Version>) {
  require walk.is_valid()
  claim every entry in walk.entries() { walk.remaining().has(entry) }
  claim every entry in walk.remaining() { walk.entries().has(entry) }
  claim is_sorted_by_key(walk.remaining(), walk.is_reversed())

  prove is_sorted_by_key(walk.entries(), false)
}

proof fn lists_the_offers(
  index: Index,
  entries: [Entry],
  revision: Revision,
  filter: Filter,
  cursor: Cursor,
) {
  require index.is_walk(entries, cursor, filter)
  claim every listing: Listing {
    matches_in(entries, revision, filter).has(listing)
      == index.offers(listing, revision, filter, cursor)
  }
}

proof fn keeps_the_order(
  index: Index,
  entries: [Entry],
  revision: Revision,
  filter: Filter,
  cursor: Cursor,
) {
  require index.is_walk(entries, cursor, filter)

  spec all = matches_in(entries, revision, filter)
  claim every j in 0..all.size {
    every i in 0..j { cursor.is_nearer(all[i], all[j]) }
  }
}
