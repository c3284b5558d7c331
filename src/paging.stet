// Reading one revision of the index, a page at a time.
part of index

pub type PageSize = Int where it >= 1

// Where a page is. It names a position and not an offset, so any page is one search away.
pub type Cursor = start | after(Position) | before(Position) | at_or_after(Position)

pub data Page {
  listings: List<Listing>,  // These are in ascending order, whichever way the cursor points.
  has_more: Bool,  // Whether more matches lie beyond this page, the way that the cursor points.
}

// Whether this position lies the way that the cursor points.
pub spec fn Cursor.faces(self, position: Position) -> Bool {
  match self {
    :start => true
    :after(edge) => edge < position
    :before(edge) => position < edge
    :at_or_after(edge) => edge <= position
  }
}

pub spec fn is_in_order(listings: [Listing]) -> Bool {
  every j in 0..listings.size {
    every i in 0..j { listings[i].position() < listings[j].position() }
  }
}

// Whether a page holds the `size` matches that are nearest to the cursor, or all of them if there
// are no more than that.
pub spec fn Index.is_page(
  self,
  page: Page,
  revision: Revision,
  filter: Filter,
  cursor: Cursor,
  size: PageSize,
) -> Bool {
  is_in_order(page.listings)
    and (if page.has_more { page.listings.size == size } else { page.listings.size <= size })
    and (every listing in page.listings { @offers(listing, revision, filter, cursor) })
    and (every listing: Listing {
      if @offers(listing, revision, filter, cursor) {
        page.listings.has(listing) or (page.has_more and page.is_short_of(listing, cursor))
      }
    })
    and (not page.has_more or any listing: Listing {
      @offers(listing, revision, filter, cursor) and page.is_short_of(listing, cursor)
    })
}

pub spec fn Index.offers(
  self,
  listing: Listing,
  revision: Revision,
  filter: Filter,
  cursor: Cursor,
) -> Bool {
  @shows(revision, listing) and filter.matches(listing) and cursor.faces(listing.position())
}

// Whether a listing is farther from the cursor than everything on this page.
pub spec fn Page.is_short_of(self, other: Listing, cursor: Cursor) -> Bool {
  every listing in @listings { cursor.is_nearer(listing, other) }
}

pub spec fn Cursor.is_nearer(self, a: Listing, b: Listing) -> Bool {
  if self is :before(_) { b.position() < a.position() } else { a.position() < b.position() }
}

pub fn Index.page(
  self,
  revision: Revision,
  filter: Filter,
  cursor: Cursor,
  size: PageSize,
) -> Page {
  claim @is_page(result, revision, filter, cursor, size)

  walk = @walk_from(cursor, filter)
  var page = first_matches(walk, revision, filter, size)

  // The page is cut from a list of everything on offer, which has the nearest first.
  spec offered = matches_in(walk.remaining(), revision, filter)
  proof lists_the_offers(self, walk.remaining(), revision, filter, cursor)
  proof keeps_the_order(self, walk.remaining(), revision, filter, cursor)
  prove if page.has_more {
    page.is_short_of(offered[size], cursor) and @offers(offered[size], revision, filter, cursor)
  }

  if cursor is :before(_) { page.listings.reverse() }
  page
}

// However a search is capitalized, each of its pages has the same listings in the same order.
pub proof fn capitals_change_no_page(
  index: Index,
  revision: Revision,
  a: Filter,
  b: Filter,
  cursor: Cursor,
  size: PageSize,
) {
  require a.is_recapitalized_as(b)
  claim index.page(revision, a, cursor, size) == index.page(revision, b, cursor, size)

  prove every listing: Listing { a.matches(listing) == b.matches(listing) }

  spec entries = index.walk_from(cursor, a).remaining()
  prove matches_in(entries, revision, a) == matches_in(entries, revision, b)
}

type Entry = sorted.Entry<Key, Version>

// Returns the versions between the filter's dates that the cursor faces, the nearest first.
fn Index.walk_from(self, cursor: Cursor, filter: Filter) -> sorted.Iter<Key, Version> {
  claim result.is_valid() and @is_walk(result.remaining(), cursor, filter)

  dated = @between_dates(filter)
  walk = match cursor {
    :start => dated
    :after((date, id)) => dated.greater_than((date, id, Int.max_value()))
    :before((date, id)) => dated.less_than((date, id, 0)).descending()
    :at_or_after((date, id)) => dated.at_least((date, id, 0))
  }

  proof follows_its_direction(walk)
  walk
}

fn Index.between_dates(self, filter: Filter) -> sorted.Iter<Key, Version> {
  claim result.is_valid() and not result.is_reversed()
  claim every entry in result.entries() { @versions.entries().has(entry) }
  claim every entry in @versions.entries() {
    if filter.matches(entry.value.listing) { result.entries().has(entry) }
  }

  var walk = @versions.iter()
  if filter.from is some(first) { walk = walk.at_least((first, 0, 0)) }
  if filter.to is some(last) {
    walk = walk.at_most((last, Int.max_value(), Int.max_value()))
  }

  walk
}

fn first_matches(
  walk: sorted.Iter<Key, Version>,
  revision: Revision,
  filter: Filter,
  size: PageSize,
) -> Page {
  proved require walk.is_valid()
  spec all = matches_in(walk.remaining(), revision, filter)
  claim result.listings == all[..min(size, all.size)] and result.has_more == (all.size > size)

  var listings = List<Listing>()
  for entry in copy walk {
    version = entry.value
    if not (version.is_visible_at(revision) and filter.matches(version.listing)) { continue }
    if listings.size == size { return Page { listings, has_more: true } }
    listings.push(version.listing)
  }

  Page { listings, has_more: false }
}
