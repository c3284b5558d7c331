import ./samples { concert, march }

fn Index.visible_at(self, revision: Revision) -> List<Listing> {
  @versions.values().filter(version => version.is_visible_at(revision)).map(found => found.listing)
}

test "a closed revision keeps what it showed" {
  var index = Index.new()
  index.put(concert(1, 10))
  index.put(concert(2, 20))
  index.begin(2)
  index.put(concert(1, 30))
  index.delete(2)

  expect index.visible_at(1) == [concert(1, 10), concert(2, 20)]
  expect index.visible_at(2) == [concert(1, 30)]
  expect index.get(1) == concert(1, 30) and index.get(2) is none
  expect index.listing_count() == 1 and index.version_count() == 3
}

test "a version that's replaced within its own revision isn't kept" {
  var index = Index.new()
  for day in 1..=20 { index.put(concert(1, day)) }
  expect index.version_count() == 1

  index.delete(1)
  index.delete(7)
  expect index.version_count() == 0
}

fn ids(page: Page) -> List<Int> { page.listings.map(listing => Int(listing.id)) }

test "pages split a run of tied dates without a repeat or a gap" {
  var index = Index.new()
  for id in [5, 3, 1, 4, 2] { index.put(concert(id, 10)) }

  first = index.page(1, Filter {}, :start, 2)
  expect ids(first) == [1, 2] and first.has_more
  last = index.page(1, Filter {}, :after((march(10), 3)), 2)
  expect ids(last) == [4, 5] and not last.has_more
  back = index.page(1, Filter {}, :before((march(10), 4)), 2)
  expect ids(back) == [2, 3] and back.has_more
}

test "a filter's dates are included, and each of its parts has to match" {
  var index = Index.new()
  for day in 1..=6 {
    index.put(concert(day, day, if day == 3 { "Bergen" } else { "Oslo" }))
  }

  between = Filter { from: march(2), to: march(4) }
  expect ids(index.page(1, between, :start, 9)) == [2, 3, 4]
  expect ids(index.page(1, Filter { ..between, city: "Oslo" }, :start, 9)) == [2, 4]
  expect ids(index.page(1, Filter { artist: "Band 5" }, :start, 9)) == [5]
  expect ids(index.page(1, Filter { from: march(4), to: march(2) }, :start, 9)).is_empty()
}

test "the smallest and largest ids are paged like any others" {
  var index = Index.new()
  top = Int.max_value()
  for listing in [concert(top, 1), concert(0, 2)] { index.put(listing) }

  expect ids(index.page(1, Filter { to: march(1) }, :start, top)) == [top]
  expect ids(index.page(1, Filter { from: march(2) }, :start, top)) == [0]
  expect ids(index.page(1, Filter {}, :after((march(1), top)), 1)) == [0]
  expect ids(index.page(1, Filter {}, :before((march(2), 0)), 1)) == [top]
}

test "only the net difference in a search's matches counts" {
  var index = Index.new()
  for id in 1..=4 { index.put(concert(id, 10)) }
  index.put(concert(5, 10, "Bergen"))
  index.begin(2)
  index.delete(1)
  index.put(concert(6, 10))
  index.begin(3)
  index.delete(6)
  for listing in [
    concert(1, 10),
    concert(2, 21),
    concert(3, 10, "Bergen"),
    concert(4, 9),
    concert(5, 10),
  ] {
    index.put(listing)
  }

  expect index.differences(1, 3, Filter { city: "Oslo", to: march(20) }) == [
    :changed(concert(4, 9), concert(4, 10)),
    :removed(concert(2, 10)),
    :removed(concert(3, 10)),
    :added(concert(5, 10)),
  ]
  expect index.differences(2, 2, Filter {}).is_empty()
}
