import ./samples { concert }

fn Index.visible_at(self, revision: Revision) -> List<Listing> {
  @versions.values().filter(version => version.is_visible_at(revision)).map(found => found.listing)
}

test "a closed revision keeps what it showed" {
  var index = Index.new()
  index.put(concert(1, 10))
  index.put(concert(2, 20))
  index.begin(2)
  index.put(concert(1, 30))
  index.delete(2)

  expect index.visible_at(1) == [concert(1, 10), concert(2, 20)]
  expect index.visible_at(2) == [concert(1, 30)]
  expect index.get(1) == concert(1, 30) and index.get(2) is none
  expect index.listing_count() == 1 and index.version_count() == 3
}

test "a version that's replaced within its own revision isn't kept" {
  var index = Index.new()
  for day in 1..=20 { index.put(concert(1, day)) }
  expect index.version_count() == 1

  index.delete(1)
  index.delete(7)
  expect index.version_count() == 0
}
