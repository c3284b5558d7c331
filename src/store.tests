import ./database
import ./samples { concert }

// Lets a visitor in, and returns their snapshot's number.
fn Store.visit(edit self, max_age: Duration = 30s, lifetime: Duration = 15m) -> Int {
  snapshot = @snapshot_for(Terms { max_age, lifetime }, new_stamp: 100 + @index.revision)
  @apply(:keep(snapshot))
  snapshot.revision
}

fn Store.wait(edit self, duration: Duration) { @apply(:set_clock(@now + duration)) }

test "visitors share a snapshot until it's as old as their limit" {
  var store = Store.new()
  expect store.visit() == 1
  store.apply(:put(concert(1, 10)))

  store.wait(30s - 1us)
  expect store.visit() == 1
  store.wait(1us)
  expect store.visit(max_age: 1m) == 1
  expect store.visit() == 2
}

test "a snapshot that no edit has followed is always fresh, and its age starts again" {
  var store = Store.new()
  expect store.visit() == 1
  store.wait(10m)
  expect store.visit(max_age: 0s) == 1

  store.apply(:put(concert(1, 10)))
  expect store.visit() == 1
}

test "a limit of 0s shows an edit that was made in the same instant" {
  var store = Store.new()
  expect store.visit() == 1
  store.apply(:put(concert(1, 10)))
  expect store.visit(max_age: 0s) == 2
}

test "an expired snapshot that's out of date isn't joined" {
  var store = Store.new()
  expect store.visit(lifetime: 5s) == 1
  store.apply(:put(concert(1, 10)))
  store.wait(5s)
  expect store.visit() == 2
}

test "a visitor can lengthen a snapshot's life but not shorten it" {
  var store = Store.new()
  for lifetime in [1m, 1h, 1s] { _ = store.visit(lifetime: lifetime) }
  expect store.snapshots.get(1)?.expires == store.now + 1h
}

test "the clock doesn't go back, or past the year 9999" {
  store = Store.new()
  expect store.allows(:set_clock(each(store.now, last_moment)))
  expect not store.allows(:set_clock(each(store.now - 1us, last_moment + 1us)))
}

fn Store.days_at(self, revision: Revision) -> List<Int> {
  @index.page(revision, listing.Filter {}, :start, 9).listings.map(found => Int(found.date.day))
}

test "cleanup removes the versions between two snapshots, and keeps the rest" {
  var store = Store.new()
  for day, lifetime in [1h, 1m, 1m, 1h] {
    store.apply(:put(concert(1, day + 1)))
    _ = store.visit(0s, lifetime)
  }

  store.apply(:put(concert(1, 5)))
  store.wait(1m - 1us)
  store.clean_up()
  expect store.index.version_count() == 5

  store.wait(1us)
  store.clean_up()
  expect store.snapshots.keys() == [1, 4] and store.index.version_count() == 3
  expect store.days_at(1) == [1] and store.days_at(4) == [4] and store.days_at(5) == [5]
}

test "a deleted listing goes when its last snapshot does" {
  var store = Store.new()
  store.apply(:put(concert(1, 10)))
  _ = store.visit()
  store.apply(:delete(1))
  store.clean_up()
  expect store.days_at(1) == [10]

  store.wait(15m)
  store.clean_up()
  expect store.index.version_count() == 0
}

test "a snapshot's number isn't used again" {
  var store = Store.new()
  expect store.visit() == 1
  store.wait(15m)
  store.clean_up()
  store.apply(:put(concert(1, 10)))
  expect store.visit() == 2
}

type Few = Int where 1 <= it <= 3

type Action =
  | put(id: Few, day: Few)
  | put_any(Listing)
  | put_many(day: Few)  // These are enough to fill several of the index's blocks.
  | delete(Few)
  | visit(max_age: Few, lifetime: Few)
  | wait
  | cleanup
  | reset(second: Few)

fn Store.act(edit self, action: Action) {
  match action {
    :put(id, day) => @apply(:put(concert(id, day)))
    :put_any(listing) => @apply(:put(listing))
    :put_many(day) => for id in 0..300 by day { @apply(:put(concert(id, day + id % 2))) }
    :delete(id) => @apply(:delete(id))
    :visit(max_age, lifetime) => _ = @visit(1s * (max_age - 1), 1s * lifetime)
    :wait => @wait(1s)
    :cleanup => @clean_up()
    :reset(second) => @reset_clock(Moment.from_seconds(second))
  }
}

fn Store.contents(self) -> (Moment, Int, List<Snapshot>, List<Version>) {
  (@now, @index.revision, @snapshots.values(), @index.iter().map((_, version) => version))
}

test "a store's history rebuilds it exactly, and both go on alike" (stretches: List<List<Action>>) {
  set_time_limit(120s)  // A long search draws hundreds of stretches that each keep 300 versions.

  var store = Store.new(), rebuilt = Store.new()
  for actions in stretches {
    for action in actions {
      store.act(action)
      rebuilt.act(action)
    }

    expect rebuilt.contents() == store.contents()
    rebuilt = database.replay(rebuilt.history())
    expect rebuilt.contents() == store.contents()
  }
}
