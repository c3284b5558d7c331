import io
import system { FakeDisk }
import ./samples { concert, store_folder }
import ./snapshots

with Fs, Disk, FileInfo, FileControl = FakeDisk.new()

fn with_database(work: fn(edit Database)) {
  var database = Database.open(store_folder("db"))
  work(edit database)
  database.commit()
}

fn visit(edit database: Database) {
  database.apply(:keep(database.store.snapshot_for(snapshots.Terms {}, new_stamp: 7)))
}

fn is_on_disk(text: Str) -> Bool { Fs.files.any((_, contents) => contents.contains(text)) }

test "only what was committed is there after a restart" {
  var database = Database.open(store_folder("db"))
  database.apply(:put(concert(1, 10)))
  database.commit()
  database.apply(:put(concert(2, 10)))
  _ = take database

  reopened = Database.open(store_folder("db"))
  expect reopened.store.index.get(1) == concert(1, 10) and reopened.store.index.get(2) is none
}

test "cleanup takes a version out of the files once its snapshot has expired" {
  with_database((edit database) => {
    database.apply(:put(concert(1, 10, "Bergen")))
    visit(edit database)
    database.apply(:put(concert(1, 10, "Oslo")))
    database.clean_up()
  })

  expect is_on_disk("Bergen")

  with_database((edit database) => {
    database.apply(:set_clock(database.store.now + 15m))
    database.clean_up()
  })

  expect is_on_disk("Oslo") and not is_on_disk("Bergen")
}

test "a reset takes an old version out of the files at once" {
  with_database((edit database) => {
    database.apply(:put(concert(1, 10, "Bergen")))
    visit(edit database)
    database.apply(:put(concert(1, 10, "Oslo")))
  })

  expect is_on_disk("Bergen")
  with_database((edit database) => database.reset_clock(database.store.now))
  expect is_on_disk("Oslo") and not is_on_disk("Bergen")
}

test "a store that's never told to clean up stays small" {
  for round in 0..200 {
    with_database((edit database) => {
      database.apply(:put(Listing { ..concert(1, 10), artist: "{round} {"x".repeat(2000)}" }))
      visit(edit database)
      database.apply(:set_clock(database.store.now + 15m))
    })

    expect Fs.files.values().sum(contents => contents.size) < small_journal_bytes + 200
  }
}

// Adds about this many bytes to the log, and returns whether the store then cleaned up.
fn cleans_up_after(added_bytes: Size) -> Bool {
  with_database((edit database) => {
    visit(edit database)
    database.apply(:set_clock(database.store.now + 15m))
    id = database.store.index.listing_count()
    database.apply(:put(Listing { ..concert(id, 10), artist: "x".repeat(added_bytes) }))
  })

  Database.open(store_folder("db")).store.snapshots.is_empty()
}

test "cleanup runs unasked once the log is past 64 KiB, and past twice its last size" {
  expect not cleans_up_after(65_000)
  expect cleans_up_after(1_000)
  expect not cleans_up_after(65_000)
  expect cleans_up_after(2_000)
}

test "after a cleanup has been saved, a commit only adds to the log" {
  var database = Database.open(store_folder("db"))
  database.clean_up()
  database.commit()
  rewritten = io.read("db/log.b")

  database.apply(:put(concert(1, 10)))
  database.commit()
  expect io.read("db/log.b") == rewritten + bytes.encode(Change.put(concert(1, 10)))
}

test "a log that makes no sense is reported" {
  expect replay([255]) fails Damaged { .. }
  expect replay(bytes.encode(Change.set_clock(Moment.epoch() - 1s))) fails Damaged { .. }
}
