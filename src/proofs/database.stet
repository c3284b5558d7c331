// Why a log's bytes are read back as the changes that were written.
part of database

spec fn is_log(saved: [u8], log: Log) -> Bool {
  saved == encoded(log.changes) and replayed(log.changes) is not none
}

// Whether the change after the first `count` is written at `at`, and is allowed there.
spec fn is_next(saved: [u8], at: Int, changes: [Change], count: Int) -> Bool {
  change = changes.get(count) else return false
  end = at + bytes.written(change).size
  0 <= at < end <= saved.size
    and saved[at..end] == bytes.written(change)
    and end == encoded(changes[..count + 1]).size
    and replayed(changes[..count]) is some(held)
    and held.allows(change)
    and replayed(changes[..count + 1]) is some(next)
    and identical(next, held.after(change))
}

proof fn has_next(saved: [u8], log: Log, count: Int) {
  require is_log(saved, log), 0 <= count <= log.changes.size
  claim if count < log.changes.size {
    is_next(saved, encoded(log.changes[..count]).size, log.changes, count)
  }

  if count < log.changes.size { prefix_replays(log.changes, count + 1) }
}

proof fn prefix_replays(changes: [Change], count: Int) {
  require replayed(changes) is not none, 0 <= count <= changes.size
  claim replayed(changes[..count]) is not none

  if count < changes.size { prefix_replays(changes[..changes.size - 1], count) }
}
