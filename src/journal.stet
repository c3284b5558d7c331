// A string of bytes in a folder, which can be added to or replaced, all or nothing.
//
// The bytes are in the file log.a or log.b. A small file, head, says which, how many of its bytes
// count, and what their checksum is. A write goes where the head doesn't look, is synced, and then
// takes effect by saving a new head. So what a crash leaves is never read, and a mismatch with the
// head is always damage.
import bytes { Bytes }
import crc
import io
import ./token { Secret }

type Side = a | b

fn Side.other(self) -> Side {
  if self is :a { :b } else { :a }
}

data Head {
  secret: Secret,
  side: Side = :a,
  size: Size = 0,
  checksum: u32 = 0,
  first_size: Size = 0,  // The log's size when it was last replaced.
}

Head is Bytes { is_saved = true }

pub data Damaged { reason: Text }

// While this exists, other runs wait for the folder.
pub type Journal { folder: Path, head: Head, lock: io.Lock }

// Makes an empty journal if the folder has none.
pub fn Journal.open(folder: Path) -> Journal {
  io.make_folders(folder)
  lock = io.lock("{folder}/")

  // A run that was killed may have saved a head that isn't durable yet, and this one relies on it.
  io.sync(folder)
  head = if io.exists("{folder}/head") { read_head(folder) } else { create(folder) }
  Journal { folder, head, lock }
}

fn log_path(folder: Path, side: Side) -> Path { "{folder}/log.{side.name}" }

fn create(folder: Path) -> Head {
  for side in Side.all {
    if io.exists(log_path(folder, side)) { fail Damaged { reason: "head is missing" } }
  }

  head = Head { secret: Random.bytes(32) }
  save_head(folder, head)
  head
}

fn save_head(folder: Path, head: Head) {
  body = bytes.encode(head)
  io.save_private("{folder}/head", concat([crc.crc32c(0, body).le_bytes(), body]))
}

fn read_head(folder: Path) -> Head {
  saved = io.read("{folder}/head")
  if saved.size < 4 or saved.le32(0) != crc.crc32c(0, saved[4..]) {
    fail Damaged { reason: "head doesn't match its checksum" }
  }

  bytes.try_decode<Head>(saved[4..]) else fail Damaged { reason: "head is in an unknown format" }
}

// The key that signs this store's tokens.
pub fn Journal.secret(self) -> read Secret { @head.secret }

pub fn Journal.size(self) -> Size { @head.size }
pub fn Journal.first_size(self) -> Size { @head.first_size }

pub fn Journal.read(self) -> List<u8> {
  var contents = io.read(log_path(@folder, @head.side)) catch io.Error { reason: :missing, .. } {
    []
  }

  name = "log.{@head.side.name}"
  if contents.size < @head.size { fail Damaged { reason: "{name} is missing or cut short" } }
  contents.truncate(@head.size)
  if crc.crc32c(0, contents) != @head.checksum {
    fail Damaged { reason: "{name} doesn't match its checksum" }
  }

  contents
}

// After this or `replace` fails, the write may or may not count, so the journal must be opened
// again.
pub fn Journal.append(edit self, more: [u8]) { @write_after(@head, more) }

pub fn Journal.replace(edit self, contents: [u8]) {
  empty = Head { secret: @head.secret, side: @head.side.other(), first_size: contents.size }
  @write_after(empty, contents)
}

fn Journal.write_after(edit self, take head: Head, more: [u8]) {
  claim before save_head(_, _) { io.File.sync returned _ }
  claim before io.remove(_, _) { save_head returned _ }
  claim if succeeds { save_head returned _ }

  log = io.open_to_write(log_path(@folder, head.side))
  log.resize(head.size)  // A crash may have left more.
  log.add(more)
  log.sync()

  head.size += more.size
  head.checksum = crc.crc32c(head.checksum, more)
  save_head(@folder, head)
  @head = head

  // This is the log that was just replaced, or one that a crash left behind.
  unused = log_path(@folder, @head.side.other())
  if io.exists(unused) { io.remove(unused) }
}
