// A string of bytes in a folder, which can be added to or replaced, all or nothing.
//
// The bytes are in the file log.a or log.b. A small file, head, says which, how many of its bytes
// count, and what their checksum is. A write goes where the head doesn't look, is synced, and then
// takes effect by saving a new head. So what a crash leaves is never read, and a mismatch with the
// head is always damage.
import bytes { Bytes }
import crc
import io
import ./token { Secret }

type Side = a | b

fn Side.other(self) -> Side {
  if self is :a { :b } else { :a }
}

data Head {
  secret: Secret,
  side: Side = :a,
  size: Size = 0,
  checksum: u32 = 0,
  first_size: Size = 0,  // The log's size when it was last replaced.
}

Head is Bytes { is_saved = true }

pub data Damaged { reason: Text }

// While this exists, other runs wait for the folder.
pub type Journal {
  folder: Path,
  head: Head,
  lock: io.Lock,
  pub readonly contents: ProofOnly<List<u8>>,  // The bytes that count. Only proofs keep these.
}
  claim @head.describes(@contents)
  claim every pub method { @head.secret == old @head.secret }

spec fn Head.describes(self, contents: [u8]) -> Bool {
  @size == contents.size and @checksum == crc.crc32c_of(0, contents)
}

// Returns the journal and its bytes. It makes an empty one if the folder has none.
pub fn Journal.open(folder: Path) -> (Journal, List<u8>) {
  claim if succeeds { result.0.contents == result.1 }

  io.make_folders(folder)
  lock = io.lock("{folder}/")

  // A run that was killed may have saved a head that isn't durable yet, and this one relies on it.
  io.sync(folder)
  head = if io.exists("{folder}/head") { read_head(folder) } else { create(folder) }
  contents = read_log(folder, head)
  (Journal { folder, head, lock, contents: proof_only(contents) }, contents)
}

fn log_path(folder: Path, side: Side) -> Path { "{folder}/log.{side.name}" }

fn create(folder: Path) -> Head {
  for side in Side.all {
    if io.exists(log_path(folder, side)) { fail Damaged { reason: "head is missing" } }
  }

  head = Head { secret: Random.bytes(32) }
  save_head(folder, head)
  head
}

fn save_head(folder: Path, head: Head) {
  body = bytes.encode(head)
  io.save_private("{folder}/head", concat([crc.crc32c(0, body).le_bytes(), body]))
}

fn read_head(folder: Path) -> Head {
  saved = io.read("{folder}/head")
  if saved.size < 4 or saved.le32(0) != crc.crc32c(0, saved[4..]) {
    fail Damaged { reason: "head doesn't match its checksum" }
  }

  bytes.try_decode<Head>(saved[4..]) else fail Damaged { reason: "head is in an unknown format" }
}

fn read_log(folder: Path, head: Head) -> List<u8> {
  var contents = io.read(log_path(folder, head.side)) catch io.Error { reason: :missing, .. } { [] }

  name = "log.{head.side.name}"
  if contents.size < head.size { fail Damaged { reason: "{name} is missing or cut short" } }
  contents.truncate(head.size)
  if crc.crc32c(0, contents) != head.checksum {
    fail Damaged { reason: "{name} doesn't match its checksum" }
  }

  contents
}

// The key that signs this store's tokens.
pub fn Journal.secret(self) -> read Secret { @head.secret }

pub fn Journal.size(self) -> Size { @head.size }
pub fn Journal.first_size(self) -> Size { @head.first_size }

// After this or `replace` fails, the write may or may not count, so the journal must be opened
// again.
pub fn Journal.append(edit self, more: [u8]) {
  claim if succeeds { @contents == old @contents + more }

  @write_after(@head, @contents, more)
}

pub fn Journal.replace(edit self, contents: [u8]) {
  claim if succeeds { @contents == contents }

  empty = Head { secret: @head.secret, side: @head.side.other(), first_size: contents.size }
  @write_after(empty, proof_only([]), contents)
}

// The lock only keeps out other runs, and not someone who restores a backup or removes a file.
fn Journal.check_files(self) {
  if not io.exists("{@folder}/head") or read_head(@folder) != @head {
    fail Damaged { reason: "head was changed during this run" }
  }

  log_size = io.stat(log_path(@folder, @head.side))?.size else 0
  if log_size < @head.size {
    fail Damaged { reason: "log.{@head.side.name} was removed or cut short during this run" }
  }
}

fn Journal.write_after(edit self, take head: Head, take kept: ProofOnly<List<u8>>, more: [u8]) {
  proved require head.describes(kept)
  claim if succeeds { @contents == old kept + more }

  // A write never cuts into the bytes that count, and never changes the secret.
  proved require head == @head or (head.side != @head.side and head.secret == @head.secret)
  claim before io.File.resize(_, size) { size == (old kept).size }
  claim before io.open_to_write(_, _, _) { Journal.check_files returned _ }

  // The new bytes are written once, and then synced, before the head counts them.
  claim before io.File.add(_, added) {
    added == more and io.File.resize returned _ and not io.File.add called
  }

  claim before io.File.sync(_) { io.File.add returned _ }
  claim before save_head(_, saved) { io.File.sync returned _ and saved.describes(old kept + more) }
  claim before io.remove(_, _) { save_head returned _ }
  claim if succeeds { save_head returned _ }

  @check_files()
  log = io.open_to_write(log_path(@folder, head.side))
  log.resize(head.size)  // A crash may have left more.
  log.add(more)
  log.sync()

  head.size += more.size
  head.checksum = crc.crc32c(head.checksum, more)
  save_head(@folder, head)
  @head = head
  @contents = proof_only(kept + more)

  // This is the log that was just replaced, or one that a crash left behind.
  unused = log_path(@folder, @head.side.other())
  if io.exists(unused) { io.remove(unused) }
}
