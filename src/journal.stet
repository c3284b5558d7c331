// A string of bytes in a folder, which can be added to or replaced, all or nothing.
//
// The bytes are in the file log.a or log.b. A small file, head, says which, how many of its bytes
// count, and what their checksum is. A write goes where the head doesn't look, is synced, and then
// takes effect by saving a new head. So what a crash leaves is never read, and a mismatch with the
// head is always damage.
//
// The files are only reached through the folder that was locked, and never by its path, which may
// come to lead to another store.
import bytes { Bytes }
import crc
import file_details { metadata_of }
import io
import unix
import ./token { Secret }

// A new file is written under this name, and then renamed into its place, which syncs it first.
const draft_name = ".draft"

type Side = a | b

fn Side.other(self) -> Side {
  if self is :a { :b } else { :a }
}

fn Side.log_name(self) -> Text { "log.{@name}" }

data Head {
  secret: Secret,
  side: Side = :a,
  size: Size = 0,
  checksum: u32 = 0,
  first_size: Size = 0,  // The log's size when it was last replaced.
}

Head is Bytes { is_saved = true }

pub data Damaged { reason: Text }
pub data Missing {}

// While this exists, other runs wait for the folder.
pub type Journal {
  path: Path,
  folder: io.Folder,
  identity: unix.Metadata,  // The folder's. No other can get it while this one is open.
  location: Text?,          // Where the folder was when it was opened, if `path` doesn't say.
  head: Head,
  lock: io.Lock,
  pub readonly contents: ProofOnly<List<u8>>,  // The bytes that count. Only proofs keep these.
}
  claim @head.describes(@contents)
  claim every pub method { @head.secret == old @head.secret }

spec fn Head.describes(self, contents: [u8]) -> Bool {
  @size == contents.size and @checksum == crc.crc32c_of(0, contents)
}

// Returns the journal and its bytes. If there's none, it makes an empty one if it may, and
// otherwise fails with Missing. It fails with :busy if another run has the folder for all of
// `wait`.
pub fn Journal.open(
  path: Path,
  may_create: Bool = true,
  wait: Duration = forever,
) -> (Journal, List<u8>) {
  claim if succeeds { result.0.contents == result.1 }

  if may_create { io.make_folders(path) }
  (folder, lock) = lock_folder(path, wait) catch io.Error { reason: :missing | :not_folder, .. } {
    fail Missing {}
  }

  (identity, location) = (metadata_of(folder), location_of(path))

  // A run that was killed may have saved a head that isn't durable yet, and this one relies on it.
  folder.sync()

  // It relies on the folder's name too, if that wasn't synced by `make_folders`.
  if not may_create { io.sync_parent(path) }

  head = if folder.exists("head") {
    read_head(folder)
  } else if Side.all.any(side => folder.exists(side.log_name())) {
    fail Damaged { reason: "head is missing" }
  } else if may_create {
    create(folder)
  } else {
    fail Missing {}
  }

  contents = read_log(folder, head)
  (
    Journal { path, folder, identity, location, head, lock, contents: proof_only(contents) },
    contents,
  )
}

// This waits by the path, and not on an open folder, so that it moves on to a replacement at once.
fn lock_folder(path: Path, wait: Duration) -> (io.Folder, io.Lock) {
  loop {
    lock = io.lock("{path}/", wait)
    folder = io.Folder.open_to_edit(path)
    if metadata_of(folder).is_same_file(metadata_of(lock.file)) { return (folder, lock) }
  }
}

// A path such as `.` has no name in it, and follows its folder when that's moved. For such a path,
// this returns where the folder is now.
fn location_of(path: Path) -> Text? {
  if path.name() is not none { return none }
  io.real_path(path) catch io.Error { reason: :missing, .. } { return none }
}

fn create(folder: io.Folder) -> Head {
  head = Head { secret: Random.bytes(32) }
  save_head(folder, head)
  head
}

// Returns an empty file that only its owner can read.
fn new_draft(folder: io.Folder) -> io.File {
  folder.remove(draft_name, durable: false)  // A crash may have left one.
  folder.create_new(draft_name, replacing: none, mode: 0o600)
}

// `Folder.save` would keep the old head's mode, which a restore may have opened to other users.
fn save_head(folder: io.Folder, head: Head) {
  body = bytes.encode(head)
  new_draft(folder).write_at(0, concat([crc.crc32c(0, body).le_bytes(), body]))
  folder.rename(draft_name, "head")
}

fn read_head(folder: io.Folder) -> Head {
  saved = folder.read("head")
  if saved.size < 4 or saved.le32(0) != crc.crc32c(0, saved[4..]) {
    fail Damaged { reason: "head doesn't match its checksum" }
  }

  bytes.try_decode<Head>(saved[4..]) else fail Damaged { reason: "head is in an unknown format" }
}

fn read_log(folder: io.Folder, head: Head) -> List<u8> {
  name = head.side.log_name()
  var contents = folder.read(name) catch io.Error { reason: :missing, .. } { [] }

  if contents.size < head.size { fail Damaged { reason: "{name} is missing or cut short" } }
  contents.truncate(head.size)
  if crc.crc32c(0, contents) != head.checksum {
    fail Damaged { reason: "{name} doesn't match its checksum" }
  }

  contents
}

// Opens the log that this head names, for writing in place. If a copy of the store has a hard link
// to it, this first swaps it for a file of this store's own, with the same bytes that count.
fn open_own_log(folder: io.Folder, head: Head) -> io.File {
  name = head.side.log_name()
  log = folder.open_to_write(name)
  if metadata_of(log).links <= 1 { return log }

  draft = new_draft(folder)
  _ = file_details.copy_permissions(log, draft)  // Only the store's owner needs to read it.
  log.read_with(max_bytes: head.size, chunk => draft.write_at(draft.size(), chunk))
  folder.rename(draft_name, name)
  draft
}

// The key that signs this store's tokens.
pub fn Journal.secret(self) -> read Secret { @head.secret }

pub fn Journal.size(self) -> Size { @head.size }
pub fn Journal.first_size(self) -> Size { @head.first_size }

// After this or `replace` fails, the write may or may not count, so the journal must be opened
// again.
pub fn Journal.append(edit self, more: [u8]) {
  claim if succeeds { @contents == old @contents + more }

  @write_after(@head, @contents, more)
}

pub fn Journal.replace(edit self, contents: [u8]) {
  claim if succeeds { @contents == contents }

  empty = Head { secret: @head.secret, side: @head.side.other(), first_size: contents.size }
  @write_after(empty, proof_only([]), contents)
}

fn Journal.is_in_place(self) -> Bool {
  found = file_details.metadata(@path, follow: true) else return false
  found.is_same_file(@identity) and location_of(@path) == @location
}

// The lock only keeps out other runs, and not someone who restores a backup or removes a file.
pub fn Journal.check_files(self) {
  if not @is_in_place() {
    fail Damaged { reason: "the store was changed: its folder was replaced, moved or removed" }
  }

  if not @folder.exists("head") or read_head(@folder) != @head {
    fail Damaged { reason: "head was changed during this run" }
  }

  name = @head.side.log_name()
  log_size = @folder.stat(name)?.size else 0
  if log_size < @head.size {
    fail Damaged { reason: "{name} was removed or cut short during this run" }
  }
}

fn Journal.write_after(edit self, take head: Head, take kept: ProofOnly<List<u8>>, more: [u8]) {
  proved require head.describes(kept)
  claim if succeeds { @contents == old kept + more }

  // A write never cuts into the bytes that count, and never changes the secret.
  proved require head == @head or (head.side != @head.side and head.secret == @head.secret)
  claim before io.File.resize(_, size) { size == (old kept).size }
  claim before io.Folder.open_to_write(_, _, _, _, _) { Journal.check_files returned _ }

  // The new bytes are written once, and then synced, before the head counts them.
  claim before io.File.add(_, added) {
    added == more and io.File.resize returned _ and not io.File.add called
  }

  claim before io.File.sync(_) { io.File.add returned _ }
  claim before save_head(_, saved) { io.File.sync returned _ and saved.describes(old kept + more) }
  claim before io.Folder.remove(_, name, _) { name == draft_name or save_head returned _ }
  claim if succeeds { save_head returned _ }

  @check_files()
  log = open_own_log(@folder, head)
  log.resize(head.size)  // A crash may have left more.
  log.add(more)
  log.sync()

  head.size += more.size
  head.checksum = crc.crc32c(head.checksum, more)
  save_head(@folder, head)
  @head = head
  @contents = proof_only(kept + more)

  // This is the log that was just replaced, or one that a crash left behind.
  unused = @head.side.other().log_name()
  if @folder.exists(unused) { @folder.remove(unused) }
}
