// A string of bytes in a folder, which can be added to or replaced, all or nothing.
//
// The bytes are in the file log.a or log.b. A small file, head, says which, how many of its bytes
// count, and what their checksum is. A write goes where the head doesn't look, is synced, and then
// takes effect by saving a new head. So what a crash leaves is never read, and a mismatch with the
// head is always damage.
import bytes { Bytes }
import crc
import file_details { metadata_of }
import io
import ./held_folder { HeldFolder, Missing }
import ./token { Secret }

// A new file is written under this name, and then renamed into its place, which syncs it first.
const draft_name = ".draft"

type Side = a | b

fn Side.other(self) -> Side {
  if self is :a { :b } else { :a }
}

fn Side.log_name(self) -> Text { "log.{@name}" }

data Head {
  secret: Secret,
  side: Side = :a,
  size: Size = 0,
  checksum: u32 = 0,
  size_at_last_rewrite: Size = 0,
}

Head is Bytes {
  is_saved = true
  size_at_last_rewrite as "first_size"  // That's its name in the stores that exist.
}

pub data Damaged { reason: Text }

// The store isn't as this run left it, though it may be sound.
pub data Changed { reason: Text }

pub type Journal {
  held: HeldFolder,
  head: Head,
  pub readonly contents: ProofOnly<List<u8>>,  // The bytes that count. Only proofs keep these.
}
  claim @head.describes(@contents)
  claim every pub method { @head.secret == old @head.secret }

spec fn Head.describes(self, contents: [u8]) -> Bool {
  @size == contents.size and @checksum == crc.crc32c_of(0, contents)
}

// Returns the journal and its bytes. It holds the folder until it's dropped.
pub fn Journal.open(take held: HeldFolder) -> (Journal, List<u8>) {
  claim if succeeds { result.0.contents == result.1 }

  if not held.folder.exists("head") {
    if has_log(held.folder) { fail Damaged { reason: "head is missing" } }
    fail Missing {}
  }

  head = read_head(held.folder)
  contents = read_log(held.folder, head)
  (Journal { held, head, contents: proof_only(contents) }, contents)
}

// Makes an empty journal, with a new secret, unless the folder has any part of one.
pub fn create_if_missing(held: HeldFolder) {
  if held.folder.exists("head") or has_log(held.folder) { return }
  save_head(held.folder, Head { secret: Random.bytes(32) })
}

fn has_log(folder: io.Folder) -> Bool { Side.all.any(side => folder.exists(side.log_name())) }

// Returns an empty file that only its owner can read.
fn new_draft(folder: io.Folder) -> io.File {
  folder.remove(draft_name, durable: false)  // A crash may have left one.
  folder.create_new(draft_name, replacing: none, mode: 0o600)
}

// `Folder.save` would keep the old head's mode, which a restore may have opened to other users.
fn save_head(folder: io.Folder, head: Head) {
  body = bytes.encode(head)
  new_draft(folder).write_at(0, concat([crc.crc32c(0, body).le_bytes(), body]))
  folder.rename(draft_name, "head")
}

fn read_head(folder: io.Folder) -> Head {
  saved = folder.read("head")
  if saved.size < 4 or saved.le32(0) != crc.crc32c(0, saved[4..]) {
    fail Damaged { reason: "head doesn't match its checksum" }
  }

  bytes.try_decode<Head>(saved[4..]) else fail Damaged { reason: "head is in an unknown format" }
}

fn read_log(folder: io.Folder, head: Head) -> List<u8> {
  name = head.side.log_name()
  var contents = folder.read(name) catch io.Error { reason: :missing, .. } { [] }

  if contents.size < head.size { fail Damaged { reason: "{name} is missing or cut short" } }
  contents.truncate(head.size)
  if crc.crc32c(0, contents) != head.checksum {
    fail Damaged { reason: "{name} doesn't match its checksum" }
  }

  contents
}

// Opens the log that this head names, for writing in place. If a copy of the store has a hard link
// to it, this first swaps it for a file of this store's own, with the same bytes that count.
fn open_own_log(folder: io.Folder, head: Head) -> io.File {
  name = head.side.log_name()
  log = folder.open_to_write(name)
  if metadata_of(log).links <= 1 { return log }

  draft = new_draft(folder)
  _ = file_details.copy_permissions(log, draft)  // Only the store's owner needs to read it.
  log.read_with(max_bytes: head.size, chunk => draft.write_at(draft.size(), chunk))
  folder.rename(draft_name, name)
  draft
}

// The key that signs this store's tokens.
pub fn Journal.secret(self) -> read Secret { @head.secret }

pub fn Journal.size(self) -> Size { @head.size }
pub fn Journal.size_at_last_rewrite(self) -> Size { @head.size_at_last_rewrite }

// After this or `replace` fails, the write may or may not count, so the journal must be opened
// again.
pub fn Journal.append(edit self, more: [u8]) {
  claim if succeeds { @contents == old @contents + more }

  @write_after(@head, @contents, more)
}

pub fn Journal.replace(edit self, contents: [u8]) {
  claim if succeeds { @contents == contents }

  empty = Head {
    secret: @head.secret,
    side: @head.side.other(),
    size_at_last_rewrite: contents.size,
  }

  @write_after(empty, proof_only([]), contents)
}

// The lock only keeps out other runs, and not someone who restores a backup or removes a file.
pub fn Journal.check_files(self) {
  if not @held.is_in_place() {
    fail Changed { reason: "the store was changed: its folder was replaced, moved or removed" }
  }

  if not @held.folder.exists("head") or read_head(@held.folder) != @head {
    fail Changed { reason: "head was changed during this run" }
  }

  name = @head.side.log_name()
  log_size = @held.folder.stat(name)?.size else 0
  if log_size < @head.size {
    fail Changed { reason: "{name} was removed or cut short during this run" }
  }
}

fn Journal.write_after(edit self, take head: Head, take kept: ProofOnly<List<u8>>, more: [u8]) {
  proved require head.describes(kept)
  claim if succeeds { @contents == old kept + more }

  // A write never cuts into the bytes that count, and never changes the secret.
  proved require head == @head or (head.side != @head.side and head.secret == @head.secret)
  claim before io.File.resize(_, size) { size == (old kept).size }
  claim before io.Folder.open_to_write(_, _, _, _, _) { Journal.check_files returned _ }

  // The new bytes are written once, and then synced, before the head counts them.
  claim before io.File.add(_, added) {
    added == more and io.File.resize returned _ and not io.File.add called
  }

  claim before io.File.sync(_) { io.File.add returned _ }
  claim before save_head(_, saved) { io.File.sync returned _ and saved.describes(old kept + more) }
  claim before io.Folder.remove(_, name, _) { name == draft_name or save_head returned _ }
  claim if succeeds { save_head returned _ }

  @check_files()
  log = open_own_log(@held.folder, head)
  log.resize(head.size)  // A crash may have left more.
  log.add(more)
  log.sync()

  head.size += more.size
  head.checksum = crc.crc32c(head.checksum, more)
  save_head(@held.folder, head)
  @head = head
  @contents = proof_only(kept + more)

  // This is the log that was just replaced, or one that a crash left behind.
  unused = @head.side.other().log_name()
  if @held.folder.exists(unused) { @held.folder.remove(unused) }
}
