// A store's folder, which a run has locked, and which may be moved or replaced meanwhile.
//
// Its files are only reached through the folder that was locked, and never by its path, which may
// come to lead to another store.
import file_details { metadata_of }
import io
import unix

// There's no folder at the path, or no store in it.
pub data Missing {}

// While this exists, other runs wait for the folder.
pub type HeldFolder {
  pub readonly folder: io.Folder,
  lock: io.Lock,
  path: Path,
  identity: unix.Metadata,  // The folder's. No other can get it while this one is open.
  location: Location,       // Where it was when it was locked.
}

// Makes the folder if it's missing, and locks it. This fails with :busy if another run has it for
// all of `wait`.
pub fn HeldFolder.make(path: Path, wait: Duration) -> HeldFolder {
  io.make_folders(path)
  hold(path, wait)
}

// Waits for a folder that's already there, and locks it.
pub fn HeldFolder.find(path: Path) -> HeldFolder {
  held = hold(path, forever)
  io.sync_parent(path)  // It may have just been moved here, and this run relies on its name.
  held
}

fn hold(path: Path, wait: Duration) -> HeldFolder {
  (folder, lock) = lock_folder(path, wait) catch io.Error { reason: :missing | :not_folder, .. } {
    fail Missing {}
  }

  (identity, location) = (metadata_of(folder), location_of(path))

  // A run that was killed may have saved a file that isn't durable yet, and this one relies on it.
  folder.sync()
  HeldFolder { folder, lock, path, identity, location }
}

// This waits by the path, and not on an open folder, so that it moves on to a replacement at once.
fn lock_folder(path: Path, wait: Duration) -> (io.Folder, io.Lock) {
  loop {
    lock = io.lock("{path}/", wait)
    folder = io.Folder.open_to_edit(path)
    if metadata_of(folder).is_same_file(metadata_of(lock.file)) { return (folder, lock) }
  }
}

// Whether the folder is still where its path led when it was locked.
pub fn HeldFolder.is_in_place(self) -> Bool {
  found = file_details.metadata(@path, follow: true) else return false
  found.is_same_file(@identity) and location_of(@path) == @location
}

// A path such as `.` has no name in it, and follows its folder when that's moved. So a move only
// shows in the folder's real path.
type Location = named_by_path | at(real_path: Text) | removed

fn location_of(path: Path) -> Location {
  if path.name() is not none { return :named_by_path }
  :at(io.real_path(path) catch io.Error { reason: :missing, .. } { return :removed })
}
