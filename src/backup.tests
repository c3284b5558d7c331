// Helpers for tests that copy the store db, and put the copy back.
import server/scenarios
import ./machine { files_of }

pub type Backup { files: List<(Text, List<u8>)> }

pub fn Backup.new() -> Backup {
  var files = List<(Text, List<u8>)>()
  for path in files_of("db") {
    files.push((path, scenarios.read_file_bytes(path) else continue))
  }

  Backup { files }
}

pub fn Backup.restore(self) {
  for (path, contents) in @files { scenarios.write_file(path, contents) }
}
