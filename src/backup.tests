// Helpers for tests that copy the store db, and put the copy back.
import server/scenarios

pub type Backup { files: List<(Text, List<u8>)> }

pub fn Backup.new() -> Backup {
  var files = List<(Text, List<u8>)>()
  for name in ["head", "log.a", "log.b"] {
    files.push((name, scenarios.read_file_bytes("db/{name}") else continue))
  }

  Backup { files }
}

pub fn Backup.restore(self) {
  for (name, contents) in @files { scenarios.write_file("db/{name}", contents) }
}
