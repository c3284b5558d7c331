// Helpers for tests of the whole program. They run the real main on a simulated machine, and do to
// that machine what an operator does from a shell.
import file_details
import io
import server/scenarios { CommandResult, HostProcess, becomes_true, run_command, start_command }
import ./main
import ./printed { token_in }

pub const aurora = "1 2027-03-01 Oslo Aurora"
pub const sigrid = "2 2027-03-02 Oslo Sigrid"
pub const kygo = "3 2027-03-03 Bergen Kygo"

pub const three_concerts = """
  put 1 2027-03-01 Oslo Aurora
  put 2 2027-03-01 Bergen 'The Owls'
  put 3 2027-03-02 Oslo Sigrid
  """

pub fn with_no_store(scene: fn()) { scenarios.run(main.main, autostart: false, scene) }

// Runs a test on a machine whose store, db, was made by this script.
pub fn with_store(script: Str, scene: fn()) {
  with_no_store(() => {
    expect run(script) == CommandResult {}
    scene()
  })
}

// Runs a script on the store db.
pub fn run(script: Str) -> CommandResult { run_command("db", input: script) }

// A crash can leave other bytes in these for the same state, so tests compare answers instead.
pub fn files_of(store: Str) -> List<Text> {
  ["head", "log.a", "log.b"].map(name => "{store}/{name}")
}

// Leaves two snapshots open on `three_concerts`, for 15 and 5 minutes. Returns a command that
// prints the store's state, and a page of the first snapshot.
pub fn open_two_snapshots() -> Text {
  next = token_in(run("browse ann size=1").stdout, "next")
  expect run("move 2 2027-03-20\nbrowse cy fresh=0s ttl=5m\ndelete 3").exit_code == 0
  scenarios.write_file("state", "status\nget 1\nget 2\nresume ann {next}\nnext ann")
  "db state"
}

pub fn put(store: Str, listing: Str) {
  expect run_command(store, input: "put {listing}") == CommandResult {}
}

// Returns the current listings, of those with the ids from 1 to 3.
pub fn listings_in(store: Str) -> List<Text> {
  result = run_command(store, input: "get 1\nget 2\nget 3")
  expect result.stderr == ""
  result.stdout.lines().filter(line => not line.contains("refused")).map(line => "{line}")
}

// Starts a run on a pipe, and waits until it has answered this batch.
pub fn open_run(store: Str, batch: Str) -> HostProcess {
  process = start_command(store)
  process.type_text(batch)
  expect becomes_true(1m, () => process.stdout() != "")
  process
}

// Sends a run the rest of its script, and returns how it ends, and what it prints from now on.
pub fn finish(process: HostProcess, script: Str) -> CommandResult {
  printed = process.stdout().size
  process.type_text(script)
  process.close_input()
  exit_code = process.wait_for_exit(1m) else panic("the run didn't end")
  CommandResult { exit_code, stdout: process.stdout()[printed..], stderr: process.stderr() }
}

// Returns the bytes of every file on the machine.
pub fn all_files() -> Map<Text, List<u8>> {
  scenarios.main_host().edit_disk(disk => copy disk.files)
}

pub fn has_folder(path: Str) -> Bool {
  scenarios.main_host().edit_disk(disk => disk.is_folder(path))
}

pub fn copy_folder(from: Path, to: Path) {
  scenarios.main_host().run_function(() => {
    io.make_folders(to)
    for name in io.list_names(from) { io.copy_file("{from}/{name}", "{to}/{name}") }
  })
}

// Does what `cp -al` does.
pub fn copy_as_links(from: Path, to: Path) {
  scenarios.main_host().run_function(() => {
    io.make_folders(to)
    for name in io.list_names(from) { file_details.make_hard_link("{from}/{name}", "{to}/{name}") }
    io.sync(to)
  })
}

pub fn move(from: Path, to: Path) {
  scenarios.main_host().run_function(() => io.rename(from, to))
}

pub fn remove(path: Path) {
  scenarios.main_host().run_function(() => io.remove_tree(path))
}

// Makes a symbolic link, or switches the one that's there in one step.
pub fn link(target: Path, at: Path) {
  scenarios.main_host().run_function(() => {
    file_details.make_symlink(target, "new_link")
    io.rename("new_link", at)
  })
}
