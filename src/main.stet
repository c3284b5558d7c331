// listings [--require-commit] STORE [SCRIPT]
//
// Runs a script in batches. A batch is read and checked, then run, then saved, and only then are
// its answers printed. So nobody is shown a token or an edit that a crash could take back.
import cli
import io
import system
import ./answers
import ./database { Database }
import ./held_folder { HeldFolder, Missing }
import ./journal { Changed, Damaged }
import ./runner
import ./script { Command }
import ./sessions { Visitors }

// Runs a script of edits and browsing sessions on the store in the folder STORE, which is made if
// it's missing. With no SCRIPT, it reads standard input. The commands, one on each line, are:
//
//     put ID DATE CITY ARTIST | move ID DATE | delete ID | get ID
//     browse VISITOR [size=10 city= artist= from= to= fresh=30s ttl=15m]
//     next VISITOR | prev VISITOR | resume VISITOR TOKEN | bookmark VISITOR
//     changes VISITOR | refresh VISITOR [fresh=0s ttl=15m]
//     wait DURATION | clock TIME | clock now | clock reset TIME | clock reset now
//     cleanup | status | commit | restart
data Options {
  store: cli.File,
  script: cli.File?,
  require_commit: Bool,  // only run a batch that commit or restart ends, as a pipe needs
}

Options is cli.Cli { store as "STORE", script as "SCRIPT" }

// The claims on a batch and on a commit cover all that's printed or written, apart from the help
// and the opening of a store.
claim never uses Stdout except [run_batch, cli.read, cli.report]
claim never uses files except [files.read, open_or_create, reopen, Database.commit]

// What ends a run early. Each holds the message for the user.
type Failure = bad_script(Text) | bad_store(Text) | lost_output(Text)

type Ending = commit | restart | end_of_script

// Each command comes with its line's number.
type Batch { commands: List<(Int, Command)>, ending: Ending }

// Whether there's nothing to run, and nothing to answer.
fn Batch.is_idle(self) -> Bool { @commands.is_empty() and @ending is not :commit }

// How a run stands with its store between two batches.
type Hold =
  | unused          // There's been no batch yet. Only the first may make the store.
  | kept(Database)  // The last batch ended in `commit`, so other runs are still locked out.
  | released        // Other runs may have their turn.

fn read_batch(edit input: io.Reader, edit line_number: Int, require_commit: Bool) -> Batch {
  var commands = List<(Int, Command)>()
  loop {
    next = input.read_line() catch e { fail Failure.bad_script("{e}") }
    text = next else {
      if require_commit and not commands.is_empty() {
        fail Failure.bad_script("the last batch had no `commit`, so none of it ran")
      }

      return Batch { commands, ending: :end_of_script }
    }

    line_number += 1
    line = script.parse(text) catch e {
      // The line may have been cut short. Reading on to find out could wait for good on a pipe.
      note = if require_commit { "; the last batch had no `commit` before this line" } else { "" }
      fail Failure.bad_script("line {line_number}: {e.message}{note}")
    }

    match take line {
      :blank => {}
      :command(command) => commands.push((line_number, command))
      :commit => return Batch { commands, ending: :commit }
      :restart => return Batch { commands, ending: :restart }
    }
  }
}

// Returns the store that this batch is to run on, or none if the batch needn't run.
fn store_for(batch: Batch, take hold: Hold, folder: Path) -> Database? {
  match take hold {
    :unused if batch.is_idle() => {
      // Even an empty script makes a missing store, unless another run is seeing to it.
      open_or_create(folder, wait: 0s).close() catch io.Error { reason: :busy, .. } {}
      none
    }
    :unused => open_or_create(folder, wait: forever)
    :released => if batch.is_idle() { none } else { reopen(folder) }

    // Even a lone `restart` is run, so that it checks the store before letting go of it.
    :kept(db) => if batch.is_idle() and batch.ending is :end_of_script { none } else { db }
  } catch e {
    fail Failure.bad_store(match e {
      Missing(_) => "the store is missing"
      Damaged(damage) => "the store is damaged: {damage.reason}"
      io.Error(cause) => "can't open the store: {cause}"
    })
  }
}

fn open_or_create(folder: Path, wait: Duration) -> Database {
  held = HeldFolder.make(folder, wait)
  journal.create_if_missing(held)
  Database.open(held)
}

fn reopen(folder: Path) -> Database { Database.open(HeldFolder.find(folder)) }

// Returns the commands' answers. It clears `is_all_done` if one is refused.
fn run_and_commit(
  take commands: List<(Int, Command)>,
  edit db: Database,
  edit visitors: Visitors,
  edit is_all_done: Bool,
) -> Text {
  claim if succeeds and (old db).is_savable() { db.store.is_saved_as(db.saved()) }
  claim db.store.preserves(old db.store) or any line in old commands { line.1 is :reset_clock(_) }
  claim runner.run.calls.size == (old commands).size

  var output = ""
  for (line_number, command) in take commands {
    invariant if (old db).is_savable() { db.is_savable() }

    answer = runner.run(command, edit db, edit visitors) catch refused {
      is_all_done = false
      answers.refusal(line_number, refused)
    }

    output.add(answer)
  }

  db.commit() catch e {
    fail Failure.bad_store(match e {
      Changed(change) => "the last batch wasn't saved: {change.reason}"
      Damaged(damage) => "the last batch wasn't saved: {damage.reason}"
      io.Error(cause) => "the last batch may not have been saved: {cause}"
    })
  }

  output
}

// Runs, saves and answers a batch. Only a `commit` keeps the store for the next one.
fn run_batch(
  take batch: Batch,
  take db: Database,
  edit visitors: Visitors,
  edit is_all_done: Bool,
) -> Hold {
  // Every command is run, and then saved, before any answer is printed.
  claim before io.write_stdout(_) { Database.commit returned _ }
  claim before runner.run(_, _, _) { not Database.commit called }
  claim never uses Stdout except [io.write_stdout]

  // A slow reader holds up no other run, unless the script has kept the store by a `commit`.
  claim before io.write_stdout(_) { (old batch).ending is :commit or Database.close called }

  var output = run_and_commit(take batch.commands, edit db, edit visitors, edit is_all_done)
  hold: Hold = if batch.ending is :commit {
    output.add("committed\n")
    :kept(db)
  } else {
    db.close()
    :released
  }

  io.write_stdout(output) catch e {
    fail Failure.lost_output("the last batch was saved, but its answers were lost: {e}")
  }

  hold
}

// Returns false if any command was refused.
fn run_script(folder: Path, file: Path?, require_commit: Bool) -> Bool {
  // If a commit is required, no command runs just because the input ended.
  claim before run_batch(started, _, _, _) {
    not require_commit or started.ending is :commit | :restart
  }

  // A run that has used its store never makes another.
  claim before io.make_folders(_, _) { not run_batch called }
  claim before journal.create_if_missing(_) { not run_batch called }

  // A run only waits for the store once it has read a command, or a `commit` to answer.
  claim before io.lock(_, wait, _) {
    wait == 0s
      or (last read_batch returned asked and (asked.commands.size > 0 or asked.ending is :commit))
  }

  var input = io.reader_or_stdin(file) catch e { fail Failure.bad_script("{e}") }
  var line_number = 0, visitors = Visitors.new(), is_all_done = true
  var hold = Hold.unused
  loop {
    invariant if hold is :unused { not run_batch called }

    // The store is only locked once there's a batch, so that one run can be piped into another.
    batch = read_batch(edit input, edit line_number, require_commit)
    is_last = batch.ending is :end_of_script
    hold = match store_for(batch, hold, folder) {
      some(db) => run_batch(batch, db, edit visitors, edit is_all_done)
      none => :released
    }

    if is_last { return is_all_done }
  }
}

// Locking a folder adds a slash to its Path, which is invalid if that ends in `/.`. Nor can the dot
// be cut off as text, since only an argument that's still a Setting is trusted to name any folder.
// So this adds the slash to the Setting, and `shows/./` then becomes the Path `shows/`.
fn folder_path(store: cli.File) -> Path {
  if not store.text().ends_with("/.") { return store.path() }
  with_slash: system.Setting = "{store.setting()}/"
  "{with_slash}"
}

fn main() -> u8 {
  options = cli.read<Options>("listings") catch e { return cli.report(e) }
  is_all_done = run_script(
    folder_path(options.store),
    options.script?.path(),
    options.require_commit,
  ) catch failure {
    (exit_code, message) = match failure {
      :bad_script(message) => (u8(2), message)
      :bad_store(message) | :lost_output(message) => (u8(3), message)
    }

    return io.report(exit_code, "listings: {system.unquoted_line(message)}")
  }

  if is_all_done { 0 } else { 1 }
}
