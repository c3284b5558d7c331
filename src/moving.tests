// What a run does when its store is replaced, moved or removed.
import io
import sim
import server/scenarios { CommandResult, run_command, start_command }
import ./backup { Backup }
import ./machine {
  all_files, aurora, copy_folder, finish, has_folder, kygo, link, listings_in, move, open_run, put,
  remove, run, sigrid, three_concerts, with_no_store, with_store,
}

// Runs a test on a machine whose store, shows, has one concert. The link current leads to it.
fn with_shows(scene: fn()) {
  with_no_store(() => {
    put("shows", aurora)
    link("shows", "current")
    scene()
  })
}

// Puts an up-to-date copy in the place of the store, by a restore or by switching the link.
fn replace_with_copy(store: Str) {
  copy_folder("shows", "backup")
  if store == "current" { return link("backup", "current") }
  remove("shows")
  move("backup", "shows")
}

test "a run stops once its store has been replaced by a copy" with scenarios {
  store = each("shows", "current")
  with_shows(() => {
    first = open_run(store, "commit\n")
    replace_with_copy(store)
    expect run_command(store, input: "put {kygo}\ncommit").stdout == "committed\n"

    result = finish(first, "get 1\ncommit\n")
    expect result.exit_code == 3 and result.stdout == ""
    expect result.stderr.contains("the store was changed")
    expect listings_in(store) == [aurora, kygo]
  })
}

test "after a restart, a run opens the copy that has replaced its store" with scenarios {
  store = each("shows", "current")
  with_shows(() => {
    first = open_run(store, "get 1\nrestart\n")
    replace_with_copy(store)
    put(store, kygo)
    expect finish(first, "get 3\ncommit\n") == CommandResult { stdout: "{kygo}\ncommitted\n" }
  })
}

test "a run that's open doesn't write over a backup that was restored meanwhile" with scenarios {
  with_store(three_concerts, () => {
    backup = Backup.new()
    front_end = open_run("db", "delete 1\ncommit\n")
    expect front_end.stdout() == "committed\n"

    backup.restore()
    result = finish(front_end, "delete 2\ncommit\n")
    expect run("get 1\nget 2")
      == CommandResult { stdout: "1 2027-03-01 Oslo Aurora\n2 2027-03-01 Bergen 'The Owls'\n" }
    expect result == CommandResult {
      exit_code: 3,
      stderr: "listings: the last batch wasn't saved: head was changed during this run\n",
    }
  })
}

// The ways in which the store that's named current can be taken from a run.
type Loss =
  | replaced
  | swapped_for_another
  | overwritten
  | moved
  | removed
  | emptied
  | link_switched
  | link_removed

fn Loss.happen(self) {
  match self {
    :replaced => replace_with_copy("shows")
    :swapped_for_another => {
      move("shows", "away")
      put("shows", kygo)
    }
    :overwritten => {
      put("other", kygo)
      copy_folder("other", "shows")
    }
    :moved => move("shows", "away")
    :removed => remove("shows")
    :emptied => for name in ["head", "log.a"] { remove("shows/{name}") }
    :link_switched => replace_with_copy("current")
    :link_removed => remove("current")
  }
}

// A batch of each kind: one that reads, edits, opens a snapshot, cleans up, is refused or is empty.
const batches: List<Text> = [
  "get 1\n",
  "put {sigrid}\ncommit\n",
  "browse ann\nrestart\n",
  "cleanup\ncommit\n",
  "delete 9\ncommit\n",
  "commit\n",
  "restart\n",
]

test "however a run loses its store, its next batch is neither saved nor answered" with scenarios {
  (loss, batch) = (each(Loss.all), each(batches))
  with_shows(() => {
    process = open_run("current", "commit\n")
    loss.happen()
    files = all_files()

    result = finish(process, batch)
    expect result.exit_code == 3 and result.stdout == "" and result.stderr.contains("was changed")
    expect all_files() == files
  })
}

test "a run that loses its store ends as usual if it has no batch left" with scenarios {
  with_shows(() => {
    process = open_run("current", "commit\n")
    each(Loss.all).happen()
    expect finish(process, "\n# that's all\n") == CommandResult {}
  })
}

test "a run goes on if its store has only been copied, or has been put back" with scenarios {
  with_shows(() => {
    process = open_run("current", "commit\n")
    copy_folder("shows", "backup")
    move("shows", "away")
    move("away", "shows")
    expect finish(process, "put {sigrid}\ncommit\n") == CommandResult { stdout: "committed\n" }
    expect listings_in("shows") == [aurora, sigrid] and listings_in("backup") == [aurora]
  })
}

test "a run that's waiting its turn goes to the store that takes the old one's place"
    with scenarios {
  with_shows(() => {
    _ = open_run("current", "commit\n")
    waiting = start_command("current", piped_input: "put {kygo}".bytes)
    expect waiting.wait_for_exit(5s) is none

    replace_with_copy("current")
    expect waiting.wait_for_exit(1m) == 0
    expect listings_in("backup") == [aurora, kygo]
  })
}

test "whenever in a batch the store is swapped, the batch goes whole to one store, or to neither"
    with scenarios {
  ending = each("commit", "cleanup\ncommit")
  operation = each(1..=80)
  with_shows(() => {
    put("other", kygo)
    (result, swap) = sim.pause_at_file_operation(
      operation,
      1m,
      () => run_command("current", input: "put {sigrid}\n{ending}"),
      _ => link("other", "current"),
    )

    if operation == 80 { expect swap is none }  // So no operation was left out.

    stores = (listings_in("shows"), listings_in("other"))
    if result.exit_code == 0 {
      expect stores == ([aurora, sigrid], [kygo]) or stores == ([aurora], [sigrid, kygo])
    } else {
      expect result.exit_code == 3 and result.stdout == "" and stores == ([aurora], [kygo])
      expect result.stderr.contains("the store was changed")
    }
  })
}

test "a store that was moved away during a restart isn't made anew" with scenarios {
  with_shows(() => {
    process = open_run("shows", "get 1\nrestart\n")
    move("shows", "away")

    result = finish(process, "browse ann\nput {sigrid}\ncommit\n")
    expect result.exit_code == 3 and result.stdout == ""
    expect result.stderr.contains("the store is missing")
    expect not has_folder("shows") and listings_in("away") == [aurora]

    put("shows", kygo)  // A new run still makes one.
    expect listings_in("shows") == [kygo]
  })
}

// Whether there's still a store at the link afterward.
fn Loss.leaves_a_store(self) -> Bool {
  self is :replaced | :swapped_for_another | :overwritten | :link_switched
}

test "after a restart, a run opens whichever store is there, and never makes one" with scenarios {
  (loss, batch) = (each(Loss.all), each(batches.filter(batch => batch != "restart\n")))
  with_shows(() => {
    process = open_run("current", "get 1\nrestart\n")
    loss.happen()
    (files, folders) = (all_files(), [has_folder("shows"), has_folder("current")])

    result = finish(process, batch)
    if loss.leaves_a_store() {
      expect result.stderr == "" and result.stdout != ""
    } else {
      expect result == CommandResult { exit_code: 3, stderr: "listings: the store is missing\n" }
      expect all_files() == files and [has_folder("shows"), has_folder("current")] == folders
    }
  })
}

test "an edit to a store that was moved in during a restart survives a power cut" with scenarios {
  with_shows(() => {
    process = open_run("shows", "get 1\nrestart\n")
    put("other", kygo)
    remove("shows")
    scenarios.main_host().run_function(() => io.rename("other", "shows", durable: false))

    expect finish(process, "put {sigrid}\ncommit\n") == CommandResult { stdout: "committed\n" }
    seed = each(0..9)
    scenarios.main_host().edit_disk(disk => disk.restart(seed))
    expect listings_in("shows") == [sigrid, kygo]
  })
}
