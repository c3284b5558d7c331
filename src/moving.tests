// What a run does when its store is replaced, moved or removed.
import server/scenarios { CommandResult, run_command }
import ./machine {
  aurora, copy_folder, finish, kygo, link, listings_in, move, open_run, put, remove,
}
import ./main

// Runs a test on a machine whose store, shows, has one concert. The link current leads to it.
fn with_shows(scene: fn()) {
  scenarios.run(main.main, autostart: false, () => {
    put("shows", aurora)
    link("shows", "current")
    scene()
  })
}

// Puts an up-to-date copy in the place of the store, by a restore or by switching the link.
fn replace_with_copy(store: Str) {
  copy_folder("shows", "backup")
  if store == "current" { return link("backup", "current") }
  remove("shows")
  move("backup", "shows")
}

test "a run stops once its store has been replaced by a copy" with scenarios {
  store = each("shows", "current")
  with_shows(() => {
    first = open_run(store, "commit\n")
    replace_with_copy(store)
    expect run_command(store, input: "put {kygo}\ncommit").stdout == "committed\n"

    result = finish(first, "get 1\ncommit\n")
    expect result.exit_code == 3 and result.stdout == ""
    expect result.stderr.contains("the store was changed")
    expect listings_in(store) == [aurora, kygo]
  })
}

test "after a restart, it opens the copy" with scenarios {
  store = each("shows", "current")
  with_shows(() => {
    first = open_run(store, "get 1\nrestart\n")
    replace_with_copy(store)
    put(store, kygo)
    expect finish(first, "get 3\ncommit\n") == CommandResult { stdout: "{kygo}\ncommitted\n" }
  })
}
