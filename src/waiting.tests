// Runs take turns with a store, but one with nothing left to do never waits for it.
import server/scenarios { CommandResult, becomes_true, run_command, start_command, write_file }
import ./machine {
  aurora, finish, listings_in, open_run, put, sigrid, three_concerts, with_no_store, with_store,
}

test "a run keeps the store through a commit, and reads it again after a restart" with scenarios {
  with_store(three_concerts, () => {
    front_end = open_run("db", "delete 1\ncommit\n")
    expect front_end.stdout() == "committed\n"

    editor = start_command("db", piped_input: "move 2 2027-04-01\nget 2".bytes)
    expect scenarios.consistently(1m, () => editor.stdout() == "")

    front_end.type_text("restart\n")
    expect editor.wait_for_exit(1m) == 0
    front_end.type_text("get 2\ncommit\n")
    expect becomes_true(
      1m,
      () => front_end.stdout() == "committed\n2 2027-04-01 Bergen 'The Owls'\ncommitted\n",
    )
  })
}

// Lines that ask for nothing.
table Idle | text: Str {
  blank    | ""
  comment  | "  # commit"
  restart  | "restart"
}

test "a run that has nothing left to do ends while another has the store" (
  lines: List<Idle>,
  has_begun: Bool,
  requires_commit: Bool,
) with scenarios {
  arguments = if requires_commit { "--require-commit shows" } else { "shows" }
  with_no_store(() => {
    put("shows", aurora)
    idle = if has_begun {
      open_run(arguments, "get 1\nrestart\n")
    } else {
      start_command(arguments)
    }

    _ = open_run("shows", "commit\n")
    expect finish(idle, lines.map(line => line.text).join("\n")) == CommandResult {}
  })
}

test "a run that has more to do waits its turn, even for a lone commit" with scenarios {
  (opening, batch) = (each("", "restart\n"), each("commit\n", "get 2\ncommit\n"))
  with_no_store(() => {
    holder = open_run("shows", "commit\n")
    waiting = start_command("shows")
    waiting.type_text("{opening}{batch}")
    expect scenarios.consistently(5s, () => waiting.stdout() == "")

    expect finish(holder, "put {sigrid}") == CommandResult {}
    expect becomes_true(1m, () => waiting.stdout().ends_with("committed\n"))
    expect finish(waiting, "") == CommandResult {}
  })
}

test "a script with nothing to do still makes a missing store, and reports a damaged one"
    with scenarios {
  (arguments, script) = (each("shows", "--require-commit shows"), each("", "# none", "restart"))
  with_no_store(() => {
    expect run_command(arguments, input: script) == CommandResult {}
    expect scenarios.read_file_bytes("shows/head") is not none and listings_in("shows").is_empty()

    write_file("shows/head", "")
    expect run_command(arguments, input: script) == CommandResult {
      exit_code: 3,
      stderr: "listings: the store is damaged: head doesn't match its checksum\n",
    }
  })
}
