// A run with nothing left to do never waits for the store.
import server/scenarios { CommandResult, becomes_true, run_command, start_command, write_file }
import ./machine { aurora, finish, listings_in, open_run, put, sigrid, with_no_store }

// Lines that ask for nothing.
table Idle | text: Str {
  blank    | ""
  comment  | "  # commit"
  restart  | "restart"
}

test "a run that has nothing left to do ends while another has the store" (
  lines: List<Idle>,
  has_begun: Bool,
  requires_commit: Bool,
) with scenarios {
  arguments = if requires_commit { "--require-commit shows" } else { "shows" }
  with_no_store(() => {
    put("shows", aurora)
    idle = if has_begun {
      open_run(arguments, "get 1\nrestart\n")
    } else {
      start_command(arguments)
    }

    _ = open_run("shows", "commit\n")
    expect finish(idle, lines.map(line => line.text).join("\n")) == CommandResult {}
  })
}

test "one that does have more to do waits its turn, even for a lone commit" with scenarios {
  (opening, batch) = (each("", "restart\n"), each("commit\n", "get 2\ncommit\n"))
  with_no_store(() => {
    holder = open_run("shows", "commit\n")
    waiting = start_command("shows")
    waiting.type_text("{opening}{batch}")
    expect scenarios.consistently(5s, () => waiting.stdout() == "")

    expect finish(holder, "put {sigrid}") == CommandResult {}
    expect becomes_true(1m, () => waiting.stdout().ends_with("committed\n"))
    expect finish(waiting, "") == CommandResult {}
  })
}

test "a script with nothing to do still makes a missing store, and reports a damaged one"
    with scenarios {
  (arguments, script) = (each("shows", "--require-commit shows"), each("", "# none", "restart"))
  with_no_store(() => {
    expect run_command(arguments, input: script) == CommandResult {}
    expect scenarios.read_file_bytes("shows/head") is not none and listings_in("shows").is_empty()

    write_file("shows/head", "")
    expect run_command(arguments, input: script) == CommandResult {
      exit_code: 3,
      stderr: "listings: the store is damaged: head doesn't match its checksum\n",
    }
  })
}
