// These tests run the real main on a simulated machine.
import tasks
import server/scenarios {
  CommandResult, check_all_or_nothing, check_concurrent, run_command, start_command,
}
import ./machine {
  files_of, open_run, open_two_snapshots, run, three_concerts, with_no_store, with_store,
}
import ./printed { token_in, without_tokens }

test "a visitor's pages stay steady while an editor moves a concert" with scenarios {
  with_store(three_concerts, () => {
    result =
      run("browse ann size=2\nmove 1 2027-04-01\nwait 1m\nnext ann\nprev ann\nbrowse bo city=Oslo")
    expect result.exit_code == 0 and without_tokens(result.stdout) == """
      ann: snapshot 1, expires in 15m0s
        1 2027-03-01 Oslo Aurora
        2 2027-03-01 Bergen 'The Owls'
        next
      ann: snapshot 1, expires in 14m0s
        3 2027-03-02 Oslo Sigrid
        prev
      ann: snapshot 1, expires in 14m0s
        1 2027-03-01 Oslo Aurora
        2 2027-03-01 Bergen 'The Owls'
        next
      bo: snapshot 2, expires in 15m0s
        3 2027-03-02 Oslo Sigrid
        1 2027-04-01 Oslo Aurora

      """
  })
}

test "a full page with no more matches has no way on, and a made-up token is refused"
    with scenarios {
  with_no_store(() => {
    result = run("""
      put 10 2027-03-02 Oslo Kite
      put 9 2027-03-02 Oslo Moss
      put 0 2027-03-03 Bergen Fern
      put 1 2027-03-01 Oslo Aurora
      put 2 2027-03-04 Oslo Sigrid
      browse ann from=2027-03-02 to=2027-03-03 size=3
      next ann
      prev ann
      resume ann nonsense
      """)
    expect result.exit_code == 1 and result.stdout == """
      ann: snapshot 1, expires in 15m0s
        9 2027-03-02 Oslo Moss
        10 2027-03-02 Oslo Kite
        0 2027-03-03 Bergen Fern
      line 7 refused: ann has no next page
      line 8 refused: ann has no previous page
      line 9 refused: the token isn't one that this store gave out

      """
  })
}

test "visitors share a snapshot that's under 30s old, or that no edit has followed" with scenarios {
  with_no_store(() => {
    result = run("""
      put 1 2027-03-01 Oslo Aurora
      browse ann
      move 1 2027-03-02
      wait 29s
      browse bo
      wait 1s
      browse cy
      wait 10m
      browse di fresh=0s
      """)
    expect result.exit_code == 0 and result.stdout == """
      ann: snapshot 1, expires in 15m0s
        1 2027-03-01 Oslo Aurora
      bo: snapshot 1, expires in 15m0s
        1 2027-03-01 Oslo Aurora
      cy: snapshot 2, expires in 15m0s
        1 2027-03-02 Oslo Aurora
      di: snapshot 2, expires in 15m0s
        1 2027-03-02 Oslo Aurora

      """
  })
}

test "cleanup removes a version between two snapshots once its own has expired" with scenarios {
  with_no_store(() => {
    result = run("""
      put 1 2027-03-01 Oslo Aurora
      browse ann ttl=1h
      move 1 2027-03-02
      browse bo fresh=0s ttl=1m
      move 1 2027-03-03
      browse cy fresh=0s ttl=1h
      move 1 2027-03-04
      wait 59s
      cleanup
      wait 1s
      status
      cleanup
      restart
      status
      """)
    expect result.exit_code == 0 and result.stdout == """
      ann: snapshot 1, expires in 1h0m0s
        1 2027-03-01 Oslo Aurora
      bo: snapshot 2, expires in 1m0s
        1 2027-03-02 Oslo Aurora
      cy: snapshot 3, expires in 1h0m0s
        1 2027-03-03 Oslo Aurora
      removed 0 versions and 0 snapshots
      1 listing in 4 versions at 1970-01-01T00:01:00.000Z
        snapshot 1, expires in 59m0s
        snapshot 2, expired
        snapshot 3, expires in 59m0s
      removed 1 version and 1 snapshot
      1 listing in 3 versions at 1970-01-01T00:01:00.000Z
        snapshot 1, expires in 59m0s
        snapshot 3, expires in 59m0s

      """
  })
}

test "a visitor's name can't pass for a token or a listing" with scenarios {
  name = each("next door", "  next FORGED", "  7 2027-01-01 Oslo Fake #")
  with_store(three_concerts, () => {
    expect run("browse '{name}' to=2027-01-01").stdout == "'{name}': snapshot 1, expires in 15m0s\n"
  })
}

const demo: [u8] = embed "../examples/demo.txt"

test "the demo does what its comments say" with scenarios {
  with_no_store(() => {
    result = run_command("db", input: demo)
    expect result.exit_code == 0
    for line in [
      "bo: snapshot 1,",
      "cy: snapshot 2,",
      "5 2027-03-09",
      "removed 1 version and 1 snapshot",
    ] {
      expect result.stdout.contains(line)
    }
  })
}

test "a token works in later runs, both ways, until it expires" with scenarios {
  with_store(three_concerts, () => {
    first = run("browse ann size=2")
    next = token_in(first.stdout, "next")
    expect run("delete 3\ndelete 1\ncleanup").stdout == "removed 0 versions and 0 snapshots\n"

    second = run("resume bo {next}")
    expect second.stdout.contains("3 2027-03-02 Oslo Sigrid")
    expect run("resume ann {token_in(second.stdout, "prev")}") == first

    // A later visitor keeps the snapshot open, but not this token alive.
    expect run("wait 10s\nbrowse cy\nwait 14m50s").stdout.starts_with("cy: snapshot 1")
    expect run("resume ann {next}")
      == CommandResult { exit_code: 1, stdout: "line 1 refused: the token has expired\n" }
    expect run("wait 10s\nstatus\ncleanup\nstatus").stdout == """
      1 listing in 3 versions at 1970-01-01T00:15:10.000Z
        snapshot 1, expired
      removed 2 versions and 1 snapshot
      1 listing in 1 version at 1970-01-01T00:15:10.000Z

      """
  })
}

test "another store's token is refused, even if that store has the same listings" with scenarios {
  with_store(three_concerts, () => {
    theirs =
      token_in(run_command("other", input: "{three_concerts}\nbrowse ann size=1").stdout, "next")
    expect run("browse ann size=1").exit_code == 0
    expect run("resume ann {theirs}").stdout
      == "line 1 refused: the token isn't one that this store gave out\n"
  })
}

test "a refused command changes nothing, and the script goes on" with scenarios {
  with_store(three_concerts, () => {
    result = run("""
      move 9 2027-01-01
      delete 9
      next ann
      clock 1969-12-31T23:59:59Z
      wait 9000y
      browse ann ttl=9000y
      get 2
      status
      """)
    expect result.exit_code == 1 and result.stdout == """
      line 1 refused: there's no listing 9
      line 2 refused: there's no listing 9
      line 3 refused: ann has no next page
      line 4 refused: the clock can't go back from 1970-01-01T00:00:00.000Z
      line 5 refused: the clock can't pass the year 9999
      line 6 refused: a token can't outlast the year 9999
      2 2027-03-01 Bergen 'The Owls'
      3 listings in 3 versions at 1970-01-01T00:00:00.000Z

      """
  })
}

test "the clock can stand still, and reach the end of the year 9999" with scenarios {
  with_store(three_concerts, () => {
    result = run("""
      wait 0s
      clock 9999-12-31T23:59:58Z
      browse ann size=1 ttl=1s
      restart
      next ann
      wait 1s
      wait 1s
      cleanup
      restart
      next ann
      """)
    expect without_tokens(result.stdout) == """
      ann: snapshot 1, expires in 1s
        1 2027-03-01 Oslo Aurora
        next
      ann: snapshot 1, expires in 1s
        2 2027-03-01 Bergen 'The Owls'
        prev
        next
      line 7 refused: the clock can't pass the year 9999
      removed 0 versions and 1 snapshot
      line 10 refused: the token has expired

      """
  })
}

test "near the end of 9999, `clock now` and what would pass that year are refused" with scenarios {
  with_no_store(() => {
    result = run("""
      clock 9999-12-31T23:59:58Z
      clock now
      browse ann ttl=2s
      browse ann ttl=1s
      wait 2s
      """)
    expect result.exit_code == 1 and result.stdout == """
      line 2 refused: the clock can't go back from 9999-12-31T23:59:58.000Z
      line 3 refused: a token can't outlast the year 9999
      ann: snapshot 1, expires in 1s
      line 5 refused: the clock can't pass the year 9999

      """
  })
}

test "a mistake in a script undoes its batch, but not an earlier one" with scenarios {
  with_store(three_concerts, () => {
    expect run("delete 1\ncommit\ndelete 2\nmove 3") == CommandResult {
      exit_code: 2,
      stdout: "committed\n",
      stderr: "listings: line 4: usage: move ID DATE\n",
    }

    expect run("get 1\nget 2").stdout
      == "line 1 refused: there's no listing 1\n2 2027-03-01 Bergen 'The Owls'\n"
  })
}

test "a # cuts an unquoted name short, and a day that doesn't exist is a mistake" with scenarios {
  with_no_store(() => {
    result = run("""
      put 1 2027-03-01 Oslo Blink #182
      put 2 2027-03-02 Oslo 'Blink #182'
      commit
      delete 1
      move 2 2027-02-29
      """)
    expect result.exit_code == 2 and result.stdout == "committed\n"
    expect result.stderr.contains("line 5")
    expect run("get 1\nget 2")
      == CommandResult { stdout: "1 2027-03-01 Oslo Blink\n2 2027-03-02 Oslo 'Blink #182'\n" }
  })
}

test "clock now expires tokens by real time" with scenarios {
  with_store(three_concerts, () => {
    next = token_in(run("clock now\nbrowse ann size=1 ttl=1h").stdout, "next")
    _ = tasks.sleep(59m)
    expect run("clock now\nresume ann {next}").exit_code == 0
    _ = tasks.sleep(1m)
    expect run("clock now\nresume ann {next}").stdout == "line 2 refused: the token has expired\n"
  })
}

test "a missing script, a damaged store and lost output are each reported" with scenarios {
  with_store(three_concerts, () => {
    expect run_command("db x")
      == CommandResult { exit_code: 2, stderr: "listings: \"x\": no such file or folder\n" }

    process = start_command("db", piped_input: "status".bytes)
    process.close_output()
    expect process.wait_for_exit(1m) == 3

    scenarios.write_file("db/log.a", "")
    expect run("status") == CommandResult {
      exit_code: 3,
      stderr: "listings: the store is damaged: log.a is missing or cut short\n",
    }
  })
}

test "an empty script doesn't make a store over a log that has no head" with scenarios {
  scenarios.run(main, autostart: false, files: [("db/log.a", "left over")], () => {
    expect run("")
      == CommandResult { exit_code: 3, stderr: "listings: the store is damaged: head is missing\n" }
  })
}

// Each of these can be run twice with the same effect as once. After `open_two_snapshots`,
// `clean_up` ends the second snapshot.
table Job         | script: Str {
  edit_and_browse | "move 1 2027-04-01\nput 4 2027-03-03 Oslo Susanne\nbrowse bo fresh=0s"
  clean_up        | "clock 1970-01-01T00:10:00Z\nmove 2 2027-04-02\ncleanup"
  reset           | "move 1 2027-04-03\nclock reset 1970-01-01T00:01:00Z\nmove 2 2027-04-03"
  look            | "get 1\nget 2"
}

test "whatever fails, a batch is saved whole or not at all, and old tokens work" with scenarios {
  set_time_limit(120s)
  job = each(Job.edit_and_browse, Job.clean_up)
  with_store(three_concerts, () => {
    reads = [open_two_snapshots()]
    check_all_or_nothing("db", input: job.script, reads: reads, ignored_files: files_of("db"))
  })
}

// Ends the second of `open_two_snapshots`, and writes enough for the store to clean up unasked.
fn flood() -> Text {
  "clock 1970-01-01T00:10:00Z\nput 9 2027-03-01 Oslo {"x".repeat(64 * 1024)}\ndelete 9\n"
}

test "a live token keeps its pages through a cleanup that nobody asked for" with scenarios {
  with_store(three_concerts, () => {
    next = token_in(run("browse ann size=2").stdout, "next")
    expect run("move 2 2027-03-20\nbrowse cy fresh=0s ttl=5m\ndelete 2\ndelete 3").exit_code == 0

    // The token is followed in the run that cleaned up, and again from the rewritten files.
    look = "status\nresume ann {next}\nprev ann\n"
    seen = """
      1 listing in 3 versions at 1970-01-01T00:10:00.000Z
        snapshot 1, expires in 5m0s
      ann: snapshot 1, expires in 5m0s
        3 2027-03-02 Oslo Sigrid
        prev
      ann: snapshot 1, expires in 5m0s
        1 2027-03-01 Oslo Aurora
        2 2027-03-01 Bergen 'The Owls'
        next

      """
    expect without_tokens(run("{flood()}commit\n{look}").stdout) == "committed\n{seen}"
    expect without_tokens(run(look).stdout) == seen
  })
}

test "whatever fails in a cleanup that nobody asked for, old tokens work" with scenarios {
  // After one cleanup, the next writes log.a in place of log.b.
  earlier = each("", "cleanup")
  with_store(three_concerts, () => {
    expect run(earlier).exit_code == 0
    check_all_or_nothing(
      "db",
      input: flood(),
      reads: [open_two_snapshots()],
      ignored_files: files_of("db"),
    )
  })
}

test "whatever fails, a new store can still be made" with scenarios {
  with_no_store(() => {
    scenarios.write_file("state", "status")
    check_all_or_nothing(
      "db",
      input: three_concerts,
      reads: ["db state"],
      ignored_files: files_of("db"),
    )
  })
}

test "two runs at once act as if one ran after the other" with scenarios {
  (first, second) = (each(Job.all), each(Job.all))
  with_store(three_concerts, () => {
    check_concurrent(
      "db",
      "db",
      reads: [open_two_snapshots()],
      first_input: first.script,
      second_input: second.script,
    )
  })
}

test "a token that's been printed survives a power cut in the middle of the run" with scenarios {
  with_store(three_concerts, () => {
    process = open_run("db", "browse ann size=2\nmove 3 2027-01-01\ncommit\ndelete 1\n")
    expect process.stdout().ends_with("committed\n")
    scenarios.main_host().power_loss()

    result = run("get 1\nget 3\nresume ann {token_in(process.stdout(), "next")}")
    expect without_tokens(result.stdout) == """
      1 2027-03-01 Oslo Aurora
      3 2027-01-01 Oslo Sigrid
      ann: snapshot 1, expires in 15m0s
        3 2027-03-02 Oslo Sigrid
        prev

      """
  })
}

test "a STORE that ends in /. means the same as one without it, even for a new store"
    with scenarios {
  ending = each("/.", "/./.", "//.", "/./", "/")
  store = each("db", "./db", "new", "deep/new")
  with_store(three_concerts, () => {
    spelled = "--require-commit {store}{ending}"
    expect run_command(spelled, input: "put 4 2027-03-04 Oslo Kygo\nrestart\nrestart\ncommit")
      == CommandResult { stdout: "committed\n" }

    look = "get 1\nget 4\nrestart\nstatus\nrestart\n\n# nothing more\n"
    seen = run_command(store, input: look)
    expect seen.stdout.contains("4 2027-03-04 Oslo Kygo")
    expect run_command(spelled, input: look) == seen
  })
}

test "other spellings of STORE, and restarts with nothing after them, change no answer"
    with scenarios {
  with_no_store(() => {
    expect run_command("shows", input: "put 1 2027-03-01 Oslo Aurora\nbrowse ann\n").stdout
      == "ann: snapshot 1, expires in 15m0s\n  1 2027-03-01 Oslo Aurora\n"
    expect run_command("shows/.", input: "get 1\nput 2 2027-03-02 Oslo Sigrid\nrestart\nstatus\n")
      == CommandResult {
        stdout: """
          1 2027-03-01 Oslo Aurora
          2 listings in 2 versions at 1970-01-01T00:00:00.000Z
            snapshot 1, expires in 15m0s

          """,
      }

    script = "delete 1\ncleanup\nget 2\nrestart\n\n# nothing more\n"
    expect run_command("--require-commit ./shows/./.", input: script)
      == CommandResult { stdout: "removed 0 versions and 0 snapshots\n2 2027-03-02 Oslo Sigrid\n" }
    expect run_command("shows", input: "get 1\nget 2\nrestart\n") == CommandResult {
      exit_code: 1,
      stdout: "line 1 refused: there's no listing 1\n2 2027-03-02 Oslo Sigrid\n",
    }

    expect run_command("--require-commit shows", input: "get 2\nrestart\n# one more\ndelete 2\n")
      == CommandResult {
        exit_code: 2,
        stdout: "2 2027-03-02 Oslo Sigrid\n",
        stderr: "listings: the last batch had no `commit`, so none of it ran\n",
      }
  })
}
