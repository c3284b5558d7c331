// Runs the commands that act on a visitor's latest page in the real main, on a simulated machine.
import server/scenarios { CommandResult, run_command }
import ./backup { Backup }
import ./machine { copy_folder, files_of, finish, open_run, run, with_no_store, with_store }
import ./printed { token_in, without_tokens }

// Runs a test on a store that has listings 1 to 6, on the first six days of March.
fn with_six(scene: fn()) {
  puts = List.filled_by(6, at => "put {at + 1} 2027-03-0{at + 1} Oslo A")
  with_store(puts.join("\n"), scene)
}

const verbs = ["bookmark", "changes", "refresh"]

test "a bookmark gives the same page and tokens in a later run, until it expires" with scenarios {
  (opening, last) = each(
    ("", "browse ann"),
    ("", "browse ann city=Bergen"),
    ("browse ann size=2", "next ann"),
    ("browse ann size=2\nnext ann", "prev ann"),
  )
  with_six(() => {
    printed = run("{opening}\ncommit\n{last}\nrestart\nbookmark ann").stdout
    bookmark = token_in(printed, "bookmark")
    expect run("delete 1\nput 3 2027-04-01 Bergen B\ncleanup").exit_code == 0
    expect printed.cut_text("committed\n").1 == run("resume ann {bookmark}\nbookmark ann").stdout
    expect run("wait 15m\nresume ann {bookmark}").stdout
      == "line 2 refused: the token has expired\n"
  })
}

test "a session that has ended is refused as its tokens are" with scenarios {
  verb = each(verbs)
  (ending, reason) = each(
    ("wait 15m", "the token has expired"),
    ("clock reset 1970-01-01T00:00:00Z", "the token isn't one that this store gave out"),
    ("clock reset 1970-01-01T00:15:00Z", "the token has expired"),
  )
  with_six(() => {
    // Bo's snapshot would last long enough for Ann.
    result = run("browse ann size=2\n{ending}\nbrowse bo ttl=1h\n{verb} ann\nnext ann")
    expect result.stdout.ends_with("line 4 refused: {reason}\nline 5 refused: {reason}\n")
  })
}

test "a latest page is refused if its store was replaced during a restart" with scenarios {
  verb = each(verbs)
  with_six(() => {
    expect run_command("other", input: "browse bo ttl=1h\nwait {each("0s", "15m")}").exit_code == 0
    front_end = open_run("db", "browse ann size=2\nrestart\n")
    expect front_end.stdout().contains("next")
    copy_folder("other", "db")

    refusal = "refused: the token isn't one that this store gave out"
    expect finish(front_end, "{verb} ann\nnext ann\n")
      == CommandResult { exit_code: 1, stdout: "line 3 {refusal}\nline 4 {refusal}\n" }
  })
}

test "`changes` covers the whole search, and alters neither the files nor the page" with scenarios {
  with_six(() => {
    resume = "resume 'ann b' {token_in(run("browse ann size=2").stdout, "next")}"
    edits = "delete 1\nmove 6 2027-02-01\nput 0 2027-03-01 Oslo 'The Owls'\nput 3 2027-03-03 Oslo A"
    expect run(edits).exit_code == 0
    files = Backup.new()
    report = """
      'ann b': 3 changes since snapshot 1
        changed 6 2027-02-01 Oslo A was 2027-03-06 Oslo A
        added 0 2027-03-01 Oslo 'The Owls'
        removed 1 2027-03-01 Oslo A

      """
    pages = run("{resume}\ncommit\nnext 'ann b'").stdout
    expect run("{resume}\nchanges 'ann b'\nnext 'ann b'").stdout
      == pages.replace("committed\n", report)
    expect Backup.new() == files
  })
}

// Returns what a script prints once Ann has been shown listings 3 and 4.
fn run_on_second_page(script: Str) -> Text {
  printed = run("browse ann size=2\nnext ann\ncommit\n{script}").stdout
  printed.cut_text("committed\n").1 else panic("no commit")
}

test "a refresh reports what's before the place, and paging back can end short" with scenarios {
  with_six(() => {
    edits = "move 6 2027-02-01\nmove 1 2027-04-01\ndelete 3\nput 0 2027-03-03 Oslo A"
    expect without_tokens(run_on_second_page("{edits}\nrefresh ann\nprev ann\nprev ann")) == """
      ann: 3 earlier changes since snapshot 1
        changed 6 2027-02-01 Oslo A was 2027-03-06 Oslo A
        added 0 2027-03-03 Oslo A
        changed 1 2027-04-01 Oslo A was 2027-03-01 Oslo A
      ann: snapshot 2, expires in 15m0s
        4 2027-03-04 Oslo A
        5 2027-03-05 Oslo A
        prev
        next
      ann: snapshot 2, expires in 15m0s
        2 2027-03-02 Oslo A
        0 2027-03-03 Oslo A
        prev
        next
      ann: snapshot 2, expires in 15m0s
        6 2027-02-01 Oslo A
        next

      """
  })
}

test "a refreshed page has no prev if all that was before it has gone" with scenarios {
  with_six(() => {
    expect without_tokens(run_on_second_page("delete 1\ndelete 2\nrefresh ann")) == """
      ann: 2 earlier changes since snapshot 1
        removed 1 2027-03-01 Oslo A
        removed 2 2027-03-02 Oslo A
      ann: snapshot 2, expires in 15m0s
        3 2027-03-03 Oslo A
        4 2027-03-04 Oslo A
        next

      """
  })
}

test "with no match from the place on, a refresh and its bookmark show the last" with scenarios {
  with_six(() => {
    printed =
      run_on_second_page("delete 3\ndelete 4\ndelete 5\ndelete 6\nrefresh ann\nbookmark ann")
    page = "ann: snapshot 2, expires in 15m0s\n  1 2027-03-01 Oslo A\n  2 2027-03-02 Oslo A\n"
    expect without_tokens(printed) == "ann: 0 earlier changes since snapshot 1\n{page}bookmark\n"
    expect run("resume ann {token_in(printed, "bookmark")}") == CommandResult { stdout: page }
  })
}

test "a refused refresh opens no snapshot, and leaves the visitor's page" with scenarios {
  with_six(() => {
    expect without_tokens(run_on_second_page("delete 5\nrefresh ann ttl=9000y\nstatus\nnext ann"))
      == """
        line 5 refused: a token can't outlast the year 9999
        5 listings in 6 versions at 1970-01-01T00:00:00.000Z
          snapshot 1, expires in 15m0s
        ann: snapshot 1, expires in 15m0s
          5 2027-03-05 Oslo A
          6 2027-03-06 Oslo A
          prev

        """
  })
}

test "no refresh changes what an earlier token shows, or when it expires" with scenarios {
  (change, options) = (each("", "delete 3"), each("ttl=1s", "ttl=1h", "fresh=1m ttl=1h"))
  with_six(() => {
    resume = "resume ann {token_in(run("browse ann size=2").stdout, "next")}"
    page = run(resume).stdout
    expect run("{resume}\n{change}\nrefresh ann {options}\nwait 14m59s\ncleanup").exit_code == 0
    expect run(resume).stdout == page.replace("in 15m0s", "in 1s")
    expect run("wait 1s\n{resume}").stdout == "line 2 refused: the token has expired\n"
  })
}

test "`changes` lists each kind of difference, and none after a refresh" with scenarios {
  with_no_store(() => {
    result = run("""
      put 1 2027-03-01 Oslo Aurora
      put 2 2027-03-05 Oslo 'The Owls'
      put 3 2027-03-09 Oslo Kite
      browse ann
      delete 1
      move 2 2027-04-01
      put 4 2027-03-01 Bergen Moss
      put 3 2027-03-09 Oslo Kites
      changes ann
      status
      refresh ann
      changes ann
      """)
    expect result.exit_code == 0 and result.stdout == """
      ann: snapshot 1, expires in 15m0s
        1 2027-03-01 Oslo Aurora
        2 2027-03-05 Oslo 'The Owls'
        3 2027-03-09 Oslo Kite
      ann: 4 changes since snapshot 1
        removed 1 2027-03-01 Oslo Aurora
        added 4 2027-03-01 Bergen Moss
        changed 3 2027-03-09 Oslo Kites was 2027-03-09 Oslo Kite
        changed 2 2027-04-01 Oslo 'The Owls' was 2027-03-05 Oslo 'The Owls'
      3 listings in 6 versions at 1970-01-01T00:00:00.000Z
        snapshot 1, expires in 15m0s
      ann: 0 earlier changes since snapshot 1
      ann: snapshot 2, expires in 15m0s
        4 2027-03-01 Bergen Moss
        3 2027-03-09 Oslo Kites
        2 2027-04-01 Oslo 'The Owls'
      ann: 0 changes since snapshot 2

      """
  })
}

test "a listing that leaves or enters the search is removed or added" with scenarios {
  with_no_store(() => {
    result = run("""
      put 1 2027-03-01 Oslo Aurora
      put 2 2027-03-05 Bergen Moss
      put 3 2027-03-09 Oslo Kite
      put 4 2027-03-09 Bergen Fern
      browse ann city=Oslo to=2027-03-31
      move 1 2027-04-01
      put 2 2027-03-05 Oslo Moss
      put 3 2027-03-09 Bergen Kite
      delete 4
      cleanup
      restart
      changes ann
      refresh ann
      """)
    expect result.exit_code == 0 and result.stdout == """
      ann: snapshot 1, expires in 15m0s
        1 2027-03-01 Oslo Aurora
        3 2027-03-09 Oslo Kite
      removed 0 versions and 0 snapshots
      ann: 3 changes since snapshot 1
        removed 1 2027-03-01 Oslo Aurora
        added 2 2027-03-05 Oslo Moss
        removed 3 2027-03-09 Oslo Kite
      ann: 0 earlier changes since snapshot 1
      ann: snapshot 2, expires in 15m0s
        2 2027-03-05 Oslo Moss

      """
  })
}

test "a listing that's put back as it was has no line" with scenarios {
  with_no_store(() => {
    result = run("""
      put 1 2027-03-01 Oslo Aurora
      put 2 2027-03-05 Oslo Moss
      browse ann
      move 1 2027-04-01
      delete 2
      put 3 2027-03-09 Oslo Kite
      browse bo fresh=0s artist=Kite
      move 1 2027-03-01
      put 2 2027-03-05 Oslo Moss
      delete 3
      changes ann
      changes bo
      refresh bo
      """)
    expect result.exit_code == 0 and result.stdout == """
      ann: snapshot 1, expires in 15m0s
        1 2027-03-01 Oslo Aurora
        2 2027-03-05 Oslo Moss
      bo: snapshot 2, expires in 15m0s
        3 2027-03-09 Oslo Kite
      ann: 0 changes since snapshot 1
      bo: 1 change since snapshot 2
        removed 3 2027-03-09 Oslo Kite
      bo: 0 earlier changes since snapshot 2
      bo: snapshot 3, expires in 15m0s

      """
  })
}

test "a refresh picks its snapshot as browse does" with scenarios {
  with_no_store(() => {
    result = run("""
      put 1 2027-03-01 Oslo Aurora
      browse ann
      wait 1m
      move 1 2027-03-02
      browse bo
      wait 10s
      move 1 2027-03-03
      refresh ann fresh=30s ttl=1h
      changes ann
      refresh bo
      status
      """)
    expect result.exit_code == 0 and result.stdout == """
      ann: snapshot 1, expires in 15m0s
        1 2027-03-01 Oslo Aurora
      bo: snapshot 2, expires in 15m0s
        1 2027-03-02 Oslo Aurora
      ann: 0 earlier changes since snapshot 1
      ann: snapshot 2, expires in 1h0m0s
        1 2027-03-02 Oslo Aurora
      ann: 1 change since snapshot 2
        changed 1 2027-03-03 Oslo Aurora was 2027-03-02 Oslo Aurora
      bo: 0 earlier changes since snapshot 2
      bo: snapshot 3, expires in 15m0s
        1 2027-03-03 Oslo Aurora
      1 listing in 3 versions at 1970-01-01T00:01:10.000Z
        snapshot 1, expires in 13m50s
        snapshot 2, expires in 1h0m0s
        snapshot 3, expires in 15m0s

      """
  })
}

test "a visitor who has no page in this run is refused" with scenarios {
  with_no_store(() => {
    expect run("browse ann").exit_code == 0
    result = run("""
      changes ann
      refresh ann
      bookmark ann
      """)
    expect result.exit_code == 1 and result.stdout == """
      line 1 refused: ann has no page
      line 2 refused: ann has no page
      line 3 refused: ann has no page

      """
  })
}

test "a refreshed session has its own life, and is refused after it" with scenarios {
  with_no_store(() => {
    result = run("""
      put 1 2027-03-01 Oslo Aurora
      browse ann ttl=1m
      wait 59s
      refresh ann
      move 1 2027-03-02
      wait 15m
      changes ann
      refresh ann
      bookmark ann
      cleanup
      status
      """)
    expect result.exit_code == 1 and result.stdout == """
      ann: snapshot 1, expires in 1m0s
        1 2027-03-01 Oslo Aurora
      ann: 0 earlier changes since snapshot 1
      ann: snapshot 1, expires in 15m0s
        1 2027-03-01 Oslo Aurora
      line 7 refused: the token has expired
      line 8 refused: the token has expired
      line 9 refused: the token has expired
      removed 1 version and 1 snapshot
      1 listing in 1 version at 1970-01-01T00:15:59.000Z

      """
  })
}

test "an option of refresh other than fresh or ttl is a mistake" with scenarios {
  with_no_store(() => {
    expect run("browse ann\nrefresh ann city=Oslo") == CommandResult {
      exit_code: 2,
      stderr: "listings: line 2: expected fresh or ttl, but found \"city\"\n",
    }
  })
}

// Returns a script that puts Ann on her second page, and a command that prints the store's state.
fn second_page_and_state() -> (Text, Text) {
  resume = "resume ann {token_in(run("browse ann size=2\ndelete 1").stdout, "next")}"
  scenarios.write_file("state", "status\n{resume}\nchanges ann")
  (resume, "db state")
}

test "whatever fails, a refresh is saved whole or not at all" with scenarios {
  set_time_limit(120s)
  with_six(() => {
    (resume, state) = second_page_and_state()
    scenarios.check_all_or_nothing(
      "db",
      input: "{resume}\nrefresh ann",
      reads: [state],
      ignored_files: files_of("db"),
    )
  })
}

test "a refresh and another run act as if one ran after the other" with scenarios {
  other =
    each("move 2 2027-04-01\ncleanup", "refresh ann fresh=1m", "clock reset 1970-01-01T00:00:00Z")
  with_six(() => {
    // These join a snapshot, since a new one's random stamp would make each run's tokens differ.
    (resume, state) = second_page_and_state()
    scenarios.check_concurrent(
      "db",
      "db",
      reads: [state],
      first_input: "{resume}\nrefresh ann fresh=1m ttl=1h\nchanges ann",
      second_input: "{resume}\n{other}",
    )
  })
}
