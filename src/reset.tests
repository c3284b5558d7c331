// Runs `clock reset` in the real main, on a simulated machine.
import tasks
import server/scenarios { CommandResult, check_all_or_nothing }
import ./backup { Backup }
import ./machine { files_of, open_two_snapshots, run, three_concerts, with_no_store, with_store }
import ./printed { token_in }

test "a mistyped year can be put right" with scenarios {
  with_no_store(() => {
    mistyped = run("""
      put 1 2027-03-01 Oslo Aurora
      clock 2207-01-07T12:00:00Z
      browse ann
      move 1 2027-04-01
      clock 2027-01-07T12:00:00Z
      clock reset 2027-01-07T12:00:00Z
      status
      browse bo
      """)
    expect mistyped.stderr == "" and mistyped.exit_code == 1 and mistyped.stdout == """
      ann: snapshot 1, expires in 15m0s
        1 2027-03-01 Oslo Aurora
      line 5 refused: the clock can't go back from 2207-01-07T12:00:00.000Z
      removed 1 version and 1 snapshot
      1 listing in 1 version at 2027-01-07T12:00:00.000Z
      bo: snapshot 2, expires in 15m0s
        1 2027-04-01 Oslo Aurora

      """

    too_early = run("clock 2027-01-07T12:10:00Z\nclock reset 1969-12-31T23:59:59Z\nstatus")
    expect too_early.exit_code == 1 and too_early.stdout == """
      line 2 refused: the clock can't be before 1970
      1 listing in 1 version at 2027-01-07T12:10:00.000Z
        snapshot 2, expires in 5m0s

      """

    same_time = run("clock reset 2027-01-07T12:10:00Z\nrestart\nbrowse cy\nstatus")
    expect same_time.exit_code == 0 and same_time.stdout == """
      removed 0 versions and 1 snapshot
      cy: snapshot 3, expires in 15m0s
        1 2027-04-01 Oslo Aurora
      1 listing in 1 version at 2027-01-07T12:10:00.000Z
        snapshot 3, expires in 15m0s

      """
  })
}

test "`clock reset now` comes back from the far future" with scenarios {
  with_no_store(() => {
    result = run("clock 9000-01-01T00:00:00Z\nclock reset now\nclock 8000-01-01T00:00:00Z\nstatus")
    expect result.exit_code == 0 and result.stdout == """
      removed 0 versions and 0 snapshots
      0 listings in 0 versions at 8000-01-01T00:00:00.000Z

      """
  })
}

const two_concerts = """
  clock 2027-01-07T12:00:00Z
  put 1 2027-03-01 Oslo Aurora
  put 2 2027-03-02 Oslo Sigrid
  """

test "after `clock reset now`, tokens expire by real time again" with scenarios {
  with_store(two_concerts, () => {
    first = run("clock 2207-01-07T12:00:00Z\nclock reset now\nbrowse ann size=1 ttl=1h")
    next = token_in(first.stdout, "next")
    _ = tasks.sleep(59m)
    expect run("clock now\nresume ann {next}").exit_code == 0
    _ = tasks.sleep(1m)
    expect run("clock now\nresume ann {next}").stdout == "line 2 refused: the token has expired\n"
  })
}

test "a token from before a reset never gives a page, even if it had expired" with scenarios {
  before = each("", "wait 15m", "wait 15m\ncleanup", "move 1 2027-04-01")
  time = each("2027-01-07T11:00:00Z", "2027-01-07T12:00:00Z", "2027-01-07T12:01:00Z")
  after = each("", "restart")
  with_store(two_concerts, () => {
    next = token_in(run("browse ann size=1").stdout, "next")

    // Cy's snapshot would last long enough for any of the old tokens.
    result = run("""
      resume bo {next}
      resume ann {next}
      prev ann
      {before}
      clock reset {time}
      {after}
      browse cy ttl=1y
      commit
      next ann
      prev bo
      resume ann {next}
      """)
    refusal = "refused: the token isn't one that this store gave out"
    answers = (result.stdout.cut_text("committed\n").1 else panic("no commit")).lines()
    expect answers.size == 3 and answers.all(answer => answer.ends_with(refusal))
    expect result.stdout.contains("cy: snapshot 2,")
    expect run("resume ann {next}") == CommandResult { exit_code: 1, stdout: "line 1 {refusal}\n" }
  })
}

test "a reset outside the years 1970 to 9999 is refused, and ends no session" with scenarios {
  (time, reason) = each(
    ("1969-12-31T23:59:59.999999Z", "the clock can't be before 1970"),
    ("1970-01-01T00:59:59+01:00", "the clock can't be before 1970"),
    ("9999-12-31T23:59:59.000001Z", "the clock can't pass the year 9999"),
  )
  with_store(two_concerts, () => {
    look = "status\nresume ann {token_in(run("browse ann size=1").stdout, "next")}"
    seen = run(look).stdout
    expect run("clock reset {time}\n{look}")
      == CommandResult { exit_code: 1, stdout: "line 1 refused: {reason}\n{seen}" }
  })
}

test "a reset can reach the start of 1970 and the end of 9999" with scenarios {
  time = each("1970-01-01T00:00:00.000Z", "9999-12-31T23:59:59.000Z")
  with_store(two_concerts, () => {
    expect run("clock reset {time}").exit_code == 0
    expect run("status").stdout == "2 listings in 2 versions at {time}\n"
  })
}

test "a backup from before a reset has its sessions, until it's reset too" with scenarios {
  with_store(two_concerts, () => {
    resume = "resume ann {token_in(run("browse ann size=1").stdout, "next")}"
    page = run(resume)
    backup = Backup.new()
    expect run("clock reset 2027-01-07T12:00:00Z\n{resume}").exit_code == 1

    backup.restore()
    expect run(resume) == page
    expect run("clock reset 2027-01-07T12:00:00Z\n{resume}").exit_code == 1
  })
}

test "whatever fails, a reset is saved whole with its batch, or not at all" with scenarios {
  set_time_limit(120s)
  with_store(three_concerts, () => {
    reads = [open_two_snapshots()]
    expect run("wait 2m").exit_code == 0
    check_all_or_nothing(
      "--require-commit db",
      input: "move 1 2027-04-03\nclock reset 1970-01-01T00:01:00Z\nmove 2 2027-04-03\ncommit",
      reads: reads,
      ignored_files: files_of("db"),
    )
  })
}
