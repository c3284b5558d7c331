// Runs `clock reset` in the real main, on a simulated machine.
import server/scenarios { CommandResult, run_command }
import ./main

fn run(script: Str) -> CommandResult { run_command("db", input: script) }

test "a mistyped year can be put right" with scenarios {
  scenarios.run(main.main, autostart: false, () => {
    mistyped = run("""
      put 1 2027-03-01 Oslo Aurora
      clock 2207-01-07T12:00:00Z
      browse ann
      move 1 2027-04-01
      clock 2027-01-07T12:00:00Z
      clock reset 2027-01-07T12:00:00Z
      status
      browse bo
      """)
    expect mistyped.stderr == "" and mistyped.exit_code == 1 and mistyped.stdout == """
      ann: snapshot 1, expires in 15m0s
        1 2027-03-01 Oslo Aurora
      line 5 refused: the clock can't go back from 2207-01-07T12:00:00.000Z
      removed 1 version and 1 snapshot
      1 listing in 1 version at 2027-01-07T12:00:00.000Z
      bo: snapshot 2, expires in 15m0s
        1 2027-04-01 Oslo Aurora

      """

    too_early = run("clock 2027-01-07T12:10:00Z\nclock reset 1969-12-31T23:59:59Z\nstatus")
    expect too_early.exit_code == 1 and too_early.stdout == """
      line 2 refused: the clock can't be before 1970
      1 listing in 1 version at 2027-01-07T12:10:00.000Z
        snapshot 2, expires in 5m0s

      """

    same_time = run("clock reset 2027-01-07T12:10:00Z\nrestart\nbrowse cy\nstatus")
    expect same_time.exit_code == 0 and same_time.stdout == """
      removed 0 versions and 1 snapshot
      cy: snapshot 3, expires in 15m0s
        1 2027-04-01 Oslo Aurora
      1 listing in 1 version at 2027-01-07T12:10:00.000Z
        snapshot 3, expires in 15m0s

      """
  })
}

test "`clock reset now` comes back from the far future" with scenarios {
  scenarios.run(main.main, autostart: false, () => {
    result = run("clock 9000-01-01T00:00:00Z\nclock reset now\nclock 8000-01-01T00:00:00Z\nstatus")
    expect result.exit_code == 0 and result.stdout == """
      removed 0 versions and 0 snapshots
      0 listings in 0 versions at 8000-01-01T00:00:00.000Z

      """
  })
}
