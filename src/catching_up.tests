// Runs the commands that act on a visitor's latest page in the real main, on a simulated machine.
import server/scenarios { CommandResult, becomes_true, run_command, start_command }
import ./backup { Backup }
import ./main
import ./printed { token_in }

fn run(script: Str) -> CommandResult { run_command("db", input: script) }

fn with_no_store(scene: fn()) { scenarios.run(main.main, autostart: false, scene) }

// Runs a test on a store that has listings 1 to 6, on the first six days of March.
fn with_six(scene: fn()) {
  with_no_store(() => {
    puts = List.filled_by(6, at => "put {at + 1} 2027-03-0{at + 1} Oslo A")
    expect run(puts.join("\n")) == CommandResult {}
    scene()
  })
}

const verbs = ["bookmark", "changes"]

test "a bookmark gives the same page and tokens in a later run, until it expires" with scenarios {
  (opening, last) = each(
    ("", "browse ann"),
    ("", "browse ann city=Bergen"),
    ("browse ann size=2", "next ann"),
    ("browse ann size=2\nnext ann", "prev ann"),
  )
  with_six(() => {
    printed = run("{opening}\ncommit\n{last}\nrestart\nbookmark ann").stdout
    bookmark = token_in(printed, "bookmark")
    expect run("delete 1\nput 3 2027-04-01 Bergen B\ncleanup").exit_code == 0
    expect printed.cut_text("committed\n").1 == run("resume ann {bookmark}\nbookmark ann").stdout
    expect run("wait 15m\nresume ann {bookmark}").stdout
      == "line 2 refused: the token has expired\n"
  })
}

test "a session that has ended is refused as its tokens are" with scenarios {
  verb = each(verbs)
  (ending, reason) = each(
    ("wait 15m", "the token has expired"),
    ("clock reset 1970-01-01T00:00:00Z", "the token isn't one that this store gave out"),
    ("clock reset 1970-01-01T00:15:00Z", "the token has expired"),
  )
  with_six(() => {
    // Bo's snapshot would last long enough for Ann.
    result = run("browse ann size=2\n{ending}\nbrowse bo ttl=1h\n{verb} ann\nnext ann")
    expect result.stdout.ends_with("line 4 refused: {reason}\nline 5 refused: {reason}\n")
  })
}

test "so is a page from a store that another has replaced during a restart" with scenarios {
  verb = each(verbs)
  with_six(() => {
    expect run_command("other", input: "browse bo ttl=1h\nwait {each("0s", "15m")}").exit_code == 0
    front_end = start_command("db")
    front_end.type_text("browse ann size=2\nrestart\n")
    expect becomes_true(1m, () => front_end.stdout().contains("next"))
    for name in ["head", "log.a"] {
      contents = scenarios.read_file_bytes("other/{name}") else panic("no {name}")
      scenarios.write_file("db/{name}", contents)
    }

    front_end.type_text("{verb} ann\nnext ann\n")
    front_end.close_input()
    expect front_end.wait_for_exit(1m) == 1
    refusal = "refused: the token isn't one that this store gave out"
    expect front_end.stdout().ends_with("line 3 {refusal}\nline 4 {refusal}\n")
  })
}

test "`changes` covers the whole search, and alters neither the files nor the page" with scenarios {
  with_six(() => {
    resume = "resume 'ann b' {token_in(run("browse ann size=2").stdout, "next")}"
    edits = "delete 1\nmove 6 2027-02-01\nput 0 2027-03-01 Oslo 'The Owls'\nput 3 2027-03-03 Oslo A"
    expect run(edits).exit_code == 0
    files = Backup.new()
    report = """
      'ann b': 3 changes since snapshot 1
        changed 6 2027-02-01 Oslo A was 2027-03-06 Oslo A
        added 0 2027-03-01 Oslo 'The Owls'
        removed 1 2027-03-01 Oslo A

      """
    pages = run("{resume}\ncommit\nnext 'ann b'").stdout
    expect run("{resume}\nchanges 'ann b'\nnext 'ann b'").stdout
      == pages.replace("committed\n", report)
    expect Backup.new() == files
  })
}
