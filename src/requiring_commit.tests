// With --require-commit, only a batch that was finished is run.
import server/scenarios { CommandResult, run_command, start_command }
import ./machine { run, three_concerts, with_no_store, with_store }
import ./printed { without_tokens }

fn run_requiring_commit(script: [u8]) -> CommandResult {
  run_command("--require-commit db", input: script)
}

test "with --require-commit, a request that's cut short does nothing" with scenarios {
  with_no_store(() => {
    cut_short = run_requiring_commit("""
      put 12 2027-03-01 Oslo Aurora
      put 123 2027-03-02 Oslo 'The Owls'
      commit
      get 12
      move 123 2027-04-01
      delete 12
      """)
    expect run("get 12\nget 123")
      == CommandResult { stdout: "12 2027-03-01 Oslo Aurora\n123 2027-03-02 Oslo 'The Owls'\n" }
    expect cut_short == CommandResult {
      exit_code: 2,
      stdout: "committed\n",
      stderr: "listings: the last batch had no `commit`, so none of it ran\n",
    }

    expect run_requiring_commit("delete 123\nrestart\nget 123\nget 12\ncommit") == CommandResult {
      exit_code: 1,
      stdout: "line 3 refused: there's no listing 123\n12 2027-03-01 Oslo Aurora\ncommitted\n",
    }
  })
}

test "with --require-commit, a script can be empty, or end in blanks and comments" with scenarios {
  edits = "put 1 2027-03-01 Oslo Aurora\nget 1\nrestart\n\n# that's all\n"
  with_no_store(() => {
    scenarios.write_file("edits.txt", edits)
    expect run_requiring_commit(each("", "\n# nothing")) == CommandResult {}
    expect run_command("--require-commit db edits.txt")
      == CommandResult { stdout: "1 2027-03-01 Oslo Aurora\n" }
  })
}

test "with --require-commit, a mistake is reported without waiting for more input" with scenarios {
  with_store(three_concerts, () => {
    front_end = start_command("--require-commit db")
    front_end.type_text("delete 1\nmove 3\n")
    expect front_end.wait_for_exit(1m) == 2
    expect front_end.stderr()
      == "listings: line 2: usage: move ID DATE; the last batch had no `commit` before this line\n"
    expect run("get 1").exit_code == 0
  })
}

// Most of these are another command, or a mistake, if they're cut short.
table Line  | text: Str {
  put_12    | "put 12 2027-03-01 Tromsø Aurora"
  put_123   | "put 123 2027-03-02 Oslo 'The Owls'"
  move      | "move 123 2027-04-01"
  delete    | "delete 123"
  get       | "get 12 # commit"
  browse    | "browse commit size=1 fresh=0s"
  wait      | "wait 10m30s"
  cleanup   | "cleanup"
  blank     | ""
  comment   | "  # restart"
  commit    | "commit"
  with_note | "commit # done"
  restart   | "restart"
}

// Returns the lines up to the last `commit` or `restart`, and whether any command follows them.
fn finished_part(input: [u8]) -> (List<u8>, Bool) {
  var read = List<u8>(), finished = List<u8>(), is_cut_short = false
  for line in input.split('\n') {
    read.extend(concat([line, "\n"]))
    command = line.cut('#').0.trim()
    if command == "commit".bytes or command == "restart".bytes {
      (finished, is_cut_short) = (read, false)
    } else if not command.is_empty() {
      is_cut_short = true
    }
  }

  (finished, is_cut_short)
}

fn contents_of(store: Str) -> Text {
  run_command(store, input: "status\nbrowse ann fresh=0s").stdout
}

// Compares a run under --require-commit with a plain run, on another store, of just the batches
// that were finished.
fn check_cut(input: [u8]) {
  with_no_store(() => {
    (finished, is_cut_short) = finished_part(input)
    result = run_requiring_commit(input)
    expected = run_command("other", input: finished)

    expect contents_of("db") == contents_of("other")
    expect without_tokens(result.stdout) == without_tokens(expected.stdout)
    if is_cut_short {
      expect result.exit_code == 2 and result.stderr.contains("the last batch had no `commit`")
    } else {
      expect result.exit_code == expected.exit_code and result.stderr == ""
    }
  })
}

test "wherever one script is cut off, the store holds what its finished batches did"
    with scenarios {
  lines: List<Line> = [
    :put_12,
    :put_123,
    :commit,
    :comment,
    :move,
    :delete,
    :restart,
    :blank,
    :wait,
    :with_note,
  ]
  script = lines.map(line => "{line.text}\n").join("")
  check_cut(script.bytes[..each(0..=script.size)])
}

test "wherever any script is cut off, the store holds what its finished batches did" (
  lines: List<Line>,
  lost: u8,
  is_crlf: Bool,
) with scenarios {
  script = lines.map(line => line.text).join(if is_crlf { "\r\n" } else { "\n" })
  check_cut(script.bytes[..script.size - Int(lost) % (script.size + 1)])
}
