// Cuts a script off at any byte, and compares a run under --require-commit with a plain run, on
// another store, of just the batches that were finished.
import server/scenarios { run_command }
import ./machine { with_no_store }
import ./printed { without_tokens }

// Most of these are another command, or a mistake, if they're cut short.
table Line  | text: Str {
  put_12    | "put 12 2027-03-01 Tromsø Aurora"
  put_123   | "put 123 2027-03-02 Oslo 'The Owls'"
  move      | "move 123 2027-04-01"
  delete    | "delete 123"
  get       | "get 12 # commit"
  browse    | "browse commit size=1 fresh=0s"
  wait      | "wait 10m30s"
  cleanup   | "cleanup"
  blank     | ""
  comment   | "  # restart"
  commit    | "commit"
  with_note | "commit # done"
  restart   | "restart"
}

// Returns the lines up to the last `commit` or `restart`, and whether any command follows them.
fn finished_part(input: [u8]) -> (List<u8>, Bool) {
  var read = List<u8>(), finished = List<u8>(), is_cut_short = false
  for line in input.split('\n') {
    read.extend(concat([line, "\n"]))
    command = line.cut('#').0.trim()
    if command == "commit".bytes or command == "restart".bytes {
      (finished, is_cut_short) = (read, false)
    } else if not command.is_empty() {
      is_cut_short = true
    }
  }

  (finished, is_cut_short)
}

fn contents_of(store: Str) -> Text {
  run_command(store, input: "status\nbrowse ann fresh=0s").stdout
}

fn check_cut(input: [u8]) {
  with_no_store(() => {
    (finished, is_cut_short) = finished_part(input)
    result = run_command("--require-commit db", input: input)
    expected = run_command("other", input: finished)

    expect contents_of("db") == contents_of("other")
    expect without_tokens(result.stdout) == without_tokens(expected.stdout)
    if is_cut_short {
      expect result.exit_code == 2 and result.stderr.contains("the last batch had no `commit`")
    } else {
      expect result.exit_code == expected.exit_code and result.stderr == ""
    }
  })
}

test "wherever one script is cut off, the store holds what its finished batches did"
    with scenarios {
  lines: List<Line> = [
    :put_12,
    :put_123,
    :commit,
    :comment,
    :move,
    :delete,
    :restart,
    :blank,
    :wait,
    :with_note,
  ]
  script = lines.map(line => "{line.text}\n").join("")
  check_cut(script.bytes[..each(0..=script.size)])
}

test "so it does for any script" (lines: List<Line>, lost: u8, is_crlf: Bool) with scenarios {
  script = lines.map(line => line.text).join(if is_crlf { "\r\n" } else { "\n" })
  check_cut(script.bytes[..script.size - Int(lost) % (script.size + 1)])
}
