// A copy of a store is a store of its own, even if it's made of hard links.
import server/scenarios { CommandResult, check_all_or_nothing, check_concurrent, run_command }
import ./backup { Backup }
import ./machine {
  aurora, copy_as_links, files_of, kygo, listings_in, put, run, sigrid, three_concerts,
  with_no_store, with_store,
}
import ./printed { token_in }

// Runs a test on a machine with the store shows, and a copy of it that's made of hard links.
fn with_copy(scene: fn()) {
  with_no_store(() => {
    scenarios.write_file("state", "status\nget 1\nget 2\nget 3")
    put("shows", aurora)
    copy_as_links("shows", "copy")
    scene()
  })
}

test "looking at a copy made of hard links leaves the original as it was" with scenarios {
  with_copy(() => {
    put("shows", sigrid)
    expect run_command("copy", input: "browse ann").exit_code == 0
    expect run_command("shows", input: "get 2") == CommandResult { stdout: "{sigrid}\n" }
  })
}

test "a store and its copy each take their own edits, and follow an earlier token" with scenarios {
  edits = [("shows", sigrid), ("copy", kygo)]
  first = each(0..2)
  with_no_store(() => {
    put("shows", aurora)
    printed = run_command("shows", input: "browse ann\nbookmark ann").stdout
    resume = "resume ann {token_in(printed, "bookmark")}"
    copy_as_links("shows", "copy")
    for (store, listing) in [edits[first], edits[1 - first]] { put(store, listing) }

    for script in ["", "cleanup"] {
      for (store, listing) in edits {
        expect run_command(store, input: script).exit_code == 0
        expect listings_in(store) == [aurora, listing]
        expect run_command(store, input: resume).stdout
          == "ann: snapshot 1, expires in 15m0s\n  {aurora}\n"
      }
    }
  })
}

test "whatever fails in the first edit after a copy, both stores are whole" with scenarios {
  set_time_limit(120s)
  with_copy(() => {
    check_all_or_nothing(
      "shows",
      input: "put {sigrid}",
      reads: ["shows state", "copy state"],
      ignored_files: files_of("shows"),
    )
  })
}

test "a store and its copy can be edited at the same time" with scenarios {
  with_copy(() => {
    check_concurrent(
      "shows",
      "copy",
      reads: ["shows state", "copy state"],
      first_input: "put {sigrid}",
      second_input: "put {kygo}",
    )
    expect listings_in("shows") == [aurora, sigrid] and listings_in("copy") == [aurora, kygo]
  })
}

test "a restored backup refuses a token for a snapshot that it never had" with scenarios {
  with_store(three_concerts, () => {
    backup = Backup.new()
    next = token_in(run("browse ann size=2").stdout, "next")
    backup.restore()

    // Bo's snapshot gets the same number as Ann's did, but has concert 1 on its second page.
    expect run("move 1 2027-04-01\nbrowse bo").stdout.starts_with("bo: snapshot 1,")
    expect run("resume ann {next}").stdout
      == "line 1 refused: the token isn't one that this store gave out\n"
  })
}
