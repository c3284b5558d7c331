// A copy of a store is a store of its own, even if it's made of hard links.
import server/scenarios { CommandResult, run_command }
import ./machine { aurora, copy_as_links, kygo, listings_in, put, sigrid }
import ./main
import ./printed { token_in }

test "looking at a copy made of hard links leaves the original as it was" with scenarios {
  scenarios.run(main.main, autostart: false, () => {
    put("shows", aurora)
    copy_as_links("shows", "copy")
    put("shows", sigrid)
    expect run_command("copy", input: "browse ann").exit_code == 0
    expect run_command("shows", input: "get 2") == CommandResult { stdout: "{sigrid}\n" }
  })
}

test "each takes its own edits, and follows a token from before the copy" with scenarios {
  edits = [("shows", sigrid), ("copy", kygo)]
  first = each(0..2)
  scenarios.run(main.main, autostart: false, () => {
    put("shows", aurora)
    printed = run_command("shows", input: "browse ann\nbookmark ann").stdout
    resume = "resume ann {token_in(printed, "bookmark")}"
    copy_as_links("shows", "copy")
    for (store, listing) in [edits[first], edits[1 - first]] { put(store, listing) }

    for script in ["", "cleanup"] {
      for (store, listing) in edits {
        expect run_command(store, input: script).exit_code == 0
        expect listings_in(store) == [aurora, listing]
        expect run_command(store, input: resume).stdout
          == "ann: snapshot 1, expires in 15m0s\n  {aurora}\n"
      }
    }
  })
}
