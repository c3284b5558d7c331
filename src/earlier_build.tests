// Opens files and follows tokens that an earlier build wrote. The scripts beside them say how they
// were made. Never make them again to pass a test: users have files and tokens just like them. If
// the format changes, keep reading these, and add a store in the new format.
import server/scenarios
import ./machine { run, with_no_store }
import ./printed { token_in, without_tokens }

const first = embed "earlier_build/first/"      // This log has only been added to.
const second = embed "earlier_build/second/"    // A cleanup has rewritten this one.
const stamped = embed "earlier_build/stamped/"  // Those two are from before snapshots had stamps.
const exact = embed "earlier_build/exact/"      // All four are from before searches ignored case.

// Ann's tokens have every part of a filter, and Bo's has none.
const ann_next = "479PabQdWQScvdnUhS6hlq850Q35_PoBhGEKuBX6boaMGZVRGY9RSFRoZSBPd2xzR1Ryb21zw7jBp2ZiGZJRAx4BtL9qemQGAg"
const ann_previous = "mRbHBpILrqoKDJA5hS6hlq850Q35_PoBhGEKuBX6boaMGZVRGY9RSFRoZSBPd2xzR1Ryb21zw7jBe8diGZNRH_________9_HgG0v2p6ZAYC"
const bo_next = "exV1oQNAsNliqWUyhS6hlq850Q35_PoChGEKuBX6boaM4ODg4MGnZmIZjlEBHgGXv5d5ZAYB"

const stamped_next =
  "28-WC8Pjx_3WlkTnhsYNLqGWrznRDfn8-h8XJqr7P7B0VQGEYQq4Ffpuhozg4ODgwadmYhmOUQEeALS_anpkBgE"

// The first build with `refresh` resumed that, and ran `refresh ann fresh=1m ttl=1h`.
const refreshed_bookmark =
  "N6oboiZ-E28HhffihsYNLqGWrznRDfn8-h8XJqr7P7B0VQGEYQq4Ffpuhozg4ODgwV5VYhmSUQIeALS_anpkBgE"

const exact_next =
  "zkF81ADXfT5ZZlPlhsYNLqGWrznRDfn8-h_wQjCxSfYvNQGEYQq4Ffpuhozg4ERLaXRlRE9zbG_Bp2ZiGY9RAhsA6aQ1AQ"

const exact_bookmark =
  "IN8bhuD5kdJe13PThsYNLqGWrznRDfn8-h_wQjCxSfYvNQGEYQq4Ffpuhozg4ERLaXRlRE9zbG_A9GEbAOmkNQE"

fn with_earlier_store(is_rewritten: Bool, scene: fn()) {
  with_no_store(() => {
    if is_rewritten {
      for (name, contents) in second { scenarios.write_file("db/{name}", contents) }
    } else {
      for (name, contents) in first { scenarios.write_file("db/{name}", contents) }
    }

    scene()
  })
}

fn answers_without_tokens(script: Str) -> Text { without_tokens(run(script).stdout) }

test "an earlier build's log has its listings, snapshots and clock" with scenarios {
  with_earlier_store(false, () => {
    expect answers_without_tokens("status\nbrowse cy fresh=0s") == """
      6 listings in 9 versions at 2027-01-07T12:01:00.000001Z
        snapshot 1, expires in 59m0s
        snapshot 2, expired
      cy: snapshot 3, expires in 15m0s
        1 2027-03-01 'Tromsø' 'The Owls'
        4 2027-03-05 Oslo 'The Owls'
        5 2027-03-05 'Tromsø' Aurora
        9223372036854775807 2027-03-06 'Tromsø' 'The Owls'
        6 2027-03-09 'Tromsø' 'The Owls'
        3 2027-03-21 'Tromsø' 'The Owls'

      """
  })
}

test "a log that an earlier build rewrote has its listings, snapshots and clock" with scenarios {
  with_earlier_store(true, () => {
    expect answers_without_tokens(
      "status\nget 7\nbrowse cy fresh=61s size=1\nbrowse di fresh=60s size=1"
    ) == """
      7 listings in 9 versions at 2027-01-07T12:01:00.000001Z
        snapshot 1, expires in 59m0s
      7 2027-02-01 Bergen Sigrid
      cy: snapshot 1, expires in 15m0s
        1 2027-03-01 'Tromsø' 'The Owls'
        next
      di: snapshot 3, expires in 15m0s
        7 2027-02-01 Bergen Sigrid
        next

      """
  })
}

test "an earlier build's tokens work until they expire, whatever this one writes" with scenarios {
  (is_rewritten, change) = (each(false, true), each("", "delete 3", "delete 3\ncleanup"))
  with_earlier_store(is_rewritten, () => {
    expect run(change).exit_code == 0
    expect answers_without_tokens("resume ann {ann_next}\nresume ann {ann_previous}") == """
      ann: snapshot 1, expires in 59m0s
        9223372036854775807 2027-03-06 'Tromsø' 'The Owls'
        prev
      ann: snapshot 1, expires in 59m0s
        2 2027-03-05 'Tromsø' 'The Owls'
        3 2027-03-05 'Tromsø' 'The Owls'
        next

      """
    expect answers_without_tokens("resume bo {bo_next}\nwait 59m\nresume ann {ann_next}")
      == "line 1 refused: the token has expired\nline 3 refused: the token has expired\n"
  })
}

test "an earlier build's token with a stamp works, whatever this one writes" with scenarios {
  (change, token) = (each("", "delete 2\ncleanup"), each(stamped_next, refreshed_bookmark))
  with_no_store(() => {
    for (name, contents) in stamped { scenarios.write_file("db/{name}", contents) }
    expect run(change).exit_code == 0
    expect answers_without_tokens("resume ann {token}")
      == "ann: snapshot 1, expires in 1h0m0s\n  2 2027-03-05 Oslo Sigrid\n  prev\n"
  })
}

test "a visitor can catch up from an earlier build's token" with scenarios {
  with_earlier_store(each(false, true), () => {
    printed = run("resume ann {ann_next}\nbookmark ann").stdout
    token = each(ann_next, token_in(printed, "bookmark"))
    expect answers_without_tokens("resume ann {token}\nchanges ann\nrefresh ann") == """
      ann: snapshot 1, expires in 59m0s
        9223372036854775807 2027-03-06 'Tromsø' 'The Owls'
        prev
      ann: 2 changes since snapshot 1
        removed 2 2027-03-05 'Tromsø' 'The Owls'
        removed 3 2027-03-05 'Tromsø' 'The Owls'
      ann: 2 earlier changes since snapshot 1
        removed 2 2027-03-05 'Tromsø' 'The Owls'
        removed 3 2027-03-05 'Tromsø' 'The Owls'
      ann: snapshot 3, expires in 15m0s
        9223372036854775807 2027-03-06 'Tromsø' 'The Owls'

      """
  })
}

test "a reset ends an earlier build's tokens, and keeps its listings" with scenarios {
  with_earlier_store(each(false, true), () => {
    listings = answers_without_tokens("browse cy fresh=0s").cut('\n').1
    expect run("clock reset 2027-01-07T12:00:00Z").exit_code == 0
    expect answers_without_tokens("browse cy ttl=1y").cut('\n')
      == ("cy: snapshot 4, expires in 8760h0m0s", listings)
    expect answers_without_tokens("resume ann {ann_next}\nresume bo {bo_next}") == """
      line 1 refused: the token isn't one that this store gave out
      line 2 refused: the token isn't one that this store gave out

      """
  })
}

test "a session that matched case exactly still does, until its visitor browses" with scenarios {
  heading = "ann: snapshot 1, expires in 15m0s\n"
  first_page = "{heading}  2 2027-03-02 Oslo Kite\n  next\n"
  last_page = "{heading}  4 2027-03-04 Oslo Kite\n  prev\n"
  with_no_store(() => {
    for (name, contents) in exact { scenarios.write_file("db/{name}", contents) }
    expect answers_without_tokens("resume ann {exact_bookmark}\nnext ann") == first_page + last_page
    expect answers_without_tokens("resume ann {exact_next}\nprev ann") == last_page + first_page

    expect run("put 1 2027-03-01 Oslo Kite").exit_code == 0
    expect answers_without_tokens("resume ann {exact_next}\nchanges ann\nrefresh ann")
      == last_page + """
        ann: 1 change since snapshot 1
          added 1 2027-03-01 Oslo Kite
        ann: 1 earlier change since snapshot 1
          added 1 2027-03-01 Oslo Kite
        ann: snapshot 2, expires in 15m0s
          4 2027-03-04 Oslo Kite
          prev

        """
    expect answers_without_tokens("resume ann {exact_next}\nbrowse ann city=Oslo from=2027-03-05")
      == "{last_page}ann: snapshot 2, expires in 15m0s\n  5 2027-03-05 oslo Kite\n"
  })
}
