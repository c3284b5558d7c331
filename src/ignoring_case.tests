// Searches for names in another case, in the real main, on a simulated machine.
import server/scenarios
import ./machine { run, with_no_store }
import ./printed { token_in, without_tokens }

fn output_of(script: Str, exit_code: u8 = 0) -> Text {
  result = run(script)
  expect result.exit_code == exit_code
  result.stdout
}

test "a search finds every capitalization, and prints each as it was written" with scenarios {
  with_no_store(() => {
    script = """
      put 3 2027-03-05 OSLO Kite
      put 2 2027-03-05 oslo Moss
      put 1 2027-03-01 Oslo Aurora
      put 4 2027-03-02 Bergen Fern
      browse ann city=oslo
      browse bo city=Oslo
      """
    expect output_of(script) == """
      ann: snapshot 1, expires in 15m0s
        1 2027-03-01 Oslo Aurora
        2 2027-03-05 oslo Moss
        3 2027-03-05 OSLO Kite
      bo: snapshot 1, expires in 15m0s
        1 2027-03-01 Oslo Aurora
        2 2027-03-05 oslo Moss
        3 2027-03-05 OSLO Kite

      """

    later = """
      browse cy city=oSLo artist=KITE
      get 3
      browse di city=OSLO to=2027-03-04
      status
      """
    expect output_of(later) == """
      cy: snapshot 1, expires in 15m0s
        3 2027-03-05 OSLO Kite
      3 2027-03-05 OSLO Kite
      di: snapshot 1, expires in 15m0s
        1 2027-03-01 Oslo Aurora
      4 listings in 4 versions at 1970-01-01T00:00:00.000Z
        snapshot 1, expires in 15m0s

      """
  })
}

test "case is ignored in every alphabet, but accents count" with scenarios {
  with_no_store(() => {
    script = """
      put 1 2027-03-01 Tromsø Björk
      put 2 2027-03-02 Tromso Bjork
      put 3 2027-03-03 Київ Νίκος
      browse ann city=TROMSØ
      browse bo artist=BJORK
      browse cy city=КИЇВ artist=ΝΊΚΟΣ
      """
    expect output_of(script) == """
      ann: snapshot 1, expires in 15m0s
        1 2027-03-01 'Tromsø' 'Björk'
      bo: snapshot 1, expires in 15m0s
        2 2027-03-02 Tromso Bjork
      cy: snapshot 1, expires in 15m0s
        3 2027-03-03 'Київ' 'Νίκος'

      """
  })
}

test "the whole name has to match, one letter for one letter" with scenarios {
  with_no_store(() => {
    script = """
      put 1 2027-03-01 Gießen 'The Owls'
      browse ann artist='the owls'
      browse bo artist=owls
      browse cy artist='the  owls'
      browse di city=GIESSEN
      """
    expect output_of(script) == """
      ann: snapshot 1, expires in 15m0s
        1 2027-03-01 'Gießen' 'The Owls'
      bo: snapshot 1, expires in 15m0s
      cy: snapshot 1, expires in 15m0s
      di: snapshot 1, expires in 15m0s

      """
  })
}

test "changes and refresh ignore case too, and report a corrected capital" with scenarios {
  with_no_store(() => {
    script = """
      put 1 2027-03-01 OSLO Aurora
      put 2 2027-03-05 Oslo Moss
      browse ann city=oslo
      put 1 2027-03-01 Oslo Aurora
      put 2 2027-03-05 Bergen Moss
      put 3 2027-03-09 OSLO Kite
      changes ann
      refresh ann
      """
    expect output_of(script) == """
      ann: snapshot 1, expires in 15m0s
        1 2027-03-01 OSLO Aurora
        2 2027-03-05 Oslo Moss
      ann: 3 changes since snapshot 1
        changed 1 2027-03-01 Oslo Aurora was 2027-03-01 OSLO Aurora
        removed 2 2027-03-05 Oslo Moss
        added 3 2027-03-09 OSLO Kite
      ann: 0 earlier changes since snapshot 1
      ann: snapshot 2, expires in 15m0s
        1 2027-03-01 Oslo Aurora
        3 2027-03-09 OSLO Kite

      """
  })
}

test "case counts in a visitor's name" with scenarios {
  with_no_store(() => {
    script = """
      put 1 2027-03-01 Oslo Aurora
      browse ann artist=aurora
      changes Ann
      """
    expect output_of(script, exit_code: 1) == """
      ann: snapshot 1, expires in 15m0s
        1 2027-03-01 Oslo Aurora
      line 3 refused: Ann has no page

      """
  })
}

test "case counts in commands and the names of options" with scenarios {
  with_no_store(() => {
    expect output_of(each("Browse ann", "browse ann City=Oslo"), exit_code: 2) == ""
  })
}

test "a session's tokens and bookmarks ignore case in a later run" with scenarios {
  with_no_store(() => {
    opened = output_of("""
      put 1 2027-03-01 Oslo A
      put 2 2027-03-02 Bergen A
      put 3 2027-03-03 OSLO A
      put 4 2027-03-04 oslo A
      browse ann city=osLO size=2
      """)
    heading = "ann: snapshot 1, expires in 15m0s\n"
    expect without_tokens(opened)
      == "{heading}  1 2027-03-01 Oslo A\n  3 2027-03-03 OSLO A\n  next\n"

    last = output_of("resume ann {token_in(opened, "next")}")
    expect without_tokens(last) == "{heading}  4 2027-03-04 oslo A\n  prev\n"

    back = output_of("resume ann {token_in(last, "prev")}\nbookmark ann")
    expect back.starts_with(opened)
    expect output_of("resume ann {token_in(back, "bookmark")}") == opened
  })
}
