import ./samples { concert, march }

fn mistake_in(line: [u8]) -> Text {
  _ = parse(line) catch e { return e.message }
  "no mistake"
}

test "words are quoted as in a shell, and # begins a comment" {
  expect parse("put 1 2027-03-10 Oslo 'Band 1'  # sold out") == :command(:put(concert(1, 10)))
  expect parse(each("", "  ", "# a note")) == :blank
}

test "browse takes its options in any order, and has defaults" {
  expect parse("browse ann")
    == :command(:browse("ann", Search { size: 10, terms: Terms { max_age: 30s, lifetime: 15m } }))
  expect parse(
    "browse ann ttl=1h to=2027-03-09 size=3 artist='a=b c' fresh=0s from=2027-03-02 city=Oslo"
  )
    == :command(:browse("ann", Search {
      filter: Filter {
        city: "Oslo",
        artist: "a=b c",
        from: march(2),
        to: march(9),
        ignores_case: true,
      },
      size: 3,
      terms: Terms { max_age: 0s, lifetime: 1h },
    }))
}

test "a mistake says what was expected" {
  expect mistake_in([255]) == "the line isn't UTF-8"
  expect mistake_in("put 1 2027-03-10 Oslo O'Hara") == "a quote or an escape isn't finished"
  expect mistake_in("list") == `expected a command, but found "list"`
  expect mistake_in("put 1 2027-03-10 Oslo The Owls") == "usage: put ID DATE CITY ARTIST"
  expect mistake_in("commit now") == "usage: commit"
  expect mistake_in("move 1 2027-02-29").starts_with("expected a date")
  expect mistake_in("get {each("-1", "1.5", "9223372036854775808")}").starts_with("expected an id")
  expect mistake_in("put 1 2027-03-10 Oslo {each("''", `$'a\nb'`)}").starts_with("expected a name")
  expect mistake_in("wait {each("-1s", "5", "soon")}").starts_with("expected a duration")
  expect mistake_in("clock 2027-03-01").starts_with("expected a time")
  expect mistake_in("clock reset {each("", "2027-03-01", "reset")}").starts_with("expected a time")
  expect mistake_in("clock reset now now").starts_with("usage: clock TIME")
}

test "browse refuses options that it can't honor" {
  expect mistake_in("browse city=Oslo") == `expected a visitor's name, but found "city=Oslo"`
  expect mistake_in("browse ann Oslo") == `expected OPTION=VALUE, but found "Oslo"`
  expect mistake_in("browse ann town=Oslo").starts_with("expected size, city")
  expect mistake_in("browse ann city=Oslo city=Bergen") == "city is given twice"
  expect mistake_in("browse ann size=0").starts_with("expected a page size")
  expect mistake_in("browse ann ttl=0s").starts_with("expected a ttl above 0s")
}

test "no operands make the parser panic" (verb: Verb, operands: List<Text>) {
  expect not mistake_in("{verb.name} {operands.join(" ")}").is_empty()
}

test "refresh takes only fresh and ttl, and sees every edit by default" {
  expect parse("refresh ann") == :command(:refresh("ann", Terms { max_age: 0s, lifetime: 15m }))
  expect parse("refresh ann ttl=1h fresh=5s")
    == :command(:refresh("ann", Terms { max_age: 5s, lifetime: 1h }))
  other = each("size=2", "city=Oslo", "artist=A", "from=2027-03-01", "to=2027-03-01")
  expect mistake_in("refresh ann {other}").starts_with("expected fresh or ttl")
  expect mistake_in("refresh ann ttl=1m ttl=1m") == "ttl is given twice"
  expect mistake_in("refresh ann ttl=0s").starts_with("expected a ttl above 0s")
  expect mistake_in("refresh ttl=1m").starts_with("expected a visitor's name")
}
