// The script language. A line has one command, whose words are quoted as in a shell.
import shlex
import time { Date }
import ./index { PageSize }
import ./listing { Filter, Id, Listing, Name }
import ./snapshots { Lifetime, Terms }

pub type Line =
  | blank
  | command(Command)
  | commit   // This ends a batch.
  | restart  // This ends one too, and then closes the store.

pub type Command =
  | put(Listing)
  | move(id: Id, date: Date)
  | delete(Id)
  | get(Id)
  | browse(visitor: Name, search: Search)
  | turn(visitor: Name, direction: Direction)
  | resume(visitor: Name, token: Text)
  | bookmark(visitor: Name)
  | changes(visitor: Name)
  | refresh(visitor: Name, terms: Terms)
  | wait(Duration)
  | set_clock(When)
  | reset_clock(When)
  | cleanup
  | status

pub type Direction = next | previous

// `now` is the system's time, which isn't read until the command runs.
pub type When = now | at(Moment)

pub data Search {
  filter: Filter = Filter { ignores_case: true },
  size: PageSize = 10,
  terms: Terms = Terms {},
}

pub data Mistake { message: Text }

table Verb | operands: Str {
  put      | " ID DATE CITY ARTIST"
  move     | " ID DATE"
  delete   | " ID"
  get      | " ID"
  browse   | " VISITOR [OPTION=VALUE ...]"
  next     | " VISITOR"
  prev     | " VISITOR"
  resume   | " VISITOR TOKEN"
  bookmark | " VISITOR"
  changes  | " VISITOR"
  refresh  | " VISITOR [fresh=DURATION] [ttl=DURATION]"
  wait     | " DURATION"
  clock    | " TIME, or clock now, or clock reset TIME, or clock reset now"
  cleanup  | ""
  status   | ""
  commit   | ""
  restart  | ""
}

pub fn parse(line: [u8]) -> Line {
  claim if succeeds and result is :command(:browse(_, search)) { search.filter.ignores_case }

  text = line.utf8() else fail Mistake { message: "the line isn't UTF-8" }
  words = shlex.split(text, skip_comments: true)
    else fail Mistake { message: "a quote or an escape isn't finished" }
  first = words.first() else return :blank
  verb = Verb.from_name(first) else fail expected("a command", first)

  :command(match (verb, words[1..]) {
    (:put, [id, date, city, artist]) => :put(Listing {
      id: parse_id(id),
      date: parse_date(date),
      city: parse_name(city),
      artist: parse_name(artist),
    })
    (:move, [id, date]) => :move(parse_id(id), parse_date(date))
    (:delete, [id]) => :delete(parse_id(id))
    (:get, [id]) => :get(parse_id(id))
    (:browse, [visitor, ..]) => :browse(parse_visitor(visitor), parse_search(words[2..]))
    (:next, [visitor]) => :turn(parse_visitor(visitor), :next)
    (:prev, [visitor]) => :turn(parse_visitor(visitor), :previous)
    (:resume, [visitor, token]) => :resume(parse_visitor(visitor), token)
    (:bookmark, [visitor]) => :bookmark(parse_visitor(visitor))
    (:changes, [visitor]) => :changes(parse_visitor(visitor))
    (:refresh, [visitor, ..]) => :refresh(parse_visitor(visitor), parse_refresh(words[2..]))
    (:wait, [duration]) => :wait(parse_duration(duration))
    (:clock, [when]) => :set_clock(parse_when(when))
    (:clock, ["reset", when]) => :reset_clock(parse_when(when))
    (:cleanup, []) => :cleanup
    (:status, []) => :status
    (:commit, []) => return :commit
    (:restart, []) => return :restart
    else => fail Mistake { message: "usage: {verb.name}{verb.operands}" }
  })
}

fn each_option(options: [Text], handle: fn(Str, Str) fails Mistake) {
  var given = Set<Text>()
  for option in options {
    (name, some(value)) = option.cut('=') else fail expected("OPTION=VALUE", option)
    if not given.add(name) { fail Mistake { message: "{name} is given twice" } }
    handle(name, value)
  }
}

fn parse_search(options: [Text]) -> Search {
  var search = Search {}
  each_option(options, (name, value) => {
    match name {
      "size" => search.size = parse_size(value)
      "city" => search.filter.city = parse_name(value)
      "artist" => search.filter.artist = parse_name(value)
      "from" => search.filter.from = parse_date(value)
      "to" => search.filter.to = parse_date(value)
      else => set_term(edit search.terms, name, value, "size, city, artist, from, to, fresh or ttl")
    }
  })

  search
}

fn parse_refresh(options: [Text]) -> Terms {
  var terms = Terms { max_age: 0s }
  each_option(options, (name, value) => set_term(edit terms, name, value, "fresh or ttl"))
  terms
}

// Sets `fresh` or `ttl`. Any other name is a mistake, whose message lists the command's options.
fn set_term(edit terms: Terms, name: Str, value: Str, all_options: Str) {
  match name {
    "fresh" => terms.max_age = parse_duration(value)
    "ttl" => terms.lifetime = parse_lifetime(value)
    else => fail expected(all_options, name)
  }
}

fn expected(what: Str, found: Str) -> Mistake {
  Mistake { message: "expected {what}, but found \"{found}\"" }
}

fn parse_id(word: Str) -> Id {
  if word.parse_digits(10) is some(number) and Id.of(number) is some(id) { return id }
  fail expected("an id from 0 to {Int.max_value()}", word)
}

fn parse_size(word: Str) -> PageSize {
  if word.parse_digits(10) is some(number) and PageSize.of(number) is some(size) { return size }
  fail expected("a page size of 1 or more", word)
}

fn parse_name(word: Str) -> Name {
  Name.of(word) else fail expected("a name that isn't blank and has no control characters", word)
}

// Otherwise `browse city=Oslo` would quietly show every city to a visitor of that name.
fn parse_visitor(word: Str) -> Name {
  if word.has('=') { fail expected("a visitor's name", word) }
  parse_name(word)
}

fn parse_date(word: Str) -> Date {
  Date.parse(word) else fail expected("a date such as 2027-03-01", word)
}

fn parse_when(word: Str) -> When {
  if word == "now" { return :now }
  :at(time.parse(word) else fail expected("a time such as 2027-03-01T19:30:00Z", word))
}

fn parse_duration(word: Str) -> Duration {
  if time.parse_duration(word) is some(duration) and duration >= 0s { return duration }
  fail expected("a duration such as 30s or 1h30m", word)
}

fn parse_lifetime(word: Str) -> Lifetime {
  Lifetime.of(parse_duration(word)) else fail expected("a ttl above 0s", word)
}
