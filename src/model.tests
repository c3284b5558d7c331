// Compares the whole program with a slow, plain model that's written from SPEC.md and README.md. It
// copies the whole table for each snapshot, and pages by offset. It calls none of the program's
// code. A script can span several runs, and follow the tokens that earlier ones printed.
import random
import server/scenarios
import ./backup { Backup }
import ./machine { run, with_no_store }
import ./printed { tokens_in, without_tokens }

type Few = Int where 0 <= it <= 2
type Id = Int where 0 <= it <= 4
type Shift = Int where -2 <= it <= 9
type Visitor = ann | bo

// Two spellings differ only by case if they have the same number.
table City         | written: Str | number: Int {
  tromso           | "Tromsø"     | 0
  unaccented       | "Tromso"     | 1
  capitals         | "TROMSØ"     | 0
  unaccented_small | "tromso"     | 1
}

table Artist      | written: Str | number: Int {
  nikos           | "Νίκος"      | 0
  sigrid          | "Sigrid"     | 1
  nikos_capitals  | "ΝΊΚΟΣ"      | 0
  sigrid_capitals | "SIGRID"     | 1
}

data Search { size: Few, city: City?, artist: Artist?, from: Few?, to: Few?, fresh: Few, ttl: Few }

type Step =
  | put(Id, Few, City, Artist)
  | move(Id, Few)
  | delete(Id)
  | get(Id)
  | browse(Visitor, Search)
  | next(Visitor)
  | prev(Visitor)
  | resume(Visitor, tokens_back: u8)  // This follows any token that an earlier run printed.
  | bookmark(Visitor)
  | changes(Visitor)
  | refresh(Visitor, fresh: Few, ttl: Few)
  | wait
  | mistype_year
  | reset(seconds_back: Shift)
  | cleanup
  | status
  | commit
  | flood  // This commits so much that the store cleans up unasked.
  | restart
  | end_run(is_power_cut: Bool)
  | back_up
  | restore  // This puts the latest backup in place of the store. Visitors keep their tokens.

// Each edit gives its row a new serial number, which stands for the version.
data Row { id: Int, day: Int, city: City, artist: Artist, serial: Int }

// A snapshot has one too, since its number can come up again after a restore.
data Snapshot {
  number: Int,
  serial: Int,
  rows: List<Row>,
  current_at: Int,
  expires: Int,
  first_missed_edit_at: Int? = none,
}

data Session {
  snapshot_serial: Int,
  search: Search,
  rows: List<Row>,
  start: Int,  // The page is rows[start..end].
  end: Int,
  expires: Int,
}

// What the store's files hold, and so what a restore takes back.
data Saved {
  now: Int = 0,
  rows: List<Row> = [],
  snapshots: List<Snapshot> = [],
  stored: Set<Int> = Set(),  // The versions that a snapshot has held, until a cleanup drops them.
  opened: Int = 0,
  is_edited: Bool = true,  // Since the newest snapshot was opened.
}

type Model {
  db: Saved = Saved {},
  serial: Int = 0,
  offered: List<Session> = [],  // The page that each token leads to, in the order of printing.
  tokens: List<Text> = [],      // Their text, which is only known once their run has ended.
  backup: (Backup, Saved)? = none,

  // The rest is about this run.
  sessions: Map<Visitor, Session> = Map(),
  script: List<Text> = [],
  output: Text = "",
}

const mistyped_seconds = 180 * 365 * 24 * 60 * 60

fn date(day: Int) -> Text { "2027-03-0{day + 1}" }

fn quoted(name: Str) -> Text {
  if name.is_ascii() { name } else { "'{name}'" }
}

fn Row.details(self) -> Text {
  "{date(@day)} {quoted(@city.written)} {quoted(@artist.written)}"
}

fn Row.line(self) -> Text { "{@id} {@details()}" }

fn Row.place(self) -> (Int, Int) { (@day, @id) }

fn ttl_seconds(ttl: Few) -> Int { 1 + 2 * ttl }

fn Search.matches_in(self, rows: [Row]) -> List<Row> {
  rows
    .filter(
      row => (@city else row.city).number == row.city.number
        and (@artist else row.artist).number == row.artist.number
        and (@from else 0) <= row.day <= (@to else 2)
    )
    .sorted_by(row => row.place())
}

// A line of a report, and the one or two rows that it names.
data Change { rows: List<Row>, line: Text }

fn changes_between(earlier: [Row], later: [Row]) -> List<Change> {
  var changes = List<Change>()
  for id in 0..=4 {
    changes.push(match (earlier.filter(row => row.id == id), later.filter(row => row.id == id)) {
      ([], [now]) => Change { rows: [now], line: "added {now.line()}" }
      ([was], []) => Change { rows: [was], line: "removed {was.line()}" }
      ([was], [now]) if was.line() != now.line() => Change {
        rows: [now, was],
        line: "changed {now.line()} was {was.details()}",
      }
      else => continue
    })
  }

  changes.sorted_by(change => change.rows[0].place())
}

fn Model.refuse(edit self, reason: Str) { @output.add("line {@script.size} refused: {reason}\n") }

fn Model.replace_row(edit self, id: Int, row: Row?) {
  @db.rows.retain(other => other.id != id)
  @serial += 1
  if row is some(new) { @db.rows.push(Row { ..new, serial: @serial }) }
  @db.is_edited = true
  now = @db.now
  for edit snapshot in @db.snapshots {
    if snapshot.first_missed_edit_at is none { snapshot.first_missed_edit_at = now }
  }
}

fn Model.browse(edit self, visitor: Visitor, search: Search) {
  ttl = ttl_seconds(search.ttl)
  var line = "browse {visitor.name} size={search.size + 1} fresh={search.fresh}s ttl={ttl}s"
  if search.city is some(city) { line.add(" city={city.written}") }
  if search.artist is some(artist) { line.add(" artist={artist.written}") }
  if search.from is some(day) { line.add(" from={date(day)}") }
  if search.to is some(day) { line.add(" to={date(day)}") }
  @script.push(line)
  session = @start_session(search)
  @show(visitor, session)
}

// Returns its first page.
fn Model.start_session(edit self, search: Search) -> Session {
  ttl = ttl_seconds(search.ttl)
  can_join = @db.snapshots.last() is some(last)
    and (if last.number == @db.opened and not @db.is_edited {
      true
    } else {
      @db.now < last.expires and @db.now - last.current_at < search.fresh
    })

  if not can_join {
    @db.opened += 1
    @serial += 1
    @db.snapshots.push(Snapshot {
      number: @db.opened,
      serial: @serial,
      rows: @db.rows,
      current_at: @db.now,
      expires: 0,
    })

    @db.stored.extend(@db.rows.map(row => row.serial))
    @db.is_edited = false
  }

  edit joined = @db.snapshots[@db.snapshots.size - 1]
  if joined.number == @db.opened and not @db.is_edited { joined.current_at = @db.now }
  joined.expires = max(joined.expires, @db.now + ttl)

  // Whatever the rule for joining, nobody misses an edit as old as their limit, from any run.
  if joined.first_missed_edit_at is some(made) { expect @db.now - made < search.fresh }

  Session {
    snapshot_serial: joined.serial,
    search,
    rows: search.matches_in(joined.rows),
    start: 0,
    end: 0,
    expires: @db.now + ttl,
  }.starting_at(0)
}

fn Model.refresh(edit self, visitor: Visitor, fresh: Few, ttl: Few) {
  @script.push("refresh {visitor.name} fresh={fresh}s ttl={ttl_seconds(ttl)}s")
  (earlier, number) = @latest(visitor) else return
  place = if earlier.start == 0 { (-1, -1) } else { earlier.rows[earlier.start].place() }
  later = @start_session(Search { ..earlier.search, fresh, ttl })
  changes = changes_between(earlier.rows, later.rows)
    .filter(change => change.rows.any(row => row.place() < place))
  @report(visitor, changes, "earlier change", number)

  behind = later.rows.count(row => row.place() < place)
  page = if behind < later.rows.size { later.starting_at(behind) } else { later.ending_at(behind) }
  @show(visitor, page)
}

// Returns the number of a session's snapshot, or refuses the command if the session has ended.
fn Model.admit(edit self, session: Session) -> Int? {
  if @db.now >= session.expires {
    @refuse("the token has expired")
    return none
  }

  number = @db.snapshots.first_where(
    kept => kept.serial == session.snapshot_serial and session.expires <= kept.expires
  )?.number
  if number is none { @refuse("the token isn't one that this store gave out") }
  number
}

// Returns a visitor's latest page and its snapshot's number, or refuses the command.
fn Model.latest(edit self, visitor: Visitor) -> (Session, Int)? {
  session = @sessions.get(visitor) else {
    @refuse("{visitor.name} has no page")
    return none
  }

  (session, try @admit(session))
}

fn Model.show(edit self, visitor: Visitor, take session: Session) {
  number = @admit(session) else return
  @output.add("{visitor.name}: snapshot {number}, expires in {session.expires - @db.now}s\n")
  for row in session.rows[session.start..session.end] { @output.add("  {row.line()}\n") }

  for (label, pages) in [("prev", -1), ("next", 1)] {
    @offered.push(session.turned(pages) else continue)
    @output.add("  {label}\n")
  }

  @sessions[visitor] = session
}

fn Session.starting_at(self, start: Int) -> Session {
  Session { ..self, start, end: min(start + @search.size + 1, @rows.size) }
}

fn Session.ending_at(self, end: Int) -> Session {
  Session { ..self, start: max(end - (@search.size + 1), 0), end }
}

fn Session.turned(self, pages: Int) -> Session? {
  if pages < 0 and @start > 0 { return @ending_at(@start) }
  if pages > 0 and @end < @rows.size { return @starting_at(@end) }
  none
}

fn Model.turn(edit self, visitor: Visitor, pages: Int, direction: Str) {
  session = @sessions.get(visitor)?.turned(pages)
    else return @refuse("{visitor.name} has no {direction} page")
  @show(visitor, session)
}

fn Model.report(edit self, visitor: Visitor, changes: [Change], noun: Str, number: Int) {
  plural = if changes.size == 1 { "" } else { "s" }
  @output.add("{visitor.name}: {changes.size} {noun}{plural} since snapshot {number}\n")
  for change in changes { @output.add("  {change.line}\n") }
}

fn Model.version_count(self) -> Int {
  @db.stored.union(Set.of(@db.rows.map(row => row.serial))).size
}

// Returns the report that `cleanup` prints.
fn Model.clean_up(edit self) -> Text {
  (had_versions, had_snapshots) = (@version_count(), @db.snapshots.size)
  now = @db.now
  @db.snapshots.retain(snapshot => now < snapshot.expires)
  needed =
    Set.of((@db.rows + @db.snapshots.flat_map(snapshot => snapshot.rows)).map(row => row.serial))
  @db.stored = @db.stored.intersection(needed)

  versions = (had_versions - @version_count()).with_noun("version", "versions")
  snapshots = (had_snapshots - @db.snapshots.size).with_noun("snapshot", "snapshots")
  "removed {versions} and {snapshots}\n"
}

// Counts from the right time, which is the clock's without the mistyped years.
fn Model.reset(edit self, seconds_back: Shift) {
  time = @db.now % mistyped_seconds - seconds_back
  @script.push("clock reset {Moment.from_seconds(time)}")
  if time < 0 { return @refuse("the clock can't be before 1970") }

  @db.now = time
  for edit snapshot in @db.snapshots { snapshot.expires = time }
  @output.add(@clean_up())
}

fn Model.print_status(edit self) {
  listings = @db.rows.size.with_noun("listing", "listings")
  versions = @version_count().with_noun("version", "versions")
  @output.add("{listings} in {versions} at {Moment.from_seconds(@db.now)}\n")
  for snapshot in @db.snapshots {
    life = if @db.now < snapshot.expires {
      "expires in {snapshot.expires - @db.now}s"
    } else {
      "expired"
    }

    @output.add("  snapshot {snapshot.number}, {life}\n")
  }
}

// Gives the script so far to the real program, and compares the outputs.
fn Model.end_run(edit self) {
  result = run(@script.join("\n"))
  expect without_tokens(result.stdout) == @output and result.stderr == ""
  expect result.exit_code == u8(@output.contains("refused"))

  @tokens.extend(tokens_in(result.stdout))
  (@sessions, @script, @output) = (Map(), [], "")
}

fn Model.take_step(edit self, step: Step) {
  match step {
    :put(id, day, city, artist) => {
      row = Row { id, day, city, artist, serial: 0 }
      @script.push("put {row.line()}")
      @replace_row(id, row)
    }
    :move(id, day) => {
      @script.push("move {id} {date(day)}")
      row = @db.rows.first_where(row => row.id == id) else return @refuse("there's no listing {id}")
      @replace_row(id, Row { ..row, day })
    }
    :delete(id) => {
      @script.push("delete {id}")
      if not @db.rows.any(row => row.id == id) { return @refuse("there's no listing {id}") }
      @replace_row(id, none)
    }
    :get(id) => {
      @script.push("get {id}")
      row = @db.rows.first_where(row => row.id == id) else return @refuse("there's no listing {id}")
      @output.add("{row.line()}\n")
    }
    :browse(visitor, search) => @browse(visitor, search)
    :next(visitor) => {
      @script.push("next {visitor.name}")
      @turn(visitor, 1, "next")
    }
    :prev(visitor) => {
      @script.push("prev {visitor.name}")
      @turn(visitor, -1, "previous")
    }
    :resume(visitor, tokens_back) => if not @tokens.is_empty() {
      at = @tokens.size - 1 - Int(tokens_back) % @tokens.size
      @script.push("resume {visitor.name} {@tokens[at]}")
      @show(visitor, @offered[at])
    }
    :bookmark(visitor) => {
      @script.push("bookmark {visitor.name}")
      (session, _) = @latest(visitor) else return
      @offered.push(session)
      @output.add("bookmark\n")
    }
    :changes(visitor) => {
      @script.push("changes {visitor.name}")
      (session, number) = @latest(visitor) else return
      changes = changes_between(session.rows, session.search.matches_in(@db.rows))
      @report(visitor, changes, "change", number)
    }
    :refresh(visitor, fresh, ttl) => @refresh(visitor, fresh, ttl)
    :wait => {
      @script.push("wait 1s")
      @db.now += 1
    }
    :mistype_year => {
      @db.now = mistyped_seconds + @db.now % mistyped_seconds
      @script.push("clock {Moment.from_seconds(@db.now)}")
    }
    :reset(seconds_back) => @reset(seconds_back)
    :cleanup => {
      @script.push("cleanup")
      @output.add(@clean_up())
      @take_step(:status)
    }
    :status => {
      @script.push("status")
      @print_status()
    }
    :commit => {
      @script.push("commit")
      @output.add("committed\n")
    }
    :flood => {
      @script.extend(["put 9 {date(0)} oslo {"x".repeat(64 * 1024)}", "delete 9"])
      @db.is_edited = true
      @take_step(:commit)
      _ = @clean_up()
    }
    :restart => @script.push("restart")
    :end_run(is_power_cut) => {
      @end_run()
      if is_power_cut { scenarios.main_host().power_loss() }
    }
    :back_up => {
      @end_run()
      @backup = (Backup.new(), @db)
    }
    :restore => {
      @end_run()
      (files, saved) = @backup else return
      files.restore()
      @db = saved
    }
  }
}

fn compare(steps: [Step]) {
  with_no_store(() => {
    var model = Model {}
    for id in 0..=4 {
      city = [City.tromso, :capitals, :unaccented, :tromso, :capitals][id]
      artist = [Artist.nikos, :nikos, :nikos_capitals, :sigrid, :nikos_capitals][id]
      model.take_step(:put(id, id % 2, city, artist))
    }

    for step in steps { model.take_step(step) }
    model.take_step(:cleanup)
    model.end_run()
  })
}

test "any short script gives the model's output" (steps: List<Step>) with scenarios {
  compare(steps)
}

fn rarely<T: Copy>(edit rng: random.Rng, choices: [T]) -> T? {
  if rng.below(6) > 0 { return none }
  choices[rng.below(choices.size)]
}

// Generated scripts seldom turn many pages before a token expires, so this one favors that.
test "a long, busy script gives the model's output" with scenarios {
  var rng = random.new(each(0..20))
  steps = List.filled_by(640, _ => {
    visitor = Visitor.all[rng.below(2)]
    id = rng.below(5)
    few = rng.below(3)
    match rng.below(42) {
      0..=1 => Step.put(id, few, City.all[rng.below(2)], Artist.all[rng.below(2)])
      2..=4 => :move(id, few)
      5 => :delete(id)
      6..=8 => :browse(visitor, Search {
        size: rng.below(2),
        city: rarely(edit rng, City.all),
        artist: rarely(edit rng, Artist.all),
        from: rarely<Few>(edit rng, [0, 1, 2]),
        to: rarely<Few>(edit rng, [0, 1, 2]),
        fresh: few,
        ttl: rng.below(3),
      })
      9..=13 => :next(visitor)
      14..=17 => :prev(visitor)
      18..=21 => :resume(visitor, u8(rng.below(12)))
      22 => :wait
      23 => if few == 0 { :flood } else { :cleanup }
      24 => :restart
      25 => :get(id)
      26 => :status
      27 => :commit
      28 => :back_up
      29 => :restore
      30 => if few == 0 { :mistype_year } else { :reset(rng.below(12) - 2) }
      31..=32 => :bookmark(visitor)
      33..=35 => :changes(visitor)
      36..=39 => :refresh(visitor, few, rng.below(3))
      else => :end_run(few == 0)
    }
  })

  compare(steps)
}

// Few of that one's refreshes come on a later page and after an edit, as most of these do.
test "a visitor who keeps catching up gets the model's output" with scenarios {
  var rng = random.new(each(0..10))
  steps = List.filled_by(500, _ => {
    id = rng.below(5)
    few = rng.below(3)
    match rng.below(24) {
      0..=5 => Step.put(id, few, City.all[rng.below(2)], Artist.all[rng.below(2)])
      6..=7 => :delete(id)
      8 => :browse(:ann, Search {
        size: rng.below(2),
        city: rarely(edit rng, City.all),
        artist: none,
        from: rarely<Few>(edit rng, [1]),
        to: rarely<Few>(edit rng, [1]),
        fresh: 0,
        ttl: 2,
      })
      9..=13 => :next(:ann)
      14 => :prev(:ann)
      15..=19 => :refresh(:ann, 0, 2)
      20 => :changes(:ann)
      21 => :bookmark(:ann)
      22 => :resume(:ann, u8(rng.below(12)))
      else => [Step.cleanup, :restart, :end_run(false)][few]
    }
  })

  compare(steps)
}
