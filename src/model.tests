// Compares the whole program with a slow, plain model that's written from SPEC.md and README.md. It
// copies the whole table for each snapshot, and pages by offset. It calls none of the program's
// code.
import random
import server/scenarios { run_command }
import ./main

type Few = Int where 0 <= it <= 2
type Id = Int where 0 <= it <= 4
type Visitor = ann | bo
type City = oslo | bergen

data Search { size: Few, city: City?, from: Few?, to: Few?, fresh: Few, ttl: Few }

type Step =
  | put(Id, Few, City)
  | move(Id, Few)
  | delete(Id)
  | browse(Visitor, Search)
  | next(Visitor)
  | prev(Visitor)
  | wait
  | cleanup
  | restart

// Each edit gives its row a new serial number, which stands for the version.
data Row { id: Int, day: Int, city: City, serial: Int }
data Snapshot { number: Int, rows: List<Row>, current_at: Int, expires: Int }
data Session { number: Int, rows: List<Row>, size: Int, offset: Int, expires: Int }

type Model {
  now: Int = 0,
  rows: List<Row> = [],
  serial: Int = 0,
  snapshots: List<Snapshot> = [],
  opened: Int = 0,
  is_edited: Bool = true,  // Since the newest snapshot was opened.
  sessions: Map<Visitor, Session> = Map(),
  script: List<Text> = [],
  output: Text = "",
}

fn date(day: Int) -> Text { "2027-03-0{day + 1}" }

fn Model.refuse(edit self, reason: Str) { @output.add("line {@script.size} refused: {reason}\n") }

fn Model.replace_row(edit self, id: Int, row: Row?) {
  @rows.retain(other => other.id != id)
  @serial += 1
  if row is some(new) { @rows.push(Row { ..new, serial: @serial }) }
  @is_edited = true
}

fn Model.browse(edit self, visitor: Visitor, search: Search) {
  ttl = 1 + 2 * search.ttl
  var line = "browse {visitor.name} size={search.size + 1} fresh={search.fresh}s ttl={ttl}s"
  if search.city is some(city) { line.add(" city={city.name}") }
  if search.from is some(day) { line.add(" from={date(day)}") }
  if search.to is some(day) { line.add(" to={date(day)}") }
  @script.push(line)

  can_join = @snapshots.last() is some(last)
    and (if last.number == @opened and not @is_edited {
      true
    } else {
      @now < last.expires and @now - last.current_at < search.fresh
    })

  if not can_join {
    @opened += 1
    @snapshots.push(Snapshot { number: @opened, rows: @rows, current_at: @now, expires: 0 })
    @is_edited = false
  }

  edit joined = @snapshots[@snapshots.size - 1]
  if joined.number == @opened and not @is_edited { joined.current_at = @now }
  joined.expires = max(joined.expires, @now + ttl)
  rows = joined.rows
    .filter(
      row => (search.city else row.city) == row.city
        and (search.from else 0) <= row.day <= (search.to else 2)
    )
    .sorted_by(row => (row.day, row.id))
  @show(visitor, Session {
    number: joined.number,
    rows,
    size: search.size + 1,
    offset: 0,
    expires: @now + ttl,
  })
}

fn Model.show(edit self, visitor: Visitor, take session: Session) {
  if @now >= session.expires { return @refuse("the token has expired") }
  @output.add("{visitor.name}: snapshot {session.number}, expires in {session.expires - @now}s\n")
  for row in session.rows[session.offset..].first_items(session.size) {
    @output.add("  {row.id} {date(row.day)} {row.city.name} band\n")
  }

  if session.offset > 0 { @output.add("  prev\n") }
  if session.offset + session.size < session.rows.size { @output.add("  next\n") }
  @sessions[visitor] = session
}

fn Model.turn(edit self, visitor: Visitor, pages: Int, direction: Str) {
  if @sessions.get(visitor) is some(session) {
    offset = session.offset + pages * session.size
    if 0 <= offset < session.rows.size { return @show(visitor, Session { ..session, offset }) }
  }

  @refuse("{visitor.name} has no {direction} page")
}

// The status shows how many versions cleanup kept.
fn Model.clean_up(edit self) {
  @script.extend(["cleanup", "status"])
  now = @now
  @snapshots.retain(snapshot => now < snapshot.expires)
  kept = Set.of((@rows + @snapshots.flat_map(snapshot => snapshot.rows)).map(row => row.serial))
  listings = @rows.size.with_noun("listing", "listings")
  @output.add(
    "{listings} in {kept.size.with_noun("version", "versions")} at {Moment.from_seconds(now)}\n"
  )
  for snapshot in @snapshots {
    @output.add("  snapshot {snapshot.number}, expires in {snapshot.expires - now}s\n")
  }
}

fn Model.take_step(edit self, step: Step) {
  match step {
    :put(id, day, city) => {
      @script.push("put {id} {date(day)} {city.name} band")
      @replace_row(id, Row { id, day, city, serial: 0 })
    }
    :move(id, day) => {
      @script.push("move {id} {date(day)}")
      row = @rows.first_where(row => row.id == id) else return @refuse("there's no listing {id}")
      @replace_row(id, Row { ..row, day })
    }
    :delete(id) => {
      @script.push("delete {id}")
      if not @rows.any(row => row.id == id) { return @refuse("there's no listing {id}") }
      @replace_row(id, none)
    }
    :browse(visitor, search) => @browse(visitor, search)
    :next(visitor) => {
      @script.push("next {visitor.name}")
      @turn(visitor, 1, "next")
    }
    :prev(visitor) => {
      @script.push("prev {visitor.name}")
      @turn(visitor, -1, "previous")
    }
    :wait => {
      @script.push("wait 1s")
      @now += 1
    }
    :cleanup => @clean_up()
    :restart => @script.push("restart")
  }
}

// Leaves out the tokens, and cleanup's own report, which the model doesn't predict.
fn comparable(output: Str) -> Text {
  output.lines()
    .filter(line => not line.starts_with("removed "))
    .map(line => if line.starts_with("  next ") or line.starts_with("  prev ") {
      "{line[..6]}\n"
    } else {
      "{line}\n"
    })
    .join("")
}

fn compare(steps: [Step]) {
  var model = Model {}
  for id in 0..=4 {
    model.take_step(:put(id, id % 2, if id == 2 { :bergen } else { :oslo }))
  }

  for step in steps { model.take_step(step) }
  model.clean_up()

  scenarios.run(main.main, autostart: false, () => {
    result = run_command("db", input: model.script.join("\n"))
    expect comparable(result.stdout) == model.output and result.stderr == ""
    expect result.exit_code == u8(model.output.contains("refused"))
  })
}

test "any short script gives the model's output" (steps: List<Step>) with scenarios {
  compare(steps)
}

// Generated scripts seldom turn many pages before a token expires, so this one favors that.
test "a long, busy script gives the model's output" with scenarios {
  var rng = random.new(each(0..20))
  steps = List.filled_by(300, _ => {
    visitor = Visitor.all[rng.below(2)]
    id = rng.below(5)
    few = rng.below(3)
    match rng.below(20) {
      0..=1 => Step.put(id, few, City.all[rng.below(2)])
      2..=4 => :move(id, few)
      5 => :delete(id)
      6..=7 => :browse(visitor, Search {
        size: rng.below(2),
        city: none,
        from: none,
        to: none,
        fresh: few,
        ttl: rng.below(3),
      })
      8..=12 => :next(visitor)
      13..=16 => :prev(visitor)
      17 => :wait
      18 => :cleanup
      else => :restart
    }
  })

  compare(steps)
}
