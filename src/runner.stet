// Carries out a script's commands.
import clock { random_id }
import ./answers { Refused }
import ./browsing { BadToken, Place, Ticket }
import ./database { Database }
import ./index { Cursor, Difference }
import ./listing { Id, Listing, Name }
import ./script { Command, Direction, Search, When }
import ./snapshots { Terms }
import ./store { last_moment }
import ./token { Secret }

// What's remembered of a page that a visitor was shown.
type LatestPage {
  ticket: Ticket,
  secret: Secret,  // Its store's, since a restart may find another store in the folder.

  // The pages on either side have the same ticket, but for its cursor.
  previous: Cursor?,
  next: Cursor?,
}

fn LatestPage.ticket_toward(self, direction: Direction) -> Ticket? {
  cursor = match direction {
    :previous => @previous
    :next => @next
  }

  Ticket { ..@ticket, cursor: try cursor }
}

// Its first listing's position, except that a visitor who's on the first page stays on it.
fn LatestPage.place(self) -> Place {
  if @previous is some(:before(first)) { :at_or_after(first) } else { :start }
}

// A page from another store is refused, just as its tokens would be.
fn LatestPage.check_is_from(self, db: Database) {
  if @secret != db.secret() { fail BadToken.invalid }
}

// Each named visitor's latest page. These belong to the script, and not to the store.
pub type Visitors { pages: Map<Text, LatestPage> = Map() }

pub fn Visitors.new() -> Visitors { Visitors {} }

// Returns the answer, which is whole lines, or empty for a command that has nothing to say.
pub fn run(command: Command, edit db: Database, edit visitors: Visitors) -> Text {
  // Only a reset changes what an unexpired snapshot shows, and a refused command changes nothing.
  claim command is :reset_clock(_) or db.store.preserves(old db.store)
  claim if fails { identical(db, old db) and identical(visitors, old visitors) }

  // These two only look.
  claim if command is :changes(_) | :bookmark(_) {
    identical(db, old db) and identical(visitors, old visitors)
  }

  // Whatever it does can be saved.
  claim if (old db).is_savable() { db.is_savable() }

  claim if command is :cleanup { succeeds and db.store.is_cleanup_of(old db.store) }

  // A reset ends every session, and no command brings one back.
  claim if command is :reset_clock(_) and succeeds { db.store.is_reset_of(old db.store) }
  claim db.store.reuses_no_number(old db.store)

  // However wrong the clock is, it can be put right.
  claim if command is :reset_clock(:at(moment)) {
    succeeds == (Moment.epoch() <= moment <= last_moment)
  }

  // No token expires early: the clock only moves when, and as far as, a command says.
  claim if succeeds {
    match command {
      :wait(duration) => db.store.now == old db.store.now + duration
      :set_clock(:at(moment)) | :reset_clock(:at(moment)) => db.store.now == moment
      :set_clock(:now) | :reset_clock(:now) => true
      else => db.store.now == old db.store.now
    }
  }

  // An editor's command does just what it says to the current listings, and no other changes them.
  claim if command is :put(_) { succeeds }
  claim if command is :move(id, _) | :delete(id) | :get(id) {
    succeeds == any found: Listing { found.id == id and (old db).lists(found) }
  }

  claim if succeeds {
    every found: Listing {
      db.lists(found) == match command {
        :put(new) => if found.id == new.id { found == new } else { (old db).lists(found) }
        :move(id, date) => if found.id == id {
          any was: Listing { (old db).lists(was) and found == Listing { ..was, date } }
        } else {
          (old db).lists(found)
        }
        :delete(id) => found.id != id and (old db).lists(found)
        else => (old db).lists(found)
      }
    }
  }

  match command {
    :put(listing) => db.apply(:put(listing))
    :move(id, date) => db.apply(:put(Listing { ..find(db, id), date }))
    :delete(id) => db.apply(:delete(find(db, id).id))
    :get(id) => return answers.listing_line(find(db, id))
    :browse(name, search) => return visitors.show(name, start_session(edit db, search), db)
    :turn(name, direction) => return visitors.turn(name, direction, db)
    :resume(name, text) => return visitors.resume(name, text, db)
    :bookmark(name) => return visitors.bookmark(name, db)
    :changes(name) => return visitors.changes(name, db)
    :refresh(name, terms) => return visitors.refresh(name, terms, edit db)
    :wait(duration) => set_clock(edit db, db.store.now + duration)
    :set_clock(when) => set_clock(edit db, moment_of(when))
    :reset_clock(when) => return reset_clock(edit db, moment_of(when))
    :cleanup => return report_removals(edit db, (edit cleaned) => cleaned.clean_up())
    :status => return answers.status(db.store)
  } catch BadToken(problem) {
    fail Refused.bad_token(problem)
  }

  ""
}

fn find(db: Database, id: Id) -> Listing { db.store.index.get(id) else fail Refused.no_listing(id) }

fn moment_of(when: When) -> Moment {
  match when {
    :now => Clock.now()
    :at(moment) => moment
  }
}

fn set_clock(edit db: Database, moment: Moment) {
  if moment < db.store.now { fail Refused.clock_going_back(from: db.store.now) }

  check_year(moment)
  db.apply(:set_clock(moment))
}

fn reset_clock(edit db: Database, moment: Moment) -> Text {
  check_year(moment)
  report_removals(edit db, (edit cleaned) => cleaned.reset_clock(moment))
}

fn check_year(moment: Moment) {
  if moment < Moment.epoch() { fail Refused.clock_too_early }
  if moment > last_moment { fail Refused.clock_too_late }
}

fn start_session(edit db: Database, search: Search) -> Ticket {
  // The ticket is for the first page, and the store keeps its snapshot for as long as was asked.
  claim if succeeds {
    browsing.is_backed(result, db.store)
      and result.cursor is :start
      and result.expires == db.store.now + search.terms.lifetime
      and db.store.snapshots.get(result.snapshot)
        == (old db).store.snapshot_for(search.terms, result.stamp)
  }

  // It's for the visitor's own search, and only a token that would outlast the clock is refused.
  claim if succeeds {
    result.filter == search.filter and result.size == search.size
  }

  claim succeeds == (old db.store.now + search.terms.lifetime <= last_moment)
  claim db.store.preserves(old db.store) and db.store.now == old db.store.now

  expires = db.store.now + search.terms.lifetime
  if expires > last_moment { fail Refused.lifetime_too_long }

  snapshot = db.store.snapshot_for(search.terms, random_id(Int.max_value()))
  db.apply(:keep(snapshot))
  Ticket {
    snapshot: snapshot.revision,
    stamp: snapshot.stamp,
    expires,
    filter: search.filter,
    size: search.size,
  }
}

fn Visitors.turn(edit self, name: Name, direction: Direction, db: Database) -> Text {
  page = @pages.get(name) else fail Refused.cannot_turn(name, direction)
  ticket = page.ticket_toward(direction) else fail Refused.cannot_turn(name, direction)
  page.check_is_from(db)
  @show(name, ticket, db)
}

// Returns a visitor's latest page, or refuses it just as its tokens would be.
fn Visitors.live_page(self, name: Name, db: Database) -> LatestPage {
  claim if @pages.get(name) is some(latest)
      and latest.secret == db.secret()
      and db.store.now < latest.ticket.expires
      and browsing.is_backed(latest.ticket, db.store) {
    succeeds and result == latest
  } else {
    fails
  }

  page = @pages.get(name) else fail Refused.no_page(name)
  page.check_is_from(db)
  browsing.check(db.store, page.ticket)
  page
}

fn Visitors.resume(edit self, name: Name, text: Str, db: Database) -> Text {
  ticket = token.read(text, db.secret())
  @show(name, ticket, db)
}

fn Visitors.show(edit self, name: Name, ticket: Ticket, db: Database) -> Text {
  // `prev` and `next` follow the very tickets that were printed as tokens.
  claim if succeeds {
    shown = browsing.view(db.store, ticket)
    @pages.get(name) is some(latest)
      and latest.ticket_toward(:previous) == shown.previous
      and latest.ticket_toward(:next) == shown.next
  }

  view = browsing.view(db.store, ticket)
  @pages[name] = LatestPage {
    ticket,
    secret: db.secret(),
    previous: view.previous?.cursor,
    next: view.next?.cursor,
  }

  answers.page(name, ticket, view, db.store.now, db.secret())
}

fn Visitors.bookmark(self, name: Name, db: Database) -> Text {
  answers.bookmark(@live_page(name, db).ticket, db.secret())
}

fn Visitors.changes(self, name: Name, db: Database) -> Text {
  // What's reported is the visitor's own search, from their snapshot to the current listings.
  claim before answers.report(_, lines, _, since) {
    @pages.get(name)?.ticket is some(held)
      and since == held.snapshot
      and lines == db.store.index.differences(held.snapshot, db.store.index.revision, held.filter)
  }

  ticket = @live_page(name, db).ticket
  found = db.store.index.differences(ticket.snapshot, db.store.index.revision, ticket.filter)
  answers.report(name, found, "change", ticket.snapshot)
}

fn Visitors.refresh(edit self, name: Name, terms: Terms, edit db: Database) -> Text {
  // It changes no earlier token's page, and brings none closer to expiring.
  claim db.store.preserves(old db.store) and db.store.now == old db.store.now

  // Once the new session has started, its page can't be refused.
  claim if fails { identical(db, old db) and identical(self, old self) }

  // With these, the proof of `run` needn't look inside.
  claim if (old db).is_savable() { db.is_savable() }
  claim db.store.reuses_no_number(old db.store)
  claim every found: Listing { db.lists(found) == (old db).lists(found) }

  page = @live_page(name, db)
  (ticket, missed) = catch_up(edit db, page, terms)
  report = answers.report(name, missed, "earlier change", page.ticket.snapshot)
  report + @show(name, ticket, db)
}

// Starts a session at this page's place. Returns its ticket, and the differences before that place.
fn catch_up(edit db: Database, page: LatestPage, terms: Terms) -> (Ticket, List<Difference>) {
  proved require browsing.is_backed(page.ticket, db.store), db.store.now < page.ticket.expires

  // The search, the page size and the place are kept, and the snapshot is chosen as for `browse`.
  claim if succeeds {
    started = result.0
    browsing.is_backed(started, db.store)
      and started.filter == page.ticket.filter
      and started.size == page.ticket.size
      and started.cursor == page.place()
      and started.expires == db.store.now + terms.lifetime
      and db.store.snapshots.get(started.snapshot)
        == (old db).store.snapshot_for(terms, started.stamp)
  }

  // Just the differences before the place are reported, in order.
  claim if succeeds {
    index.are_in_order(result.1) and every line: Difference {
      result.1.has(line)
        == (db.store.index.differs_by(
          line, page.ticket.snapshot, result.0.snapshot, page.ticket.filter,
        ) and line.is_behind(page.place()))
    }
  }

  // Nothing slips behind a visitor untold: a match that has come or gone is ahead, or is reported.
  claim if succeeds {
    every listing: Listing {
      had = (old db).store.index.finds(page.ticket.snapshot, page.ticket.filter, listing)
      has = db.store.index.finds(result.0.snapshot, page.ticket.filter, listing)
      had == has or result.0.cursor.faces(listing.position()) or any line in result.1 {
        if has { line.brings(listing) } else { line.takes(listing) }
      }
    }
  }

  search = Search { filter: page.ticket.filter, size: page.ticket.size, terms }
  ticket = Ticket { ..start_session(edit db, search), cursor: page.place() }
  :at_or_after(place) = page.place() else return (ticket, [])
  var missed = db.store.index.differences(page.ticket.snapshot, ticket.snapshot, ticket.filter)
  prove every listing: Listing {
    db.store.index.shows(page.ticket.snapshot, listing)
      == (old db).store.index.shows(page.ticket.snapshot, listing)
  }

  proof index.differences_apply(
    db.store.index, page.ticket.snapshot, ticket.snapshot, ticket.filter,
  )
  missed.retain(difference => difference.is_before(place))
  (ticket, missed)
}

fn report_removals(edit db: Database, remove: fn(edit Database)) -> Text {
  had_versions = db.store.index.version_count()
  had_snapshots = db.store.snapshots.size
  remove(edit db)
  answers.removals(
    had_versions - db.store.index.version_count(),
    had_snapshots - db.store.snapshots.size,
  )
}
