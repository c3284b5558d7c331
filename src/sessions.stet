// The commands that a named visitor gives, which start sessions and act on their latest page.
import clock { random_id }
import ./answers { Refused }
import ./browsing { BadToken, Ticket }
import ./database { Database }
import ./index { Cursor, Difference }
import ./listing { Listing, Name }
import ./script { Direction, Search }
import ./snapshots { Terms }
import ./store { last_moment }
import ./token { Secret }

// Where a refresh goes on from.
type Place = Cursor where it is :start | :at_or_after(_)

// What's remembered of a page that a visitor was shown.
type LatestPage {
  ticket: Ticket,
  secret: Secret,  // Its store's, since a restart may find another store in the folder.

  // The pages on either side have the same ticket, but for its cursor.
  previous: Cursor?,
  next: Cursor?,
}

fn LatestPage.ticket_toward(self, direction: Direction) -> Ticket? {
  cursor = match direction {
    :previous => @previous
    :next => @next
  }

  Ticket { ..@ticket, cursor: try cursor }
}

// Its first listing's position, except that a visitor who's on the first page stays on it.
fn LatestPage.place(self) -> Place {
  if @previous is some(:before(first)) { :at_or_after(first) } else { :start }
}

// A page from another store is refused, just as its tokens would be.
fn LatestPage.check_is_from(self, db: Database) {
  if @secret != db.secret() { fail BadToken.invalid }
}

// Each named visitor's latest page. These belong to the script, and not to the store.
pub type Visitors { pages: Map<Text, LatestPage> = Map() }

pub fn Visitors.new() -> Visitors { Visitors {} }

pub fn Visitors.browse(edit self, name: Name, search: Search, edit db: Database) -> Text {
  ticket = start_session(edit db, search)
  @show(name, ticket, db)
}

pub fn Visitors.turn(edit self, name: Name, direction: Direction, db: Database) -> Text {
  page = @pages.get(name) else fail Refused.cannot_turn(name, direction)
  ticket = page.ticket_toward(direction) else fail Refused.cannot_turn(name, direction)
  page.check_is_from(db)
  @show(name, ticket, db)
}

pub fn Visitors.resume(edit self, name: Name, text: Str, db: Database) -> Text {
  ticket = token.read(text, db.secret())
  @show(name, ticket, db)
}

pub fn Visitors.bookmark(self, name: Name, db: Database) -> Text {
  answers.bookmark(@live_page(name, db).ticket, db.secret())
}

pub fn Visitors.changes(self, name: Name, db: Database) -> Text {
  // What's reported is the visitor's own search, from their snapshot to the current listings.
  claim before answers.report(_, lines, _, since) {
    @pages.get(name)?.ticket is some(held)
      and since == held.snapshot
      and lines == db.store.index.differences(held.snapshot, db.store.index.revision, held.filter)
  }

  ticket = @live_page(name, db).ticket
  found = db.store.index.differences(ticket.snapshot, db.store.index.revision, ticket.filter)
  answers.report(name, found, "change", ticket.snapshot)
}

pub fn Visitors.refresh(edit self, name: Name, terms: Terms, edit db: Database) -> Text {
  // It changes no earlier token's page, and brings none closer to expiring.
  claim db.store.preserves(old db.store) and db.store.now == old db.store.now

  // Once the new session has started, its page can't be refused.
  claim if fails { identical(db, old db) and identical(self, old self) }

  // With these, the proof of `run` needn't look inside.
  claim if (old db).is_savable() { db.is_savable() }
  claim db.store.reuses_no_number(old db.store)
  claim every found: Listing { db.lists(found) == (old db).lists(found) }

  page = @live_page(name, db)
  (ticket, missed) = catch_up(edit db, page, terms)
  report = answers.report(name, missed, "earlier change", page.ticket.snapshot)
  report + @show(name, ticket, db)
}

fn Visitors.show(edit self, name: Name, ticket: Ticket, db: Database) -> Text {
  // `prev` and `next` follow the very tickets that were printed as tokens.
  claim if succeeds {
    shown = browsing.view(db.store, ticket)
    @pages.get(name) is some(latest)
      and latest.ticket_toward(:previous) == shown.previous
      and latest.ticket_toward(:next) == shown.next
  }

  view = browsing.view(db.store, ticket)
  @pages[name] = LatestPage {
    ticket,
    secret: db.secret(),
    previous: view.previous?.cursor,
    next: view.next?.cursor,
  }

  answers.page(name, ticket, view, db.store.now, db.secret())
}

// Returns a visitor's latest page, or refuses it just as its tokens would be.
fn Visitors.live_page(self, name: Name, db: Database) -> LatestPage {
  claim if @pages.get(name) is some(latest)
      and latest.secret == db.secret()
      and db.store.now < latest.ticket.expires
      and browsing.is_backed(latest.ticket, db.store) {
    succeeds and result == latest
  } else {
    fails
  }

  page = @pages.get(name) else fail Refused.no_page(name)
  page.check_is_from(db)
  browsing.check(db.store, page.ticket)
  page
}

fn start_session(edit db: Database, search: Search) -> Ticket {
  // The ticket is for the first page, and the store keeps its snapshot for as long as was asked.
  claim if succeeds {
    browsing.is_backed(result, db.store)
      and result.cursor is :start
      and result.expires == db.store.now + search.terms.lifetime
      and db.store.snapshots.get(result.snapshot)
        == (old db).store.snapshot_for(search.terms, result.stamp)
  }

  // It's for the visitor's own search, and only a token that would outlast the clock is refused.
  claim if succeeds {
    result.filter == search.filter and result.size == search.size
  }

  claim succeeds == (old db.store.now + search.terms.lifetime <= last_moment)
  claim db.store.preserves(old db.store) and db.store.now == old db.store.now

  expires = db.store.now + search.terms.lifetime
  if expires > last_moment { fail Refused.lifetime_too_long }

  snapshot = db.store.snapshot_for(search.terms, random_id(Int.max_value()))
  db.apply(:keep(snapshot))
  Ticket {
    snapshot: snapshot.revision,
    stamp: snapshot.stamp,
    expires,
    filter: search.filter,
    size: search.size,
  }
}

// Starts a session at this page's place. Returns its ticket, and the differences before that place.
fn catch_up(edit db: Database, page: LatestPage, terms: Terms) -> (Ticket, List<Difference>) {
  proved require browsing.is_backed(page.ticket, db.store), db.store.now < page.ticket.expires

  // The search, the page size and the place are kept, and the snapshot is chosen as for `browse`.
  claim if succeeds {
    started = result.0
    browsing.is_backed(started, db.store)
      and started.filter == page.ticket.filter
      and started.size == page.ticket.size
      and started.cursor == page.place()
      and started.expires == db.store.now + terms.lifetime
      and db.store.snapshots.get(started.snapshot)
        == (old db).store.snapshot_for(terms, started.stamp)
  }

  // Just the differences before the place are reported, in order.
  claim if succeeds {
    index.are_in_order(result.1) and every line: Difference {
      result.1.has(line)
        == (db.store.index.differs_by(
          line, page.ticket.snapshot, result.0.snapshot, page.ticket.filter,
        ) and line.is_behind(page.place()))
    }
  }

  // Nothing slips behind a visitor untold: a match that has come or gone is ahead, or is reported.
  claim if succeeds {
    every listing: Listing {
      had = (old db).store.index.finds(page.ticket.snapshot, page.ticket.filter, listing)
      has = db.store.index.finds(result.0.snapshot, page.ticket.filter, listing)
      had == has or result.0.cursor.faces(listing.position()) or any line in result.1 {
        if has { line.brings(listing) } else { line.takes(listing) }
      }
    }
  }

  search = Search { filter: page.ticket.filter, size: page.ticket.size, terms }
  ticket = Ticket { ..start_session(edit db, search), cursor: page.place() }
  :at_or_after(place) = page.place() else return (ticket, [])
  var missed = db.store.index.differences(page.ticket.snapshot, ticket.snapshot, ticket.filter)
  prove every listing: Listing {
    db.store.index.shows(page.ticket.snapshot, listing)
      == (old db).store.index.shows(page.ticket.snapshot, listing)
  }

  proof index.differences_apply(
    db.store.index, page.ticket.snapshot, ticket.snapshot, ticket.filter,
  )
  missed.retain(difference => difference.is_before(place))
  (ticket, missed)
}
