// The rules about a whole session, proved of visitors who follow their tickets to the end while the
// store changes and restarts. Only tests and proofs call these functions.
part of browsing

// These two say when a match lies on either side of a page.
proof fn sides_going_forward(ticket: Ticket, source: Index, page: index.Page, cursor: Cursor) {
  require source.is_page(page, ticket.snapshot, ticket.filter, cursor, ticket.size)
  claim page.listings.is_empty() == not ticket.has_match(cursor, source)
  claim if cursor is not :before(_) and page.listings.last() is some(last) {
    ticket.has_match(:after(last.position()), source) == page.has_more
  }

  claim if cursor is :start | :at_or_after(_) and page.listings.first() is some(first) {
    ticket.has_match(:before(first.position()), source)
      == (cursor is :at_or_after(place) and ticket.has_match(:before(place), source))
  }
}

proof fn sides_going_back(
  ticket: Ticket,
  source: Index,
  page: index.Page,
  place: listing.Position,
) {
  require source.is_page(page, ticket.snapshot, ticket.filter, :before(place), ticket.size)
  claim if page.listings.first() is some(first) {
    ticket.has_match(:before(first.position()), source) == page.has_more
  }

  claim if page.listings.last() is some(last) {
    ticket.has_match(:after(last.position()), source)
      == ticket.has_match(:at_or_after(place), source)
  }
}

// Something that happens to the store between two of a visitor's pages.
pub type Event = change(store.Change) | cleanup | restart

// This keeps a log as a Database does, and a restart has nothing else to go on.
fn let_happen(edit state: Store, edit saved: List<u8>, events: [Event]) {
  proved require state.is_saved_as(saved)
  claim succeeds and state.preserves(old state) and state.is_saved_as(saved)
  claim state.reuses_no_number(old state)

  for event in events {
    invariant state.preserves(old state) and state.is_saved_as(saved)

    spec (earlier, had_saved) = (state, saved)
    match event {
      :change(change) => if state.allows(change) {
        bytes.encode_to(change, edit saved)
        state.apply(change)
        proof store.log_keeps_up(earlier, state, change, had_saved)
      }
      :cleanup => {
        state.clean_up()
        saved = state.history()
      }
      :restart => {
        state = database.replay(saved)
        proof store.same_store_same_pages(earlier, state)
      }
    }
  }
}

// Whether a listing is in this ticket's snapshot, and matches its filter.
pub spec fn Ticket.covers(self, state: Store, wanted: Listing) -> Bool {
  state.index.shows(@snapshot, wanted) and @filter.matches(wanted)
}

// Follows the next tickets from a session's first page, which may be a refreshed one, to the last.
// `between` says what happens after each.
pub fn read_forward(edit state: Store, first: Ticket, between: [List<Event>]) -> List<Listing> {
  require is_backed(first, state), first.cursor is :start | :at_or_after(_)
  proved require not first.is_past_the_end(state.index)  // `view` says that that page is the last.

  // Only running out of time stops a visitor.
  claim succeeds or state.now >= first.expires

  // They get each match that was in the snapshot from their place on once, in order, and no other.
  claim if succeeds { index.is_in_order(result) }
  claim if succeeds {
    every wanted: Listing {
      result.has(wanted)
        == (first.covers(old state, wanted) and first.cursor.faces(wanted.position()))
    }
  }

  var seen = List<Listing>(), cursor = first.cursor, gaps = between, saved = state.history()
  loop {
    invariant state.preserves(old state) and state.is_saved_as(saved) and index.is_in_order(seen)
    invariant cursor is :after(_) or cursor == first.cursor
    invariant every wanted: Listing {
      if cursor.faces(wanted.position()) { first.cursor.faces(wanted.position()) }
    }

    invariant every wanted: Listing {
      seen.has(wanted)
        == (first.covers(old state, wanted)
          and first.cursor.faces(wanted.position())
          and not cursor.faces(wanted.position()))
    }

    page = view(state, Ticket { ..first, cursor })
    prove every wanted: Listing {
      first.covers(state, wanted) == first.covers(old state, wanted)
    }

    prove not Ticket { ..first, cursor }.is_past_the_end(state.index)
    prove every wanted: Listing {
      page.listings.has(wanted)
        == (first.covers(state, wanted)
          and cursor.faces(wanted.position())
          and not leads_to(page.next, wanted))
    }

    prove every wanted: Listing {
      if leads_to(page.next, wanted) { cursor.faces(wanted.position()) }
    }

    seen.extend(page.listings)
    next = page.next else return seen
    prove next == Ticket { ..first, cursor: next.cursor }  // So the loop follows the real ticket.
    cursor = next.cursor
    let_happen(edit state, edit saved, gaps.first() else continue)
    gaps = gaps[1..]
  }
}

// Follows a page's previous ticket, and then theirs, back to the first page.
pub fn read_backward(edit state: Store, first: Ticket, between: [List<Event>]) -> List<Listing> {
  require is_backed(first, state), first.cursor is :before(_)
  claim succeeds or state.now >= first.expires

  // Put together, the pages have each match before the starting page once, in order.
  claim if succeeds { index.is_in_order(result) }
  claim if succeeds {
    every wanted: Listing {
      result.has(wanted)
        == (first.covers(old state, wanted) and first.cursor.faces(wanted.position()))
    }
  }

  var seen = List<Listing>(), cursor = first.cursor, gaps = between, saved = state.history()
  loop {
    invariant state.preserves(old state) and state.is_saved_as(saved) and index.is_in_order(seen)
    invariant cursor is :before(edge) and first.cursor is :before(start) and edge <= start
    invariant every wanted: Listing {
      seen.has(wanted)
        == (first.covers(old state, wanted)
          and first.cursor.faces(wanted.position())
          and not cursor.faces(wanted.position()))
    }

    page = view(state, Ticket { ..first, cursor })
    prove every wanted: Listing {
      first.covers(state, wanted) == first.covers(old state, wanted)
    }

    prove every wanted: Listing {
      page.listings.has(wanted)
        == (first.covers(state, wanted)
          and cursor.faces(wanted.position())
          and not leads_to(page.previous, wanted))
    }

    prove every wanted: Listing {
      if leads_to(page.previous, wanted) { cursor.faces(wanted.position()) }
    }

    seen = page.listings + seen
    previous = page.previous else return seen

    // So the loop follows the real ticket.
    prove previous == Ticket { ..first, cursor: previous.cursor }
    cursor = previous.cursor
    let_happen(edit state, edit saved, gaps.first() else continue)
    gaps = gaps[1..]
  }
}

spec fn leads_to(ticket: Ticket?, wanted: Listing) -> Bool {
  ticket is some(held) and held.cursor.faces(wanted.position())
}

// A reset of the clock, and what happens from then until the next.
pub data Reset { time: Moment, then: List<Event> } where Moment.epoch() <= time <= store.last_moment

// Follows a ticket after some events, which may outlast it, and then one reset or more.
pub fn is_refused_after(
  edit state: Store,
  ticket: Ticket,
  first: [Event],
  resets: [Reset],
) -> Bool {
  require is_backed(ticket, state), not resets.is_empty()
  claim succeeds and result

  var saved = state.history()
  let_happen(edit state, edit saved, first)
  for at, reset in resets {
    invariant state.has_used(ticket.snapshot)
    invariant at == 0 or not state.snapshots.has(ticket.snapshot)

    state.reset_clock(reset.time)
    saved = state.history()
    let_happen(edit state, edit saved, reset.then)
  }

  _ = view(state, ticket) catch _ { return true }
  false
}
