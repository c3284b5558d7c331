// Browsing sessions. The store remembers nothing about a visitor: it's all in their tickets.
part proofs/browsing

import bytes { Bytes }
import ./database
import ./index { Cursor, Index, PageSize, Revision }
import ./listing { Filter, Listing }
import ./snapshots { Stamp }
import ./store { Store }

// All that's needed to read one page. A token is a ticket, signed and written as text.
pub data Ticket {
  snapshot: Revision,
  expires: Moment,
  filter: Filter,
  size: PageSize,
  cursor: Cursor = :start,
  stamp: Stamp = 0,  // The snapshot's.
}

pub Ticket is Bytes { is_saved = true }

// A page, and tickets for the pages on either side of it, if there are any.
pub data View { listings: List<Listing>, previous: Ticket?, next: Ticket? }

// Why a token gets no page.
pub type BadToken = expired | invalid

// Whether the store has promised to keep this ticket's snapshot for the ticket's whole life.
pub fn is_backed(ticket: Ticket, store: Store) -> Bool {
  store.snapshots.get(ticket.snapshot) is some(kept)
    and ticket.stamp == kept.stamp
    and ticket.expires <= kept.expires
}

spec fn Ticket.has_match(self, cursor: Cursor, source: Index) -> Bool {
  any wanted: Listing { source.offers(wanted, @snapshot, @filter, cursor) }
}

// Whether this is for a refreshed page whose place is after every match.
pub spec fn Ticket.is_past_the_end(self, source: Index) -> Bool {
  @cursor is :at_or_after(_) and not @has_match(@cursor, source)
}

// Whether what's offered is the ticket for this cursor if a match lies that way, and otherwise
// none.
spec fn Ticket.leads_on(self, offered: Ticket?, cursor: Cursor, source: Index) -> Bool {
  if @has_match(cursor, source) { offered == Ticket { ..self, cursor } } else { offered is none }
}

// Whether a view has a ticket for just the sides that have a match.
spec fn Ticket.has_just_the_ways_on(self, shown: View, source: Index) -> Bool {
  if shown.listings.first() is some(first) and shown.listings.last() is some(last) {
    @leads_on(shown.previous, :before(first.position()), source)
      and @leads_on(shown.next, :after(last.position()), source)
  } else {
    shown.previous is none and shown.next is none
  }
}

// Fails if the ticket's session has ended.
pub fn check(store: Store, ticket: Ticket) {
  if store.now >= ticket.expires { fail BadToken.expired }
  if not is_backed(ticket, store) { fail BadToken.invalid }
}

pub fn view(store: Store, ticket: Ticket) -> View {
  claim if store.now >= ticket.expires {
    fails BadToken.expired
  } else {
    succeeds == is_backed(ticket, store)
  }

  claim if succeeds { result == ticket.view_in(store.index) }

  // It has the matches nearest to the cursor, or the last ones if none lies from a place on.
  claim if succeeds {
    cursor = if ticket.cursor is :at_or_after(place) and ticket.is_past_the_end(store.index) {
      Cursor.before(place)
    } else {
      ticket.cursor
    }

    result.listings
      == store.index.page(ticket.snapshot, ticket.filter, cursor, ticket.size).listings
  }

  // A session's first page, even after a refresh, leads to just the sides that have a match.
  claim if succeeds and ticket.cursor is :start | :at_or_after(_) {
    ticket.has_just_the_ways_on(result, store.index)
  }

  // No other snapshot answers for the ticket's, even if it has the same number.
  claim if succeeds { store.snapshots.get(ticket.snapshot)?.stamp == ticket.stamp }

  // A visitor who has turned a page can always turn back.
  claim if succeeds and ticket.cursor is :after(_) and result.listings.first() is some(first) {
    result.previous == Ticket { ..ticket, cursor: :before(first.position()) }
  }

  claim if succeeds and ticket.cursor is :before(_) and result.listings.last() is some(last) {
    result.next == Ticket { ..ticket, cursor: :after(last.position()) }
  }

  // There's only a page farther on if this one is full, and a match lies beyond it.
  claim if succeeds {
    onward = if ticket.cursor is :before(_) { result.previous } else { result.next }
    if onward is some(farther) {
      result.listings.size == ticket.size and any wanted: Listing {
        store.index.offers(wanted, ticket.snapshot, ticket.filter, farther.cursor)
      }
    }
  }

  // A session keeps its snapshot, search and expiry from page to page.
  claim if succeeds {
    (result.previous is not some(previous)
        or previous == Ticket { ..ticket, cursor: previous.cursor })
      and (result.next is not some(next) or next == Ticket { ..ticket, cursor: next.cursor })
  }

  check(store, ticket)
  ticket.view_in(store.index)
}

// A snapshot never changes, so the page that a visitor came from is known to be still there. But a
// refresh brings a place from another snapshot, which may have no match on either side.
fn Ticket.view_in(self, source: Index) -> View {
  claim if @cursor is :start | :at_or_after(_) { @has_just_the_ways_on(result, source) }

  page = source.page(@snapshot, @filter, @cursor, @size)
  proof sides_going_forward(self, source, page, @cursor)
  match @cursor {
    :start => @view_of(page.listings, has_previous: false, has_next: page.has_more)
    :after(_) => @view_of(page.listings, has_previous: true, has_next: page.has_more)
    :before(_) => @view_of(page.listings, has_previous: page.has_more, has_next: true)
    :at_or_after(place) => if page.listings.is_empty() {
      last = source.page(@snapshot, @filter, :before(place), @size)
      proof sides_going_back(self, source, last, place)
      @view_of(last.listings, has_previous: last.has_more, has_next: false)
    } else {
      behind = source.page(@snapshot, @filter, :before(place), 1).listings
      @view_of(page.listings, has_previous: not behind.is_empty(), has_next: page.has_more)
    }
  }
}

fn Ticket.view_of(self, take listings: List<Listing>, has_previous: Bool, has_next: Bool) -> View {
  var previous: Ticket? = none, next: Ticket? = none
  if has_previous and listings.first() is some(first) {
    previous = Ticket { ..self, cursor: :before(first.position()) }
  }

  if has_next and listings.last() is some(last) {
    next = Ticket { ..self, cursor: :after(last.position()) }
  }

  View { listings, previous, next }
}
