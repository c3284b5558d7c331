import ./samples { concert, march }
import ./snapshots { Terms }

// Listings 1 to 5, all on the same day, and a ticket for the first two.
fn five_tied() -> (Store, Ticket) {
  var state = Store.new()
  for id in 1..=5 { state.apply(:put(concert(id, 10))) }
  snapshot = state.snapshot_for(Terms {}, new_stamp: 7)
  state.apply(:keep(snapshot))
  (
    state,
    Ticket {
      snapshot: snapshot.revision,
      stamp: 7,
      expires: snapshot.expires,
      filter: Filter {},
      size: 2,
    },
  )
}

fn ids(listings: [Listing]) -> List<Int> { listings.map(found => Int(found.id)) }

test "only the first page has no previous ticket, and only the last has no next one" {
  (state, ticket) = five_tied()
  first = view(state, ticket)
  second = view(state, first.next else panic("no second page"))
  third = view(state, second.next else panic("no third page"))
  expect first.previous is none and ids(third.listings) == [5] and third.next is none
  expect view(state, third.previous else panic("no way back")) == second
  expect view(state, second.previous else panic("no way back")) == first
}

test "moving listings across the cursor makes no repeat or gap" {
  (start, ticket) = five_tied()
  var state = start
  between: List<List<Event>> = [
    [:change(:put(concert(1, 20))), :restart, :change(:put(concert(4, 1))), :cleanup],
    [:change(:delete(5)), :change(:put(concert(6, 10))), :cleanup, :restart],
  ]
  expect read_forward(edit state, ticket, between) == List.filled_by(5, at => concert(at + 1, 10))

  refreshed = Ticket { ..ticket, cursor: :at_or_after((march(10), 2)) }
  expect ids(read_forward(edit state, refreshed, between)) == [2, 3, 4, 5]

  from_the_end = Ticket { ..ticket, cursor: :before((march(10), 5)) }
  expect ids(read_backward(edit state, from_the_end, between)) == [1, 2, 3, 4]
}

test "a ticket works until the moment that it expires" {
  (start, ticket) = five_tied()
  var state = start
  state.apply(:set_clock(ticket.expires - 1us))
  expect view(state, ticket) succeeds
  state.apply(:set_clock(ticket.expires))
  expect view(state, ticket) fails :expired
}

test "a reset doesn't bring back a ticket that has expired" {
  (start, ticket) = five_tied()
  var state = copy start
  expire: List<Event> = [:change(:set_clock(ticket.expires)), each(Event.cleanup, Event.restart)]
  same_again = snapshots.Snapshot {
    revision: 1,
    current_at: start.now,
    expires: ticket.expires,
    stamp: 7,
  }

  reset = Reset { time: start.now, then: [:restart, :change(:keep(same_again))] }
  expect is_refused_after(edit state, ticket, expire, [reset]) and state.now < ticket.expires
}

test "a ticket that the store never promised to honor is refused" {
  (state, ticket) = five_tied()
  expect view(state, Ticket { ..ticket, snapshot: 2 }) fails :invalid
  expect view(state, Ticket { ..ticket, stamp: each(0, 8) }) fails :invalid
  expect view(state, Ticket { ..ticket, expires: ticket.expires + 1s }) fails :invalid
}

test "a search with no matches has one empty page" {
  (state, ticket) = five_tied()
  cursor = each(Cursor.start, Cursor.at_or_after((march(11), 3)))
  expect view(state, Ticket { ..ticket, cursor, filter: Filter { from: march(11) } })
    == View { listings: [], previous: none, next: none }
}

test "a page from a place has a ticket for just the sides that have a match" {
  (state, ticket) = five_tied()
  (day, id, size, expected, has_previous, has_next) = each(
    (9, 7, 2, "[1, 2]", false, true),
    (10, 1, 2, "[1, 2]", false, true),
    (10, 2, 2, "[2, 3]", true, true),
    (10, 4, 2, "[4, 5]", true, false),
    (10, 5, 2, "[5]", true, false),
    (10, Int.max_value(), 2, "[4, 5]", true, false),
    (11, 0, 5, "[1, 2, 3, 4, 5]", false, false),
    (11, 0, Int.max_value(), "[1, 2, 3, 4, 5]", false, false),
  )
  page = view(state, Ticket { ..ticket, size, cursor: :at_or_after((march(day), id)) })
  expect "{ids(page.listings)}" == expected
  expect (page.previous is not none, page.next is not none) == (has_previous, has_next)
}
