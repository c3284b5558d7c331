import ./listing { Filter }
import ./samples { march }

const ours: Secret = List.filled(32, u8(1))
const theirs: Secret = List.filled(32, u8(2))

fn sample() -> Ticket {
  Ticket {
    snapshot: 3,
    expires: Moment.epoch() + 15m,
    filter: Filter { city: "Oslo" },
    size: 2,
    cursor: :after((march(10), 7)),
  }
}

test "a token reads back, and only in its own store" (ticket: Ticket) {
  expect read(write(ticket, ours), ours) == ticket
  expect read(write(ticket, ours), theirs) fails :invalid
}

test "a token that's cut short, lengthened or changed anywhere is refused" {
  token = write(sample(), ours)
  at = each(0..token.size)
  other = if token[at] == 'A' { "B" } else { "A" }
  expect read(token[..at], ours) fails :invalid
  expect read("{token[..at]}{other}{token[at + 1..]}", ours) fails :invalid
  expect read("{token}A", ours) fails :invalid
}

test "text that isn't a token is refused" (text: Text) { expect read(text, ours) fails :invalid }
