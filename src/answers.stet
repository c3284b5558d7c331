// The wording of the commands' answers. Each answer is whole lines.
import shlex
import time
import ./browsing { BadToken, Ticket, View }
import ./index { Difference }
import ./listing { Id, Listing, Name }
import ./script { Direction }
import ./store { Store }
import ./token { Secret }

// Why a command can't be carried out. It has changed nothing.
pub type Refused =
  | no_listing(Id)
  | no_page(visitor: Name)
  | cannot_turn(visitor: Name, direction: Direction)
  | bad_token(BadToken)
  | lifetime_too_long
  | clock_going_back(from: Moment)
  | clock_too_early
  | clock_too_late

pub fn refusal(line_number: Int, refused: Refused) -> Text {
  reason: Text = match refused {
    :no_listing(id) => "there's no listing {id}"
    :no_page(visitor) => "{visitor} has no page"
    :cannot_turn(visitor, direction) => "{visitor} has no {direction.name} page"
    :bad_token(:expired) => "the token has expired"
    :bad_token(:invalid) => "the token isn't one that this store gave out"
    :lifetime_too_long => "a token can't outlast the year 9999"
    :clock_going_back(from) => "the clock can't go back from {from}"
    :clock_too_early => "the clock can't be before 1970"
    :clock_too_late => "the clock can't pass the year 9999"
  }

  "line {line_number} refused: {reason}\n"
}

// These are the operands that `put` takes.
pub fn listing_line(listing: Listing) -> Text {
  var line = ""
  add_line(edit line, "", listing)
  line
}

// These two add to an answer in place, since a new Text for each listing would slow a long page.
fn add_line(edit answer: Text, label: Str, listing: Listing) {
  answer.add("{label}{listing.id} ")
  add_details(edit answer, listing, then: "\n")
}

fn add_details(edit answer: Text, listing: Listing, then: Str) {
  answer.add("{listing.date} {shlex.quote(listing.city)} {shlex.quote(listing.artist)}{then}")
}

pub fn page(visitor: Name, ticket: Ticket, view: View, now: Moment, secret: Secret) -> Text {
  var answer = "{shlex.quote(visitor)}: {snapshot_line(ticket.snapshot, ticket.expires, now)}"
  for listing in view.listings { add_line(edit answer, "  ", listing) }
  if view.previous is some(offered) { answer.add("  prev {token.write(offered, secret)}\n") }
  if view.next is some(offered) { answer.add("  next {token.write(offered, secret)}\n") }
  answer
}

pub fn bookmark(ticket: Ticket, secret: Secret) -> Text {
  "bookmark {token.write(ticket, secret)}\n"
}

pub fn report(visitor: Name, differences: [Difference], noun: Str, since: Int) -> Text {
  count = differences.size.with_noun(noun, "{noun}s")
  var answer = "{shlex.quote(visitor)}: {count} since snapshot {since}\n"
  for difference in differences {
    match difference {
      :added(now) => add_line(edit answer, "  added ", now)
      :removed(was) => add_line(edit answer, "  removed ", was)
      :changed(now, was) => {
        answer.add("  changed {now.id} ")
        add_details(edit answer, now, then: " was ")
        add_details(edit answer, was, then: "\n")
      }
    }
  }

  answer
}

pub fn removals(version_count: Int, snapshot_count: Int) -> Text {
  versions = version_count.with_noun("version", "versions")
  snapshots = snapshot_count.with_noun("snapshot", "snapshots")
  "removed {versions} and {snapshots}\n"
}

pub fn status(store: Store) -> Text {
  listings = store.index.listing_count().with_noun("listing", "listings")
  versions = store.index.version_count().with_noun("version", "versions")
  var answer = "{listings} in {versions} at {store.now}\n"
  for (number, snapshot) in store.snapshots.pairs() {
    answer.add("  {snapshot_line(number, snapshot.expires, store.now)}")
  }

  answer
}

fn snapshot_line(number: Int, expires: Moment, now: Moment) -> Text {
  if now >= expires { return "snapshot {number}, expired\n" }
  "snapshot {number}, expires in {time.format_duration(expires - now)}\n"
}
