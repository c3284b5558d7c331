// Snapshots, and the rule for when a visitor may share one.
import ./index { Revision }

// A random number that's drawn when a snapshot is opened. A copy of a store, or a restored backup,
// can use a snapshot's number for other listings, but won't draw its stamp. Snapshots and tokens
// from before there were stamps have 0.
pub type Stamp = Int

// A promise to keep what one revision shows.
pub data Snapshot {
  revision: Revision,
  current_at: Moment,  // When a visitor last found that no edit had followed it.
  expires: Moment,     // When the last of its visitors' tokens expires.
  stamp: Stamp = 0,
}

pub type MaxAge = Duration where it >= 0s
pub type Lifetime = Duration where it > 0s

// What a new visitor asks for.
pub data Terms { max_age: MaxAge = 30s, lifetime: Lifetime = 15m }

pub fn Snapshot.is_expired(self, now: Moment) -> Bool { now >= @expires }

// The age has to be under the limit, so that a limit of 0s also rules out an edit made this
// instant.
pub fn Snapshot.can_be_joined(self, now: Moment, max_age: MaxAge) -> Bool {
  not @is_expired(now) and now - @current_at < max_age
}
