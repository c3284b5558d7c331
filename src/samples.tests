// Values that several modules' tests use.
import time { Date }
import ./listing { Id, Listing }

pub fn march(day: Int) -> Date { Date.of(2027, 3, day) else panic("March has no such day") }

pub fn concert(id: Id, day: Int, city: Str = "Oslo") -> Listing {
  Listing { id, date: march(day), city, artist: "Band {id}" }
}
