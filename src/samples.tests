// Values that several modules' tests use.
import time { Date }
import ./held_folder { HeldFolder }
import ./journal
import ./listing { Id, Listing }

pub fn march(day: Int) -> Date { Date.of(2027, 3, day) else panic("March has no such day") }

pub fn concert(id: Id, day: Int, city: Str = "Oslo") -> Listing {
  Listing { id, date: march(day), city, artist: "Band {id}" }
}

// Returns a folder that has a store, which is a new one if there was none.
pub fn store_folder(path: Path) -> HeldFolder {
  held = HeldFolder.make(path, wait: forever)
  journal.create_if_missing(held)
  held
}
