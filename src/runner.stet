// Carries out a script's commands.
import ./answers { Refused }
import ./browsing { BadToken }
import ./database { Database }
import ./listing { Id, Listing }
import ./script { Command, When }
import ./sessions { Visitors }
import ./store { last_moment }

// Returns the answer, which is whole lines, or empty for a command that has nothing to say.
pub fn run(command: Command, edit db: Database, edit visitors: Visitors) -> Text {
  // Only a reset changes what an unexpired snapshot shows, and a refused command changes nothing.
  claim command is :reset_clock(_) or db.store.preserves(old db.store)
  claim if fails { identical(db, old db) and identical(visitors, old visitors) }

  // These two only look.
  claim if command is :changes(_) | :bookmark(_) {
    identical(db, old db) and identical(visitors, old visitors)
  }

  // Whatever it does can be saved.
  claim if (old db).is_savable() { db.is_savable() }

  claim if command is :cleanup { succeeds and db.store.is_cleanup_of(old db.store) }

  // A reset ends every session, and no command brings one back.
  claim if command is :reset_clock(_) and succeeds { db.store.is_reset_of(old db.store) }
  claim db.store.reuses_no_number(old db.store)

  // However wrong the clock is, it can be put right.
  claim if command is :reset_clock(:at(moment)) {
    succeeds == (Moment.epoch() <= moment <= last_moment)
  }

  // No token expires early: the clock only moves when, and as far as, a command says.
  claim if succeeds {
    match command {
      :wait(duration) => db.store.now == old db.store.now + duration
      :set_clock(:at(moment)) | :reset_clock(:at(moment)) => db.store.now == moment
      :set_clock(:now) | :reset_clock(:now) => true
      else => db.store.now == old db.store.now
    }
  }

  // An editor's command does just what it says to the current listings, and no other changes them.
  claim if command is :put(_) { succeeds }
  claim if command is :move(id, _) | :delete(id) | :get(id) {
    succeeds == any found: Listing { found.id == id and (old db).lists(found) }
  }

  claim if succeeds {
    every found: Listing {
      db.lists(found) == match command {
        :put(new) => if found.id == new.id { found == new } else { (old db).lists(found) }
        :move(id, date) => if found.id == id {
          any was: Listing { (old db).lists(was) and found == Listing { ..was, date } }
        } else {
          (old db).lists(found)
        }
        :delete(id) => found.id != id and (old db).lists(found)
        else => (old db).lists(found)
      }
    }
  }

  match command {
    :put(listing) => db.apply(:put(listing))
    :move(id, date) => db.apply(:put(Listing { ..find(db, id), date }))
    :delete(id) => db.apply(:delete(find(db, id).id))
    :get(id) => return answers.listing_line(find(db, id))
    :browse(name, search) => return visitors.browse(name, search, edit db)
    :turn(name, direction) => return visitors.turn(name, direction, db)
    :resume(name, text) => return visitors.resume(name, text, db)
    :bookmark(name) => return visitors.bookmark(name, db)
    :changes(name) => return visitors.changes(name, db)
    :refresh(name, terms) => return visitors.refresh(name, terms, edit db)
    :wait(duration) => set_clock(edit db, db.store.now + duration)
    :set_clock(when) => set_clock(edit db, moment_of(when))
    :reset_clock(when) => return reset_clock(edit db, moment_of(when))
    :cleanup => return report_removals(edit db, (edit cleaned) => cleaned.clean_up())
    :status => return answers.status(db.store)
  } catch BadToken(problem) {
    fail Refused.bad_token(problem)
  }

  ""
}

fn find(db: Database, id: Id) -> Listing { db.store.index.get(id) else fail Refused.no_listing(id) }

fn moment_of(when: When) -> Moment {
  match when {
    :now => Clock.now()
    :at(moment) => moment
  }
}

fn set_clock(edit db: Database, moment: Moment) {
  if moment < db.store.now { fail Refused.clock_going_back(from: db.store.now) }

  check_year(moment)
  db.apply(:set_clock(moment))
}

fn reset_clock(edit db: Database, moment: Moment) -> Text {
  check_year(moment)
  report_removals(edit db, (edit cleaned) => cleaned.reset_clock(moment))
}

fn check_year(moment: Moment) {
  if moment < Moment.epoch() { fail Refused.clock_too_early }
  if moment > last_moment { fail Refused.clock_too_late }
}

fn report_removals(edit db: Database, remove: fn(edit Database)) -> Text {
  had_versions = db.store.index.version_count()
  had_snapshots = db.store.snapshots.size
  remove(edit db)
  answers.removals(
    had_versions - db.store.index.version_count(),
    had_snapshots - db.store.snapshots.size,
  )
}
