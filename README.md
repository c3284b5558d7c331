# listings

This program stores concert listings, and lets visitors page through them while editors change them.
In an ordinary list, a concert whose date changes between two pages can show up twice, or not at all.
Here each visitor reads a *snapshot*, which is the listings as they were at one moment. Each page comes
with *tokens* for the pages on either side, and these work in later runs too, until they expire.

Visitors who arrive close together share a snapshot, and cleanup removes the old versions that nobody
can see any more. A visitor can also ask what has changed, and catch up without losing their place.

## A first run
Build the program, and give it a folder for its store and a script of commands. This script adds two
concerts, shows Ann the first, and then moves the second ahead of it.

    stet build -o tmp/listings
    tmp/listings tmp/shows <<END | tee tmp/page
    put 1 2027-03-01 Oslo Aurora
    put 2 2027-03-05 Oslo 'The Owls'
    browse ann size=1
    move 2 2027-02-01
    END

It prints Ann's first page. In place of TOKEN you'll see a long word, which differs for each store.

    ann: snapshot 1, expires in 15m0s
      1 2027-03-01 Oslo Aurora
      next TOKEN

Now follow that token in a second run.

    awk '$1 == "next" { print "resume ann", $2 }' tmp/page | tmp/listings tmp/shows

Ann doesn't miss The Owls, because her snapshot still has them on their old date.

    ann: snapshot 1, expires in 15m0s
      2 2027-03-05 Oslo 'The Owls'
      prev TOKEN

For a longer example, run `tmp/listings tmp/demo examples/demo.txt`.

## Everyday use
`listings [--require-commit] STORE [SCRIPT]` runs a script, or standard input, on the store in the
folder STORE. A new run makes the store if it's missing. Each line has one command. Words are quoted as
in a shell, and `#` begins a comment.

| Command | What it does |
|-|-|
| `put ID DATE CITY ARTIST` | Adds or replaces a listing. An id is a whole number from 0 up |
| `move ID DATE`, `delete ID`, `get ID` | Changes its date, deletes it, or prints it as it is now |
| `browse VISITOR [OPTION=VALUE ...]` | Starts a session, and prints its first page, by date and then id |
| `next VISITOR`, `prev VISITOR` | Turns from that visitor's latest page in this run |
| `resume VISITOR TOKEN` | Follows any token, such as one from an earlier run |
| `bookmark VISITOR` | Prints a token for the latest page itself, so that a later run can resume it |
| `changes VISITOR` | Lists how the current matches differ from those in that page's snapshot |
| `refresh VISITOR [fresh=0s] [ttl=15m]` | Starts a new session with the same search and page size, at that page's place |
| `wait DURATION`, `clock TIME`, `clock now` | Moves the store's clock forward, as in `clock 2027-03-01T19:30:00Z` |
| `clock reset TIME`, `clock reset now` | Sets it to any time from 1970 on, and ends every session |
| `cleanup` | Removes expired snapshots and unseen versions, from the files too |
| `status` | Counts the listings and versions, and lists the snapshots |
| `commit` | Ends a batch, prints `committed`, and keeps the store locked |
| `restart` | Ends a batch, and lets go of the store, which the next batch opens again |

| Option of `browse` | Default | Meaning |
|-|-|-|
| `size` | 10 | How many listings a page holds |
| `city`, `artist` | any | The whole name to look for, in any case |
| `from`, `to` | any | The first and last dates |
| `fresh` | 30s | Join the newest snapshot if it was current less than this long ago. With 0s, see every edit |
| `ttl` | 15m | How long the session's tokens work |

**Time only passes when a script says so.** The clock starts in 1970 and is saved with the store. For
real time, begin each batch with `clock now`. If the clock was set too far ahead, only `clock reset`
can take it back. A reset keeps the current listings and removes all else, so visitors have to `browse`
again.

**A visitor can catch up while their session lasts.** `changes` alters nothing, and prints each listing
that's been `added`, `removed` or `changed` in their whole search. `refresh` picks a snapshot as `browse`
does, reports the differences before the visitor's place, and prints the page from there on. Their place
is the first listing on their latest page, or the very start if that page has no `prev`.

**A script is one batch,** unless `commit` or `restart` splits it. A batch is saved whole or not at
all, and its answers are printed once it's saved. Runs on the same store take turns.

| Exit code | Meaning |
|-|-|
| 1 | A command was refused, as for an expired token. Its answer is `line N refused: …`, and the rest ran |
| 2 | The script has a mistake, can't be read, or lacks a required `commit`. Nothing in that batch ran |
| 3 | The store is damaged, is missing or was changed under the run, or it or the output couldn't be written |

## Pipes and copies
A program can keep one run open on a pipe, and end each request with `commit`. It should pass
`--require-commit`, so that a batch only runs if `commit` or `restart` ends it. Otherwise, if the program
dies halfway through a request, that half is saved, and a `delete 123` that's cut short deletes listing 12.

Other runs wait until the open one reaches a `restart` or ends. So end a script with `restart` when its
answers feed another run on the same store. After a `commit`, the two could wait for each other for good.

A copy of the folder is a store of its own, even if it's made of hard links. If the folder that a run
holds is replaced, moved or removed, the run stops without saving or answering its next batch. To swap
a store under an open run, first end a batch with `restart`, and wait for its answer.

## Limits
**Names and searches**
- Quote names. Unquoted, `Blink #182` is saved as `Blink`, and `AC\DC` as `ACDC`.
- A search ignores case, one letter for one letter, and nothing else. `TROMSØ` finds `Tromsø`, but
  `GIESSEN` doesn't find `Gießen`, and Turkish `İ` and `ı` match only themselves. The whole name has to
  match, with its accents and spaces, so `bjork` doesn't find `Björk`, nor `owls` `The Owls`. Case does
  count in commands, the names of options and visitors' names, so `ann` and `Ann` are two visitors.

**Memory and speed**
- The whole store is in memory during a run. A million listings take 38 MB on disk. A run on them starts
  in 0.3 to 2 s and needs 300 to 700 MB, or near 1 GB to report that they've all changed.
- A search looks through the listings in order. Among a million, a rare city or artist takes 17 to 85 ms
  to find, and `changes` or `refresh` about 20 ms.
- An open run remembers every visitor's name, so its memory grows. It takes about 360 MB for a million
  names, against 13 MB with one name reused.
- Expired versions slow pages until a cleanup. The one that runs unasked waits for the log to double and
  the batch to end. So run `cleanup` once the snapshots of many deleted listings have expired, and split
  very long batches.

**Backups and permissions**
- Back up a store while no run is writing to it.
- Restoring a backup from before a reset may bring back its sessions. Another reset ends them.
- A run checks its folder once for each batch, just before saving. If the folder is replaced after that,
  the batch may be answered, even with `committed`, but it's saved in the old folder. The replacement
  isn't touched.
- Copying files into a busy store can damage it, and `rm -r` can fail halfway, so move it aside with `mv`.
- Cleanup doesn't keep the log's permissions, so set them on the folder.
- On a disk that ignores permissions, such as FAT, others may be able to read the key that signs tokens,
  and nothing warns of it.

## What's proved
`stet prove` proves these rules of the engine, for every input.

- **Paging.** A visitor who pages to the end gets each matching listing in their snapshot exactly once,
  in order, even when dates tie, and nothing else. The same goes for paging backward. That holds whatever
  edits, visitors, cleanups and restarts come between the pages, until the token expires or the clock is
  reset.
- **Searching.** However a city or an artist is capitalized, each page has the same listings in the same
  order. No search finds a name that differs by more than case.
- **Sharing.** A new visitor gets the current listings, or an unexpired snapshot that was current more
  recently than their `fresh`. No snapshot is opened while the newest would do.
- **Tokens.** A token reads back as it was written, and is only accepted if all of it is signed. An
  expired one gets no page. Nor does one from before a reset, unless a backup is restored.
- **Catching up.** The matches in a visitor's snapshot, with the differences that `changes` finds applied,
  are exactly the current matches, and no difference is needless. A refresh finds just the differences
  before the place, and paging on gives each match from there exactly once. It changes no earlier
  token's page.
- **Editing.** `put`, `move` and `delete` change just their own listing, and no other command changes
  any. Only `wait` and `clock` move the clock. A refused command changes nothing.
- **Cleanup.** `cleanup` keeps exactly the current versions and those that unexpired snapshots see, and a
  reset keeps exactly the current ones. The cleanup that runs unasked changes no page or listing.
- **Saving.** A batch is saved before any of its answers is printed, and the log's bytes then rebuild the
  same clock, versions and snapshots. With `--require-commit`, a batch only runs if it was read as ending
  with `commit` or `restart`.
- **Holding the store.** No batch is answered until a check of the store's files has passed. Once a run
  has run a batch, it makes no new store. It only waits for the store once it has a command or a `commit`.

The proofs assume that a run reads back the bytes that the last commit wrote, by this build's rules. They
trust Stet's Unicode tables to say which letters differ only by case.

## What's only tested
`stet test --scripts` tests the rest. It compares the whole program with a plain model on generated
scripts, simulates crashes, and pages through a million listings. These things have tests and no proof:

- Commands are read correctly, split into batches and handed to the engine in order, and their answers
  are printed correctly.
- A refresh takes its place from the visitor's latest page, and a bookmark gives that same page.
- `fresh` also holds for the edits from an earlier run, or from before a `restart`.
- The unasked cleanup runs when it should, and cleanups and resets take old versions out of the files.
- A batch survives whole or not at all through kills, power cuts and disk failures.
- Runs take turns, and pipelines end.
- The checks of a store's files notice when it's damaged, replaced, moved or removed.
- A copy and its original never change each other, and a restored backup never gives a token another
  snapshot's page.
- An altered token, or one from another store, is refused, and only a store's owner can read its key.
- An earlier build's stores and tokens still work.

## Finding your way in the code
NOTES.md has the rules that must always hold, and the finer ones that this page leaves out.

| In src/ | What it does |
|-|-|
| main.stet, script.stet | Reads a script in batches, and parses its lines |
| runner.stet, sessions.stet, answers.stet | Carries out commands, keeps each visitor's latest page, and words the answers |
| browsing.stet, token.stet | Turns a ticket, which names a snapshot and a position, into a page or a signed token |
| store.stet, snapshots.stet | Holds the clock, the index and the snapshots. The first edit after a snapshot starts a new revision |
| index.stet, paging.stet, differences.stet | Sorts the versions by date, id and revision, and finds pages and differences |
| database.stet, journal.stet | Saves a log of changes, which cleanup rewrites, and a small head that says how much of it counts |
| held_folder.stet | Locks the store's folder, and notices if it moves |
| contents.stet, proofs/ | Says what a log means, and holds the longer proofs |
| model.tests, machine.tests | Holds the plain model, and the helpers for tests of the whole program |
