# listings

A store of concert listings whose pages stay steady while editors change them. Each visitor pages
through a snapshot, by tokens that work forward, backward and across restarts until they expire.
Visitors who arrive close together share a snapshot, and cleanup removes the versions that no
unexpired snapshot sees. A visitor can see what has changed, and catch up without losing their place.

## Running it
    stet build -o tmp/listings
    tmp/listings tmp/demo examples/demo.txt

`listings [--require-commit] STORE [SCRIPT]` runs a script, or standard input, on the store in the
folder STORE, which may end in `/` or `/.`. A new run makes the store if it's missing. A token from one
run works in the next:

    tmp/listings tmp/shows > tmp/page <<END
    put 1 2027-03-01 Oslo Aurora
    put 2 2027-03-05 Oslo 'The Owls'
    browse ann size=1
    move 2 2027-02-01
    END
    awk '$1 == "next" { print "resume ann", $2 }' tmp/page | tmp/listings tmp/shows

Ann's second page has The Owls on the old date, though they've since moved ahead of her first page:

    ann: snapshot 1, expires in 15m0s
      2 2027-03-05 Oslo 'The Owls'
      prev (a token)

## Scripts
A line has one command. Words are quoted as in a shell, and `#` begins a comment.

| Command | What it does |
|-|-|
| `put ID DATE CITY ARTIST` | Adds or replaces a listing. An id is a whole number from 0 up |
| `move ID DATE`, `delete ID`, `get ID` | Changes its date, deletes it, or prints it as it is now |
| `browse VISITOR [OPTION=VALUE ...]` | Starts a session, and prints its first page, by date and then id |
| `next VISITOR`, `prev VISITOR` | Follows a token on that visitor's latest page in this run |
| `resume VISITOR TOKEN` | Follows any token, such as one from an earlier run |
| `bookmark VISITOR` | Prints `bookmark TOKEN`, a token for that visitor's latest page itself |
| `changes VISITOR` | Lists how the current matches differ from those in that page's snapshot |
| `refresh VISITOR [fresh=0s] [ttl=15m]` | Starts a new session with the same search and page size, at that page's place |
| `wait DURATION`, `clock TIME`, `clock now` | Moves the store's clock forward |
| `clock reset TIME`, `clock reset now` | Sets it to any time from 1970 on, and ends every session |
| `cleanup` | Drops expired snapshots and unseen versions, from the files too |
| `status` | Counts the listings and versions, and lists the snapshots |
| `commit` | Ends a batch, and prints `committed` |
| `restart` | Ends a batch, and reads the store from its files again |

| Option of `browse` | Default | Meaning |
|-|-|-|
| `size` | 10 | Listings on a page |
| `city`, `artist` | any | The whole name has to match, in any case |
| `from`, `to` | any | The first and last dates |
| `fresh` | 30s | Join the newest snapshot if it was current less than this long ago. With 0s, see every edit |
| `ttl` | 15m | How long the session's tokens work |

**A search ignores case, and nothing else.** It works in every alphabet, one letter for one letter, by
Unicode's simple case folding. `TROMSØ` finds `Tromsø`, and `ΝΊΚΟΣ` finds `Νίκος`, but `GIESSEN` doesn't
find `Gießen`, and Turkish `İ` and `ı` match only themselves. The whole name has to match, and accents
and spaces count, so `bjork` doesn't find `Björk`, and `owls` doesn't find `The Owls`. An accent that's
typed as a character of its own doesn't match an accented letter. A session from a build that matched
case exactly still does, even after a `refresh`, so that its pages stay steady. A new `browse` ignores case.

**`changes` covers the visitor's whole search,** and alters nothing. It prints a count, and then a line
for each listing that's `added`, `removed` or `changed`, by date and then id. One that has left the
search counts as removed, and one that's been put back as it was has no line.

**`refresh` keeps the visitor's place,** which is the date and id of the first listing on their latest
page, or the very start if that page has no `prev`. It picks a snapshot as `browse` does, and lists the
differences from the old one whose old or new match lies before the place. Then it prints the page from
the place on, or the last matches if there are none from there. Paging backward from it may end in a
short page. The old session's tokens work until they expire.

**`bookmark` lets a later run come back** to any page, even one with no `prev` or `next`. `resume` with
it gives the same page, and no report. All three commands are refused if the visitor has no page in
this run, or if that page's session has expired or was reset.

**Time only passes when a script says so.** The clock starts in 1970 and is saved with the store. For
real time, begin each batch with `clock now`.

**A reset ends every session.** It's for a clock that was set too far ahead, since `clock` and `wait`
never go back. It ends every snapshot, keeps just the current versions, and prints what it removed as
`cleanup` does. No current listing changes. Every earlier token is refused from then on, whatever the
clock says, so visitors have to `browse` again. Restoring a backup from before the reset may bring back
its sessions, and another reset ends them.

**A script is one batch,** unless `commit` or `restart` splits it. A batch is saved whole or not at
all, and its answers are printed once it's saved. A program can keep one run open on a pipe, and end
each request with `commit`. Other runs on that store then wait until its next `restart` or its end,
where it lets go of the store before it prints.

**End a script with `restart` when its answers feed another run** on the same store. `commit` keeps the
store, so the two runs could wait for each other for good. A run with only blank lines, comments and
further `restart`s left never waits for anyone. Nor does an empty script, which still makes a missing store.

**A program on a pipe should use `--require-commit`.** Without it, the end of the input ends a batch
too. So if the program dies in the middle of a request, that half is saved, and `delete 123` that's cut
short deletes listing 12. With it, a batch only runs if a `commit` or `restart` line ends it, and that
line needs no newline. If any command follows the last such line, none of those commands runs or is
answered, and the exit code is 2. Earlier batches stay saved. Blank lines and comments may follow it.

**A run stops if its store is taken away.** Once the folder that a run holds has been replaced, moved or
removed, or its link switched, the run's next batch is neither saved nor answered, even if it only reads.
It exits with code 3, saying that the store was changed. To swap a store under an open run, first end a
batch with `restart`, and wait for its answer. The next batch opens whichever store is there. But a run
that has used its store never makes another. If the folder is missing or empty, that batch is neither
saved nor answered, and the run exits with code 3, saying that the store is missing.

The limit is a replacement in the middle of a batch. A run checks once for each batch, after running its
commands and before saving or printing. If the folder is replaced after that, the batch may be answered,
even with `committed`, but it's saved in the old folder, so the replacement may lack it. The replacement
isn't touched, and the next batch stops the run. Copying files into the folder itself in the middle of a
batch can leave the store damaged, and `rm -r` can fail halfway, so move a busy folder aside with `mv`.

**A copy is a store of its own,** even one made of hard links, as by `cp -al`. Make it while no batch is
being saved. The first write to a log that's shared copies it, which takes time and room on the disk once.

| Exit code | Meaning |
|-|-|
| 1 | A command was refused, as for an expired token. Its answer is `line N refused: …`, and the rest ran |
| 2 | The script has a mistake, can't be read, or lacks a required `commit`. Nothing in that batch ran |
| 3 | The store is damaged, is missing or was changed under the run, or it or the output couldn't be written |

## How it works
The index (src/index.stet) is a sorted map from date, id and revision to a version of a listing. A
snapshot is a revision's number with an expiry, and the first edit after it starts a new revision
(src/store.stet). It also has a random stamp, since a restored backup can use a number again. A token
is a signed snapshot number, stamp, position, filter and expiry. The files are a log of changes, which
cleanup rewrites, and a small head that says how much of the log counts (src/journal.stet).

The whole store is in memory during a run. A million listings take 38 MB on disk and about 2 s to
load from a script. A run on them starts in 0.3 to 2 s, and peaks at 300 to 700 MB. A page costs one
search, and a step for each version that it passes over, so a rare city or artist is slow to find.
`changes` walks the versions between the search's dates once (src/differences.stet), and `refresh` at
most twice. Among a million listings, a rare artist takes 17 to 34 ms, or up to 85 ms if all the names share
its first dozen letters and its last. `changes` takes 18 ms and `refresh` 18 to 25 ms. If all million
have changed, a report takes under 2 s, and the run peaks near 1 GB. Checking that the store is still
there adds about 7 µs to a batch that only reads, and copying a shared log of a million listings 30 ms.

## What's proved
The proofs cover the engine. Reading a command and its options, and printing its answer, are only
tested. So is the code between a visitor's command and the engine, which hands over their search, their
token or their latest page, and takes back the page, report or bookmark.

**Browsing**
- A visitor who pages to the end gets each matching listing in their snapshot exactly once, in order,
  even when dates tie, and nothing else. Paging backward gets the earlier ones in the same way. That
  holds whatever edits, visitors, cleanups and restarts come between the pages. Only expiry or a reset
  gets a page refused (src/proofs/browsing.stet).
- A session keeps the search, page size and expiry that it started with, on every page. A search
  leaves out just the listings with another city or artist, or outside its dates.
- Every `browse` ignores case. Two names match if they're the same letter for letter, apart from case,
  and no search finds a name that differs by more (src/listing.stet).
- However a search's city and artist are capitalized, each of its pages in a snapshot has the same
  listings in the same order (src/paging.stet).
- A page only leads farther if it's full and another match lies that way. A visitor who has turned a
  page can turn back.
- An expired token gets no page, and a page only comes from a snapshot with the token's stamp.
- A new visitor gets the current listings, or an unexpired snapshot that was current more recently
  than their `fresh`. No snapshot is opened while the newest would do, and a restart doesn't change
  which one they get.
- A new visitor sees every edit that's at least as old as their `fresh`. That's proved for the edits
  since the run began or last restarted.
- A visitor never makes a snapshot last longer than their own tokens.
- A token reads back as it was written, and is only accepted if all of it is signed.

A restart in these proofs reads the log from memory, and not from a file. Stet's Unicode tables are
trusted to say which letters differ only by case.

**Catching up**
- The matches in a visitor's snapshot, with the differences that `changes` finds applied, are exactly
  the current matches. Each difference is needed, no listing has two, and they go by date and then id
  (src/proofs/differences.stet).
- A refresh's session has the same search and page size, and its snapshot is chosen as for `browse`.
  It finds just the differences whose old or new match is before the place, in order. So a match that
  has come or gone is either among them, or lies at or after the place.
- Paging to the end from a place gives each match from there on exactly once, in order, under the same
  conditions as above. If there's none, the page has the last matches. Either way, that page has a
  `prev` or a `next` exactly when a match lies on that side.
- A refresh changes neither the clock nor what an unexpired snapshot shows, and cuts no snapshot's life
  short. `changes` and `bookmark` change nothing.

It's only tested that a refresh takes its place from the visitor's latest page, that a bookmark gives
that same page, and that all three commands work until the session ends and are refused afterward.

**Editing and cleanup**
- `put`, `move` and `delete` change just their own listing, and no other command changes any. No
  command but a reset changes what an unexpired snapshot shows, and a refused one changes nothing.
- Only `wait` and the `clock` commands move the clock. Given a duration or a time, they move it exactly
  as told, or are refused. When `wait` and `clock TIME` are refused, and what `now` is, are only tested.
- `cleanup` keeps exactly the current versions and those that unexpired snapshots see. The cleanup that
  runs unasked changes no page or listing. When that one runs, what it removes, and the counts that
  `cleanup` prints, are only tested.

**Resetting the clock**
- `clock reset TIME` works for any time from 1970 to 9999-12-31T23:59:59Z, whatever the clock said.
  A reset leaves no snapshots, and exactly the current versions. It changes no current listing.
- No command opens a snapshot under a number that has been used.
- A token from before a reset gets no page, whether or not it had expired, and whatever edits, visitors,
  cleanups, restarts and further resets follow. That leaves out restoring a backup from before the
  reset, which brings back its sessions.

The counts that a reset prints, and that it takes the old versions out of the files, are only tested.

**Saving**
- After a commit, the log's bytes rebuild the store, whether they were added to or rewritten. Replaying
  them always succeeds, and gives the same clock, versions and snapshots (src/contents.stet says what
  a log means).
- A batch is run and saved before any answer is printed. Unless it ends with `commit`, the store is
  closed before printing too. That its commands run once each, in order, is only tested.
- No batch is answered unless the check of the store's files has passed, even if it only reads, and no
  log is opened for writing before that check. What the check notices is only tested.
- Once a run has run a batch, it makes no folder and no new store.
- A run only waits for the store's lock once it has read a batch with a command or a `commit`.
- Files are only written when a store is opened or a batch is saved.
- With `--require-commit`, a batch's commands only run if it was read as ending with `commit` or
  `restart`. Finding where a batch ends is only tested, on scripts cut off at any byte.
- A write adds its bytes, syncs them, and then saves a head with the log's new size and checksum.

These proofs assume that a run reads back the bytes that the last commit wrote, and that the log was
written by this build's rules.

## What's only tested
- That the files hold what was committed: a batch survives whole or not at all through kills, power
  cuts and disk failures, also in a refresh, a reset or a cleanup that runs unasked, and runs take turns.
  These are simulated.
- That a run stops once its store is replaced, moved or removed, and that a swap in the middle of a batch
  harms neither store (src/moving.tests, test/copies.py).
- That a copy made of hard links and its original never change each other, whatever fails.
- That pipelines end (test/pipelines.sh), and that an empty script makes a missing store.
- That an earlier build's files and tokens still work, and that its sessions still match case exactly
  (src/earlier_build.tests).
- That `fresh` also holds for the edits from an earlier run, or from before a `restart`.
- That a restored backup never gives a token another snapshot's page, which rests on stamps not
  being drawn twice.
- That an altered or foreign token is refused, which rests on HMAC-SHA-256, and that only a store's
  owner can read its key.
- Parsing and printing. The whole program is compared with a plain model on generated scripts that
  span several runs, and test/large.py pages through a million listings and then catches up.

## What's checked at run time
Each token's signature, the files' checksums, and that each change in a log is one that the store allows.
For each batch, that STORE still leads to the folder that the run holds, that head is the one that it
last saw, and that the log is no shorter. Before each write, whether a copy shares the log.
