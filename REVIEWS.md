# Reviews

## 2027-01-08, of 7c088b1
One bug was found.

### Bug: a script that ends in `restart` can hang a pipeline, with the store locked
    echo 'put 1 2027-03-01 Oslo Aurora' | listings shows
    { printf 'get 1\nrestart\n'; sleep 1; } | listings --require-commit shows |
      while read id _; do printf 'move %s 2027-04-01\ncommit\n' $id; done |
      listings --require-commit shows

**The right answer** is `committed`, with both runs ending after a second. README.md says that a run
lets go of the store at `restart`, and the first run has no command left to wait for.

**What it did:** it saved the move and printed `committed`, and then neither run ended. The first said
`waiting for the lock on shows/` until it was killed a minute later. Meanwhile nobody else could use the
store: a third run's `get 1` hung too. No data was lost.

It also hangs without `--require-commit`, and finishes if `commit` replaces `restart`. A long answer
needs no `sleep`: `browse ann size=50000` and `restart`, piped into deletes with a `commit` every 1,000
lines, hung 5 times in 5. With 20,000 listings it finished.

### What was tried, with no bug found
- About 74,000 random commands against a model written from README.md and NOTES.md, with tied dates,
  the largest ids and sizes, the instants of expiry and freshness, old tokens, refreshes and resets.
- Each of Unicode 14's 2,927 cased letters, in three places in a name, against Python's tables. They
  differ only by three pairs that later Unicode versions fold, such as `ﬅ` and `ﬆ`.
- Odd names, quotes, dates, times and durations, CR LF, a 20 MB name, 5,895 altered tokens and a foreign one.
- Files cut short, removed, linked or restored during a run, a store inside another, a failed write, lost
  output, 40 runs at once, and 100 kills during edits and cleanups.
- A million listings: loading, paging both ways, a rare artist, and moving or deleting them all. No run
  took 4 s. Nor did one with 200,000 open snapshots.

### For the owner to decide
Each of these was seen, and could hurt a user, but is documented or could fairly be meant.
1. **A copy made of hard links can ruin the store.** After `cp -al shows copy`, a `put` in shows and a
   mere `browse` in copy, shows is refused as damaged, and the `put` is gone. Nothing warns of such copies.
2. **An open run says `committed` on a damaged log.** With one byte of log.a overwritten, it went on
   accepting edits. The next run refused the whole store, and nothing repairs it.
3. **Without `clock now`, visitors keep getting old listings.** After a `browse` and a `delete 1`, a new
   run's `browse` 31 real seconds later still showed listing 1, since the store's clock hadn't moved.
4. **`commit` keeps the store while it prints.** So the 50,000-line pipeline above also hangs if its
   first script ends in `commit`. With `--require-commit`, that leaves it no ending that works.
5. **Some searches find nothing, with no hint why.** `izmir` misses `İzmir`, and `DİYARBAKIR` misses
   `Diyarbakır`, though that's its Turkish capitalization. `Björk` with a separate accent misses `Björk`.
   An earlier build's session for `Oslo` misses `OSLO`, even after a `refresh`.
6. **Restoring a backup undoes a reset.** A token that had been refused gave its page again.
7. **Shell quoting can alter a name silently.** Unquoted, `Blink #182` is saved as `Blink`, and
   `Guns'n'Roses` as `GunsnRoses`.
8. **Cleanup forgets the log's permissions.** A log that was set to mode 600 came back as 644.
9. **One very long batch slows down,** since nothing is cleaned up unasked until it ends. 160,000 rounds
   of `put 1 …`, `browse v` and `wait 1h` took 26 s, or 0.3 s with a `commit` every 1,000 rounds.

## 2027-01-08, of dd08a86
This looked where the review above didn't, at the same code. Two more bugs were found.

### Bug: once a store's folder is replaced by a copy, runs stop taking turns, and lose committed edits
In bash, with one run kept open on a pipe while the store is backed up and restored:

    echo 'put 1 2027-03-01 Oslo Aurora' | listings shows
    exec 3> >(listings --require-commit shows); echo commit >&3; sleep 0.2
    cp -a shows backup; rm -r shows; mv backup shows
    exec 4> >(listings --require-commit shows 3>&-); echo commit >&4; sleep 0.2
    printf 'put 2 2027-03-02 Oslo Sigrid\ncommit\n' >&3
    printf 'put 3 2027-03-03 Bergen Kygo\ncommit\n' >&4
    exec 3>&- 4>&-; sleep 0.2; printf 'get 1\nget 2\nget 3\n' | listings shows

**The right answer** is that each edit that was answered with `committed` is there (NOTES.md, rule 5).
By README.md, either the second run waits for the first, or the first exits with code 3, since its
store was changed under it.

**What it did:** both runs said `committed`, with no warning, and data was lost 50 times in 50. In 29,
listing 2 or 3 was gone. In 21, the whole store was refused, with `log.a doesn't match its checksum`.
With no restore, or with the files copied back into the same folder, all 50 were right.

It takes a copy with no write since it was made, and two later writes that overlap. If they don't
overlap, the later run stops as it should. NOTES.md does say that a change in the middle of a write
isn't noticed, but here the restore is over before either write, and the change is another run's.

A wrong answer needs no overlap. After the same restore, a second run deleted a listing and reset the
clock, without waiting. The first run's `get` still printed that listing, `changes` said `0 changes`,
and `next` gave a page from before the reset, against rules 9 and 10. `get` is wrong in the same way
if STORE is a symbolic link that's switched to a copy, as when moving a store to another disk.

### Bug, minor: a STORE that ends in `/.` is refused
    echo 'put 1 2027-03-01 Oslo Aurora' | listings shows
    echo 'get 1' | listings shows/.

**The right answer** is listing 1, since that's the same folder. `.`, `shows/` and `shows/./` all work.

**What it did:** it exited with code 3, and `can't open the store: "(an invalid path, such as …)"`.

### What was tried, with no bug found
- 2,628 runs with an error or a kill injected at each file system call in turn, while making a store,
  adding to it, cleaning up and resetting. Each batch was saved whole or not at all, as its answer said.
  The only panics were at startup, when the check that the standard streams are open was made to fail.
- 40 random stores handed on through four earlier builds, made from the history. Their 8,364 tokens
  gave the same pages in this build, also by bookmarks after refreshes, and were refused after a reset.
- Input from a terminal, a FIFO, a non-blocking pipe, and a socket a byte at a time. A byte-order mark,
  closed streams, signals in the middle of a request, and a script emptied while it ran.
- Other spellings of STORE, a run waiting behind constant restarts, and durations from 1 µs to past 9999.
- A 4.4 GB log, a million ids that differ only in their high bits, and a million long Greek names.

### For the owner to decide
10. **A store that's missing at a `restart` is made anew, with no warning.** With its folder moved away,
    a run that had been using it showed a visitor no concerts, and committed edits to an empty store.
11. **An open run never forgets a visitor.** A million visitors with their own names took 490 MB, though
    their sessions expired, with a `cleanup` and a `restart` every 1,000. With one name it took 13 MB.
12. **Expired versions can stay long, and slow every page.** After all but 5 of a million listings were
    deleted, and 71 days and 1,000 batches had passed, a million versions remained. Those batches took
    6.5 s, or 0.3 s after a `cleanup`. The unasked one waits for the log to double.
13. **Nothing says how to back up a store that's in use.** Of 3,000 `cp -a` copies made during constant
    edits, 10 were refused as damaged. `cp` reported an error for those, but also for 449 good ones.
14. **Pasted names can hold invisible characters.** A Hebrew name that ends in a right-to-left mark is a
    mistake, which ends the run. A name that's only a soft hyphen or U+3164 is accepted, and looks blank.
