# Reviews

## 2027-01-08, of 7c088b1
One bug was found.

### Bug: a script that ends in `restart` can hang a pipeline, with the store locked
    echo 'put 1 2027-03-01 Oslo Aurora' | listings shows
    { printf 'get 1\nrestart\n'; sleep 1; } | listings --require-commit shows |
      while read id _; do printf 'move %s 2027-04-01\ncommit\n' $id; done |
      listings --require-commit shows

**The right answer** is `committed`, with both runs ending after a second. README.md says that a run
lets go of the store at `restart`, and the first run has no command left to wait for.

**What it did:** it saved the move and printed `committed`, and then neither run ended. The first said
`waiting for the lock on shows/` until it was killed a minute later. Meanwhile nobody else could use the
store: a third run's `get 1` hung too. No data was lost.

It also hangs without `--require-commit`, and finishes if `commit` replaces `restart`. A long answer
needs no `sleep`: `browse ann size=50000` and `restart`, piped into deletes with a `commit` every 1,000
lines, hung 5 times in 5. With 20,000 listings it finished.

### What was tried, with no bug found
- About 74,000 random commands against a model written from README.md and NOTES.md, with tied dates,
  the largest ids and sizes, the instants of expiry and freshness, old tokens, refreshes and resets.
- Each of Unicode 14's 2,927 cased letters, in three places in a name, against Python's tables. They
  differ only by three pairs that later Unicode versions fold, such as `ﬅ` and `ﬆ`.
- Odd names, quotes, dates, times and durations, CR LF, a 20 MB name, 5,895 altered tokens and a foreign one.
- Files cut short, removed, linked or restored during a run, a store inside another, a failed write, lost
  output, 40 runs at once, and 100 kills during edits and cleanups.
- A million listings: loading, paging both ways, a rare artist, and moving or deleting them all. No run
  took 4 s. Nor did one with 200,000 open snapshots.

### For the owner to decide
Each of these was seen, and could hurt a user, but is documented or could fairly be meant.
1. **A copy made of hard links can ruin the store.** After `cp -al shows copy`, a `put` in shows and a
   mere `browse` in copy, shows is refused as damaged, and the `put` is gone. Nothing warns of such copies.
2. **An open run says `committed` on a damaged log.** With one byte of log.a overwritten, it went on
   accepting edits. The next run refused the whole store, and nothing repairs it.
3. **Without `clock now`, visitors keep getting old listings.** After a `browse` and a `delete 1`, a new
   run's `browse` 31 real seconds later still showed listing 1, since the store's clock hadn't moved.
4. **`commit` keeps the store while it prints.** So the 50,000-line pipeline above also hangs if its
   first script ends in `commit`. With `--require-commit`, that leaves it no ending that works.
5. **Some searches find nothing, with no hint why.** `izmir` misses `İzmir`, and `DİYARBAKIR` misses
   `Diyarbakır`, though that's its Turkish capitalization. `Björk` with a separate accent misses `Björk`.
   An earlier build's session for `Oslo` misses `OSLO`, even after a `refresh`.
6. **Restoring a backup undoes a reset.** A token that had been refused gave its page again.
7. **Shell quoting can alter a name silently.** Unquoted, `Blink #182` is saved as `Blink`, and
   `Guns'n'Roses` as `GunsnRoses`.
8. **Cleanup forgets the log's permissions.** A log that was set to mode 600 came back as 644.
9. **One very long batch slows down,** since nothing is cleaned up unasked until it ends. 160,000 rounds
   of `put 1 …`, `browse v` and `wait 1h` took 26 s, or 0.3 s with a `commit` every 1,000 rounds.
