# Notes

## Rules that must always hold
1. When I page to the end, I get each matching listing in my snapshot exactly once, in order, even
   when dates tie. Paging backward gives me the same listings.
2. Unless the clock is reset, nothing changes what my token shows, or when it expires: no edit, no
   cleanup, no other visitor, and no refresh, mine or anyone's.
3. I'm only put on an existing snapshot if it's as fresh as I asked for.
4. Cleanup keeps the current versions and those that unexpired snapshots see, and nothing else.
5. An edit or a token that I've been shown survives a restart, a kill or a power cut.
6. A token that's expired, altered or from another store is refused. It never gives me a wrong page.
7. A new build opens my store, and follows the tokens that an earlier build gave me.
8. With `--require-commit`, wherever my input is cut off, the store holds just what my finished
   batches did.
9. A token from before a reset never gives a page again, unless a backup from before that reset is
   restored, which may bring back its sessions. A reset never changes a current listing.
10. The matches in my snapshot, with the lines of `changes` applied, are exactly the current matches,
    and no line is needless.
11. After a refresh, nothing slips behind me untold. Every difference before my place is reported, and
    paging to the end gives each match from my place on exactly once, in order.
12. My bookmark gives the same page, with the same ways forward and back, until its session ends.
13. However I capitalize a city or an artist in `browse`, I get the same listings in the same order. No
    search finds a name that differs from mine by more than case.
14. A run never answers from, or saves to, a store that was replaced or taken away before that batch
    began. Once it has used its store, it never makes another.
15. Using a store never changes or damages a copy of it, or its original.
16. A run with nothing left to do never waits for the store.

## Other rules

### Snapshots and tokens
- All of a session's tokens stop working at one instant, which is fixed when it starts. Neither paging
  nor a later visitor who keeps its snapshot open extends it.
- A visitor only considers the newest snapshot. Its age counts from the last time that a visitor found
  it current, and one that no edit has followed is always fresh.
- Snapshots are numbered from 1, and no number is reused. A snapshot expires with its last token.
- A version that's replaced before any snapshot is opened on it is dropped at once.
- Cleanup also runs unasked at the end of a batch that takes the log past 64 KiB and past twice its
  size after the last cleanup or reset.
- Neither the clock, even by a reset, nor a token's life can pass the year 9999.
- A reset prints what it removed, as `cleanup` does. An earlier token is then refused as one that this
  store didn't give out, or as expired if the clock is past its time.

### Scripts and answers
- A city, an artist or a visitor's name can't be blank or hold control characters, and a visitor's
  can't hold `=`. On a page, each is quoted as in a shell unless it's one plain ASCII word.
- A search with no matches has one empty page, and no tokens.
- A search compares names by Unicode's simple case folding, so an accent that's typed as a character of
  its own doesn't match an accented letter. A session from a build that matched case exactly still does,
  even after a `refresh`.
- A visitor's latest page lasts through a `commit` and a `restart`. `changes`, `refresh` and `bookmark`
  are refused if there's none in this run. If its session has ended, or another store has taken this
  one's place, they're refused as that page's tokens are.
- A report has the net differences, by date and then id. A listing that has left the search is `removed`,
  and one that's only capitalized differently is `changed`. A refresh reports those whose old or new
  match lies before the place.
- A refresh that finds no match from the place on shows the last matches, so its report can name listings
  that are on the new page. Paging backward after any refresh may end in a short page.
- Every count from 1,000 up is written with commas, as in `ann: 1,200 changes since snapshot 1`.
- With `--require-commit`, the last `commit` or `restart` needs no newline, and blank lines and comments
  may follow it.
- A mistake ends a run at once. With `--require-commit`, its message also says that no `commit` came
  before it, since the line may have been cut short. A line that isn't UTF-8 is a mistake, even if it's
  a comment that was cut in the middle of a character.

### The store's folder
- STORE may end in `/` or `/.`. It may be a symbolic link, but the files in it may not.
- A folder with no head and no log counts as empty, and one with a log and no head as damaged. A damaged
  store is refused and left as it is. Nothing repairs it.
- A store counts as changed under a run if STORE no longer leads to the folder that the run holds, or if
  head has changed or the log has got shorter. The run doesn't notice other damage to the log. So it
  goes on if its folder was moved and put back, or moved along with its working folder, but if STORE is
  `.`, a move stops it. It stops at its next batch, which may be a lone `commit` or `restart`, but not
  just the end of the input.
- A run that doesn't hold its store, after a `restart` or while it waits its turn, goes to whichever one
  is at STORE. If the folder has gone, or is empty once the run has used its store, it stops, saying that
  the store is missing.
- Unless a batch ends with `commit`, the run lets go of the store before it prints the answers.
- Of the batches with no command, a lone `commit` waits for the store and keeps it, and a `restart` after
  a `restart` doesn't look at it. An empty script, or a `restart` that begins one, makes a missing store
  or reports a damaged one, unless another run has it. Either way, the run has then used its store.
- The first write to a log that a copy shares by a hard link copies it, which takes time and room once.
- The key that signs tokens is in the file head. So a copy or a restored backup follows the tokens of
  the snapshots that were open when it was made, if it keeps them for long enough, and refuses the rest.
- An earlier build may not read what this one writes. One from before there were stamps refuses a store
  as damaged, and leaves it as it is, once a snapshot has been opened with a stamp. One from before
  searches ignored case refuses every token that this one gives out.
