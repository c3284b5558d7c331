# Notes

## Rules that must always hold
1. When I page to the end, I get each matching listing in my snapshot exactly once, in order, even
   when dates tie. Paging backward gives me the same listings.
2. Unless the clock is reset, nothing that editors, other visitors or cleanup do changes my pages
   before my token expires.
3. I'm only put on an existing snapshot if it's as fresh as I asked for.
4. Cleanup keeps the current versions and those that unexpired snapshots see, and nothing else.
5. An edit or a token that I've been shown survives a restart, a kill or a power cut.
6. A token that's expired, altered or from another store is refused. It never gives me a wrong page.
7. A new build opens my store, and follows the tokens that an earlier build gave me.
8. With `--require-commit`, wherever my input is cut off, the store holds just what my finished
   batches did.
9. A token from before a reset never gives a page again, unless a backup from before that reset is
   restored, which may bring back its sessions. A reset never changes a current listing.
10. The matches in my snapshot, with the lines of `changes` applied, are exactly the current matches,
    and no line is needless.
11. After a refresh, nothing slips behind me untold. Every difference before my place is reported, and
    paging to the end gives each match from my place on exactly once, in order.
12. A refresh, mine or anyone's, never changes what an earlier token shows, or when it expires.
13. My bookmark gives the same page, with the same ways forward and back, until its session ends.
14. However I capitalize a city or an artist in `browse`, I get the same listings in the same order.
15. A search never finds a name that differs from mine by more than case.
16. A run never answers from, or saves to, a store that was replaced or taken away before that batch
    began.
17. Using a store never changes or damages a copy of it, or its original.
18. A run that has already used its store never makes another.
19. A run with nothing left to do never waits for the store.

## Other rules
- All of a session's tokens expire at one time, which is fixed when it starts. Paging doesn't extend it.
- A token stops working at the instant that it expires, even if a later visitor keeps its snapshot open.
- A snapshot's age counts from the last time that a visitor found it current. One that no edit has
  followed is always fresh.
- A visitor only considers the newest snapshot. Snapshots are numbered from 1, and no number is reused.
- A version that's replaced before any snapshot is opened on it is dropped at once.
- Cleanup also runs unasked at the end of a batch that takes the log past 64 KiB and past twice its
  size after the last cleanup.
- Neither the clock, even by a reset, nor a token's life can pass the year 9999.
- A token from before a reset is refused as one that this store didn't give out, or as expired if the
  clock is past its time.
- A city, an artist or a visitor's name can't be blank or hold control characters, and a visitor's
  can't hold `=`. On a page, each is quoted as in a shell unless it's one plain ASCII word.
- A refused command changes nothing, so that visitor's latest page stays as it was.
- A visitor's latest page lasts through `commit` and `restart`. If another store has taken this one's
  place by then, `changes`, `refresh` and `bookmark` are refused as that page's tokens are.
- When a refresh finds no match from the place on, and shows the last matches, its report still goes by
  the old place. So it can name listings that are on the new page.
- Every count from 1,000 up is written with commas, as in `ann: 1,200 changes since snapshot 1`.
- A mistake ends a run at once. With `--require-commit`, its message also says that no `commit` came
  before it, since the line may have been cut short. A line that isn't UTF-8 is a mistake, even if it's
  a comment that was cut in the middle of a character.
- A listing is kept and printed as its editor wrote it, so correcting `OSLO` to `Oslo` is reported as
  `changed`.
- Case counts in visitors' names, commands and the names of options. `ann` and `Ann` are two visitors.
- A search with no matches has one empty page, and no tokens.
- A damaged store is refused and left as it is. Nothing repairs it.
- A run that holds its store also stops at its next batch if head has changed or the log has got
  shorter, as after files are restored into the same folder. It doesn't notice other damage to the log.
- A lone `commit` or `restart` counts as that next batch. The end of the input, with no command before
  it, doesn't.
- A run goes on if STORE still leads to the folder that it holds, as when that was moved and put back,
  or moved along with the run's working folder. But if STORE is `.`, a move stops the run that holds it.
- A run that's still waiting for its turn goes to the store that takes the old one's place. If it
  finds no folder there, it stops, saying that the store is missing.
- A folder with no head and no log counts as empty. One with a log and no head is damaged.
- A lone `commit` waits for the store, and keeps it. A lone `restart` after a `restart` doesn't look at it.
- An empty script, or a `restart` that begins one, reports a damaged store only if no other run has it.
  Either way, the run has then used its store.
- STORE may be a symbolic link, but the files in it may not.
- The key that signs tokens is in the file head, which only its owner can read. A copy or a restored
  backup follows the tokens of the snapshots that were open when it was made, if it keeps those
  snapshots for long enough, and refuses the rest.
- Once a snapshot has been opened with a stamp, a build from before there were stamps refuses the
  store as damaged, and leaves it as it is.
- A build from before searches ignored case refuses every token that this one gives out.
