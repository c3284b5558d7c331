# Notes

## Open questions
SPEC.md is a brief, so these were decided without the owner.
- **Whose clock?** The store has its own, which only a script moves, so that a script gives the same
  pages on every run. A script that wants real time has to begin with `clock now`.
- **What is "fresh enough"?** Each visitor says how old a snapshot may be. A snapshot's age counts
  from the last time that a visitor found it current. One that no edit has followed is always fresh.
- **Does paging extend a token's life?** No. All of a session's tokens expire at one time, which is
  fixed when the session starts.
- **Which sort orders?** One: by date, and then by id.

## Rules that must always hold
1. When I page to the end, I get each matching listing in my snapshot exactly once, in order, even
   when dates tie. Paging backward gives me the same listings.
2. Nothing that editors, other visitors or cleanup do changes my pages before my token expires.
3. I'm only put on an existing snapshot if it's as fresh as I asked for.
4. Cleanup keeps the current versions and those that unexpired snapshots see, and nothing else.
5. An edit or a token that I've been shown survives a restart, a kill or a power cut.
6. A token that's expired, altered or from another store is refused. It never gives me a wrong page.
