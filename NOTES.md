# Notes

## Open questions about the spec
- **Which index is "power"?** The spec counts the coalitions that a member can tip, and its shares
  total one, so this is the normalized Banzhaf index.
- **Does a coalition win at the threshold, or only above it?** At it.
- **What are the shares if nobody can be decisive,** as when the threshold is 0 or above all the
  votes? They'd be 0/0, so none is printed, and every member is powerless. It isn't an error.
- **Where do defectors go?** The spec doesn't say, so they may join another member or form a new
  one. Either way they vote as a bloc.

## Rules that must always hold
1. A member's count is exactly the number of coalitions that lose without it and win with it.
2. Members with equal weights get equal power, and a heavier member never gets less.
3. A member is called powerless only when its count is exactly zero, and a share that isn't zero
   is never printed as zero.
4. The unrounded shares total exactly one whenever any member can be decisive.
5. A defection or a merger neither makes nor loses a vote.
6. The power shown after a defection or a merger is what a fresh count of the new members gives.
