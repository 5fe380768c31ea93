# Notes

## Open questions about the spec
None.

The owner has accepted these answers:
- **What if `--brief`'s missing tenths run out among members with equal power?** Three of them
  would read 33.4, 33.3 and 33.3, against rule 13. So there, and only there, they get a tenth each
  or none does, and the tenths go to the members that together lost most, among the ways that add
  up to 100.0 and keep rules 11 and 13. If there's no such way, `Total` is the nearest that there
  can be, or the lower of two: 99.9 for those three, and 100.2 for six.
- **What if `--brief` rounds a share that isn't zero to 0.0?** That's against rule 3, so it reads
  `<0.1`, and adds nothing to `Total`. If every share does, as for 2,000 equal members, that's 0.0.
- **If nobody is decisive either before or after the changes, does `Nobody can be decisive` follow
  the second table too?** No, only the first.
- **Which index is "power"?** The spec counts the coalitions that a member can tip, and its shares
  total one, so this is the normalized Banzhaf index.
- **Does a coalition win at the threshold, or only above it?** At it.
- **What are the shares if nobody can be decisive,** as when the threshold is 0 or above all the
  votes? They'd be 0/0, so none is printed, and every member is powerless. It isn't an error.
- **Where do defectors go?** The spec doesn't say, so they may join another member or form a new
  one. Either way they vote as a bloc.
- **Must it be one table, even where that would take gigabytes for a few members?** No: there it
  counts another way, with the same answers (README.md, "How it counts").
- **Must all of the table be in memory at once, and must each division be stored in it?** No. Each
  core holds the table's remainders by one prime at a time. A change divides its members out in
  place, unless counting afresh is clearly quicker. To read a member's count, the same division runs
  over the same table, but keeps only the latest entry of the quotient, so there's nothing to
  multiply back.

## Rules that must always hold
1. A member's count is exactly the number of coalitions that lose without it and win with it, under
   any rule for winning: by votes alone, or with `--min-members`, `--min-blockers` or both.
2. Under any rule, members with equal weights get equal power, and a heavier one never gets less.
3. A member is called powerless only when its count is exactly zero, and a share that isn't zero
   is never printed as zero.
4. The unrounded shares total exactly one whenever any member can be decisive.
5. A defection or a merger neither makes nor loses a vote.
6. The power shown after a defection or a merger is what a fresh run on the new members gives, with
   the same options for winning.
7. Adding a note to a line never changes who the members are or what votes they have.
8. No two members have names that differ only in case or in the white space between their words.
9. Under any limit on memory, a run either prints exactly what it would with no limit, with its
   table inside the limit, or is refused.
10. A share of the votes or of the members becomes exactly the least whole number that meets it.
11. Each percentage in a brief table is less than a tenth away from the exact one.
12. A brief table's `Total` row agrees with the figures printed above it.
13. In a brief table, members with equal power read the same, whatever their votes, and one with
    more power never reads less.
14. No member's name has a tab inside it.

## Other rules that a user would notice
- A line's last word before any note is its votes, in plain digits, after an ordinary space or a
  tab. All that comes before it is the name. If that has a tab inside it, the message is about the
  tab, even if the last word isn't a number.
- Lines end with LF or CR LF. Any other line break inside a line, such as CR alone, is refused, even
  in a note, where it could hide a member. One that's followed only by a space and a note is
  ignored. A note has to be UTF-8, like the rest of its line.
- A byte-order mark is ignored at either end of any line, so files can be joined, and before a note.
- The votes may total at most 2^56, and the threshold may be at most that.
- Input with no members is refused.
- A member may have no votes, and one that loses all its votes stays in the list. It can be in or
  out of any coalition, so by votes alone it doubles the others' counts, and leaves their shares as
  they are. For `--min-members` and `--min-blockers` it's a member like any other.
- A change never moves the threshold, or a number of members that was given as a whole number. A
  share of the members is worked out again after the last change.
- A share is written in plain digits, with no sign or spaces, and with digits on both sides of any
  decimal point. `0%` is 0, which every coalition meets, and `0%+` is 1. A number can't end in `+`.
- A merged member takes the first one's place in the list, and later changes can call it by the
  name of any of its parts, or as it's printed: `A + B`. A merger is refused if that name is taken.
  Its share "before" is the sum of its parts'.
- `--defect` needs a member that exists, and `--split` a name that's free, so a misspelled name
  never makes a new member by accident.
- In a full table, a percentage's half is rounded away from zero. One that would round to zero but
  isn't zero is shown as `<0.0001`.
- In a brief table, a member may read 100.0 while others read `<0.1`. A member may be called Total,
  and the sums are always the last row.
- `--memory` decides how many cores work on the table, and never how the members are counted. So a
  few members whose table doesn't fit are refused, and not paired. Where there's a choice, it goes
  by rough times for 4 cores and the default `--memory`, and never takes a table too large for that.
- With `--min-members` or `--min-blockers`, a run may build several tables in turn, and the least
  `--memory` that it's told is that of the largest.
- A mistake in the members or in a change is reported before a lack of memory. The least `--memory`
  that a refusal gives is enough both before and after the changes.
