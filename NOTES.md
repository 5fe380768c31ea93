# Notes

## Open questions about the spec
None.

## Rules that must always hold
1. A member's count is exactly the number of coalitions that lose without it and win with it, under
   any rule for winning: by votes alone, or with `--min-members`, `--min-blockers` or both.
2. Under any rule, members with equal weights get equal power, and a heavier one never gets less. In
   a brief table, members with equal power read the same, whatever their votes, and one with more
   power never reads less.
3. A member is called powerless only when its count is exactly zero, and a share that isn't zero
   is never printed as zero.
4. The unrounded shares total exactly one whenever any member can be decisive.
5. A defection or a merger neither makes nor loses a vote. The power shown after it is what a fresh
   run on the new members gives, with the same options for winning.
6. Adding a note to a line never changes who the members are or what votes they have.
7. No member's name has a tab inside it, and no two differ only in case or in the white space
   between their words.
8. Under any limit on memory, a run either prints exactly what it would with no limit, with its
   table inside the limit, or is refused.
9. A share of the votes or of the members becomes exactly the least whole number that meets it.
10. Each percentage in a brief table is less than a tenth away from the exact one, and its `Total`
    row agrees with the figures printed above it.

## Other rules that a user would notice
### Reading
- A line's votes are in plain digits, after an ordinary space or a tab. If the name before them has
  a tab inside it, the message is about the tab, even if the last word isn't a number.
- Lines end with LF or CR LF. Any other line break inside a line, such as CR alone, is refused, even
  in a note, where it could hide a member. One that's followed only by a space and a note is
  ignored. A note has to be UTF-8, like the rest of its line.
- A byte-order mark is ignored at either end of any line, so files can be joined, and before a note.
- Input with no members is refused. The votes may total at most 2^56, and the threshold may be at
  most that.
- A share is written in plain digits, with no sign or spaces, and with digits on both sides of any
  decimal point. `0%` is 0, which every coalition meets, and `0%+` is 1. A number can't end in `+`.

### Printing
- A member with no votes can be in or out of any coalition, so by votes alone it doubles the others'
  counts, and leaves their shares as they are.
- A merged member takes the place in the list of the first one that `--merge` names.
- If nobody can be decisive, as when the threshold is 0 or above all the votes, every member is
  powerless and no shares are printed. It isn't an error. If that's so both before and after the
  changes, only the first table is followed by `Nobody can be decisive`.
- In a full table, a percentage's half is rounded away from zero.
- If a brief table's missing tenths run out among members with equal power, and only then, they go
  to the members that together lost most, among the ways that add up to 100.0 and keep rules 2 and
  10. If there's no such way, and two totals are equally near to 100.0, `Total` is the lower.
- In a brief table, a member may read 100.0 while others read `<0.1`. If they all read `<0.1`, as
  2,000 equal members do, `Total` is 0.0. A member may be called Total, and the sums are always the
  last row.

### Counting and memory
- SPEC.md speaks of one table, and of dividing in place. The owner has accepted the other ways that
  README.md gives, and that the division which reads a member's count keeps only the latest entry of
  the quotient, so there's nothing to multiply back.
- `--memory` decides how many cores work on the table, and never how the members are counted. So a
  few members whose table doesn't fit are refused, and not paired. Where there's a choice, it goes
  by rough times for 4 cores and the default `--memory`, and never takes a table too large for that.
- A mistake in the members or in a change is reported before a lack of memory. The least `--memory`
  that a refusal gives is that of the largest table that the run would build, before or after the
  changes.
