# Reviews

## 2027-01-09, of c7809b2
I found no wrong count, share or total, and no panic. I found two inputs that take minutes where
seconds would do.

### What I tried
- About 40,000 random assemblies of up to 90 members, under every rule, with changes, in full and
  brief. Each cell was compared with a new model in Python, as was the rounding to tenths.
- About 13,000 more of up to 260 members and up to exactly 2^56 votes, with options at their limits.
  The table after a change matched a fresh run, and the least `--memory` that a refusal gave was
  enough and printed the same.
- Odd names, notes, shares and options, lines of 20 MB, a link, joined files, a full disk, closed
  streams, and the program's output as its input.
- The time for skewed, clustered and equal votes, 100,000 members, and 999 mergers.

### Bugs, worst first
The times are from `stet build`, on 4 idle cores, with the default `--memory`.

**1. Members with no votes turn a double majority from seconds into minutes.** Here 52 members have
31 million votes, and 20 more have none:

    awk 'BEGIN { for (i = 1; i <= 52; i++) print "m" i, 650*i*i + i
                 for (i = 1; i <= 20; i++) print "z" i, 0 }' | tmp/main --brief --min-members 1/2+

It should take about 23 s at most, as it does if those 20 have one vote each. The 52 alone take 7 s,
and README.md's times for pairing depend only on the members that have votes. It took **202 s**.

**2. A double majority of 62 members takes 13 minutes, where one of 64 takes 24 s.** These have 37
million votes, like a state's counties by population:

    awk 'BEGIN { for (i = 1; i <= 62; i++) print "m" i, 450*i*i + i }' |
      tmp/main --brief --min-members 1/2+

It should take about 24 s at most, as it does with two more members of one vote each, inside the
default `--memory`. With 400 in place of 450 it takes 12 s. It took **781 s**, with nothing printed
meanwhile. README.md does warn of ten minutes for 62 members, but not that the program could count
these in seconds.

### For the owner to decide
These follow README.md or NOTES.md, but could hurt a user. All but the last exit with 0 and give no
warning.
- **A brief `Total` can be far from 100.0,** though the ticket is about readers who add up the
  column. For equal members it's 96.5 with 193, 87.0 with 435, **130.0 with 650**, 66.7 with 667,
  199.9 with 1,999 and 0.0 with 2,000. The EEC example totals 99.9 at the default threshold. Should
  a line under the table say why, or should such a table have more decimals?
- **A brief table can part members whose power is exactly equal.** 45, 40 and 15 votes read 33.4,
  33.3 and 33.3, which hides that the largest party has no more power than the smallest.
- **A brief table can give a member 100.0 when it isn't a dictator,** as for one with 20 votes among
  20 with one each. A full table guards against that with `>99.9999`.
- **A line that ends in some other number is read as votes.** `Red 45 #1 in 2024` and
  `Red 45# since 2024` have 2,024 votes, and `Red 1 200` has 200. `Ward 3 #A 300` is "Ward" with 3.
- **A pasted heading or total becomes a member.** `Party Seats 2024` above 45, 40 and 15 votes gets
  all the power. `Total 100` below them gets 70.0, and its brief row looks like the row of sums.
- **Some names that look the same, or differ only in case, are two members.** `Işık` and `IŞIK` are
  both accepted, despite rule 8, since Turkish capitals aren't matched. Names that differ by an
  invisible direction mark print alike. A tab inside a name prints as U+FFFD.
- **A split can take a run from pairing to a refusal.** Splitting one of 62 members that have about
  100 million votes each exits with 4, and asks for `--memory 5991`.

## 2027-01-09, of 21fedf8
A second look at the same code, where the review above didn't go. I found no wrong count, share or
total, and no panic. I found two more inputs that take minutes where seconds would do.

### What I tried
- The time for skewed votes with a small `--min-blockers` or `--min-members`, for hundreds of
  mergers on a large table, for a majority holder, and for up to 10,000 members with no votes.
- A table of over 2^32 entries, with a defection. It matched a small assembly with the same
  coalitions. A double majority of 45,014 members, which needs the 32-bit primes, finished in 273 s,
  but I only looked at its brief figures.
- 3,000 random defections, comparing which way each brief figure moves with the exact change.
- Options that are repeated, joined to their values or cut short, names that look like options,
  mergers of mergers, and odd values of `STET_CORES`.
- Input that comes a byte at a time, from a terminal or a pipe, in other encodings or from a
  spreadsheet. Non-blocking streams, signals, and a file replaced during a run.

### Bugs, worst first
The times are from `stet build`, on 4 idle cores, with the default `--memory`. Both runs print the
right counts in the end.

**1. Pooling small members takes 27 times as long as two fresh runs.** Here 70 large shareholders
have 483 million votes, and 200 small ones with 1 to 20 votes each vote as one:

    awk 'BEGIN { for (i = 1; i <= 70; i++) print "big" i, int(100000000/i) + i
                 for (i = 1; i <= 200; i++) print "small" i, i%20 + 1 }' |
      tmp/main $(seq -f '--merge small1 small%g' 2 200)

It should take about 8 s. With no changes it takes 6.4 s, and a fresh run on the 70 and `pool 2100`
takes 1.7 s and gives the same counts. SPEC.md divides members out to save recounting, and README.md
gives no warning. It took **218 s**.

**2. A rule about just two or four members turns 2 s into 3 minutes.** These 60 members have 6.6
billion votes, like countries by population, and the rule is the Council's for blocking:

    awk 'BEGIN { for (i = 1; i <= 60; i++) print "m" i, int(1400000000/i) + i }' |
      tmp/main -t 65% --min-blockers 4

It should take about 2 s, as it does without `--min-blockers`, or with 3. The option can only affect
the 36,051 coalitions that leave out three members or fewer. Python went through those in 0.02 s,
corrected the counts by votes alone, and got just what the program prints. It took **174 s**.
Likewise `-t 20%` takes 2 s, and `-t 20% --min-members 2` took **152 s**, though it only stops m1
from winning alone. README.md's times for pairing allow this, but its examples ask for half of the
members. Unlike the last review's bug 2, these can't use a table inside the default `--memory`.

### For the owner to decide
These follow README.md or NOTES.md, but could hurt a user. The first three exit with 0 and give no
warning.
- **Brief tables can show power moving when none has.** With Red 45, Blue 40 and Gold 15,
  `--brief --defect Red 3 Blue` takes Red from 33.4 to 33.3, and Blue from 33.3 to 33.4. Each has
  exactly a third, before and after.
- **A member whose name starts with `#` vanishes.** `#MeToo Party 30` between `Red 45` and `Blue 40`
  is skipped, so Red reads 100.0 where each has a third.
- **Pasted columns and joined files can be misread.** With tabs between them, `Red`, `45` and `12`
  have 12 votes, and `District 9` with an empty cell is "District" with 9. Joining a file that has
  no last line end gives `Red 45Blue 40`, which is one member. Should a line with two tabs, or one
  that ends in a tab, be refused?
- **A majority holder gets no shortcut,** though the answer is plain. One with 600 million votes,
  among 1,000 others with 375 million, takes 93 s to get 100.0. One with 6 billion, among 70 others
  with 2,485, exits with 4 and asks for `--memory 5723`.
- **A merged member's name stops working once it merges again.** After
  `--merge A B --merge "A + B" C`, `--defect "A + B" 1 D` exits with 1, as no member is called that.
  `A` still works. NOTES.md allows "the name of any of its parts", which could include `A + B`.
- **A double majority pairs 63 members that have votes,** where README.md says at most 62. So those
  of bug 2, continued to 63, aren't refused even with `--memory 1 --min-members 1/2+`. By
  README.md's times they'd take about a quarter of an hour. I stopped the run after 10 s.
