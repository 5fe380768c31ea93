# Reviews

## 2027-01-09, of c7809b2
I found no wrong count, share or total, and no panic. I found two inputs that take minutes where
seconds would do.

### What I tried
- About 40,000 random assemblies of up to 90 members, under every rule, with changes, in full and
  brief. Each cell was compared with a new model in Python, as was the rounding to tenths.
- About 13,000 more of up to 260 members and up to exactly 2^56 votes, with options at their limits.
  The table after a change matched a fresh run, and the least `--memory` that a refusal gave was
  enough and printed the same.
- Odd names, notes, shares and options, lines of 20 MB, a link, joined files, a full disk, closed
  streams, and the program's output as its input.
- The time for skewed, clustered and equal votes, 100,000 members, and 999 mergers.

### Bugs, worst first
The times are from `stet build`, on 4 idle cores, with the default `--memory`.

**1. Members with no votes turn a double majority from seconds into minutes.** Here 52 members have
31 million votes, and 20 more have none:

    awk 'BEGIN { for (i = 1; i <= 52; i++) print "m" i, 650*i*i + i
                 for (i = 1; i <= 20; i++) print "z" i, 0 }' | tmp/main --brief --min-members 1/2+

It should take about 23 s at most, as it does if those 20 have one vote each. The 52 alone take 7 s,
and README.md's times for pairing depend only on the members that have votes. It took **202 s**.

**2. A double majority of 62 members takes 13 minutes, where one of 64 takes 24 s.** These have 37
million votes, like a state's counties by population:

    awk 'BEGIN { for (i = 1; i <= 62; i++) print "m" i, 450*i*i + i }' |
      tmp/main --brief --min-members 1/2+

It should take about 24 s at most, as it does with two more members of one vote each, inside the
default `--memory`. With 400 in place of 450 it takes 12 s. It took **781 s**, with nothing printed
meanwhile. README.md does warn of ten minutes for 62 members, but not that the program could count
these in seconds.

### For the owner to decide
These follow README.md or NOTES.md, but could hurt a user. All but the last exit with 0 and give no
warning.
- **A brief `Total` can be far from 100.0,** though the ticket is about readers who add up the
  column. For equal members it's 96.5 with 193, 87.0 with 435, **130.0 with 650**, 66.7 with 667,
  199.9 with 1,999 and 0.0 with 2,000. The EEC example totals 99.9 at the default threshold. Should
  a line under the table say why, or should such a table have more decimals?
- **A brief table can part members whose power is exactly equal.** 45, 40 and 15 votes read 33.4,
  33.3 and 33.3, which hides that the largest party has no more power than the smallest.
- **A brief table can give a member 100.0 when it isn't a dictator,** as for one with 20 votes among
  20 with one each. A full table guards against that with `>99.9999`.
- **A line that ends in some other number is read as votes.** `Red 45 #1 in 2024` and
  `Red 45# since 2024` have 2,024 votes, and `Red 1 200` has 200. `Ward 3 #A 300` is "Ward" with 3.
- **A pasted heading or total becomes a member.** `Party Seats 2024` above 45, 40 and 15 votes gets
  all the power. `Total 100` below them gets 70.0, and its brief row looks like the row of sums.
- **Some names that look the same, or differ only in case, are two members.** `Işık` and `IŞIK` are
  both accepted, despite rule 8, since Turkish capitals aren't matched. Names that differ by an
  invisible direction mark print alike. A tab inside a name prints as U+FFFD.
- **A split can take a run from pairing to a refusal.** Splitting one of 62 members that have about
  100 million votes each exits with 4, and asks for `--memory 5991`.
