# power

`power` is a command that works out the exact voting power of each member of an assembly, such as
the parties in a parliament or the shareholders of a company. Votes can be a poor guide to
influence, so it counts the coalitions that each member can tip. It also shows how a merger or a
defection would change that.

A member is *decisive* in a coalition that loses without it and wins with it. Its share of power is
its count of those coalitions over the sum of everyone's, which is the normalized Banzhaf index.

## Running it
Build it with `stet build -o power`. Give it a file, or standard input, with a line for each member
that has its name and then its votes. Here is the Council of the EEC in 1958:

    $ cat examples/eec-1958.txt
    # The Council of the EEC in 1958, where 12 votes carried a proposal.
    France 4
    Germany 4
    Italy 4
    Belgium 2
    Netherlands 2
    Luxembourg 1

    $ ./power examples/eec-1958.txt --threshold 12
    6 members with 17 votes. A coalition wins with 12 votes.

    Member       Votes  % of votes  % of power  Decisive in  Exact share
    France           4     23.5294     23.8095  10           5/21
    Germany          4     23.5294     23.8095  10           5/21
    Italy            4     23.5294     23.8095  10           5/21
    Belgium          2     11.7647     14.2857  6            1/7
    Netherlands      2     11.7647     14.2857  6            1/7
    Luxembourg       1      5.8824   powerless  0            0

Luxembourg had a vote, but no coalition ever needed it, so it had no power. A percentage that would
round to 0 or 100, but isn't exactly that, reads `<0.0001` or `>99.9999`.

To see what a change would do, add it as an option. The same table is then followed by a second:

    $ ./power examples/eec-1958.txt --threshold 12 --merge Belgium Netherlands | tail -n 8
    After the change:

    Member                 Votes   % before    % after   Change  Decisive in  Exact share  Exact change
    France                     4    23.8095    25.0000  +1.1905  6            1/4          1/84
    Germany                    4    23.8095    25.0000  +1.1905  6            1/4          1/84
    Italy                      4    23.8095    25.0000  +1.1905  6            1/4          1/84
    Belgium + Netherlands      4    28.5714    25.0000  -3.5714  6            1/4          -1/28
    Luxembourg                 1  powerless  powerless   0.0000  0            0            0

These are all the options:

| Option | Meaning |
|-|-|
| `-t`, `--threshold VOTES` | A coalition needs at least these votes, as a number or a share. The default is more than half. |
| `--min-members N` | It needs this many members as well, as a number from 0 to 2^56 or a share. |
| `--min-blockers N` | It also wins if fewer than N members are outside it. N is from 1 to 2^56. |
| `--memory MB` | The table of counts may take at most this much memory at once, from 1 to 2^30. The default is 4096. |
| `--brief` | Print just the votes and the power, to one decimal, with a row of totals. |
| `--merge FIRST SECOND` | Two members vote as one. |
| `--defect FROM VOTES TO` | Some of a member's votes go to another member. |
| `--split FROM VOTES NEW` | Some of a member's votes form a new member. |

The exit code is 1 for a mistake in the members or in a change, 2 for a wrong option or unreadable
input, 3 if output was lost, 4 if the table doesn't fit in `--memory`, 102 if the system refused
memory, and 141 if the output's reader went away, as it can with `| head`.

## Mergers and defections
Changes can be repeated and mixed, and are made in order. Votes that move are cast as a bloc with
the member that they join or form, and a member that loses all its votes stays in the list.
`--defect` needs a member that exists, and `--split` a name that's free, so a misspelled name never
makes a new member by accident.

A later change can call a merged member by the name of any of its parts, or by the name that's
printed, such as `A + B`. **That stops being a name once the member merges again.** After
`--merge A B --merge "A + B" C`, it can be called `A`, `B`, `C` or `A + B + C`, but not `A + B`.

## A brief table for print
`--brief` works with every other option, and changes only the tables:

    $ ./power examples/eec-1958.txt --threshold 12 --brief
    6 members with 17 votes. A coalition wins with 12 votes.

    Member       Votes  % of power
    France           4        23.8
    Germany          4        23.8
    Italy            4        23.8
    Belgium          2        14.3
    Netherlands      2        14.3
    Luxembourg       1   powerless
    Total           17       100.0

Each share is cut down to a tenth of a percent, and the tenths that are missing from 100.0 go to the
members that lost most. Of two that lost the same, the larger share goes first. A table after
changes is rounded by itself. `Total` has the sums of the figures above it, with `-` for the power
if nobody can be decisive. There are two exceptions to that rounding:
- **Members with equal power always read the same,** whatever their votes, so they get a tenth each
  or none does. The tenths are then given out so as to reach 100.0 if that can be done, with no
  member above one that has more power. If it can't, `Total` is as near as it can be: 45, 40 and 15
  votes each read 33.3, and total 99.9. With many equal members it can be far off, as 190 of them
  read 0.5, and total 95.0.
- **A share that isn't zero never reads 0.0.** It reads `<0.1`, and adds nothing to `Total`.

## Shares and double majorities
A share is a percentage with up to six decimals, such as `66.7%`, or a fraction of whole numbers up
to 2^56, such as `2/3`. It means at least that share of all the votes, or of all the members. With a
`+` at the end, as in `1/2+`, it means more than that. It can't ask for more than the whole.

The Council of the EU decides by 55% of its states with 65% of its people, and fewer than four
states can't block. The first line gives the rule in whole numbers:

    $ ./power examples/eu-council.txt -t 65% --min-members 55% --min-blockers 4 | head -n 6
    27 members with 449,206,580 votes. A coalition wins with 291,984,277 votes and 15 members, or with any 24 members.

    Member          Votes  % of votes  % of power  Decisive in  Exact share
    Germany      83445001     18.5761     12.1004  14156192     1769524/14623691
    France       68401997     15.2273     10.1328  11854278     5927139/58494764
    Italy        58989749     13.1320      8.8115  10308582     5154291/58494764

Either option may be given alone. Every row is one member, so one with no votes counts, and may have
power. A split adds a member, and one that loses all its votes still counts. **A merged member is
one member, so a merger is not an alliance that keeps two seats.**

After the changes, the threshold in votes is the same, and so is an N that was given as a whole
number. A share of the members is worked out again, and the second heading gives the rule as it then
is. If the changes leave nobody decisive where somebody was, a line after the second table says so.

## Writing the list of members
The last word of a line, before any note, is the member's votes, and all that comes before it is the
name. Blank lines are skipped. That has two limits:
- **A pasted heading or total that ends in a number becomes a member,** with no warning. So
  `Party Seats 2024` has 2,024 votes, and `Total 100` has 100. Remove such lines, or start them
  with `#`.
- Votes can't be written with spaces in them: `District 2 500` is "District 2" with 500 votes.

A `#` that follows white space begins a note, which is ignored to the end of the line, as in
`Red 45 # seats since 2024`. It doesn't if a digit from 0 to 9 comes straight after it, so
`Local #12 300` keeps its name, as `C# Guild 200` does. White space is Unicode's, which includes
tabs and no-break spaces. A line that starts with `#` is always skipped, even `#1 Party 5`, so no
name can start with one.

A name can't have a tab inside it, in the file or as the new name in `--split`. So a row that's
pasted with an extra column, such as `Red`, `45` and `12`, is refused. Tabs are fine before a name,
on either side of the votes, in notes and skipped lines, and where a change names an existing
member. That has a limit too: `District 9` with an empty cell after it is "District" with 9 votes.

Two members can't share a name. Names are compared without regard to case, in the file and in
changes, and any run of white space counts as one ordinary space. Invisible characters that aren't
white space, such as a zero-width space, still tell names apart.

## The limit on memory
`--memory` covers all cores together, before and after any changes, and an MB is 2^20 bytes. A run
that would pass it uses as many cores as fit, and prints the same. `STET_CORES` can lower that
number further. If the table doesn't fit even on one core, the run is refused before it's built:

    power: the table of counts needs at least --memory 7630. Rounding the votes, to thousands say, needs less but gives only approximate shares

That figure may be above the most that the option takes. The program itself never rounds votes.

The limit is on the table alone, so a run that builds none is never refused. The members, their long
counts and the output take memory besides, which is hundreds of MB or more for tens of thousands of
members. So does a table that's been dropped, of which the allocator may keep about 30 MB for reuse.
If the limit is more than the machine has free, the system may still kill the run.

## How it counts
It builds one table of how many coalitions weigh each total or less, and divides each member back
out in place. A change divides out and multiplies in just the members that it touches, unless a
second table would be clearly quicker. So any number of changes take at most about twice as long as
fresh runs on the members before and after. Merging thousands into one adds a second or more for its
long name. src/plane.stet describes the table's layout. src/estimate.stet lists the choices between
ways of counting, in the order that a run makes them, and has the times that they go by.

There's no shortcut for a plain answer. **A run takes the usual time and memory even if one member
holds a majority,** so one with 6 billion votes, among 70 others with 2,485 between them, is refused
unless it's given `--memory 5723`.

The table has an entry for each vote up to the threshold, or up to the votes that block it if those
are fewer, after dividing by any factor that all the weights share. Its long counts are held as
remainders by enough primes to restore them exactly, about one for every 16 members. Each core works
on one prime's plane at a time, so memory is 2 bytes an entry for each core, or 4 if the counts may
have over 45,000 bits.

If at most 62 members have votes, and the table would have over 2^26 entries, it pairs up the
coalitions of each half of them instead (src/halves.stet). Fewer than 48 are paired for some smaller
tables too, where that's quicker. More than 62 always need the table, so billions of votes take
gigabytes on each core. On 4 cores with AVX-512, for weights that are drawn log-normally, apart from
the 10,000 equal ones:

| Members | Votes | Time | Memory |
|-:|-:|-:|-:|
| 500 | 250,000 | 0.01 s | 5 MB |
| 500 | 2.5 million | 0.04 s | 13 MB |
| 800, with three changes | 12 million | 0.4 s | 53 MB |
| 100 | 1 billion | 3.6 s | 3.7 GB |
| 100, with `--memory 2000` | 1 billion | 5.9 s | 1.9 GB |
| 10,000 | 10,000 | 0.25 s | 105 MB |
| 27 | 450 million | 0.001 s | 3 MB |
| 51 | 330 million | 0.04 s | 12 MB |
| 60 | 8 billion | 1 s | 30 MB |
| 62 | 2^56 | 40 s | 33 MB |

### With `--min-members` or `--min-blockers`
The counts are sums and differences of those under simpler rules (src/double.stet), and they're
found afresh after any changes. Up to two of those rules need a table with a row for each member
that's needed, and an entry in each row for each vote (src/grid.stet). It's of the members inside a
coalition or of those outside it, whichever is smaller, and only one is held at a time. So it can
be many times larger than the table for the votes alone, and the time grows to match.

If at most 62 members have votes, or there are just 63 members, they're paired instead where that
table would be slower, or wouldn't fit in the default `--memory` (src/quarters.stet). That takes up
to about 50 MB outside `--memory`, and twice as long for every two more members, so 62 would take
about ten minutes. Each member with no votes can add as much again.

An option that's about just a few members, such as `--min-blockers 4`, needs neither. It only
affects the coalitions that have or leave out fewer than that, so those are gone through one by one
where that's clearly quicker (src/small.stet). Among 60 members it takes about a second for an N of
8, and ten for 9. On 4 cores:

| Members | Votes | Rule | Time | Memory |
|-:|-:|-|-:|-:|
| 27 | 449 million | the Council's | under 0.01 s | 3 MB |
| 60 | 6.6 billion | `-t 65% --min-blockers 4` | 2 s | 34 MB |
| 62 | 37 million | `--min-members 1/2+` | 20 s | 3.3 GB |
| 190 | 5 million | `-t 85% --min-members 3/5` | 12 s | 450 MB |
| 190 | 5 million | `--min-members 1/2+` | 45 s | 1.9 GB |
| 3,000 | 6,000 | `--min-members 1/2+` | 72 s | 47 MB |
| 40 | 2^56 | `--min-members 1/2+` | 0.2 s | 27 MB |
| 56 | 2^56 | `--min-members 1/2+` | 49 s | 44 MB |

## What's proved, checked and tested
**Proved,** for every run that gets as far as printing, under any rule for winning and any
`--memory`:
- Each member's count is exactly the number of coalitions that lose without it and win with it,
  whichever way the program counts. src/rule.stet defines that, and src/definition.stet does for
  votes alone.
- So is each count after the changes. It's what a fresh run on the new members gives, with the same
  options for winning.
- Members with equal votes get equal counts, and one with more votes never gets less.
- A share such as `65%` becomes exactly the least whole number that meets it. The rule in whole
  numbers is won by just the coalitions that the threshold, `--min-members` and `--min-blockers`
  allow.
- Each exact share of power is the member's count over the sum of all the counts, so they total
  exactly one. There are shares whenever any count is above zero.
- A member's power reads `powerless` exactly when its count is zero.
- In a full table, a percentage is rounded to the nearest 0.0001, except that only zero is rounded
  to 0 and only the whole to 100. Only zero reads `0.0000`. How any other is written, including
  `<0.0001` and `>99.9999`, is only tested.
- In a brief table, each member's figure is less than a tenth away from its exact percentage, and
  never reads `0.0`. Members with equal power or equal votes get the same figure, and one with more
  of either never gets less.
- A brief table's `Total` row has the sums of the votes and of the figures above it, where `<0.1`
  and `powerless` count as nothing. **The sum isn't always 100.0:** 650 equal members total 130.0.
  That it's as near to 100.0 as these rules allow is only tested.
- The changes are made in order. Each moves just the votes that it names, between the members that
  it names, and none makes or loses a vote.
- A change is refused exactly when it names a member that doesn't exist, the same member twice, more
  votes than the member has, or a new name that's blank, taken or has a tab inside it. That includes
  a merger's new name, such as `A + B`.
- No two members have the same name, before the changes or after them. No name from the file or from
  a split has a tab in it.
- A member's share "before" is the sum of its parts' shares in the first table, and its change is
  exactly its share after less that.
- The first table is laid out from those counts, and so is a second whenever there are changes.

**Proved of memory,** by the program's own figure for the bytes that each core's part of the table
of counts takes. That the figure is right, and what a run really holds, are only tested.
- The parts that the cores may work on at once fit in `--memory` together.
- A run is refused for memory only if one core's part wouldn't fit, and before it builds any.
- Without `--min-members` and `--min-blockers`, no table with over 2^26 entries is built for 62 or
  fewer members that have votes.

**Where the proofs stop.** They start from the members, the threshold in votes, the changes and the
other options, once those have been read. They end at the numbers that a full table's rows are made
from, and at the figures in a brief table's cells. They don't say that a run finishes, how long it
takes, or that it has enough memory. If a number overflowed, the program would stop with exit code
101 and print no table. The proofs rely on the claims of Stet's libraries, such as the one for long
integers.

**Checked on every run that relies on it,** which would stop before printing if the check failed:
- The primes that a table uses share no factor. The proof of the counts needs that, and doesn't
  assume that they're prime.
- Reducing a fraction leaves no remainder.

**Only tested,** and not proved:
- The input, with its notes, and the options are read as this page says. That includes the text of a
  share, taking the threshold's share of all the votes, and the default threshold.
- Each mistake gets its message and its exit code.
- Names that differ only in case or in the spaces between their words count as the same. Turkish
  capitals are an exception, so `Işık` and `IŞIK` are two members.
- The headings give the rule in the right words, and a line says when nobody can be decisive.
- A full table's numbers are turned into the right text. That covers the digits, the signs, which
  row and column each goes in, the percentage of the votes, and that a fraction is in lowest terms.
- Each row after the changes has the right name, in a full table or a brief one.
- A brief table's missing tenths go to the right members. Its total is 100.0 or else as near as it
  can be, and is `-` just when nobody can be decisive.
- A run holds no more of the table than its limit. That it uses as many cores as fit was only
  measured by hand.
- A run chooses a quick way to count, and finishes. The choice goes by rough times from one machine.

## How it's tested
`stet prove --thorough` proves the claims, and `stet test --thorough --scripts` runs the tests and
the scripts in test/. The scripts in slow/ are run by hand, as each one says at its top.

Each module's tests are beside it. They check the definition and the program by other ways of
counting, which are in src/plain.tests: trying every coalition for small assemblies, and a plain
table for up to 150 members. src/main.tests and the files in src/command/ run the whole command. For
small assemblies they compare every cell with a model, which tries every rounding of a brief table.

The scripts try the built program, and check its large counts with Python's integers:

| Script | What it checks |
|-|-|
| test/run.sh | The exit codes are right with real files, and when the system refuses memory. |
| test/large.py | Counts by votes alone are right for up to 3,000 members, and for 62 with 2^56 votes. Those of 800 members with 12 million votes, and of 51 states, match saved digests. |
| test/wide.py | Counts are right for 45,023 members, which need the 32-bit primes. |
| test/double_counts.py | Counts under a double majority are right for 190 members with 5 million votes, and for 600 members. |
| test/brief.py | Brief tables are rounded rightly for up to 3,000 members. |
| test/memory.py | A run stays inside `--memory`, with 25 MB allowed for all but the table. |
| test/change_times.py, test/double_times.py | Changes and double majorities take at most about twice as long as runs that do as much work. |
| slow/waits.py | The same is true of larger runs. |
| slow/loads.py | The low 31 bits of each count of the 800 members and the 51 states match a recount. |
| slow/pairs.py | Counts under a double majority are right for 63 members that are paired. |

Those are the largest runs that are tried. Under a double majority, the 32-bit primes are only tried
on small assemblies.
