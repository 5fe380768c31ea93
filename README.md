# power

Prints the exact voting power of each member of an assembly. A member is *decisive* in a coalition
that loses without it and wins with it, and its share of power is its count of those coalitions
over everyone's (the normalized Banzhaf index).

Build it with `stet build -o power`. The input is a file, or standard input, with a line for each
member: its name, and then its votes. Blank lines and lines that start with `#` are skipped.

    $ ./power examples/eec-1958.txt --threshold 12 --merge Belgium Netherlands
    6 members with 17 votes. A coalition wins with 12 votes.

    Member       Votes  % of votes  % of power  Decisive in  Exact share
    France           4     23.5294     23.8095  10           5/21
    Germany          4     23.5294     23.8095  10           5/21
    Italy            4     23.5294     23.8095  10           5/21
    Belgium          2     11.7647     14.2857  6            1/7
    Netherlands      2     11.7647     14.2857  6            1/7
    Luxembourg       1      5.8824   powerless  0            0

    After the change:

    Member                 Votes   % before    % after   Change  Decisive in  Exact share  Exact change
    France                     4    23.8095    25.0000  +1.1905  6            1/4          1/84
    Germany                    4    23.8095    25.0000  +1.1905  6            1/4          1/84
    Italy                      4    23.8095    25.0000  +1.1905  6            1/4          1/84
    Belgium + Netherlands      4    28.5714    25.0000  -3.5714  6            1/4          -1/28
    Luxembourg                 1  powerless  powerless   0.0000  0            0            0

| Option | Meaning |
|-|-|
| `-t`, `--threshold VOTES` | The votes that a coalition needs. The default is more than half. |
| `--merge FIRST SECOND` | Two members vote as one. |
| `--defect FROM VOTES TO` | Some of a member's votes go to another member. |
| `--split FROM VOTES NEW` | Some of a member's votes form a new member. |

Changes can be repeated and mixed, and are made in order. The exit code is 1 for a mistake in the
members or in a change, 2 for a wrong option or unreadable input, 3 if output was lost, and 102 if
memory was refused.

## How it counts
It builds one table of how many coalitions weigh each total or less, and divides each member back
out in place. A change divides out and multiplies in just the members that it touches.
src/counts.stet describes the layout.

The table has an entry for each vote up to the threshold, or up to the votes that block it if those
are fewer, after dividing by any factor that all the weights share. Its long counts are held as
remainders by enough primes to restore them exactly, about one for every 16 members. Each core works
on one prime's plane at a time, so memory is 2 bytes an entry for each core, or 4 if the counts may
have over 45,000 bits. Set `STET_CORES` to use fewer cores, and so less memory.

If the table would have over 4 million entries and there are only a few dozen members, it pairs up
the coalitions of each half of them instead (src/halves.stet). Any more members than that, with
hundreds of millions of votes, still need hundreds of megabytes for each core. On 4 cores with
AVX-512, for weights that are drawn log-normally, apart from the 10,000 equal ones:

| Members | Votes | Time | Memory |
|-:|-:|-:|-:|
| 500 | 250,000 | 0.01 s | 5 MB |
| 500 | 2.5 million | 0.04 s | 13 MB |
| 800, with three changes | 12 million | 0.4 s | 53 MB |
| 10,000 | 10,000 | 0.25 s | 105 MB |
| 27 | 450 million | 0.001 s | 3 MB |
| 51 | 330 million | 0.04 s | 12 MB |

## What's proved, checked and tested
**Proved of the program,** whatever counts are found:
- Members with equal weights get equal counts.
- Each share is the member's count over the sum of all the counts, so the shares total exactly one.
  There are shares whenever any count is above zero.
- A member's power reads `powerless` exactly when its count is zero.
- A percentage is rounded to the nearest 0.0001, except that only zero is rounded to zero, and one
  just short of 100 may be shown as `>99.9999`.
- Changes that are accepted neither make nor lose a vote.
- The step that's done differently with AVX-512 gives the same entries as it does without.

**Proved of the definition** of a count, in src/definition.stet: equal weights get equal power, a
heavier member never gets less, any member can be divided out, and counting against the votes that
block gives the same answer.

**Checked on every run:** a heavier member's count is never less than a lighter one's. The program
would stop before printing one that was.

**Only tested:** that the counts are the true ones, before and after a change, which includes that
enough primes are used. They're compared with the definition and with trying every coalition for
small assemblies, with a plain pairing of halves for 17 members, with a plain table for up to 150,
with Python's integers for up to 3,000, and with what this program's first version found for 800
members and for 51. Reading the input, which votes a change moves, which changes are refused, the
figures that compare before with after, and turning numbers into rows of text are only tested too.
