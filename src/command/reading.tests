// How the members are read: line ends, notes, names and tabs.
import server/scenarios { run_command, write_file }
import ../main { printed, refused, with_tool }

const has_tab = "a name can't have a tab inside it"

// A file's lines, and the ways that they may have been saved.
type Votes = Int where 0 <= it <= 9
type Content = member(Votes, has_note: Bool) | comment | blank

table Ending          | characters: Str {
  lf                  | "\n"
  cr_lf               | "\r\n"
  cr                  | "\r"
  vertical_tab        | "\u{b}"
  form_feed           | "\u{c}"
  next_line           | "\u{85}"
  line_separator      | "\u{2028}"
  paragraph_separator | "\u{2029}"
}

// Joining files leaves a byte-order mark where each began, and an empty one has nothing else.
type Marks = Int where 0 <= it <= 2
data Line { marks: Marks, content: Content, ending: Ending }
type Lines = List<Line> where it.size <= 5

test "a line that ends with CR alone isn't joined to the next" with scenarios {
  message = "line 1: lines have to end with LF or CR LF"
  with_tool(() => {
    expect run_command("", input: "Red 5\rBlue 4\rGold 3\r") == refused(1, message)
    expect run_command("", input: "# Seats\rRed 5\nBlue 4\n") == refused(1, message)
    expect run_command("", input: "Red 5 # was 6\rBlue 4\n") == refused(1, message)
    expect run_command("", input: "Red 5\r# Seats\nBlue 4\n") == refused(1, message)
  })
}

test "files that each start with a byte-order mark can be joined" with scenarios {
  with_tool(() => {
    expect run_command("", input: "\u{feff}Red 5\n\u{feff}# Seats in 2024\nBlue 4\n")
      == run_command("", input: "Red 5\nBlue 4\n")
    expect run_command("", input: "\u{feff}Red 5\n\u{feff}Red 4\n")
      == refused(1, "line 2: an earlier line has the same name")
  })
}

test "a named file may be joined from others, with CR LF and no last line end" with scenarios {
  with_tool(() => {
    write_file(
      "seats.txt",
      "\u{feff}Red 50\r\nBlue 30\r\n\u{feff}# second list\r\nGold 15\r\nTeal 5",
    )
    expect run_command("seats.txt") == printed("""
      4 members with 100 votes. A coalition wins with 51 votes.

      Member  Votes  % of votes  % of power  Decisive in  Exact share
      Red        50     50.0000     70.0000  7            7/10
      Blue       30     30.0000     10.0000  1            1/10
      Gold       15     15.0000     10.0000  1            1/10
      Teal        5      5.0000     10.0000  1            1/10
      """)
  })
}

// How a file was saved mustn't change who's in it.
test "however lines are saved, all of the members are read or the input is refused" (lines: Lines)
    with scenarios {
  var tidy = "First 1\n", saved = "First 1\n"
  for at, line in lines {
    text = match line.content {
      :member(votes, false) => "District {at} {votes}"
      :member(votes, true) => "District {at} {votes} # since 1958"
      :comment => "# Seats in 1958"
      :blank => ""
    }

    if line.content is :member(votes, _) { tidy.add("District {at} {votes}\n") }
    saved.add("\u{feff}".repeat(line.marks) + "{text}{line.ending.characters}")
  }

  with_tool(() => {
    ran = run_command("", input: saved)
    if ran.exit_code == 0 {
      expect ran == run_command("", input: tidy)
    } else {
      expect ran.exit_code == 1 and ran.stdout == ""
      expect lines.any(line => line.ending is not :lf | :cr_lf)
    }
  })
}

test "a note isn't read as the votes" with scenarios {
  with_tool(() => {
    input = "Red 45 # seats since 2024\nBlue 40\t#was 52\nGreen 15 #\n"
    expect run_command("", input: input) == printed("""
      3 members with 100 votes. A coalition wins with 51 votes.

      Member  Votes  % of votes  % of power  Decisive in  Exact share
      Red        45     45.0000     33.3333  2            1/3
      Blue       40     40.0000     33.3333  2            1/3
      Green      15     15.0000     33.3333  2            1/3
      """)
  })
}

test "a # in a word or before a digit is part of a name, unless it starts the line" with scenarios {
  with_tool(() => {
    input = "#1 Party 5\nLocal #12 300\nC# Guild 200\nDistrict 2 500 # of 1000\n"
    expect run_command("", input: input) == printed("""
      3 members with 1,000 votes. A coalition wins with 501 votes.

      Member      Votes  % of votes  % of power  Decisive in  Exact share
      Local #12     300     30.0000     20.0000  1            1/5
      C# Guild      200     20.0000     20.0000  1            1/5
      District 2    500     50.0000     60.0000  3            3/5
      """)
  })
}

test "a line whose only number is in its note has no votes" with scenarios {
  with_tool(() => {
    expect run_command("", input: "Red 45\nWard # 3 7\n")
      == refused(1, "line 2: expected a name, and then its votes as a whole number from 0 to 2^56")
  })
}

test "a pasted heading or total that ends in a number is a member" with scenarios {
  with_tool(() => {
    input = "Party Seats 2024\nRed 45\nBlue 40\nGold 15\nTotal 100\n"
    expect run_command("", input: input) == printed("""
      5 members with 2,224 votes. A coalition wins with 1,113 votes.

      Member       Votes  % of votes  % of power  Decisive in  Exact share
      Party Seats   2024     91.0072    100.0000  16           1
      Red             45      2.0234   powerless  0            0
      Blue            40      1.7986   powerless  0            0
      Gold            15      0.6745   powerless  0            0
      Total          100      4.4964   powerless  0            0
      """)
  })
}

test "a pasted name with a no-break space isn't a second member" with scenarios {
  with_tool(() => {
    expect run_command("", input: "Green Party 30\nRed 45\ngreen\u{a0} party 30\n")
      == refused(1, "line 3: an earlier line has the same name")
  })
}

test "a change finds a name however it's spaced, and it's printed as the file has it"
    with scenarios {
  with_tool(() => {
    input = "Green\u{a0}Party 30\nNew  Left 20\nRed 45\nBlue 10\n"
    expect run_command("--merge 'Green Party' 'new left'", input: input) == printed("""
      4 members with 105 votes. A coalition wins with 53 votes.

      Member       Votes  % of votes  % of power  Decisive in  Exact share
      Green\u{a0}Party     30     28.5714     16.6667  2            1/6
      New  Left       20     19.0476     16.6667  2            1/6
      Red             45     42.8571     50.0000  6            1/2
      Blue            10      9.5238     16.6667  2            1/6

      After the change:

      Member                   Votes  % before  % after    Change  Decisive in  Exact share  Exact change
      Green\u{a0}Party + New  Left     50   33.3333  33.3333    0.0000  2            1/3          0
      Red                         45   50.0000  33.3333  -16.6667  2            1/3          -1/6
      Blue                        10   16.6667  33.3333  +16.6667  2            1/3          1/6
      """)
  })
}

test "an extra column isn't read as the votes" with scenarios {
  with_tool(() => {
    input = "# seats in 2024 and 2020\nRed\t45\t12\nBlue\t40\t50\nGold\t15\t38\n"
    expect run_command("", input: input) == refused(1, "line 2: {has_tab}")
  })
}

test "a split can't make a name with a tab inside it" with scenarios {
  with_tool(() => {
    expect run_command("--split Red 5 'New\tLeft'", input: "Red 45\nBlue 40\nGold 15\n")
      == refused(1, has_tab)
  })
}

test "tabs are fine around a name or its votes, in notes, and to name a member" with scenarios {
  with_tool(() => {
    input = "# name\tseats\tsince\nRed Party\t\t45\t\n\tBlue\t40\t# was\t52\nGold \t 15\n"
    expect run_command("--merge 'Red\tParty' Gold", input: input) == printed("""
      3 members with 100 votes. A coalition wins with 51 votes.

      Member     Votes  % of votes  % of power  Decisive in  Exact share
      Red Party     45     45.0000     33.3333  2            1/3
      Blue          40     40.0000     33.3333  2            1/3
      Gold          15     15.0000     33.3333  2            1/3

      After the change:

      Member            Votes  % before    % after    Change  Decisive in  Exact share  Exact change
      Red Party + Gold     60   66.6667   100.0000  +33.3333  2            1            1/3
      Blue                 40   33.3333  powerless  -33.3333  0            0            -1/3
      """)
    expect run_command("eec --split Italy 1 '\tSicily\t'")
      == run_command("eec --split Italy 1 Sicily")
    expect run_command("", input: "District 9\t\n") == run_command("", input: "District 9")
  })
}
