// The tables that --brief prints.
import server/scenarios { run_command, write_file }
import ../main { council, needs, printed, refused, rising, with_tool }

test "a brief table has three columns, and adds up to 100.0" with scenarios {
  with_tool(() => {
    input = "Red 39\nBlue 35\nGreen 17\nGold 14\nTeal 4\nGrey 3\n"
    expect run_command("--brief", input: input) == printed("""
      6 members with 112 votes. A coalition wins with 57 votes.

      Member  Votes  % of power
      Red        39        37.1
      Blue       35        22.2
      Green      17        18.5
      Gold       14        11.1
      Teal        4         7.4
      Grey        3         3.7
      Total     112       100.0
      """)
  })
}

test "so does the Council's" with scenarios {
  with_tool(() => {
    write_file("council", council)
    expect run_command("council --brief -t 65% --min-members 55% --min-blockers 4") == printed("""
      27 members with 449,206,580 votes. A coalition wins with 291,984,277 votes and 15 members, or with any 24 members.

      Member           Votes  % of power
      Germany       83445001        12.1
      France        68401997        10.1
      Italy         58989749         8.8
      Spain         48610458         7.8
      Poland        36620970         6.2
      Romania       19064409         3.9
      Netherlands   17942942         3.8
      Belgium       11832049         3.1
      Czechia       10900555         3.0
      Portugal      10639726         2.9
      Sweden        10551707         2.9
      Greece        10397193         2.9
      Hungary        9584627         2.8
      Austria        9158750         2.8
      Bulgaria       6445481         2.5
      Denmark        5961249         2.4
      Finland        5603851         2.4
      Slovakia       5424687         2.3
      Ireland        5343805         2.3
      Croatia        3861967         2.1
      Lithuania      2885891         2.0
      Slovenia       2123949         1.9
      Latvia         1871882         1.9
      Estonia        1374687         1.8
      Cyprus          933505         1.8
      Luxembourg      672050         1.8
      Malta           563443         1.7
      Total        449206580       100.0
      """)
  })
}

test "of two that lost the same by the cut, the larger share gets a tenth first" with scenarios {
  with_tool(() => {
    input = "Red 7\nBlue 46\nGreen 45\nGold 42\nTeal 11\nGrey 8\n"
    expect run_command("--brief -t 2/3", input: input) == printed("""
      6 members with 159 votes. A coalition wins with 106 votes.

      Member  Votes  % of power
      Red         7         6.2
      Blue       46        27.1
      Green      45        22.9
      Gold       42        18.8
      Teal       11        14.6
      Grey        8        10.4
      Total     159       100.0
      """)
  })
}

test "equal votes show equal power in a brief table, even if it then misses 100.0" with scenarios {
  with_tool(() => {
    input = "Red 10\nBlue 10\nGold 10\n"
    expect run_command("--brief --defect Red 1 Gold", input: input) == printed("""
      3 members with 30 votes. A coalition wins with 16 votes.

      Member  Votes  % of power
      Red        10        33.3
      Blue       10        33.3
      Gold       10        33.3
      Total      30        99.9

      After the change:

      Member  Votes  % of power
      Red         9        33.3
      Blue       10        33.3
      Gold       11        33.3
      Total      30        99.9
      """)
  })
}

test "equal power from unequal votes reads the same, before a change and after it" with scenarios {
  with_tool(() => {
    input = "Red 45\nBlue 40\nGold 15\n"
    expect run_command("--brief --defect Red 3 Blue", input: input) == printed("""
      3 members with 100 votes. A coalition wins with 51 votes.

      Member  Votes  % of power
      Red        45        33.3
      Blue       40        33.3
      Gold       15        33.3
      Total     100        99.9

      After the change:

      Member  Votes  % of power
      Red        42        33.3
      Blue       43        33.3
      Gold       15        33.3
      Total     100        99.9
      """)
  })
}

test "tenths that members with equal power can't share go to others" with scenarios {
  with_tool(() => {
    input = "Red 37\nBlue 32\nGreen 26\nGold 17\nTeal 5\nGrey 3\n"
    expect run_command("--brief", input: input) == printed("""
      6 members with 120 votes. A coalition wins with 61 votes.

      Member  Votes  % of power
      Red        37        34.6
      Blue       32        27.0
      Green      26        27.0
      Gold       17         3.8
      Teal        5         3.8
      Grey        3         3.8
      Total     120       100.0
      """)
  })
}

test "a brief table never prints a share that isn't zero as 0.0" with scenarios {
  middling = List.filled_by(40, at => "Middling {at} 2\n").join("")
  with_tool(() => {
    input = "Small 1\nLarge 80\nNobody 0\n{middling}"
    output = run_command("--brief -t 81", input: input).stdout
    rows = output.lines().map(line => line.words().list().join(" "))
    expect rows[3..7]
      == ["Small 1 <0.1", "Large 80 100.0", "Nobody 0 powerless", "Middling 0 2 <0.1"]
    expect rows.last() == "Total 161 100.0"
  })
}

test "the second brief table is of the members as they then are" with scenarios {
  with_tool(() => {
    expect run_command("eec --brief -t 12 --merge Belgium Netherlands") == printed("""
      6 members with 17 votes. A coalition wins with 12 votes.

      Member       Votes  % of power
      France           4        23.8
      Germany          4        23.8
      Italy            4        23.8
      Belgium          2        14.3
      Netherlands      2        14.3
      Luxembourg       1   powerless
      Total           17       100.0

      After the change:

      Member                 Votes  % of power
      France                     4        25.0
      Germany                    4        25.0
      Italy                      4        25.0
      Belgium + Netherlands      4        25.0
      Luxembourg                 1   powerless
      Total                     17       100.0
      """)
  })
}

test "a member may be called Total" with scenarios {
  with_tool(() => {
    input = "Total 600\nNorth 300\nSouth 100\n"
    expect run_command("--brief -t 60% --defect Total 50 South", input: input) == printed("""
      3 members with 1,000 votes. A coalition wins with 600 votes.

      Member  Votes  % of power
      Total     600       100.0
      North     300   powerless
      South     100   powerless
      Total    1000       100.0

      After the change:

      Member  Votes  % of power
      Total     550        60.0
      North     300        20.0
      South     150        20.0
      Total    1000       100.0
      """)
  })
}

test "a brief table has no total percentage if nobody can be decisive" with scenarios {
  with_tool(() => {
    input = "Red 5\nBlue 3\nGreen 2\n"
    expect run_command("--brief -t 11 --merge Red Blue", input: input) == printed("""
      3 members with 10 votes. A coalition wins with 11 votes.

      Member  Votes  % of power
      Red         5   powerless
      Blue        3   powerless
      Green       2   powerless
      Total      10           -

      Nobody can be decisive, so there are no shares.

      After the change:

      Member      Votes  % of power
      Red + Blue      8   powerless
      Green           2   powerless
      Total          10           -
      """)
  })
}

test "a brief table says when a merger leaves nobody decisive" with scenarios {
  with_tool(() => {
    input = "Red 5\nBlue 3\nGreen 2\nGold 1\n"
    expect run_command("--brief -t 6 --min-members 4 --merge Green Gold", input: input)
      == printed("""
        4 members with 11 votes. A coalition wins with 6 votes and 4 members.

        Member  Votes  % of power
        Red         5        25.0
        Blue        3        25.0
        Green       2        25.0
        Gold        1        25.0
        Total      11       100.0

        After the change, a coalition wins with 6 votes and 4 members:

        Member        Votes  % of power
        Red               5   powerless
        Blue              3   powerless
        Green + Gold      3   powerless
        Total            11           -

        Nobody can be decisive, so there are no shares.
        """)
  })
}

test "--brief takes no value, and leaves the refusals as they are" with scenarios {
  with_tool(() => {
    expect run_command("--brief --merge Red Pink", input: "Red 5\nBlue 3\n")
      == refused(1, "no member is called \"Pink\"")
    expect run_command("--brief --memory 61", input: rising(64, 1_000_000)) == needs(62)
    expect run_command("eec --brief=yes").exit_code == 2
    expect run_command("--brief eec") == run_command("eec --brief")
  })
}
