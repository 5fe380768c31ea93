// The table that's printed after --merge, --defect and --split.
import server/scenarios { run_command, write_file }
import ../main { printed, refused, with_tool }

// Returns the table that's printed after the change.
fn changed(arguments: Str) -> Text {
  (_, some(rows)) = run_command(arguments).stdout.cut_text("\nAfter the change:\n\n") else return ""
  rows.trim_end()
}

test "a merger can cost its members power" with scenarios {
  with_tool(() => {
    expect changed("eec -t 12 --merge Belgium Netherlands") == """
      Member                 Votes   % before    % after   Change  Decisive in  Exact share  Exact change
      France                     4    23.8095    25.0000  +1.1905  6            1/4          1/84
      Germany                    4    23.8095    25.0000  +1.1905  6            1/4          1/84
      Italy                      4    23.8095    25.0000  +1.1905  6            1/4          1/84
      Belgium + Netherlands      4    28.5714    25.0000  -3.5714  6            1/4          -1/28
      Luxembourg                 1  powerless  powerless   0.0000  0            0            0
      """
  })
}

test "one defector can give a powerless member power" with scenarios {
  with_tool(() => {
    expect changed("eec -t 12 --defect France 1 Luxembourg") == """
      Member       Votes   % before  % after    Change  Decisive in  Exact share  Exact change
      France           3    23.8095  11.9048  -11.9048  5            5/42         -5/42
      Germany          4    23.8095  26.1905   +2.3810  11           11/42        1/42
      Italy            4    23.8095  26.1905   +2.3810  11           11/42        1/42
      Belgium          2    14.2857  11.9048   -2.3810  5            5/42         -1/42
      Netherlands      2    14.2857  11.9048   -2.3810  5            5/42         -1/42
      Luxembourg       2  powerless  11.9048  +11.9048  5            5/42         5/42
      """
  })
}

test "changes are made in order, and a split makes a new member" with scenarios {
  with_tool(() => {
    write_file("two", "Red 6\nBlue 2")
    expect changed("two --split Red 1 Pink --defect Red 2 Pink") == """
      Member  Votes   % before  % after    Change  Decisive in  Exact share  Exact change
      Red         3   100.0000  33.3333  -66.6667  2            1/3          -2/3
      Blue        2  powerless  33.3333  +33.3333  2            1/3          1/3
      Pink        3        new  33.3333  +33.3333  2            1/3          1/3
      """
    expect changed("two -t 9 --merge Red Blue") == """
      Member      Votes   % before    % after  Change  Decisive in  Exact share  Exact change
      Red + Blue      8  powerless  powerless       -  0            -            -
      """
  })
}

test "a member that merges again keeps its parts' names, but not the one it was printed by"
    with scenarios {
  input = "Red 40\nBlue 25\nGold 15\nTeal 12\nGrey 8\n"
  mergers = "--merge Gold Teal --merge 'gold + teal' Grey"
  with_tool(() => {
    expect run_command("{mergers} --defect Teal 11 Red", input: input) == printed("""
      5 members with 100 votes. A coalition wins with 51 votes.

      Member  Votes  % of votes  % of power  Decisive in  Exact share
      Red        40     40.0000     50.0000  12           1/2
      Blue       25     25.0000     16.6667  4            1/6
      Gold       15     15.0000     16.6667  4            1/6
      Teal       12     12.0000     16.6667  4            1/6
      Grey        8      8.0000   powerless  0            0

      After the change:

      Member              Votes  % before    % after    Change  Decisive in  Exact share  Exact change
      Red                    51   50.0000   100.0000  +50.0000  4            1            1/2
      Blue                   25   16.6667  powerless  -16.6667  0            0            -1/6
      Gold + Teal + Grey     24   33.3333  powerless  -33.3333  0            0            -1/3
      """)
    expect run_command("{mergers} --defect 'Gold + Teal' 11 Red", input: input)
      == refused(1, "no member is called \"Gold + Teal\"")
  })
}

test "a change leaves the first table as it was" with scenarios {
  with_tool(() => {
    expect run_command("eec --split Italy 3 Sicily").stdout.starts_with(run_command("eec").stdout)
  })
}

test "a merger can leave nobody decisive" with scenarios {
  with_tool(() => {
    input = "Red 50\nBlue 30\nGreen 20\n"
    ran = run_command("--min-members 3 --merge Blue Green", input: input)
    expect ran == printed("""
      3 members with 100 votes. A coalition wins with 51 votes and 3 members.

      Member  Votes  % of votes  % of power  Decisive in  Exact share
      Red        50     50.0000     33.3333  1            1/3
      Blue       30     30.0000     33.3333  1            1/3
      Green      20     20.0000     33.3333  1            1/3

      After the change, a coalition wins with 51 votes and 3 members:

      Member        Votes  % before    % after  Change  Decisive in  Exact share  Exact change
      Red              50   33.3333  powerless       -  0            -            -
      Blue + Green     50   66.6667  powerless       -  0            -            -

      Nobody can be decisive, so there are no shares.
      """)
  })
}

test "a split can make somebody decisive where nobody was" with scenarios {
  with_tool(() => {
    ran = run_command("--min-members 3 --split Red 0 Pink", input: "Red 2\nBlue 1\n")
    expect ran == printed("""
      2 members with 3 votes. A coalition wins with 2 votes and 3 members.

      Member  Votes  % of votes  % of power  Decisive in  Exact share
      Red         2     66.6667   powerless  0            -
      Blue        1     33.3333   powerless  0            -

      Nobody can be decisive, so there are no shares.

      After the change, a coalition wins with 2 votes and 3 members:

      Member  Votes   % before  % after  Change  Decisive in  Exact share  Exact change
      Red         2  powerless  33.3333       -  1            1/3          -
      Blue        1  powerless  33.3333       -  1            1/3          -
      Pink        0        new  33.3333       -  1            1/3          -
      """)
  })
}

test "if nobody is decisive before or after, that's said once" with scenarios {
  with_tool(() => {
    output = run_command("eec {each("-t 18", "--min-members 7")} --merge France Italy").stdout
    expect output.count("Nobody can be decisive") == 1 and output.ends_with("-\n")
  })
}
