// Runs the real main on a simulated machine. This file has the helpers for that, and tests a plain
// run and how it ends. Each other feature has a file in command/.
import server/scenarios { CommandResult, run_command, start_command }

const eec = "France 4\nGermany 4\nItaly 4\nBelgium 2\nNetherlands 2\nLuxembourg 1\n"

pub const council: [u8] = embed "../examples/eu-council.txt"

pub fn with_tool(scene: fn()) {
  scenarios.run(main, autostart: false, files: [("eec", eec)], scene)
}

// Members M1, M2 and so on, each of which has a vote more than the last.
pub fn rising(members: Size, base: Int) -> Text {
  List.filled_by(members, at => "M{at + 1} {base + at + 1}\n").join("")
}

pub fn printed(lines: Str) -> CommandResult { CommandResult { stdout: "{lines}\n" } }

pub fn refused(exit_code: u8, message: Str) -> CommandResult {
  CommandResult { exit_code, stderr: "power: {message}\n" }
}

pub fn needs(megabytes: Int) -> CommandResult {
  refused(
    4,
    "the table of counts needs at least --memory {megabytes}. Rounding the votes, to thousands "
      + "say, needs less but gives only approximate shares",
  )
}

test "Luxembourg was powerless in the EEC of 1958" with scenarios {
  with_tool(() => {
    expect run_command("eec --threshold 12") == printed("""
      6 members with 17 votes. A coalition wins with 12 votes.

      Member       Votes  % of votes  % of power  Decisive in  Exact share
      France           4     23.5294     23.8095  10           5/21
      Germany          4     23.5294     23.8095  10           5/21
      Italy            4     23.5294     23.8095  10           5/21
      Belgium          2     11.7647     14.2857  6            1/7
      Netherlands      2     11.7647     14.2857  6            1/7
      Luxembourg       1      5.8824   powerless  0            0
      """)
  })
}

test "the default threshold is more than half, and CR LF and a byte-order mark are fine"
    with scenarios {
  with_tool(() => {
    expect run_command("", input: "\u{feff}Red 50\r\nBlue 49\r\nGold 1") == printed("""
      3 members with 100 votes. A coalition wins with 51 votes.

      Member  Votes  % of votes  % of power  Decisive in  Exact share
      Red        50     50.0000     60.0000  3            3/5
      Blue       49     49.0000     20.0000  1            1/5
      Gold        1      1.0000     20.0000  1            1/5
      """)
  })
}

test "there are no shares if nobody can be decisive" with scenarios {
  with_tool(() => {
    expect run_command("", input: "Red 0") == printed("""
      1 member with 0 votes. A coalition wins with 1 vote.

      Member  Votes  % of votes  % of power  Decisive in  Exact share
      Red         0           -   powerless  0            -

      Nobody can be decisive, so there are no shares.
      """)
    expect run_command("eec -t 0").stdout.count("powerless") == 6
    expect run_command("eec -t 18").stdout.count("powerless") == 6
  })
}

// The small member tips just two coalitions: the large one alone, and all the middling ones.
test "a share that rounds to nothing isn't called powerless" with scenarios {
  middling = List.filled_by(40, at => "Middling {at} 2\n").join("")
  with_tool(() => {
    output = run_command("-t 81", input: "Small 1\nLarge 80\n{middling}").stdout
    small = output.lines()[3].words().list()
    expect small[..5] == ["Small", "1", "0.6211", "<0.0001", "2"]
  })
}

test "nor is a share that rounds to the whole printed as 100" with scenarios {
  names = List.filled_by(30, at => "S{at + 1}")
  input = "Founder 30\n" + names.map(name => "{name} 1\n").join("")
  rows = names.map(name => {
    "\n{name.pad_end(3)}          1      1.6667     <0.0001  1            1/1073741853"
  })

  with_tool(() => {
    expect run_command("", input: input) == printed(
      """
        31 members with 60 votes. A coalition wins with 31 votes.

        Member   Votes  % of votes  % of power  Decisive in  Exact share
        Founder     30     50.0000    >99.9999  1073741823   357913941/357913951
        """
        + rows.join("")
    )
  })
}

test "each mistake has its message and exit code" with scenarios {
  with_tool(() => {
    expect run_command("", input: "# Nobody\n") == refused(1, "there are no members")
    expect run_command("", input: "Red 1\n\nred 2\n")
      == refused(1, "line 3: an earlier line has the same name")
    expect run_command("eec --merge Italy Spain") == refused(1, "no member is called \"Spain\"")
    expect run_command("eec --split Italy 5 Sicily") == refused(1, "\"Italy\" has only 4 votes")
    expect run_command("missing") == refused(2, "\"missing\": no such file or folder")
    expect run_command("missing.txt") == refused(2, "\"missing.txt\": no such file or folder")
    expect run_command("eec -t -1").exit_code == 2
    expect run_command("--help").stdout.contains("usage")
  })
}

test "a reader that goes away ends the tool with 141" with scenarios {
  with_tool(() => {
    process = start_command("eec")
    process.close_output()
    expect process.wait_for_exit(1m) == 141
  })
}
