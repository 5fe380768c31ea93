// These tests run the real main on a simulated machine.
import server/scenarios { CommandResult, run_command, start_command, write_file }

const eec = "France 4\nGermany 4\nItaly 4\nBelgium 2\nNetherlands 2\nLuxembourg 1\n"

pub fn with_tool(scene: fn()) {
  scenarios.run(main, autostart: false, files: [("eec", eec)], scene)
}

pub fn printed(lines: Str) -> CommandResult { CommandResult { stdout: "{lines}\n" } }

pub fn refused(exit_code: u8, message: Str) -> CommandResult {
  CommandResult { exit_code, stderr: "power: {message}\n" }
}

test "Luxembourg was powerless in the EEC of 1958" with scenarios {
  with_tool(() => {
    expect run_command("eec --threshold 12") == printed("""
      6 members with 17 votes. A coalition wins with 12 votes.

      Member       Votes  % of votes  % of power  Decisive in  Exact share
      France           4     23.5294     23.8095  10           5/21
      Germany          4     23.5294     23.8095  10           5/21
      Italy            4     23.5294     23.8095  10           5/21
      Belgium          2     11.7647     14.2857  6            1/7
      Netherlands      2     11.7647     14.2857  6            1/7
      Luxembourg       1      5.8824   powerless  0            0
      """)
  })
}

test "the default threshold is more than half, and CR LF and a byte-order mark are fine"
    with scenarios {
  with_tool(() => {
    expect run_command("", input: "\u{feff}Red 50\r\nBlue 49\r\nGold 1") == printed("""
      3 members with 100 votes. A coalition wins with 51 votes.

      Member  Votes  % of votes  % of power  Decisive in  Exact share
      Red        50     50.0000     60.0000  3            3/5
      Blue       49     49.0000     20.0000  1            1/5
      Gold        1      1.0000     20.0000  1            1/5
      """)
  })
}

test "there are no shares if nobody can be decisive" with scenarios {
  with_tool(() => {
    expect run_command("", input: "Red 0") == printed("""
      1 member with 0 votes. A coalition wins with 1 vote.

      Member  Votes  % of votes  % of power  Decisive in  Exact share
      Red         0           -   powerless  0            -

      Nobody can be decisive, so there are no shares.
      """)
    expect run_command("eec -t 0").stdout.count("powerless") == 6
    expect run_command("eec -t 18").stdout.count("powerless") == 6
  })
}

// The small member tips just two coalitions: the large one alone, and all the middling ones.
test "a share that rounds to nothing isn't called powerless" with scenarios {
  middling = List.filled_by(40, at => "Middling {at} 2\n").join("")
  with_tool(() => {
    output = run_command("-t 81", input: "Small 1\nLarge 80\n{middling}").stdout
    small = output.lines()[3].words().list()
    expect small[..5] == ["Small", "1", "0.6211", "<0.0001", "2"]
  })
}

test "each mistake has its message and exit code" with scenarios {
  with_tool(() => {
    expect run_command("", input: "# Nobody\n") == refused(1, "there are no members")
    expect run_command("", input: "Red 1\n\nred 2\n")
      == refused(1, "line 3: an earlier line has the same name")
    expect run_command("eec --merge Italy Spain") == refused(1, "no member is called \"Spain\"")
    expect run_command("eec --split Italy 5 Sicily") == refused(1, "\"Italy\" has only 4 votes")
    expect run_command("missing") == refused(2, "\"missing\": no such file or folder")
    expect run_command("eec -t -1").exit_code == 2
    expect run_command("--help").stdout.contains("usage")
  })
}

test "a reader that goes away ends the tool with 141" with scenarios {
  with_tool(() => {
    process = start_command("eec")
    process.close_output()
    expect process.wait_for_exit(1m) == 141
  })
}

// Members M1, M2 and so on, each of which has a vote more than the last.
pub fn rising(members: Size, base: Int) -> Text {
  List.filled_by(members, at => "M{at + 1} {base + at + 1}\n").join("")
}

pub fn needs(megabytes: Int) -> CommandResult {
  refused(
    4,
    "the table of counts needs at least --memory {megabytes}. Rounding the votes, to thousands "
      + "say, needs less but gives only approximate shares",
  )
}

// Each figure is 2 bytes for each vote of half the total, rounded up to whole megabytes.
test "a table that doesn't fit is refused, with the least memory that would do" with scenarios {
  with_tool(() => {
    expect run_command("", input: rising(63, 1_000_000_000_000)) == needs(60_081_482)
    expect run_command("--memory 10", input: rising(64, 1_000_000)) == needs(62)
    expect run_command("--memory 61", input: rising(64, 1_000_000)) == needs(62)
    expect run_command("--memory {1 << 30}", input: rising(64, 1 << 49)) == needs((1 << 35) + 1)
  })
}

test "the limit is 4096 MB unless it's given" with scenarios {
  with_tool(() => {
    expect run_command("-t {(1 << 31) + 1}", input: rising(64, 1 << 30)) == needs(4097)
  })
}

test "a table may take the whole limit, and not an entry more" with scenarios {
  input = rising(3, 400_000)
  with_tool(() => {
    ran = run_command("-t {1 << 19} --memory 1", input: input)
    expect ran.exit_code == 0 and ran == run_command("-t {1 << 19}", input: input)
    expect run_command("-t {(1 << 19) + 1} --memory 1", input: input) == needs(2)
  })
}

test "the limit covers the members both before and after the changes" with scenarios {
  equal = List.filled_by(63, at => "M{at + 1} 1000000\n").join("")
  with_tool(() => {
    // The votes have a common unit until one moves.
    expect run_command("--memory 1", input: equal).exit_code == 0
    expect run_command("--memory 1 --defect M1 1 M2", input: equal) == needs(61)

    // 62 of these are paired, and 63 need a table.
    expect run_command("--split M1 1 New", input: rising(62, 1 << 30)) == needs(63_489)
    expect run_command("--merge M1 M2", input: rising(63, 1 << 30)) == needs(64_513)
  })
}

// These votes come in threes before the changes and in twos after them, and share no table.
test "where there are two tables, the least memory is that of the larger" with scenarios {
  input = "A 3\nB 3\n" + List.filled_by(61, at => "M{at + 1} 3000000\n").join("")
  with_tool(() => {
    expect run_command("--memory 1", input: input) == needs(59)
    expect run_command("--memory {each(1, 59)} --merge A B --defect M1 2 M2", input: input)
      == needs(88)
  })
}

test "a run that builds no table is never refused" with scenarios {
  with_tool(() => {
    change = each("", "--defect M1 1 M2")
    expect run_command("--memory 1 {change}", input: rising(9, 1 << 50)).exit_code == 0
    expect run_command(
      "--memory 1 {change} -t {each(0, 1 << 56)}",
      input: rising(64, 1 << 40),
    ).exit_code == 0
  })
}

test "a mistake is reported before a lack of memory" with scenarios {
  huge = rising(64, 1 << 40)
  with_tool(() => {
    expect run_command("", input: huge + "m1 5")
      == refused(1, "line 65: an earlier line has the same name")
    expect run_command("--merge M1 M0", input: huge) == refused(1, "no member is called \"M0\"")
  })
}

test "a limit has to be a whole number from 1 to 2^30" with scenarios {
  with_tool(() => {
    expect run_command("eec --memory {each(1, 1 << 30)}") == run_command("eec")
    for wrong in ["0", "-1", "1073741825", "1.5", "1e3", "4G", "''", ""] {
      ran = run_command("eec --memory {wrong}")
      expect ran.exit_code == 2 and ran.stdout == ""
    }
  })
}

pub const council: [u8] = embed "../examples/eu-council.txt"

// Each figure is 2 bytes for each vote that's needed, for each member that's needed.
test "a table by members that doesn't fit is refused, however large it is" with scenarios {
  with_tool(() => {
    expect run_command("-t 20000000 --min-members 20 --memory 762", input: stepped(100, 20_000))
      == needs(763)
    expect run_command("-t {1 << 54} --min-members 400", input: stepped(1000, 1 << 37))
      == needs(400 << 35)
  })
}

test "the limit covers a table by members both before and after the changes" with scenarios {
  with_tool(() => {
    options = "-t 20000000 --min-members 20% --memory 1"
    expect run_command("{options} --merge M1 M2", input: stepped(101, 20_000)) == needs(802)
    expect run_command("{options} --split M1 1 New", input: stepped(100, 20_000)) == needs(802)
  })
}

test "a few members are paired under any rule, and so are never refused" with scenarios {
  with_tool(() => {
    options = "--min-members 1/2 --min-blockers 5 --defect M2 1 M1"
    expect run_command("--memory 1 {options}", input: stepped(12, 1 << 48)).exit_code == 0
  })
}

// Members M1, M2 and so on, whose votes rise by a step and have no common unit.
fn stepped(members: Size, step: Int) -> Text {
  List.filled_by(members, at => "M{at + 1} {step * at + 1}\n").join("")
}
