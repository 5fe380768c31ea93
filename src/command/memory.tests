// The limit on memory, and the least --memory that a refusal asks for.
import server/scenarios { run_command }
import ../main { needs, printed, refused, rising, with_tool }

// Members M1, M2 and so on, whose votes rise by a step and have no common unit.
fn stepped(members: Size, step: Int) -> Text {
  List.filled_by(members, at => "M{at + 1} {step * at + 1}\n").join("")
}

// Each figure is 2 bytes for each vote of half the total, rounded up to whole megabytes.
test "a table that doesn't fit is refused, with the least memory that would do" with scenarios {
  with_tool(() => {
    expect run_command("", input: rising(63, 1_000_000_000_000)) == needs(60_081_482)
    expect run_command("--memory 10", input: rising(64, 1_000_000)) == needs(62)
    expect run_command("--memory 61", input: rising(64, 1_000_000)) == needs(62)
    expect run_command("--memory {1 << 30}", input: rising(64, 1 << 49)) == needs((1 << 35) + 1)
  })
}

test "the limit is 4096 MB unless it's given" with scenarios {
  with_tool(() => {
    expect run_command("-t {(1 << 31) + 1}", input: rising(64, 1 << 30)) == needs(4097)
  })
}

test "a table may take the whole limit, and not an entry more" with scenarios {
  input = rising(3, 400_000)
  with_tool(() => {
    ran = run_command("-t {1 << 19} --memory 1", input: input)
    expect ran.exit_code == 0 and ran == run_command("-t {1 << 19}", input: input)
    expect run_command("-t {(1 << 19) + 1} --memory 1", input: input) == needs(2)
  })
}

test "the limit covers the members both before and after the changes" with scenarios {
  equal = List.filled_by(63, at => "M{at + 1} 1000000\n").join("")
  with_tool(() => {
    // The votes have a common unit until one moves.
    expect run_command("--memory 1", input: equal).exit_code == 0
    expect run_command("--memory 1 --defect M1 1 M2", input: equal) == needs(61)

    // 62 of these are paired, and 63 need a table.
    expect run_command("--split M1 1 New", input: rising(62, 1 << 30)) == needs(63_489)
    expect run_command("--merge M1 M2", input: rising(63, 1 << 30)) == needs(64_513)
  })
}

// These votes come in threes before the changes and in twos after them, and share no table.
test "where there are two tables, the least memory is that of the larger" with scenarios {
  input = "A 3\nB 3\n" + List.filled_by(61, at => "M{at + 1} 3000000\n").join("")
  with_tool(() => {
    expect run_command("--memory 1", input: input) == needs(59)
    expect run_command("--memory {each(1, 59)} --merge A B --defect M1 2 M2", input: input)
      == needs(88)
  })
}

test "a run that builds no table is never refused" with scenarios {
  with_tool(() => {
    change = each("", "--defect M1 1 M2")
    expect run_command("--memory 1 {change}", input: rising(9, 1 << 50)).exit_code == 0
    expect run_command(
      "--memory 1 {change} -t {each(0, 1 << 56)}",
      input: rising(64, 1 << 40),
    ).exit_code == 0
  })
}

// Each figure is 2 bytes for each vote that's needed, for each member that's needed.
test "a table by members that doesn't fit is refused, however large it is" with scenarios {
  with_tool(() => {
    expect run_command("-t 20000000 --min-members 20 --memory 762", input: stepped(100, 20_000))
      == needs(763)
    expect run_command("-t {1 << 54} --min-members 400", input: stepped(1000, 1 << 37))
      == needs(400 << 35)
  })
}

test "the limit covers a table by members both before and after the changes" with scenarios {
  with_tool(() => {
    options = "-t 20000000 --min-members 20% --memory 1"
    expect run_command("{options} --merge M1 M2", input: stepped(101, 20_000)) == needs(802)
    expect run_command("{options} --split M1 1 New", input: stepped(100, 20_000)) == needs(802)
  })
}

test "a table that's quicker than pairing is refused if it doesn't fit" with scenarios {
  input = List.filled_by(62, at => "M{at + 1} {450 * (at + 1) * (at + 1) + at + 1}\n").join("")
  with_tool(() => {
    expect run_command("--min-members 1/2+ --memory 1082", input: input) == needs(1083)
  })
}

test "a few members are paired under any rule, and so are never refused" with scenarios {
  with_tool(() => {
    options = "--min-members 1/2 --min-blockers 5 --defect M2 1 M1"
    expect run_command("--memory 1 {options}", input: stepped(12, 1 << 48)).exit_code == 0
  })
}

test "so are a few among many that have no votes" with scenarios {
  voters = List.filled_by(12, at => {
    "M{at + 1} {((at + 1) % 3 + 1) * 1_000_000_000_000 + (at + 1) % 2}\n"
  })

  names = List.filled_by(55, at => "Z{at + 1}")
  input = voters.join("") + names.map(name => "{name} 0\n").join("")
  cells = "0      0.0000      0.6925  992600836796965214    496300418398482607/71667334209794039317"
  rows = names.map(name => "\n{name.pad_end(20)}{cells}")
  with_tool(() => {
    expect run_command("-t 2/3 --min-members 1/2+ --memory 1", input: input) == printed(
      """
        67 members with 24,000,000,000,006 votes. A coalition wins with 16,000,000,000,004 votes and 34 members.

        Member          Votes  % of votes  % of power  Decisive in           Exact share
        M1      2000000000001      8.3333      5.5747  7990451450070229174   3995225725035114587/71667334209794039317
        M2      3000000000000     12.5000      6.7336  9651616911319749454   4825808455659874727/71667334209794039317
        M3      1000000000001      4.1667      3.6189  5187078438723980078   2593539219361990039/71667334209794039317
        M4      2000000000000      8.3333      4.7188  6763738229422820222   3381869114711410111/71667334209794039317
        M5      3000000000001     12.5000      7.5885  10876957815808191742  5438478907904095871/71667334209794039317
        M6      1000000000000      4.1667      2.7216  3900968352532525262   1950484176266262631/71667334209794039317
        M7      2000000000001      8.3333      5.5747  7990451450070229174   3995225725035114587/71667334209794039317
        M8      3000000000000     12.5000      6.7336  9651616911319749454   4825808455659874727/71667334209794039317
        M9      1000000000001      4.1667      3.6189  5187078438723980078   2593539219361990039/71667334209794039317
        M10     2000000000000      8.3333      4.7188  6763738229422820222   3381869114711410111/71667334209794039317
        M11     3000000000001     12.5000      7.5885  10876957815808191742  5438478907904095871/71667334209794039317
        M12     1000000000000      4.1667      2.7216  3900968352532525262   1950484176266262631/71667334209794039317
        """
        + rows.join("")
    )
  })
}

test "a mistake is reported before a lack of memory" with scenarios {
  huge = rising(64, 1 << 40)
  with_tool(() => {
    expect run_command("", input: huge + "m1 5")
      == refused(1, "line 65: an earlier line has the same name")
    expect run_command("--merge M1 M0", input: huge) == refused(1, "no member is called \"M0\"")
  })
}

test "a limit has to be a whole number from 1 to 2^30" with scenarios {
  with_tool(() => {
    expect run_command("eec --memory {each(1, 1 << 30)}") == run_command("eec")
    for wrong in ["0", "-1", "1073741825", "1.5", "1e3", "4G", "''", ""] {
      ran = run_command("eec --memory {wrong}")
      expect ran.exit_code == 2 and ran.stdout == ""
    }
  })
}
