// The limit on memory, and the least --memory that a refusal asks for.
import server/scenarios { run_command }
import ../main { needs, refused, rising, with_tool }

// Members M1, M2 and so on, whose votes rise by a step and have no common unit.
fn stepped(members: Size, step: Int) -> Text {
  List.filled_by(members, at => "M{at + 1} {step * at + 1}\n").join("")
}

// Each figure is 2 bytes for each vote of half the total, rounded up to whole megabytes.
test "a table that doesn't fit is refused, with the least memory that would do" with scenarios {
  with_tool(() => {
    expect run_command("", input: rising(63, 1_000_000_000_000)) == needs(60_081_482)
    expect run_command("--memory 10", input: rising(64, 1_000_000)) == needs(62)
    expect run_command("--memory 61", input: rising(64, 1_000_000)) == needs(62)
    expect run_command("--memory {1 << 30}", input: rising(64, 1 << 49)) == needs((1 << 35) + 1)
  })
}

test "the limit is 4096 MB unless it's given" with scenarios {
  with_tool(() => {
    expect run_command("-t {(1 << 31) + 1}", input: rising(64, 1 << 30)) == needs(4097)
  })
}

test "a table may take the whole limit, and not an entry more" with scenarios {
  input = rising(3, 400_000)
  with_tool(() => {
    ran = run_command("-t {1 << 19} --memory 1", input: input)
    expect ran.exit_code == 0 and ran == run_command("-t {1 << 19}", input: input)
    expect run_command("-t {(1 << 19) + 1} --memory 1", input: input) == needs(2)
  })
}

test "the limit covers the members both before and after the changes" with scenarios {
  equal = List.filled_by(63, at => "M{at + 1} 1000000\n").join("")
  with_tool(() => {
    // The votes have a common unit until one moves.
    expect run_command("--memory 1", input: equal).exit_code == 0
    expect run_command("--memory 1 --defect M1 1 M2", input: equal) == needs(61)

    // 62 of these are paired, and 63 need a table.
    expect run_command("--split M1 1 New", input: rising(62, 1 << 30)) == needs(63_489)
    expect run_command("--merge M1 M2", input: rising(63, 1 << 30)) == needs(64_513)
  })
}

// These votes come in threes before the changes and in twos after them, and share no table.
test "where there are two tables, the least memory is that of the larger" with scenarios {
  input = "A 3\nB 3\n" + List.filled_by(61, at => "M{at + 1} 3000000\n").join("")
  with_tool(() => {
    expect run_command("--memory 1", input: input) == needs(59)
    expect run_command("--memory {each(1, 59)} --merge A B --defect M1 2 M2", input: input)
      == needs(88)
  })
}

test "a run that builds no table is never refused" with scenarios {
  with_tool(() => {
    change = each("", "--defect M1 1 M2")
    expect run_command("--memory 1 {change}", input: rising(9, 1 << 50)).exit_code == 0
    expect run_command(
      "--memory 1 {change} -t {each(0, 1 << 56)}",
      input: rising(64, 1 << 40),
    ).exit_code == 0
  })
}

// Each figure is 2 bytes for each vote that's needed, for each member that's needed.
test "a table by members that doesn't fit is refused, however large it is" with scenarios {
  with_tool(() => {
    expect run_command("-t 20000000 --min-members 20 --memory 762", input: stepped(100, 20_000))
      == needs(763)
    expect run_command("-t {1 << 54} --min-members 400", input: stepped(1000, 1 << 37))
      == needs(400 << 35)
  })
}

test "the limit covers a table by members both before and after the changes" with scenarios {
  with_tool(() => {
    options = "-t 20000000 --min-members 20% --memory 1"
    expect run_command("{options} --merge M1 M2", input: stepped(101, 20_000)) == needs(802)
    expect run_command("{options} --split M1 1 New", input: stepped(100, 20_000)) == needs(802)
  })
}

test "a few members are paired under any rule, and so are never refused" with scenarios {
  with_tool(() => {
    options = "--min-members 1/2 --min-blockers 5 --defect M2 1 M1"
    expect run_command("--memory 1 {options}", input: stepped(12, 1 << 48)).exit_code == 0
  })
}

test "a mistake is reported before a lack of memory" with scenarios {
  huge = rising(64, 1 << 40)
  with_tool(() => {
    expect run_command("", input: huge + "m1 5")
      == refused(1, "line 65: an earlier line has the same name")
    expect run_command("--merge M1 M0", input: huge) == refused(1, "no member is called \"M0\"")
  })
}

test "a limit has to be a whole number from 1 to 2^30" with scenarios {
  with_tool(() => {
    expect run_command("eec --memory {each(1, 1 << 30)}") == run_command("eec")
    for wrong in ["0", "-1", "1073741825", "1.5", "1e3", "4G", "''", ""] {
      ran = run_command("eec --memory {wrong}")
      expect ran.exit_code == 2 and ran.stdout == ""
    }
  })
}
