// power [FILE] [--threshold VOTES] [--min-members N] [--min-blockers N] [--memory MB] [--brief]
//   [--merge ...] [--defect ...] [--split ...]
//
// Exits with 1 for a mistake in the members or in a change, with 2 for a wrong option or input that
// can't be read, with 3 if output was lost, and with 4 if the table of counts needs more memory
// than it may take.
import cli
import cores
import io
import system
import ./analysis { Analysis }
import ./changes { Change, Refusal }
import ./memory { Budget, Megabytes, Shortfall, default_megabytes }
import ./quota { Quota }
import ./report { Layout }
import ./roster { Problem, Roster }
import ./rule { Blockers, Conditions }

// Prints each member's exact voting power. FILE, or else standard input, has a line for each
// member, with its name and then its votes.
data Options {
  file: cli.File?,
  threshold: Quota?,        // the votes needed, as in 51, 65% or 2/3+ (default: over half)
  min_members: Quota?,      // the members needed as well, as a number or a share
  min_blockers: Blockers?,  // a coalition also wins if fewer than N members are outside it
  // the most that the table of counts may take, on all cores together
  memory: Megabytes = default_megabytes,
  brief: Bool,  // print just the votes and the power, to one decimal, with totals
  changes: List<Change>,
}

Options is cli.Cli {
  file as "FILE"
  threshold as "-t --threshold VOTES"
  min_members as "--min-members N"
  min_blockers as "--min-blockers N"
  memory as "--memory MB"
  brief as "--brief"
}

type Failure { exit_code: u8, message: Text }

fn read_roster(file: cli.File?) -> Roster {
  var assembly = Roster.new(), line_number = 0
  io.reader_or_stdin(file?.path()).each_line(line => {
    line_number += 1
    assembly.add_line(line)
  }) catch e {
    match e {
      Problem(problem) => fail Failure {
        exit_code: 1,
        message: "line {line_number}: {problem.message}",
      }
      io.Error(reason) => fail Failure { exit_code: 2, message: "{reason}" }
    }
  }

  if assembly.members.is_empty() {
    fail Failure { exit_code: 1, message: "there are no members" }
  }

  assembly
}

fn run(options: Options) {
  assembly = read_roster(options.file)
  conditions = Conditions {
    threshold: (options.threshold else quota.majority).least_of(assembly.total),
    min_members: options.min_members,
    min_blockers: options.min_blockers,
  }

  budget = Budget { megabytes: options.memory, cores: cores.count() }
  found = Analysis.of(assembly, conditions, options.changes, budget) catch e {
    match e {
      Refusal(refusal) => fail Failure { exit_code: 1, message: refusal.message() }
      Shortfall(shortfall) => fail Failure { exit_code: 4, message: shortfall.message() }
    }
  }

  layout: Layout = if options.brief { :brief } else { :full }
  output = report.text(found, layout)
  io.with_stdout(add => add(output)) catch e {
    fail Failure { exit_code: 3, message: "the output is incomplete: {e}" }
  }
}

fn main() -> u8 {
  options = cli.read<Options>("power") catch e { return cli.report(e) }
  run(options) catch failure {
    return io.report(failure.exit_code, "power: {system.unquoted_line(failure.message)}")
  }

  0
}
