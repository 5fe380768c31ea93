// Compares every cell that's printed for small assemblies with a model, which is written from
// README.md and NOTES.md.
import server/scenarios { run_command }
import ../main { with_tool }
import ../plain

type Name = a | b | c | d | e
type Votes = Int where 0 <= it <= 9
type Assembly = List<Votes> where 1 <= it.size <= 4
type Threshold = Int where 0 <= it <= 24
type Members = Int where 0 <= it <= 6
type FewBlockers = Int where 1 <= it <= 6
type Move = merge(Name, Name) | defect(Name, Votes, Name) | split(Name, Votes, Name)
type Moves = List<Move> where it.size <= 3

// `count_before` is the sum of its parts' counts, or none if it's new.
data Party { names: List<Name>, votes: Int, count_before: Int? }

type Fifths = Int where 0 <= it <= 4
type Headcount = number(Members) | fifths(Fifths) | over_fifths(Fifths)
data Winning { threshold: Threshold?, min_members: Headcount?, min_blockers: FewBlockers? }

fn Winning.arguments(self) -> Text {
  members = match @min_members {
    none => ""
    some(:number(number)) => " --min-members {number}"
    some(:fifths(fifths)) => " --min-members {fifths}/5"
    some(:over_fifths(fifths)) => " --min-members {20 * fifths}%+"
  }

  (@threshold.map(votes => "-t {votes}") else "")
    + members
    + (@min_blockers.map(blockers => " --min-blockers {blockers}") else "")
}

// Returns the counts of a fresh run on these members.
fn Winning.counts(self, weights: [Int]) -> List<Int> {
  threshold = @threshold.map(votes => Int(votes)) else (weights.sum() / 2 + 1)
  plain.enumerate_by(weights, (votes, size) => {
    has_members = match @min_members {
      none => true
      some(:number(number)) => size >= number
      some(:fifths(fifths)) => 5 * size >= fifths * weights.size
      some(:over_fifths(fifths)) => 5 * size > fifths * weights.size
    }

    (votes >= threshold and has_members) or weights.size - size < (@min_blockers else 0)
  })
}

fn Move.arguments(self) -> Text {
  match self {
    :merge(first, second) => " --merge {first.name} {second.name}"
    :defect(from, votes, to) => " --defect {from.name} {votes} {to.name}"
    :split(from, votes, name) => " --split {from.name} {votes} {name.name}"
  }
}

fn place_of(parties: [Party], name: Name) -> Int? {
  parties.find_where(party => party.names.has(name))
}

// Returns none if the move is refused.
fn moved(parties: [Party], move: Move) -> List<Party>? {
  var after = copy parties
  (from, to, votes) = match move {
    :merge(first, second) => (second, first, parties[try place_of(parties, second)].votes)
    :defect(from, votes, to) => (from, to, Int(votes))
    :split(from, votes, name) => {
      if place_of(parties, name) is not none { return none }
      after.push(Party { names: [name], votes: 0, count_before: none })
      (from, name, Int(votes))
    }
  }

  (source, target) = (try place_of(parties, from), try place_of(after, to))
  if source == target or votes > after[source].votes { return none }
  after[source].votes -= votes
  after[target].votes += votes
  if move is :merge(_, _) {
    after[target].names += parties[source].names
    if parties[source].count_before is some(count) {
      after[target].count_before = count + (parties[target].count_before else 0)
    }

    _ = after.remove(source)
  }

  after
}

// These wholes are too small for a percentage to be shown with < or >.
fn percent(part: Int, whole: Int) -> Text {
  if whole == 0 { return "-" }
  millionths = (2_000_000 * part.abs() + whole) / (2 * whole)
  "{millionths / 10_000}.{(millionths % 10_000).zero_pad(4)}"
}

fn exact(part: Int, whole: Int) -> Text {
  if whole == 0 { return "-" }
  common = part.gcd(whole)
  if common == whole { "{part / common}" } else { "{part / common}/{whole / common}" }
}

fn power_percent(count: Int, total: Int) -> Text {
  if count == 0 { "powerless" } else { percent(count, total) }
}

fn first_rows(weights: [Int], counts: [Int]) -> List<Text> {
  total = counts.sum()
  List.filled_by(weights.size, at => {
    (votes, count) = (weights[at], counts[at])
    "{Name.all[at].name} {votes} {percent(votes, weights.sum())} {power_percent(count, total)} "
      + "{count} {exact(count, total)}"
  })
}

fn changed_rows(parties: [Party], winning: Winning, total_before: Int) -> List<Text> {
  counts = winning.counts(parties.map(party => party.votes))
  total = counts.sum()
  List.filled_by(parties.size, at => {
    (party, count) = (parties[at], counts[at])
    name = party.names.map(each => "{each.name}").join(" + ")
    before = party.count_before.map(had => power_percent(had, total_before)) else "new"
    gain = count * total_before - (party.count_before else 0) * total
    sign = if gain > 0 { "+" } else if gain < 0 { "-" } else { "" }
    "{name} {party.votes} {before} {power_percent(count, total)} "
      + "{sign}{percent(gain, total * total_before)} {count} {exact(count, total)} "
      + exact(gain, total * total_before)
  })
}

// Returns the members' rows of both tables, with one space between cells.
fn rows_in(output: Str) -> List<Text> {
  rows = output.lines().map(line => line.words().list())
  rows
    .filter(words => Name.from_name(words.first() else "") is not none)
    .map(words => words.join(" "))
}

// Moves that are refused are tried one at a time, and then left out of the later runs.
fn check_cells(assembly: Assembly, winning: Winning, moves: Moves) {
  weights = assembly.map(votes => Int(votes))
  counts = winning.counts(weights)
  input = List.filled_by(weights.size, at => "{Name.all[at].name} {weights[at]}\n").join("")
  with_tool(() => {
    var arguments = winning.arguments()
    expect rows_in(run_command(arguments, input: input).stdout) == first_rows(weights, counts)

    var parties = List.filled_by(weights.size, at => {
      Party { names: [Name.all[at]], votes: weights[at], count_before: counts[at] }
    })

    for move in moves {
      ran = run_command(arguments + move.arguments(), input: input)
      if moved(parties, move) is some(after) {
        expect rows_in(ran.stdout)
          == first_rows(weights, counts) + changed_rows(after, winning, counts.sum())
        arguments += move.arguments()
        parties = after
      } else {
        expect ran.exit_code == 1 and ran.stdout == ""
      }
    }
  })
}

// Returns a brief table, with one space between cells.
fn brief_rows(parties: [Party], winning: Winning) -> List<Text> {
  weights = parties.map(party => party.votes)
  counts = winning.counts(weights)
  tenths = plain.tenths(counts)
  var rows: List<Text> = ["Member Votes % of power"]
  for at, party in parties {
    name = party.names.map(each => "{each.name}").join(" + ")
    power = if counts[at] == 0 { "powerless" } else { one_decimal(tenths[at]) }
    rows.push("{name} {party.votes} {power}")
  }

  rows.push(
    "Total {weights.sum()} {if counts.sum() == 0 { "-" } else { one_decimal(tenths.sum()) }}"
  )
  rows
}

fn one_decimal(tenths: Int) -> Text { (F64(tenths) / 10.0).to_fixed(1) }

test "every cell matches a model" (assembly: Assembly, threshold: Threshold?, moves: Moves)
    with scenarios {
  check_cells(assembly, Winning { threshold, min_members: none, min_blockers: none }, moves)
}

test "so does every cell under any rule" (assembly: Assembly, winning: Winning, moves: Moves)
    with scenarios {
  check_cells(assembly, winning, moves)
}

test "--brief changes just the tables, and they match a model" (
  assembly: Assembly,
  winning: Winning,
  moves: Moves,
) with scenarios {
  first = List.filled_by(assembly.size, at => {
    Party { names: [Name.all[at]], votes: assembly[at], count_before: none }
  })

  // Moves that would be refused are left out.
  var arguments = winning.arguments(), parties = first
  for move in moves {
    if moved(parties, move) is some(after) {
      arguments += move.arguments()
      parties = after
    }
  }

  input = first.map(party => "{party.names[0].name} {party.votes}\n").join("")
  with_tool(() => {
    full = run_command(arguments, input: input).stdout
    brief = run_command("{arguments} --brief", input: input).stdout
    (full_blocks, blocks) = (full.split_text("\n\n").list(), brief.split_text("\n\n").list())
    expect blocks.size == full_blocks.size and blocks.size >= 2
    for at, block in blocks {
      if full_blocks[at].starts_with("Member") {
        expect block.lines().map(line => line.words().list().join(" "))
          == brief_rows(if at == 1 { first } else { parties }, winning)
      } else {
        expect block == full_blocks[at]
      }
    }
  })
}
