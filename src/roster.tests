import ./spaces { Gap }

fn roster_of(text: [u8]) -> Roster {
  var roster = Roster.new()
  for line in text.split('\n') { roster.add_line(line) }
  roster
}

test "names may have spaces and digits, and comments and blank lines are skipped" {
  roster = roster_of("# Seats\n\n  Green Party \t12 \nDistrict 9 9\nSámi 0")
  expect roster.members.map(member => member.name) == ["Green Party", "District 9", "Sámi"]
  expect roster.weights() == [12, 9, 0]
  expect roster.total == 21
}

test "a line needs a name and a whole number" {
  line = each("Red", "12", "Red -1", "Red +1", "Red 1.5", "Red 1,000", "Red 99999999999999999999")
  expect roster_of(line) fails :bad_line
}

test "votes may total 2^56, and no more" {
  expect roster_of("Red {1 << 56}\nBlue 0").total == 1 << 56
  expect roster_of("Red {(1 << 56) + 1}") fails :bad_line
  expect roster_of("Red {1 << 56}\nBlue 1") fails :too_many_votes
}

expect roster_of("Red 1\nRED 2") fails :repeated_name
expect roster_of([0xff, ' ', '1']) fails :not_utf8

test "any line is skipped, added or refused" (line: List<u8>) {
  var roster = Roster.new()
  roster.add_line(line) catch _ { expect roster.members.is_empty() }
  expect roster.members.all(member => not member.name.is_empty())
}

// What a line, or a note, is put together from.
table Piece       | characters: Str {
  word            | "Red"
  number          | "45"
  arabic_digit    | "\u{663}"
  hash            | "#"
  space           | " "
  no_break_space  | "\u{a0}"
  byte_order_mark | "\u{feff}"
}

type Pieces = List<Piece> where it.size <= 6

fn text_of(pieces: Pieces) -> Text { pieces.map(piece => "{piece.characters}").join("") }

// Returns the members, or why the line is refused.
fn outcome(line: Str) -> Text {
  roster = roster_of(line) catch problem { return problem.message }
  "{roster.members}"
}

test "adding a note to a line changes nothing" (start: Pieces, gap: Gap, words: Pieces) {
  line = text_of(start) + each("", " 7", " 7\u{feff}", " 7\u{c}")
  note = if words is [:number, ..] { "# {text_of(words)}" } else { "#{text_of(words)}" }
  expect outcome(line + spaces.text_of(gap) + note) == outcome(line)
}

// A script that adds a note to each line of a CR LF file puts it after the CR.
expect outcome("Red 5 # was 6\r # checked") == outcome("Red 5")

test "a # that begins no note stays in the name" (gap: Gap, digit: u8) {
  space = spaces.in_a_name(gap)
  name = each("Local{space}#{digit % 10}", "C#{space}Guild", "C##", "Red\u{200b}#")
  expect roster_of("{name} 300").members == [Member { name, weight: 300 }]
}

test "names that differ only in case or white space are the same" (one: Gap, other: Gap) {
  (first, second) = (spaces.in_a_name(one), spaces.in_a_name(other))
  expect roster_of("Sámi{first}Left{second}2 1\nSÁMI{second}left{first}2 1") fails :repeated_name
}

test "a missing space, or an invisible character that isn't white space, tells names apart" {
  other = each("GreenParty", "Green\u{200b}Party", "Green \u{2060}Party", "Green\u{feff} Party")
  expect roster_of("Green Party 1\n{other} 1").members.size == 2
}

// A spreadsheet's row is pasted with a tab between its cells, and any of them may be empty.
table Cell | characters: Str {
  empty    | ""
  spaces   | " \u{a0}"
  word     | "Red"
  words    | "Green Party"
  number   | "45"
  fraction | "1.5"
}

type Row = List<Cell> where it.size <= 5

test "a pasted row is a member only if it has just a name and its votes" (row: Row) {
  line = row.map(cell => "{cell.characters}").join("\t")
  match row.filter(cell => cell is not :empty | :spaces)[..] {
    [] => expect roster_of(line).members.is_empty()
    [name, :number] => {
      expect roster_of(line).members == [Member { name: name.characters, weight: 45 }]
    }
    else => expect roster_of(line) fails _
  }
}
