// Reads the members, from lines such as "Green Party 12".
import unicode

pub data Member { name: Text, weight: Size }

pub table Problem | message: Str {
  not_utf8        | "the line isn't UTF-8"
  odd_line_end    | "lines have to end with LF or CR LF"
  bad_line        | "expected a name, and then its votes as a whole number from 0 to 2^56"
  tab_in_name     | "a name can't have a tab inside it"
  repeated_name   | "an earlier line has the same name"
  too_many_votes  | "the votes add up to more than 2^56"
}

pub type Roster {
  pub readonly members: List<Member> = [],
  pub readonly total: Size = 0,
  name_keys: Set<Text> = Set(),
}
  claim @total == @members.sum(member => member.weight)
  claim are_named_apart(@members)
  claim every member in @members { not member.name.has('\t') }
  claim every member in @members { @name_keys.has(name_key(member.name)) }

// Two names are the same if their keys are. Any run of white space counts as one ordinary space.
pub fn name_key(name: Str) -> Text { unicode.name_key(unicode.words(name).join(" ")) }

pub spec fn are_named_apart(members: [Member]) -> Bool {
  every later in 0..members.size {
    every earlier in 0..later {
      name_key(members[earlier].name) != name_key(members[later].name)
    }
  }
}

pub fn Roster.new() -> Roster { Roster {} }

// Skips a line that's blank or starts with #, and ignores a note at the end of any other.
pub fn Roster.add_line(edit self, line: [u8]) {
  untrimmed = line.utf8() else fail Problem.not_utf8
  parts = split_at_notes(unicode.trim_where(untrimmed, is_padding))
  if parts.any(has_line_end) { fail Problem.odd_line_end }

  text = parts[0]
  if text.is_empty() or text.starts_with("#") { return }

  member = parse_member(text)
  total = Size.of(@total + member.weight) else fail Problem.too_many_votes
  if not @name_keys.add(name_key(member.name)) { fail Problem.repeated_name }

  @members.push(member)
  @total = total
}

pub fn Roster.weights(self) -> List<Size> { @members.map(member => member.weight) }

// Where files have been joined, any line may start with one.
const byte_order_mark = '\u{feff}'

fn is_padding(char: Char) -> Bool { char.is_space() or char == byte_order_mark }

// Returns what comes before any note, and then each note. Padding is dropped before a note, as it
// is at the end of a line, so adding one leaves the earlier parts as they were.
fn split_at_notes(line: Str) -> List<Str> {
  var parts = List<Str>(), start = 0
  for (at, char) in unicode.char_indices(line) {
    if char.is_space() and is_note(line[at + char.utf8_size()..]) {
      (part, _) = unicode.split_suffix_where(line[start..at], is_padding)
      parts.push(part)
      start = at
    }
  }

  parts.push(line[start..])
  parts
}

// A # before a digit is part of a name, as in "Local #12".
fn is_note(after_space: Str) -> Bool {
  after_space.starts_with("#") and after_space.get(1) is not some('0'..='9')
}

// An editor may start a new line at any of these, and what follows would be lost in a name, a
// comment or a note.
fn has_line_end(text: Str) -> Bool {
  for char in text.chars {
    if char is '\r' | '\u{b}' | '\u{c}' | '\u{85}' | '\u{2028}' | '\u{2029}' { return true }
  }

  false
}

// The last word is the weight, so a name may have spaces and digits in it. A tab there would be a
// pasted column, which may hold the real votes.
fn parse_member(text: Str) -> Member {
  digits = text.words().last() else fail Problem.bad_line
  name = unicode.trim(text.trim_suffix(digits))
  if name.is_empty() { fail Problem.bad_line }
  if name.has('\t') { fail Problem.tab_in_name }

  number = digits.parse_digits(10) else fail Problem.bad_line
  Member { name, weight: Size.of(number) else fail Problem.bad_line }
}
