// Unicode's White_Space characters, written out so that they share no code with the program.

// Those that don't end a line.
const within_a_line = "\t \u{a0}\u{1680}\u{2000}\u{2001}\u{2002}\u{2003}\u{2004}\u{2005}\u{2006}"
  + "\u{2007}\u{2008}\u{2009}\u{200a}\u{202f}\u{205f}\u{3000}"

type Space = Int where 0 <= it < 18

// A run of white space.
pub type Gap = List<Space> where 1 <= it.size <= 3

pub fn text_of(gap: Gap) -> Text { gap.map(at => "{within_a_line.char_list()[at]}").join("") }

// The same with no tab, which can't be inside a member's name.
pub fn in_a_name(gap: Gap) -> Text { text_of(gap).replace("\t", " ") }
