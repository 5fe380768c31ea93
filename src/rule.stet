// What it takes for a coalition to win.

// A coalition wins if it has `votes` and any `members` that are asked for, or else `any_members`.
pub data Rule { votes: Size, members: Size? = none, any_members: Size? = none }

pub fn Rule.is_by_votes_alone(self) -> Bool { @members is none and @any_members is none }
