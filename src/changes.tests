import ./spaces { Gap }

const members: List<Member> = [
  Member { name: "Red", weight: 5 },
  Member { name: "Blue", weight: 3 },
  Member { name: "Gold", weight: 1 },
]

fn after(changes: [Change]) -> Text {
  apply_all(members, changes).map(bloc => "{bloc.name()} {bloc.weight} {bloc.origins}").join(", ")
}

test "a merger takes the place of the first member that it names" {
  expect after([:merge("Red", "Gold")]) == "Red + Gold 6 [0, 2], Blue 3 [1]"
  expect after([:merge("gold", "RED")]) == "Blue 3 [1], Gold + Red 6 [2, 0]"
}

test "either name refers to a merged member" {
  expect after([:merge("Red", "Gold"), :merge("Gold", "Blue")]) == "Red + Gold + Blue 9 [0, 2, 1]"
}

test "defectors join another member or form their own, and may leave none behind" {
  expect after([:defect("Red", 5, "Gold")]) == "Red 0 [0], Blue 3 [1], Gold 6 [2]"
  expect after([:split("Red", 2, "Pink")]) == "Red 3 [0], Blue 3 [1], Gold 1 [2], Pink 2 []"
}

test "a change that makes no sense is refused" {
  expect after([:defect("Red", 1, "Glod")]) fails :unknown_name("Glod")
  expect after([:split("Rde", 1, "Pink")]) fails :unknown_name("Rde")
  expect after([:defect("Blue", 4, "Red")]) fails :too_few_votes("Blue", 3)
  expect after([:split("Blue", 4, "Teal")]) fails :too_few_votes("Blue", 3)
  expect after([:split("Red", 1, "gold")]) fails :name_taken("gold")
  expect after([:split("Red", 1, " ")]) fails :blank_name
  expect after([:defect("Red", 1, "Red")]) fails :same_member("Red")
  expect after([:merge("Red", "Blue"), :merge("Blue", "Red")]) fails :same_member("Red + Blue")
}

test "the name that's printed for a merged member refers to it, and to nobody else" {
  merger: Change = :merge("Red", "Gold")
  expect after([merger, :split("Blue", 1, "red + gold")]) fails :name_taken("red + gold")
  expect after([:split("Blue", 1, "Red + Gold"), merger]) fails :name_taken("Red + Gold")
  expect after([merger, :defect("Red + Gold", 1, "Blue")]) == "Red + Gold 5 [0, 2], Blue 4 [1]"
}

test "every change goes by a name's words, however they're spaced" (one: Gap, other: Gap) {
  // Unlike a line of the file, an argument may have a line break in it.
  (first, second) = (spaces.in_a_name(one), spaces.text_of(other) + each("", "\n", "\u{2028}"))
  (name, typed) = ("New{first}Left", "new{second}LEFT")
  split: Change = :split("Red", 2, name)
  expect after([split, :merge(typed, "Gold")]) == "Red 3 [0], Blue 3 [1], {name} + Gold 3 [2]"
  expect after([split, :merge("Gold", typed), :defect(typed, 1, "Red")])
    == "Red 4 [0], Blue 3 [1], Gold + {name} 2 [2]"
  expect after([split, :defect(name, 1, typed)]) fails :same_member(_)

  // A tab may be typed to find a member, but not to make one.
  untabbed = second.replace("\t", " ")
  joined = "Red{untabbed}+{first}Gold"
  expect after([:split("Red", 2, "New{second}\tLeft")]) fails :tab_in_name
  expect after([split, :split("Blue", 1, "new{untabbed}LEFT")]) fails :name_taken(_)
  expect after([:merge("Red", "Gold"), :split("Blue", 1, joined)]) fails :name_taken(_)
  expect after([:split("Blue", 1, joined), :merge("Red", "Gold")]) fails :name_taken(_)
}
