// Why the members with no votes can be added afterward.
part of voteless

spec fn with_spare(few: [Size], spare: Int) -> [Size] {
  claim result.size == few.size + max(spare, 0)
  claim few.is_prefix_of(result)

  if spare <= 0 { few } else { with_spare(few, spare - 1) + [0] }
}

// Whose count is being found, under what rule.
data Subject { few: List<Size>, member: Size, votes: Size, members: Size } where member < few.size

// Its count among some spare members, if others have already joined.
spec fn Subject.count(self, spare: Int, joined: Int) -> Int {
  either_count(with_spare(@few, spare), @votes, @members - joined, @member)
}

proof fn one_more_spare(subject: Subject, spare: Int, joined: Int) {
  require spare >= 0

  claim subject.count(spare + 1, joined)
    == subject.count(spare, joined) + subject.count(spare, joined + 1)
}

proof fn need_is_clamped(few: [Size], votes: Int, members: Int, member: Int) {
  require 0 <= member < few.size

  claim either_count(few, votes, members, member)
    == either_count(few, votes, members.clamp(0, few.size + 1), member)

  if members > few.size {
    others = few.without(member)
    sized.only_votes_matter(others, votes, members)
  }
}

proof fn spare_are_zeros(few: [Size], spare: Int, weight: Size) {
  require spare >= 0

  claim with_spare(few, spare).count_of(weight)
    == few.count_of(weight) + if weight == 0 { spare } else { 0 }
}

spec fn stands_for(few: [Size], weights: [Size]) -> Bool {
  few.size <= weights.size and every weight: Size {
    weights.count_of(weight)
      == few.count_of(weight) + if weight == 0 { weights.size - few.size } else { 0 }
  }
}

proof fn voters_are_the_rest(weights: [Size], weight: Size) {
  spec voters = weights.filter(each => each > 0)
  claim voters.size + weights.count_of(0) == weights.size
  claim voters.count_of(weight) == if weight == 0 { 0 } else { weights.count_of(weight) }
}

proof fn stand_in_has_the_count(
  weights: [Size],
  member: Int,
  few: [Size],
  stand_in: Int,
  votes: Int,
  members: Int,
) {
  require stands_for(few, weights), 0 <= member < weights.size, 0 <= stand_in < few.size
  require few[stand_in] == weights[member]

  spec all = with_spare(few, weights.size - few.size)
  claim either_count(weights, votes, members, member) == either_count(all, votes, members, stand_in)

  prove every weight in weights + all { weights.count_of(weight) == all.count_of(weight) } by {
    spare_are_zeros(few, weights.size - few.size, weight)
  }

  sized.count_among(weights, member, all.without(stand_in), votes, members)
}
