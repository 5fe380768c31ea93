// Defections and mergers, which move votes between members.
import cli
import unicode
import ./roster { Member }

// The comments beside these cases are their --help.
pub type Change =
  | merge(first: Text, second: Text)            // what if two members voted as one?
  | defect(from: Text, votes: Size, to: Text)   // what if some votes went to another member?
  | split(from: Text, votes: Size, name: Text)  // what if some votes formed a new member?

pub Change is cli.Cli {
  merge as "--merge FIRST SECOND"
  defect as "--defect FROM VOTES TO"
  split as "--split FROM VOTES NEW"
}

pub type Refusal =
  | unknown_name(Text)
  | name_taken(Text)
  | blank_name
  | same_member(Text)
  | too_few_votes(name: Text, held: Size)

pub fn Refusal.message(self) -> Text {
  match self {
    :unknown_name(name) => "no member is called \"{name}\""
    :name_taken(name) => "there's already a member called \"{name}\""
    :blank_name => "a new member needs a name"
    :same_member(name) => "a change needs two members, but both are \"{name}\""
    :too_few_votes(name, held) => "\"{name}\" has only {held.with_noun("vote", "votes")}"
  }
}

// A member after some changes. Any of its `names` refers to it. `origins` has the positions in the
// roster of the members that it's made of, so it's empty for one that a split made.
pub data Bloc { names: List<Text>, weight: Size, origins: List<Size> }

pub fn Bloc.name(self) -> Text { @names.join(" + ") }

// Makes the changes in order.
pub fn apply_all(members: [Member], changes: [Change]) -> List<Bloc> {
  claim if succeeds { votes_of(result) == members.sum(member => member.weight) }

  var blocs = List<Bloc>()
  for at, member in members {
    blocs.push(Bloc { names: [member.name], weight: member.weight, origins: [at] })
  }

  for change in changes { apply(edit blocs, change) }

  blocs
}

spec fn votes_of(blocs: [Bloc]) -> Int { blocs.sum(bloc => bloc.weight) }

fn apply(edit blocs: List<Bloc>, change: Change) {
  claim votes_of(blocs) == votes_of(old blocs)

  match change {
    :merge(first, second) => {
      (kept, joining) = find_two(blocs, first, second)
      move_votes(edit blocs, joining, blocs[joining].weight, kept)
      blocs[kept].names.extend(blocs[joining].names)
      blocs[kept].origins.extend(blocs[joining].origins)
      _ = blocs.remove(joining)
    }
    :defect(from, votes, to) => {
      (source, target) = find_two(blocs, from, to)
      move_votes(edit blocs, source, votes, target)
    }
    :split(from, votes, name) => {
      source = find(blocs, from) else fail Refusal.unknown_name(from)
      if unicode.trim(name).is_empty() { fail Refusal.blank_name }
      if find(blocs, name) is not none { fail Refusal.name_taken(name) }

      blocs.push(Bloc { names: [unicode.trim(name)], weight: 0, origins: [] })
      move_votes(edit blocs, source, votes, blocs.size - 1)
    }
  }
}

fn move_votes(edit blocs: [Bloc], source: Int, votes: Size, target: Int) {
  require 0 <= source < blocs.size, 0 <= target < blocs.size, source != target

  held = blocs[source].weight
  if votes > held { fail Refusal.too_few_votes(blocs[source].name(), held) }
  blocs[source].weight -= votes
  blocs[target].weight += votes
}

fn find(blocs: [Bloc], name: Str) -> Int? {
  key = unicode.name_key(name)
  blocs.find_where(bloc => bloc.names.any(each => unicode.name_key(each) == key))
}

fn find_two(blocs: [Bloc], first: Str, second: Str) -> (Int, Int) {
  one = find(blocs, first) else fail Refusal.unknown_name(first)
  other = find(blocs, second) else fail Refusal.unknown_name(second)
  if one == other { fail Refusal.same_member(blocs[one].name()) }
  (one, other)
}
