// Defections and mergers, which move votes between members.
import cli
import unicode
import ./roster { Member, name_key }

// The comments beside these cases are their --help.
pub type Change =
  | merge(first: Text, second: Text)            // what if two members voted as one?
  | defect(from: Text, votes: Size, to: Text)   // what if some votes went to another member?
  | split(from: Text, votes: Size, name: Text)  // what if some votes formed a new member?

pub Change is cli.Cli {
  merge as "--merge FIRST SECOND"
  defect as "--defect FROM VOTES TO"
  split as "--split FROM VOTES NEW"
}

pub type Refusal =
  | unknown_name(Text)
  | name_taken(Text)
  | blank_name
  | tab_in_name
  | same_member(Text)
  | too_few_votes(name: Text, held: Size)

pub fn Refusal.message(self) -> Text {
  match self {
    :unknown_name(name) => "no member is called \"{name}\""
    :name_taken(name) => "there's already a member called \"{name}\""
    :blank_name => "a new member needs a name"
    :tab_in_name => roster.Problem.tab_in_name.message
    :same_member(name) => "a change needs two members, but both are \"{name}\""
    :too_few_votes(name, held) => "\"{name}\" has only {held.with_noun("vote", "votes")}"
  }
}

// A member after some changes. Any of its `names` refers to it, and so does the one that's printed.
// `origins` has the positions in the roster of the members that it's made of, so it's empty for one
// that a split made. The names' keys are kept, since every change searches them.
pub type Bloc {
  pub readonly names: List<Text>,
  pub readonly weight: Size,
  pub readonly origins: List<Size>,
  part_keys: List<Text>,
  whole_key: Text,
}
  claim @part_keys.size == @names.size, @whole_key == name_key(printed(@names))
  claim every at, name in @names { @part_keys[at] == name_key(name) }

pub fn Bloc.new(name: Str, weight: Size, origins: [Size]) -> Bloc {
  claim result.names == [name], result.weight == weight, result.origins == origins

  whole_key = name_key(printed([name]))
  Bloc { names: [name], weight, origins, part_keys: [name_key(name)], whole_key }
}

pub fn Bloc.name(self) -> Text { printed(@names) }

fn printed(names: [Text]) -> Text { names.join(" + ") }

fn merged_name(kept: Bloc, joining: Bloc) -> Text { printed(kept.names + joining.names) }

// Takes on another's names and origins, but not its votes.
fn Bloc.absorb(edit self, other: Bloc) {
  @names.extend(other.names)
  @origins.extend(other.origins)
  @part_keys.extend(other.part_keys)
  @whole_key = name_key(printed(@names))
}

spec fn Bloc.is_called(self, name: Str) -> Bool {
  name_key(@name()) == name_key(name) or any each in @names { name_key(each) == name_key(name) }
}

// No two rows of a table have the same name.
spec fn are_named_apart(blocs: [Bloc]) -> Bool {
  every later in 0..blocs.size {
    every earlier in 0..later {
      if printed_key(blocs[later]) is some(key) { printed_key(blocs[earlier]) != key }
    }
  }
}

fn printed_key(bloc: Bloc) -> Text? { name_key(bloc.name()) }

spec fn have_no_tabs(blocs: [Bloc]) -> Bool {
  every bloc in blocs {
    every name in bloc.names { not name.has('\t') }
  }
}

// Makes the changes in order.
pub fn apply_all(members: [Member], changes: [Change]) -> List<Bloc> {
  proved require roster.are_named_apart(members)
  proved require every member in members { not member.name.has('\t') }

  claim if succeeds { are_named_apart(result) and have_no_tabs(result) }
  claim if succeeds { votes_of(result) == members.sum(member => member.weight) }
  claim if succeeds { has_each_origin(result, members.size) }
  claim if succeeds {
    any history: History { history.leads(members, changes, result) }
  }

  claim if fails { apply failed _ }

  var blocs = List<Bloc>()
  for at, member in members {
    invariant are_unchanged(blocs, members[..at]), has_each_origin(blocs, at)

    blocs.push(Bloc(member.name, member.weight, [at]))
  }

  spec var history = History { states: [blocs] }
  for done, change in changes {
    invariant has_each_origin(blocs, members.size), history.leads(members, changes[..done], blocs)
    invariant are_named_apart(blocs), have_no_tabs(blocs)

    apply(edit blocs, change)
    spec history = History { states: history.states + [blocs] }
  }

  prove history.leads(members, changes, blocs)
  blocs
}

spec fn votes_of(blocs: [Bloc]) -> Int { blocs.sum(bloc => bloc.weight) }

pub spec fn times_among(blocs: [Bloc], origin: Size) -> Int {
  blocs.sum(bloc => bloc.origins.count_of(origin))
}

// Each member of the roster is part of just one bloc.
pub spec fn has_each_origin(blocs: [Bloc], members: Int) -> Bool {
  every origin: Size {
    times_among(blocs, origin) == if origin < members { 1 } else { 0 }
  }
}

// The blocs before the first change, and after each one.
spec data History { states: List<List<Bloc>> }

spec fn History.leads(self, members: [Member], changes: [Change], end: [Bloc]) -> Bool {
  @states.size == changes.size + 1
    and are_unchanged(@states[0], members)
    and @states[changes.size] == end
    and every at, change in changes { is_made(change, @states[at], @states[at + 1]) }
}

spec fn are_unchanged(blocs: [Bloc], members: [Member]) -> Bool {
  blocs.size == members.size and every at, bloc in blocs {
    bloc.names == [members[at].name] and bloc.weight == members[at].weight and bloc.origins == [at]
  }
}

// All that a change does.
spec fn is_made(change: Change, before: [Bloc], after: [Bloc]) -> Bool {
  before.size <= Size.max_items() and match change {
    :merge(first, second) => find(before, first) is some(kept)
      and find(before, second) is some(joining)
      and are_merged(before, after, kept, joining)
    :defect(from, votes, to) => find(before, from) is some(source)
      and find(before, to) is some(target)
      and are_moved(before, after, source, votes, target)
    :split(from, votes, name) => find(before, from) is some(source)
      and are_moved(before + [new_bloc(name)], after, source, votes, before.size)
  }
}

spec fn are_merged(before: [Bloc], after: [Bloc], kept: Int, joining: Int) -> Bool {
  place = if kept < joining { kept } else { kept - 1 }
  0 <= kept < before.size
    and 0 <= joining < before.size
    and kept != joining
    and after.size == before.size - 1
    and after[place].weight == before[kept].weight + before[joining].weight
    and after[place].names == before[kept].names + before[joining].names
    and after[place].origins == before[kept].origins + before[joining].origins
    and every at, bloc in after { at == place or bloc == before.without(joining)[at] }
}

spec fn are_moved(before: [Bloc], after: [Bloc], source: Int, votes: Int, target: Int) -> Bool {
  source != target and after.size == before.size and every at, bloc in after {
    gain = if at == source { -votes } else if at == target { votes } else { 0 }
    bloc.weight == before[at].weight + gain
      and bloc.names == before[at].names
      and bloc.origins == before[at].origins
  }
}

// A change that isn't refused.
spec fn is_possible(change: Change, blocs: [Bloc]) -> Bool {
  match change {
    :merge(first, second) => find(blocs, first) is some(kept)
      and find(blocs, second) is some(joining)
      and kept != joining
      and find(blocs, merged_name(blocs[kept], blocs[joining])) is none
    :defect(from, votes, to) => find(blocs, from) is some(source)
      and find(blocs, to) is some(target)
      and source != target
      and votes <= blocs[source].weight
    :split(from, votes, name) => find(blocs, from) is some(source)
      and not unicode.trim(name).is_empty()
      and not unicode.trim(name).has('\t')
      and find(blocs, unicode.trim(name)) is none
      and votes <= blocs[source].weight
  }
}

fn apply(edit blocs: List<Bloc>, change: Change) {
  claim votes_of(blocs) == votes_of(old blocs)
  claim succeeds == is_possible(change, old blocs)
  claim if succeeds { is_made(change, old blocs, blocs) }
  claim if succeeds and are_named_apart(old blocs) { are_named_apart(blocs) }
  claim if succeeds and have_no_tabs(old blocs) { have_no_tabs(blocs) }
  claim if succeeds {
    every origin: Size { times_among(blocs, origin) == times_among(old blocs, origin) }
  }

  match change {
    :merge(first, second) => {
      (kept, joining) = find_two(blocs, first, second)
      fail_if_taken(blocs, merged_name(blocs[kept], blocs[joining]))
      move_votes(edit blocs, joining, blocs[joining].weight, kept)
      blocs[kept].absorb(blocs[joining])
      _ = blocs.remove(joining)
    }
    :defect(from, votes, to) => {
      (source, target) = find_two(blocs, from, to)
      move_votes(edit blocs, source, votes, target)
    }
    :split(from, votes, name) => {
      source = find(blocs, from) else fail Refusal.unknown_name(from)
      if unicode.trim(name).is_empty() { fail Refusal.blank_name }
      if unicode.trim(name).has('\t') { fail Refusal.tab_in_name }
      fail_if_taken(blocs, unicode.trim(name))

      blocs.push(new_bloc(name))
      move_votes(edit blocs, source, votes, blocs.size - 1)
    }
  }
}

fn new_bloc(name: Str) -> Bloc {
  claim result.names == [unicode.trim(name)], result.weight == 0, result.origins.is_empty()

  Bloc(unicode.trim(name), 0, [])
}

fn move_votes(edit blocs: [Bloc], source: Int, votes: Size, target: Int) {
  require 0 <= source < blocs.size, 0 <= target < blocs.size, source != target

  held = blocs[source].weight
  if votes > held { fail Refusal.too_few_votes(blocs[source].name(), held) }
  blocs[source].weight -= votes
  blocs[target].weight += votes
}

fn find(blocs: [Bloc], name: Str) -> Int? {
  claim if result is some(at) { 0 <= at < blocs.size and blocs[at].is_called(name) }
  claim result is not none or every bloc in blocs { not bloc.is_called(name) }

  key = name_key(name)
  blocs.find_where(bloc => bloc.whole_key == key or bloc.part_keys.has(key))
}

fn find_two(blocs: [Bloc], first: Str, second: Str) -> (Int, Int) {
  one = find(blocs, first) else fail Refusal.unknown_name(first)
  other = find(blocs, second) else fail Refusal.unknown_name(second)
  if one == other { fail Refusal.same_member(blocs[one].name()) }
  (one, other)
}

fn fail_if_taken(blocs: [Bloc], name: Str) {
  if find(blocs, name) is not none { fail Refusal.name_taken(name) }
}
