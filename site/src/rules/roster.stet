// The class's list: pairs of timbers that all get the same joint. It holds no part of the joint or
// the margins, so no change to it can touch them.
import json { Json }
import unicode
import ./design { Design, Joint, Timber, TimberSize }
import ./dimensions { Dimension }
import ./fit { is_housing_resized_least }
import ./wrap { Part }

pub const max_pairs = 24
pub const longest_name = 32

pub type Name = Text where 1 <= it.char_count() <= longest_name

// The id stays with a pair while it's renamed, and while others come and go.
pub data Pair is Json {
  key id: Size,
  name: Name,
  post: Timber,
  beam: Timber,
  prints_mortise: Bool = true,
  prints_tenon: Bool = true,
}

// A pair's four sizes, in the order that they're listed and pasted.
pub table Measure | dimension: Dimension {
  post_width      | :post_width
  post_thickness  | :post_thickness
  beam_depth      | :beam_depth
  beam_thickness  | :beam_thickness
}

pub fn Pair.size(self, measure: Measure) -> TimberSize {
  match measure {
    :post_width => @post.width
    :post_thickness => @post.thickness
    :beam_depth => @beam.width
    :beam_thickness => @beam.thickness
  }
}

pub fn Pair.is_ticked(self, part: Part) -> Bool {
  if part is :post { @prints_mortise } else { @prints_tenon }
}

// The shared joint and margins, in this pair's timbers. Its row, its wraps and Open all use this.
pub fn Pair.design(self, shared: Design) -> Design {
  claim result.post == @post and result.beam == @beam and result.margins == shared.margins
  claim if result.is_housed() and not shared.is_housed() {
    result.joint == Joint { ..shared.joint, housing: result.joint.housing }
      and result.joint.housing.floor == shared.joint.housing.floor
      and is_housing_resized_least(shared.joint.housing, result)
  } else {
    result.joint == shared.joint
  }

  var design = Design { ..shared, post: @post, beam: @beam }
  design.suit_any_gained_housing(was_housed: shared.is_housed())
  design
}

pub type Objection = full | no_name | long_name | name_taken(Name)

pub type Roster { pub readonly pairs: List<Pair> }
  claim @pairs.size <= max_pairs
  claim every i, one in @pairs {
    every j, other in @pairs {
      i == j or (one.id != other.id and unicode.name_key(one.name) != unicode.name_key(other.name))
    }
  }

// It's saved as a list of its pairs.
pub Roster is StandIn {
  fn stand_in(self) -> List<Pair> { copy @pairs }

  fn from_stand_in(take pairs: List<Pair>) -> Roster? {
    if pairs.size > max_pairs { return none }
    keys = pairs.map(pair => unicode.name_key(pair.name))
    for later in 0..pairs.size {
      for earlier in 0..later {
        if pairs[earlier].id == pairs[later].id or keys[earlier] == keys[later] { return none }
      }
    }

    Roster { pairs }
  }
}

pub fn Roster.new() -> Roster { Roster { pairs: [] } }

pub fn Roster.is_full(self) -> Bool { @pairs.size == max_pairs }

pub fn Roster.get(self, id: Size) -> Pair? { @pairs.first_where(pair => pair.id == id) }

pub fn Roster.ticked(self) -> List<Pair> {
  @pairs.filter(pair => pair.prints_mortise or pair.prints_tenon)
}

fn Roster.named(self, name: Str) -> Pair? {
  @pairs.first_where(pair => unicode.name_key(pair.name) == unicode.name_key(name))
}

pub fn Roster.unused_name(self) -> Text {
  var number = 1
  while @named("Pair {number}") is not none { number += 1 }

  "Pair {number}"
}

// Reads a name for the pair that has this id, which may be new.
fn Roster.read_name(self, id: Size, typed: Str) -> Name {
  text: Text = unicode.trim(typed)
  if text.is_empty() { fail Objection.no_name }
  name = Name.of(text) else fail Objection.long_name
  if @named(name) is some(other) and other.id != id { fail Objection.name_taken(other.name) }

  name
}

pub fn Roster.add(edit self, typed_name: Str, post: Timber, beam: Timber) {
  claim if fails { identical(self, old self) }
  claim if succeeds {
    @pairs.last() is some(added)
      and @pairs == old @pairs + [added]
      and added == Pair { id: added.id, name: added.name, post, beam }
      and added.name == unicode.trim(typed_name)
  }

  if @is_full() { fail Objection.full }
  id = (@pairs.map(pair => pair.id + 1).max() else 0)
  name = @read_name(id, typed_name)
  @pairs.push(Pair { id, name, post, beam })
}

pub fn Roster.remove(edit self, id: Size) {
  claim @pairs == old @pairs.filter(pair => pair.id != id)

  @pairs.retain(pair => pair.id != id)
}

pub fn Roster.rename(edit self, id: Size, typed: Str) {
  claim if fails { identical(self, old self) }
  claim changes_only(old self, self, id)
  claim every i, was in old @pairs {
    if succeeds and was.id == id {
      @pairs[i] == Pair { ..was, name: @pairs[i].name } and @pairs[i].name == unicode.trim(typed)
    }
  }

  name = @read_name(id, typed)
  at = @pairs.find_where(pair => pair.id == id) else return
  @pairs[at].name = name
}

pub fn Roster.resize(edit self, id: Size, measure: Measure, size: TimberSize) {
  claim changes_only(old self, self, id)
  claim every i, was in old @pairs {
    if was.id == id {
      @pairs[i] == Pair { ..was, post: @pairs[i].post, beam: @pairs[i].beam }
        and every it: Measure {
          @pairs[i].size(it) == if it == measure { size } else { was.size(it) }
        }
    }
  }

  at = @pairs.find_where(pair => pair.id == id) else return
  edit pair = @pairs[at]
  match measure {
    :post_width => pair.post.width = size
    :post_thickness => pair.post.thickness = size
    :beam_depth => pair.beam.width = size
    :beam_thickness => pair.beam.thickness = size
  }
}

pub fn Roster.tick(edit self, id: Size, part: Part, is_on: Bool) {
  claim changes_only(old self, self, id)
  claim every i, was in old @pairs {
    if was.id == id {
      @pairs[i] == match part {
        :post => Pair { ..was, prints_mortise: is_on }
        :beam => Pair { ..was, prints_tenon: is_on }
      }
    }
  }

  at = @pairs.find_where(pair => pair.id == id) else return
  if part is :post { @pairs[at].prints_mortise = is_on } else { @pairs[at].prints_tenon = is_on }
}

pub fn Roster.tick_all(edit self, is_on: Bool) {
  claim @pairs.size == old @pairs.size
  claim every i, was in old @pairs {
    @pairs[i] == Pair { ..was, prints_mortise: is_on, prints_tenon: is_on }
  }

  @pairs = @pairs.map(pair => Pair { ..pair, prints_mortise: is_on, prints_tenon: is_on })
}

// Every other pair is as it was, and in the same place.
spec fn changes_only(before: Roster, after: Roster, id: Size) -> Bool {
  after.pairs.size == before.pairs.size and every i, pair in before.pairs {
    if pair.id == id { after.pairs[i].id == id } else { after.pairs[i] == pair }
  }
}
