// A design is two measured timbers, one joint and the framer's margins.
//
// The post stands upright and has the mortise. The beam lies level and has the tenon. Each has two
// reference faces, which meet at its reference edge: the front, where the two timbers are flush,
// and a side. The beam's reference side is its top.
//
// A place in the joint is measured in three directions:
// - `along` the beam, from its shoulder toward the tenon's end
// - `down` from the beam's top
// - `back` from the front faces
import json { Json }
import ./geometry { Span }
import ./length { inch, mm }

pub const timber_sizes = Span(25 * mm, 24 * inch)
pub const distances = Span(0, 36 * inch)
pub const extents = Span(3 * mm, 36 * inch)
pub const diameters = Span(6 * mm, 2 * inch)
pub const drawbores = Span(3 * mm / 10, inch / 4)
pub const max_pegs = 6

pub type TimberSize = Int where timber_sizes.from <= it <= timber_sizes.to
pub type Distance = Int where distances.from <= it <= distances.to
pub type Extent = Int where extents.from <= it <= extents.to
pub type Diameter = Int where diameters.from <= it <= diameters.to
pub type Drawbore = Int where drawbores.from <= it <= drawbores.to

// The width is across the front face, so it's what a framer calls the beam's depth.
pub data Timber is Json { width: TimberSize, thickness: TimberSize }

// The mortise has no measurements of its own, and so can't disagree with the tenon.
pub data Tenon is Json {
  length: Extent,
  drop: Distance,
  height: Extent,
  inset: Distance,
  thickness: Extent,
}

// By the square rule, the floor is a set distance from the post's reference side, and the beam's
// end is pared to the housing's size. `width` counts only if the housing doesn't run across.
pub data Housing is Json { floor: Distance, height: Extent, width: Extent, runs_across: Bool }

// The center of a hole through the post.
pub data Peg is Json { along: Distance, down: Distance }

// The side of the post that the beam goes into.
pub type Entry = reference_side | far_side
pub Entry is Json

// Where the beam is, to someone who faces the front. The two hands are mirror images.
pub type Hand = beam_on_left | beam_on_right
pub Hand is Json

pub data Joint is Json {
  entry: Entry,
  hand: Hand,
  tenon: Tenon,
  // The mortise is this much deeper than the tenon is long, so that the shoulder closes first.
  end_gap: Distance,
  housing: Housing,
  pegs: List<Peg>,
  peg_diameter: Diameter,
  drawbore: Drawbore,
} where 1 <= pegs.size <= max_pegs

// The least wood to leave round a hole, measured from its rim, and on each side of the mortise.
pub data Margins is Json {
  tenon_end: Distance,
  tenon_edge: Distance,
  post_edge: Distance,
  between_holes: Distance,
  beside_mortise: Distance = 3 * inch / 4,
}

pub data Design is Json { post: Timber, beam: Timber, joint: Joint, margins: Margins }

pub fn Tenon.along(self) -> Span { Span(0, @length) }
pub fn Tenon.down(self) -> Span { Span(@drop, @drop + @height) }
pub fn Tenon.back(self) -> Span { Span(@inset, @inset + @thickness) }

// The mortise's depth is measured from the housing's floor.
pub fn Joint.mortise_depth(self) -> Int { @tenon.length + @end_gap }

// How far along the tenon its hole for this peg is.
pub fn Joint.tenon_hole(self, peg: Peg) -> Int { peg.along - @drawbore }

// Turns a distance along the beam into one from the post's reference side.
pub fn Joint.across_post(self, along: Int) -> Int {
  match @entry {
    :reference_side => @housing.floor + along
    :far_side => @housing.floor - along
  }
}

// On the far side, the housing takes up whatever extra width the post has.
pub fn Design.housing_depth(self) -> Int {
  match @joint.entry {
    :reference_side => @joint.housing.floor
    :far_side => @post.width - @joint.housing.floor
  }
}

pub fn Design.is_housed(self) -> Bool { @housing_depth() > 0 }

// The least change to the housing's size that lets it hold the tenon and be filled by the beam.
pub fn Design.suited_housing(self) -> Housing {
  (bottom, back_cheek) = (@joint.tenon.down().to, @joint.tenon.back().to)
  var housing = @joint.housing
  if bottom <= @beam.width { housing.height = housing.height.clamp(bottom, @beam.width) }
  if back_cheek <= @beam.thickness and not housing.runs_across {
    housing.width = housing.width.clamp(back_cheek, @beam.thickness)
  }

  housing
}

// Nothing checks a housing's size while it has no depth. So an entry, a drag or a pair's own post
// that could give it some ends with this.
pub fn Design.suit_any_gained_housing(edit self, was_housed: Bool) {
  if @is_housed() and not was_housed { @joint.housing = @suited_housing() }
}

// Where the post's two sides are, along the beam.
pub fn Design.post_along(self) -> Span { Span(-@housing_depth(), @post.width - @housing_depth()) }

// This is zero or less if the mortise goes right through.
pub fn Design.wood_under_mortise(self) -> Int { @post_along().to - @joint.mortise_depth() }

pub fn Design.reference_side(self) -> Int {
  if @joint.entry is :far_side { @post_along().to } else { @post_along().from }
}

// How far back the housing goes in the post.
pub fn Design.housing_width(self) -> Int {
  if @joint.housing.runs_across {
    @post.thickness
  } else {
    min(@joint.housing.width, @post.thickness)
  }
}

// The neck is the end of the beam, which is pared down to go into the housing. It stands an inch
// clear of the post.
pub fn Design.neck_length(self) -> Int { max(@housing_depth(), 0) + inch }

pub fn Design.neck_height(self) -> Int {
  if @is_housed() { @joint.housing.height } else { @beam.width }
}

pub fn Design.neck_thickness(self) -> Int {
  if @is_housed() and not @joint.housing.runs_across {
    @joint.housing.width
  } else {
    @beam.thickness
  }
}
