// The lengths in a design that can be typed in.
import ./design { Design, Joint, diameters, distances, drawbores, extents, timber_sizes }
import ./fit { fits, is_housing_resized_least }
import ./geometry { Span }
import ./margins { keeps_margins }

pub table Dimension    | label: Str             | limits: Span {
  post_width           | "Post width"           | timber_sizes
  post_thickness       | "Post thickness"       | timber_sizes
  beam_depth           | "Beam depth"           | timber_sizes
  beam_thickness       | "Beam thickness"       | timber_sizes
  tenon_length         | "Tenon length"         | extents
  tenon_height         | "Tenon height"         | extents
  tenon_thickness      | "Tenon thickness"      | extents
  tenon_drop           | "Down from top"        | distances
  tenon_inset          | "In from front"        | distances
  end_gap              | "Gap at its end"       | distances
  housing_floor        | "Floor from reference" | distances
  housing_height       | "Housing height"       | extents
  housing_width        | "Housing width"        | extents
  peg_diameter         | "Peg diameter"         | diameters
  drawbore             | "Drawbore offset"      | drawbores
  peg_along(peg: Size) | "from shoulder"        | distances
  peg_down(peg: Size)  | "from top"             | distances
  end_margin           | "To tenon's end"       | distances
  edge_margin          | "To its other edges"   | distances
  post_margin          | "To post's edges"      | distances
  hole_margin          | "Between holes"        | distances
  mortise_margin       | "Beside the mortise"   | distances
}

pub fn Dimension.title(self) -> Text {
  if self is :peg_along(peg) | :peg_down(peg) { "Peg {peg + 1} {@label}" } else { @label }
}

pub fn Dimension.read(self, design: Design) -> Int {
  joint = design.joint
  match self {
    :post_width => design.post.width
    :post_thickness => design.post.thickness
    :beam_depth => design.beam.width
    :beam_thickness => design.beam.thickness
    :tenon_length => joint.tenon.length
    :tenon_height => joint.tenon.height
    :tenon_thickness => joint.tenon.thickness
    :tenon_drop => joint.tenon.drop
    :tenon_inset => joint.tenon.inset
    :end_gap => joint.end_gap
    :housing_floor => joint.housing.floor
    :housing_height => joint.housing.height
    :housing_width => joint.housing.width
    :peg_diameter => joint.peg_diameter
    :drawbore => joint.drawbore
    :peg_along(peg) => joint.pegs[peg].along
    :peg_down(peg) => joint.pegs[peg].down
    :end_margin => design.margins.tenon_end
    :edge_margin => design.margins.tenon_edge
    :post_margin => design.margins.post_edge
    :hole_margin => design.margins.between_holes
    :mortise_margin => design.margins.beside_mortise
  }
}

spec fn is_in(dimension: Dimension, design: Design) -> Bool {
  if dimension is :peg_along(peg) | :peg_down(peg) { peg < design.joint.pegs.size } else { true }
}

pub fn Dimension.write(self, edit design: Design, length: Int) {
  require @limits.has(length)
  claim @read(design) == length

  // No other length changes but a new housing's size, so entering a size can't loosen a margin.
  claim every other: Dimension {
    gains_housing = design.is_housed() and not (old design).is_housed()
    if other != self and is_in(other, old design) {
      other.read(design) == other.read(old design)
        or (gains_housing and other is :housing_height | :housing_width)
    }
  }

  claim if design.is_housed() and not (old design).is_housed() {
    is_housing_resized_least(old design.joint.housing, design)
  }

  // Measuring a timber again changes nothing else in the joint.
  claim if self is :post_width | :post_thickness | :beam_depth | :beam_thickness {
    design.joint == Joint { ..old design.joint, housing: design.joint.housing }
      and design.joint.housing.runs_across == old design.joint.housing.runs_across
  }

  // A joint that prints still does in a fatter timber, so there's never a reason to trim it.
  claim if self is :post_width | :post_thickness | :beam_depth | :beam_thickness
      and length >= @read(old design)
      and fits(old design)
      and keeps_margins(old design) {
    fits(design) and keeps_margins(design)
  }

  was_housed = design.is_housed()
  edit joint = design.joint
  match self {
    :post_width => design.post.width = length
    :post_thickness => design.post.thickness = length
    :beam_depth => design.beam.width = length
    :beam_thickness => design.beam.thickness = length
    :tenon_length => joint.tenon.length = length
    :tenon_height => joint.tenon.height = length
    :tenon_thickness => joint.tenon.thickness = length
    :tenon_drop => joint.tenon.drop = length
    :tenon_inset => joint.tenon.inset = length
    :end_gap => joint.end_gap = length
    :housing_floor => joint.housing.floor = length
    :housing_height => joint.housing.height = length
    :housing_width => joint.housing.width = length
    :peg_diameter => joint.peg_diameter = length
    :drawbore => joint.drawbore = length
    :peg_along(peg) => joint.pegs[peg].along = length
    :peg_down(peg) => joint.pegs[peg].down = length
    :end_margin => design.margins.tenon_end = length
    :edge_margin => design.margins.tenon_edge = length
    :post_margin => design.margins.post_edge = length
    :hole_margin => design.margins.between_holes = length
    :mortise_margin => design.margins.beside_mortise = length
  }

  design.suit_any_gained_housing(was_housed)
}
