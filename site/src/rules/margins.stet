// How much wood is left round each peg hole and beside the mortise, and whether that's enough.
import ./design { Design, Peg }
import ./geometry { Area, Point, Span }
import ./length { inch }

pub table Edge  | heading: Str        | place: Str {
  tenon_end     | "Tenon's end"       | "at the tenon's end"
  tenon_top     | "Tenon's top"       | "at the tenon's top"
  tenon_bottom  | "Tenon's bottom"    | "at the tenon's bottom"
  shoulder      | "Shoulder"          | "at the tenon's shoulder"
  housing_floor | "Housing's floor"   | "at the housing's floor"
  post_side     | "Post's other side" | "at the post's other side"
}

// The wood between the mortise and one of these faces of the post.
pub type Cheek = front | back

pub type Breach =
  | near_edge(peg: Size, edge: Edge)
  | near_hole(peg: Size, other: Size)
  | thin_cheek(Cheek)

// The wood between the rim of a peg's hole and an edge. It's negative if the hole breaks out.
pub fn wood_left(design: Design, peg: Peg, edge: Edge) -> Int {
  joint = design.joint
  to_center = match edge {
    :tenon_end => joint.tenon.length - joint.tenon_hole(peg)
    :tenon_top => peg.down - joint.tenon.down().from
    :tenon_bottom => joint.tenon.down().to - peg.down
    :shoulder => joint.tenon_hole(peg)
    :housing_floor => peg.along
    :post_side => design.post_along().to - peg.along
  }

  to_center - joint.peg_diameter.ceil_div(2)
}

pub fn margin_at(design: Design, edge: Edge) -> Int {
  match edge {
    :tenon_end => design.margins.tenon_end
    :tenon_top | :tenon_bottom | :shoulder => design.margins.tenon_edge
    :housing_floor | :post_side => design.margins.post_edge
  }
}

// The part of the joint, along and down, that a whole peg has to be in to keep clear of every edge.
pub fn room_for_pegs(design: Design) -> Area {
  claim every peg: Peg {
    is_inside =
      result.grown(-design.joint.peg_diameter.ceil_div(2)).has(Point { x: peg.along, y: peg.down })
    is_inside == every edge: Edge { wood_left(design, peg, edge) >= margin_at(design, edge) }
  }

  (joint, margins) = (design.joint, design.margins)
  in_tenon = Span(
    margins.tenon_edge + joint.drawbore,
    joint.tenon.length - margins.tenon_end + joint.drawbore,
  )
  in_post = Span(0, design.post_along().to).grown(-margins.post_edge)
  Area(in_tenon.within(in_post), joint.tenon.down().grown(-margins.tenon_edge))
}

pub fn wood_between(design: Design, one: Peg, other: Peg) -> Int {
  squared_distance(one, other).isqrt() - design.joint.peg_diameter
}

fn squared_distance(one: Peg, other: Peg) -> Int {
  (along, down) = (one.along - other.along, one.down - other.down)
  along * along + down * down
}

fn are_too_close(design: Design, one: Peg, other: Peg) -> Bool {
  least = design.joint.peg_diameter + design.margins.between_holes
  squared_distance(one, other) < least * least
}

pub fn wood_beside_mortise(design: Design, cheek: Cheek) -> Int {
  match cheek {
    :front => design.joint.tenon.back().from
    :back => design.post.thickness - design.joint.tenon.back().to
  }
}

// The wood under a blind mortise, if it's less than the margin. That's no breach, since a fatter
// post can close a through mortise by any amount, and still has to print.
pub fn thin_bottom(design: Design) -> Int? {
  spec left = behind_floor(design) - design.joint.tenon.length - design.joint.end_gap
  claim (result is not none) == (0 < left < design.margins.beside_mortise)
  claim if result is some(found) { found == left }

  wood = design.wood_under_mortise()
  if 0 < wood < design.margins.beside_mortise { wood } else { none }
}

// The housing's depth, if it's so deep that the post's width may have been mistyped.
pub fn deep_housing(design: Design) -> Int? {
  spec depth = design.post.width - behind_floor(design)
  claim (result is not none) == (2 * depth > 3 * inch)
  claim if result is some(found) { found == depth }

  if design.housing_depth() > 3 * inch / 2 { design.housing_depth() } else { none }
}

pub fn breaches(design: Design) -> List<Breach> {
  claim result.is_empty() == keeps_margins(design)

  var found = List<Breach>()
  for i in 0..design.joint.pegs.size { found.append(breaches_of(design, i)) }

  thin = Cheek.all.filter(it => wood_beside_mortise(design, it) < design.margins.beside_mortise)
  found + thin.map(cheek => Breach.thin_cheek(cheek))
}

// Two holes that are too close are reported once, with the later of them.
fn breaches_of(design: Design, index: Size) -> List<Breach> {
  require index < design.joint.pegs.size
  claim result.is_empty() == hole_keeps_margins(design, index)

  pegs = design.joint.pegs
  edges = Edge.all.filter(edge => wood_left(design, pegs[index], edge) < margin_at(design, edge))
  var found = edges.map(edge => Breach.near_edge(index, edge))
  for other in 0..index {
    invariant found.is_empty()
      == (edges.is_empty()
        and every k in 0..other { not are_too_close(design, pegs[index], pegs[k]) })

    if are_too_close(design, pegs[index], pegs[other]) { found.push(:near_hole(other, index)) }
  }

  found
}

pub fn Breach.involves(self, index: Int) -> Bool {
  match self {
    :near_edge(peg, _) => peg == index
    :near_hole(peg, other) => peg == index or other == index
    :thin_cheek(_) => false
  }
}

// The rule itself, which is written out from the design's fields and shares no code with the above.
pub spec fn keeps_margins(design: Design) -> Bool {
  (tenon, least) = (design.joint.tenon, design.margins.beside_mortise)
  tenon.inset >= least
    and design.post.thickness - tenon.inset - tenon.thickness >= least
    and every index in 0..design.joint.pegs.size { hole_keeps_margins(design, index) }
}

spec fn hole_keeps_margins(design: Design, index: Int) -> Bool {
  (joint, tenon, margins) = (design.joint, design.joint.tenon, design.margins)
  (peg, size) = (joint.pegs[index], joint.peg_diameter)
  in_tenon = peg.along - joint.drawbore
  apart = size + margins.between_holes

  rim_clears(tenon.length - in_tenon, size, margins.tenon_end)
    and rim_clears(in_tenon, size, margins.tenon_edge)
    and rim_clears(peg.down - tenon.drop, size, margins.tenon_edge)
    and rim_clears(tenon.drop + tenon.height - peg.down, size, margins.tenon_edge)
    and rim_clears(peg.along, size, margins.post_edge)
    and rim_clears(behind_floor(design) - peg.along, size, margins.post_edge)
    and every other in 0..index {
      (x, y) = (peg.along - joint.pegs[other].along, peg.down - joint.pegs[other].down)
      x * x + y * y >= apart * apart
    }
}

spec fn behind_floor(design: Design) -> Int {
  floor = design.joint.housing.floor
  if design.joint.entry is :far_side { floor } else { design.post.width - floor }
}

spec fn rim_clears(to_center: Int, diameter: Int, margin: Int) -> Bool {
  2 * to_center - diameter >= 2 * margin
}
