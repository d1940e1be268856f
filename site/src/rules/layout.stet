// What a framer would mark on each face of the two timbers.
//
// On a face, x is the distance from the reference face that it touches. On the post, y is down from
// the beam's top, and on the beam it's along from the shoulder.
import ./design { Design, Timber }
import ./geometry { Area, Point, Span }
import ./length { mm }

// How far past the tenon's end the offcut is hatched.
pub const offcut = 20 * mm

// `front` and `side` are the reference faces. `back` is opposite the front, and `far` the side.
pub type Face = far | front | side | back

// How deep waste goes below the face that it's marked on.
pub type Cut = sawn_off | pared(depth: Int) | mortised(depth: Int) | mortised_through
pub data Waste { area: Area, cut: Cut }

// The outline is of the mortise or the tenon, as if the wood in front of it were glass.
pub data Marks { outline: Area, waste: List<Waste>, holes: List<Point> }

pub fn Waste.is_mortise(self) -> Bool { @cut is :mortised(_) | :mortised_through }

pub fn Face.is_bored(self) -> Bool { self is :front | :back }

pub fn Face.width_on(self, timber: Timber) -> Int {
  if @is_bored() { timber.width } else { timber.thickness }
}

pub fn post_marks(design: Design, face: Face) -> Marks {
  Marks {
    outline: mortise_outline(design, face),
    waste: housing_waste(design, face) + mortise_waste(design, face),
    holes: if face.is_bored() {
      design.joint.pegs.map(peg => Point { x: design.joint.across_post(peg.along), y: peg.down })
    } else {
      []
    },
  }
}

pub fn beam_marks(design: Design, face: Face) -> Marks {
  Marks {
    outline: tenon_outline(design, face),
    waste: neck_waste(design, face) + tenon_waste(design, face),
    holes: if face.is_bored() {
      design.joint.pegs.map(peg => Point { x: peg.down, y: design.joint.tenon_hole(peg) })
    } else {
      []
    },
  }
}

fn entry_face(design: Design) -> Face {
  if design.joint.entry is :reference_side { :side } else { :far }
}

fn mortise_outline(design: Design, face: Face) -> Area {
  joint = design.joint
  reach = Span.between(joint.across_post(0), joint.across_post(joint.mortise_depth()))
  Area(if face.is_bored() { reach } else { joint.tenon.back() }, joint.tenon.down())
}

fn tenon_outline(design: Design, face: Face) -> Area {
  tenon = design.joint.tenon
  Area(if face.is_bored() { tenon.down() } else { tenon.back() }, tenon.along())
}

fn housing_waste(design: Design, face: Face) -> List<Waste> {
  if not design.is_housed() { return [] }

  joint = design.joint
  (depth, width) = (design.housing_depth(), design.housing_width())
  down = Span(0, joint.housing.height)
  notch = Area(Span.between(joint.across_post(-depth), joint.across_post(0)), down)
  if face == entry_face(design) {
    return [Waste { area: Area(Span(0, width), down), cut: :pared(depth) }]
  }

  if face.is_bored() and width == design.post.thickness {
    return [Waste { area: notch, cut: :sawn_off }]
  }

  if face is :front { [Waste { area: notch, cut: :pared(width) }] } else { [] }
}

fn mortise_waste(design: Design, face: Face) -> List<Waste> {
  if face.is_bored() { return [] }

  area = mortise_outline(design, face)
  depth = design.housing_depth() + design.joint.mortise_depth()
  if depth >= design.post.width { return [Waste { area, cut: :mortised_through }] }
  if face == entry_face(design) { [Waste { area, cut: :mortised(depth) }] } else { [] }
}

fn tenon_waste(design: Design, face: Face) -> List<Waste> {
  tenon = tenon_outline(design, face)
  width = face.width_on(design.beam)
  [
    Waste { area: Area(Span(0, tenon.x.from), tenon.y), cut: :sawn_off },
    Waste { area: Area(Span(tenon.x.to, width), tenon.y), cut: :sawn_off },
    Waste { area: Area(Span(0, width), Span(tenon.y.to, tenon.y.to + offcut)), cut: :sawn_off },
  ]
}

// Only the underside and the back are ever pared, since the other two faces are the references.
fn neck_waste(design: Design, face: Face) -> List<Waste> {
  along = Span(-design.neck_length(), 0)
  kept = if face.is_bored() { design.neck_height() } else { design.neck_thickness() }
  edge = Waste { area: Area(Span(kept, face.width_on(design.beam)), along), cut: :sawn_off }
  depth = match face {
    :far => design.beam.width - design.neck_height()
    :back => design.beam.thickness - design.neck_thickness()
    :front | :side => 0
  }

  if depth > 0 {
    [edge, Waste { area: Area(Span(0, kept), along), cut: :pared(depth) }]
  } else {
    [edge]
  }
}

// On every face, the mortise has the tenon's height and thickness, at the same distances from the
// reference faces. It starts at the housing's floor, and is deeper than the tenon by the end gap.
pub proof fn both_describe_one_joint(design: Design, bored: Face, unbored: Face) {
  require bored.is_bored() and not unbored.is_bored()

  spec mouth = post_marks(design, unbored).outline
  spec reach = post_marks(design, bored).outline
  spec cheek = beam_marks(design, bored).outline
  spec edge = beam_marks(design, unbored).outline
  spec floor = design.joint.housing.floor

  claim mouth.x == edge.x and mouth.y == cheek.x and reach.y == cheek.x
  claim cheek.y == edge.y and cheek.y.from == 0
  claim reach.x.size() == cheek.y.size() + design.joint.end_gap
  claim floor == if design.joint.entry is :reference_side { reach.x.from } else { reach.x.to }
}

// The side that the beam enters has the mortise hatched on its outline, deep enough for the tenon.
// cutting.stet says only which wood goes. This adds that it's marked as a mortise, exactly on the
// outline, and as right through just when it is, which is what the wrap's words are chosen by.
pub proof fn the_mortise_is_cut(design: Design) {
  spec marks = post_marks(design, if design.joint.entry is :far_side { :far } else { :side })
  spec depth = design.housing_depth() + design.joint.tenon.length + design.joint.end_gap

  claim any waste in marks.waste {
    waste.area == marks.outline and match waste.cut {
      :mortised(marked) => marked == depth and depth < design.post.width
      :mortised_through => depth >= design.post.width
      else => false
    }
  }
}

// Whatever the timbers measure, the mortise, the tenon and the holes stay where they are.
pub proof fn timber_sizes_shift_nothing(one: Design, other: Design, face: Face) {
  require one.joint == other.joint

  claim post_marks(one, face).outline == post_marks(other, face).outline
  claim post_marks(one, face).holes == post_marks(other, face).holes
  claim beam_marks(one, face).outline == beam_marks(other, face).outline
  claim beam_marks(one, face).holes == beam_marks(other, face).holes
}

// With the shoulder on the housing's floor, each hole in the tenon is level with its hole in the
// post, and nearer to the shoulder by the drawbore. The other way, a peg would push the joint open.
pub proof fn pegs_pull_the_joint_tight(design: Design, face: Face) {
  require face.is_bored()

  spec joint = design.joint
  spec in_post = post_marks(design, face).holes
  spec in_tenon = beam_marks(design, face).holes

  claim in_post.size == joint.pegs.size and in_tenon.size == joint.pegs.size
  claim every i in 0..in_post.size {
    past_floor = in_post[i].x - joint.housing.floor
    pull = (if joint.entry is :reference_side { past_floor } else { -past_floor }) - in_tenon[i].y
    in_tenon[i].x == in_post[i].y and pull == joint.drawbore and pull > 0
  }
}

// No hatching is inside the tenon's outline. cutting.stet has that the tenon's wood is left, but
// never looks at the outline, which is the line that a student knifes.
pub proof fn the_tenon_is_never_waste(design: Design, face: Face) {
  spec marks = beam_marks(design, face)

  claim every waste in marks.waste { waste.area.within(marks.outline).is_empty() }
}
