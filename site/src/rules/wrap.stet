// A wrap is a timber's four faces, unrolled onto paper with the printed side out.
//
// On the paper, x goes round the timber and is 0 at the fold on its reference edge. y is as it is
// on the faces. The reference faces lie on either side of the fold, so every face is laid out from
// a reference face. If a timber isn't as it was measured, the other two slip by the difference,
// so the student is told to cut them loose and set them by their own edges.
//
// The line at y = 0 is the datum, which a student slides to her mark on the timber and keeps level.
// It's the top of the beam on the post's wrap, and the shoulder on the beam's.
import ./design { Design, Timber }
import ./geometry { Area, Point, Span }
import ./layout { Face, Marks, Waste }
import ./length { mm }

// The strip beyond the cuts, which holds the labels.
const border = 14 * mm

// The post's wrap covers at least this much of it, which leaves room for a short cut's depth.
const least_height = 76 * mm

pub table Part | label: Str | cut: Str  | title: Str     | datum_name: Str {
  post         | "Post"     | "Mortise" | "Mortise wrap" | "Top of beam"
  beam         | "Beam"     | "Tenon"   | "Tenon wrap"   | "Shoulder"
}

pub data Wrap { design: Design, part: Part }

pub fn Wrap.timber(self) -> Timber {
  if @part is :post { @design.post } else { @design.beam }
}

pub fn Wrap.along(self) -> Span {
  joint = @design.joint
  bottom = max(joint.tenon.down().to, least_height)
  match @part {
    :post if @design.is_housed() => Span(0, max(joint.housing.height, bottom)).grown(border)
    :post => Span(0, bottom).grown(border)
    :beam => Span(-@design.neck_length() - border, joint.tenon.length + layout.offcut)
  }
}

// The post's wrap is drawn as the post stands, and the beam's with its tenon pointing down.
pub fn Wrap.has_side_on_right(self) -> Bool {
  joint = @design.joint
  match @part {
    :post => (joint.hand is :beam_on_right) == (joint.entry is :reference_side)
    :beam => joint.hand is :beam_on_left
  }
}

// Where on the paper a distance across a face falls.
pub fn Wrap.place(self, face: Face, across: Int) -> Int {
  round = match face {
    :far => -@timber().width - across
    :front => -across
    :side => across
    :back => @timber().thickness + across
  }

  if @has_side_on_right() { round } else { -round }
}

fn Wrap.place_area(self, face: Face, area: Area) -> Area {
  Area(Span.between(@place(face, area.x.from), @place(face, area.x.to)), area.y)
}

pub fn Wrap.panel(self, face: Face) -> Area {
  @place_area(face, Area(Span(0, face.width_on(@timber())), @along()))
}

pub fn Wrap.bounds(self) -> Area {
  half_girth = @timber().width + @timber().thickness
  Area(Span(-half_girth, half_girth), @along())
}

// How far each arm of a hole's cross goes from its center, which is a little past its rim.
pub fn Wrap.cross_reach(self) -> Int { @design.joint.peg_diameter / 2 + 3 * mm }

// A face's marks, as they fall on the paper.
pub fn Wrap.marks(self, face: Face) -> Marks {
  claim never panics

  on_face = match @part {
    :post => layout.post_marks(@design, face)
    :beam => layout.beam_marks(@design, face)
  }

  Marks {
    outline: @place_area(face, on_face.outline),
    waste: on_face.waste.map(waste => Waste { ..waste, area: @place_area(face, waste.area) }),
    holes: on_face.holes.map(hole => Point { ..hole, x: @place(face, hole.x) }),
  }
}

// The fold is on the reference edge, the faces join at the corners, and nothing is stretched.
pub proof fn unrolls_at_full_size(wrap: Wrap, face: Face, a: u32, b: u32) {
  claim wrap.place(:front, 0) == 0 and wrap.place(:side, 0) == 0
  claim wrap.place(:front, wrap.timber().width) == wrap.place(:far, 0)
  claim wrap.place(:side, wrap.timber().thickness) == wrap.place(:back, 0)
  claim (wrap.place(face, a) - wrap.place(face, b)).abs() == (Int(a) - b).abs()
  claim wrap.bounds().x.covers(wrap.panel(face).x)
}

// On paper too, a timber's size moves no outline or hole from the crease that it's measured from.
pub proof fn timber_sizes_shift_nothing_on_paper(one: Wrap, other: Wrap, face: Face) {
  require one.design.joint == other.design.joint and one.part == other.part

  spec before = one.marks(face)
  spec after = other.marks(face)
  spec crease_shift = other.place(face, 0) - one.place(face, 0)

  claim after.outline.x.from == before.outline.x.from + crease_shift
    and after.outline.x.to == before.outline.x.to + crease_shift
    and after.outline.y == before.outline.y
  claim after.holes.size == before.holes.size and every i, hole in before.holes {
    after.holes[i].x == hole.x + crease_shift and after.holes[i].y == hole.y
  }
}
