// What a drag does to the joint.
import ./design { Design, Housing, Joint, Peg, Tenon, distances, extents }
import ./fit { is_housing_resized_least, misfits }
import ./geometry { Span }
import ./length { Units, inch, round_nearest }

// The things that can be taken hold of.
pub table Grip     | label: Str {
  tenon_face       | "Tenon, up and down"
  tenon_end        | "Tenon's end"
  tenon_top        | "Tenon's top"
  tenon_bottom     | "Tenon's bottom"
  tenon_edge       | "Tenon, front to back"
  front_cheek      | "Tenon's front cheek"
  back_cheek       | "Tenon's back cheek"
  housing_floor    | "Housing's floor"
  housing_seat     | "Housing's seat"
  housing_back     | "Housing's back"
  peg(index: Size) | "Peg"
}

pub fn Grip.title(self) -> Text {
  if self is :peg(index) { "Peg {index + 1}" } else { @label }
}

// How far the pointer has come since it took hold, and the units to snap to.
pub data Pull { along: i32 = 0, down: i32 = 0, back: i32 = 0, units: Units }

// How far a tenon can be dragged out of the post's other side.
const most_proud = 6 * inch

pub fn dragged(design: Design, grip: Grip, pull: Pull) -> Design {
  require if grip is :peg(index) { index < design.joint.pegs.size } else { true }
  claim never panics
  claim result == Design { ..design, joint: result.joint }

  // No drag makes a joint stop fitting its timbers.
  claim if misfits(design).is_empty() { misfits(result).is_empty() }

  claim if result.is_housed() and not design.is_housed() {
    is_housing_resized_least(design.joint.housing, result)
  }

  var joint = design.joint
  tenon = design.joint.tenon
  height = Span(0, design.neck_height())
  thickness = Span(extents.from, min(design.neck_thickness(), design.post.thickness - extents.from))
  match grip {
    :tenon_face =>
      slide_tenon(edit joint, pull.moved(tenon.drop, pull.down, Span(0, height.to - tenon.height)))
    :tenon_edge => joint.tenon.inset =
      pull.moved(tenon.inset, pull.back, Span(thickness.from, thickness.to - tenon.thickness))
    :tenon_end => joint.tenon.length = pull.moved(
      tenon.length,
      pull.along,
      Span(0, design.post_along().to + most_proud).within(extents),
    )
    :tenon_top =>
      (joint.tenon.drop, joint.tenon.height) = pull.near_edge(tenon.down(), pull.down, height)
    :front_cheek => (joint.tenon.inset, joint.tenon.thickness) =
      pull.near_edge(tenon.back(), pull.back, thickness)
    :tenon_bottom => joint.tenon.height = pull.far_edge(tenon.down(), pull.down, height)
    :back_cheek => joint.tenon.thickness = pull.far_edge(tenon.back(), pull.back, thickness)
    :housing_floor => joint.housing.floor = pull.floor(design)
    :housing_seat => move_seat(
      edit joint,
      pull.moved(
        joint.housing.height,
        pull.down,
        Span(tenon.drop + extents.from, design.beam.width),
      ),
    )
    :housing_back => joint.housing.width =
      pull.moved(joint.housing.width, pull.back, Span(tenon.back().to, design.beam.thickness))
    :peg(index) => joint.pegs[index] = pull.peg(joint.pegs[index], tenon)
  }

  var moved = Design { ..design, joint }
  moved.suit_any_gained_housing(was_housed: design.is_housed())
  moved
}

// A tremor moves nothing, so a click keeps an exact size that was typed. What starts outside its
// room can come nearer, but doesn't jump.
fn Pull.moved(self, start: Int, by: Int, room: Span) -> Int {
  if 2 * by.abs() < @units.step { return start }
  round_nearest(start + by, @units.step).clamp(min(room.from, start), max(room.to, start))
}

// Moves the start of a span and leaves its end. Returns its new start and size.
fn Pull.near_edge(self, span: Span, by: Int, room: Span) -> (Int, Int) {
  starts = Span(span.to - extents.to, span.to - extents.from).within(room)
  start = @moved(span.from, by, starts)
  (start, span.to - start)
}

// Moves the end of a span, and returns its new size.
fn Pull.far_edge(self, span: Span, by: Int, room: Span) -> Int {
  @moved(span.to, by, Span(span.from + extents.from, room.to)) - span.from
}

// A housing can be dragged up to halfway through the post.
fn Pull.floor(self, design: Design) -> Int {
  (floor, width) = (design.joint.housing.floor, design.post.width)
  match design.joint.entry {
    :reference_side => @moved(floor, @along, Span(0, width / 2))
    :far_side => @moved(floor, -Int(@along), Span(width / 2, width))
  }
}

// A peg stays on the tenon, but may cross a margin, so that students can see it go wrong.
fn Pull.peg(self, peg: Peg, tenon: Tenon) -> Peg {
  Peg {
    along: @moved(peg.along, @along, tenon.along()),
    down: @moved(peg.down, @down, tenon.down().within(distances)),
  }
}

// The pegs go with the tenon.
fn slide_tenon(edit joint: Joint, drop: Int) {
  by = drop - joint.tenon.drop
  joint.tenon.drop = drop
  joint.pegs =
    joint.pegs.map(peg => Peg { ..peg, down: (peg.down + by).clamp(distances.from, distances.to) })
}

// A tenon that rests on the seat stays on it, and any other is trimmed if the seat rises into it.
fn move_seat(edit joint: Joint, height: Int) {
  if height == joint.housing.height { return }

  follows = joint.tenon.down().to >= min(height, joint.housing.height)
  joint.housing.height = height
  if follows {
    joint.tenon.height = max(height - joint.tenon.drop, extents.from)
  }
}
