// Where the overlay writes each hole's figures: by the hole if they're clear there and plainly its
// own, and otherwise in a list at the drawing's foot, with the peg's number.
import ../rules/design { Design, Peg }
import ../rules/geometry { Area, Point, Span }
import ../rules/length { Units }
import ../rules/lettering { inked_length }
import ../rules/margins { Edge, wood_left }
import ./camera { Camera }

// These are in the frame's pixels, and allow for the styles in drawings.css.
const type_size = 13.0
const half_line = 8.0
const knob_reach = 12.0
const number_reach = 9.0

pub data Places { to_end: Point, to_floor: Point, offset: Point }
pub type Placing = by_hole(Places) | listed

pub fn wood_text(design: Design, peg: Peg, edge: Edge, units: Units) -> Text {
  units.number(units.at_most(wood_left(design, peg, edge)))
}

pub fn offset_text(design: Design, units: Units) -> Text {
  offset = "offset {units.number(design.joint.drawbore)}"
  if design.joint.hand is :beam_on_right { "{offset} →" } else { "← {offset}" }
}

// The plug of wood that a peg would have to shear out, to get to the tenon's end or the floor.
pub fn strip(design: Design, peg: Peg, edge: Edge) -> Area {
  Area(
    if edge is :tenon_end {
      Span(peg.along, design.joint.tenon.length)
    } else {
      Span(0, peg.along)
    },
    Span(peg.down, peg.down).grown(design.joint.peg_diameter / 2),
  )
}

// `room` is the part of the drawing that has no other words, and `knobs` are the handles' centers.
pub fn place_figures(
  design: Design,
  units: Units,
  camera: Camera,
  room: Area,
  knobs: [Point],
) -> List<Placing> {
  joint = design.joint
  reach = max(joint.peg_diameter / 2, camera.length(number_reach))
  var taken = knobs.map(knob => Area.round(knob, camera.length(knob_reach)))
  for peg in joint.pegs {
    taken.push(Area(Span(joint.tenon_hole(peg), peg.along), Span(peg.down, peg.down)).grown(reach))
  }

  var found = List<Placing>()
  for i, peg in joint.pegs {
    var others = copy joint.pegs
    _ = others.remove(i)
    theirs = others.map(other => both_strips(design, other).grown(camera.length(3.0)))
    var writer = Writer { camera, room, reach, taken: taken + theirs }
    shares_a_strip = theirs.any(it => it.overlaps(both_strips(design, peg)))
    if not shares_a_strip and writer.write_all(design, peg, units) is some(places) {
      taken.append(writer.written)
      found.push(:by_hole(places))
    } else {
      found.push(:listed)
    }
  }

  found
}

fn both_strips(design: Design, peg: Peg) -> Area {
  Area(Span(0, max(peg.along, design.joint.tenon.length)), strip(design, peg, :tenon_end).y)
}

// Finds places for one peg's figures. `reach` is how far its disc or its number goes from its
// center.
data Writer { camera: Camera, room: Area, reach: Int, taken: List<Area>, written: List<Area> = [] }

// This is none if any of the three has no clear place.
fn Writer.write_all(edit self, design: Design, peg: Peg, units: Units) -> Places? {
  gap = @reach + @camera.length(half_line + 2.0)
  (above, below) = (peg.down - gap, peg.down + gap)
  to_end = try @write_wood(design, peg, :tenon_end, units, beside: [above, below])
  to_floor = try @write_wood(design, peg, :housing_floor, units, beside: [above, below])

  // The offset can slide toward the tenon's end, to clear the handle on the floor.
  text = offset_text(design, units)
  slid = peg.along + @length_of(text) / 2 - @reach
  offset = @write(text, peg.along, [below, above]) else try @write(text, slid, [below, above])
  Places { to_end, to_floor, offset }
}

// A figure is halfway along its wood, and on the strip itself if that's long enough.
fn Writer.write_wood(
  edit self,
  design: Design,
  peg: Peg,
  edge: Edge,
  units: Units,
  beside: [Int],
) -> Point? {
  (wood, text) = (wood_left(design, peg, edge), wood_text(design, peg, edge, units))
  middle = if edge is :tenon_end { design.joint.tenon.length - wood / 2 } else { wood / 2 }
  @write(text, middle, if @length_of(text) <= wood { [peg.down] + beside } else { beside })
}

// Takes the first of these heights at which the words are clear.
fn Writer.write(edit self, text: Str, x: Int, heights: [Int]) -> Point? {
  across = Span(x, x).grown(@length_of(text) / 2)
  boxes = heights.map(y => Area(across, Span(y, y).grown(@camera.length(half_line))))
  obstacles = @taken + @written
  box = try boxes.first_where(
    box => box.within(@room) == box and not obstacles.any(it => it.overlaps(box))
  )
  @written.push(box)
  Point { x, y: box.y.middle() }
}

fn Writer.length_of(self, text: Str) -> Int { inked_length(text, @camera.length(type_size)) }
