// Where each cut's depth is written: inside the cut if it can be read there, and otherwise beside
// it.
import ./captions { Caption, Pointer, face_captions, fold_caption }
import ./geometry { Area, Point, Span }
import ./layout { Cut, Face, Waste }
import ./length { Units, mm }
import ./lettering { allowed_length, line_height }
import ./wrap { Wrap }

const least_type = 5 * mm / 2
const type_beside = 27 * mm / 10
const shortest_pointer = 5 * mm

pub fn depth_captions(wrap: Wrap, face: Face, units: Units) -> List<Caption> {
  marks = wrap.marks(face)
  var words = (face_captions(wrap, face, units) + [fold_caption(wrap)]).map(it => it.allowance())
  var depths = marks.waste.filter_map(
    waste => some(inside(try depth_text(waste.cut, units), waste, marks.outline, words))
  )
  words.append(depths.filter(it => it.type_size() >= least_type).map(it => it.allowance()))

  for edit depth in depths {
    if depth.type_size() >= least_type { continue }

    // A small timber may have no room for it anywhere else.
    depth = beside(depth, wrap, face, words) else continue
    words.push(depth.room)
    if depth.pointer is some(pointer) { words.push(pointer.bounds()) }
  }

  depths
}

// Where the depths that are beside their cuts are, and their pointers. This has both units' places,
// so that switching units can't change which sheets print.
pub fn depths_beside_cuts(wrap: Wrap) -> List<Area> {
  var areas = List<Area>()
  for face in Face.all {
    for depth in Units.all.flat_map(units => depth_captions(wrap, face, units)) {
      if depth.pointer is some(pointer) { areas.extend([depth.allowance(), pointer.bounds()]) }
    }
  }

  areas
}

fn depth_text(cut: Cut, units: Units) -> Text? {
  match cut {
    :pared(depth) => "Cut {units.show(depth)} deep"
    :mortised(depth) => "Mortise, {units.show(depth)} deep from this face"
    :mortised_through => "Mortise, right through"
    :sawn_off => none
  }
}

// Writes in whichever part of the waste takes the largest type, off other words and off the mortise
// that's in a housing.
fn inside(text: Str, waste: Waste, outline: Area, words: [Area]) -> Caption {
  var rooms: List<Area> = if waste.is_mortise() {
    [waste.area]
  } else {
    strips_round(outline, waste.area)
  }

  for other in words { rooms = rooms.flat_map(room => strips_round(other, room)) }

  best = rooms
    .map(room => Caption { role: :depth, text, room })
    .max_by(it => (it.type_size(), it.room.x.size() * it.room.y.size()))
  best else Caption { role: :depth, text, room: waste.area }
}

// The parts of an area on each side of an obstacle, or all of it if they don't overlap.
fn strips_round(obstacle: Area, area: Area) -> List<Area> {
  if not area.overlaps(obstacle) { return [area] }

  [
    Area(Span(area.x.from, obstacle.x.from), area.y),
    Area(Span(obstacle.x.to, area.x.to), area.y),
    Area(area.x, Span(area.y.from, obstacle.y.from)),
    Area(area.x, Span(obstacle.y.to, area.y.to)),
  ].filter(strip => not strip.is_empty())
}

// Moves a cramped caption to the nearest place on its face that's off all words, lines and holes,
// and points back to where it was.
fn beside(cramped: Caption, wrap: Wrap, face: Face, words: [Area]) -> Caption? {
  (cut, panel) = (cramped.room, wrap.panel(face).grown(-mm))
  taken =
    (lines_and_holes(wrap, face) + words).map(it => it.grown(mm)) + [cut.grown(shortest_pointer)]
  (long, short) = (allowed_length(cramped.text, type_beside), line_height(type_beside))

  var rooms = List<Area>()
  for (width, height) in [(long, short), (short, long)] {
    rows = places(height, cut.y.middle(), panel.y, taken.map(it => it.y))
    for x in places(width, cut.x.middle(), panel.x, taken.map(it => it.x)) {
      rooms.append(rows.map(y => Area(x, y)).filter(room => not taken.any(it => it.overlaps(room))))
    }
  }

  // In the mortise, a housing's depth could be taken for the mortise's.
  mortises = wrap.marks(face).waste.filter(it => it.is_mortise())
  room = try rooms.min_by(room => {
    span = pointer_between(room, cut).bounds()
    (
      mortises.any(it => it.area.overlaps(room)),
      words.any(it => it.overlaps(span)),
      span.x.size() + span.y.size(),
      (room.x.middle() - cut.x.middle()).abs() + (room.y.middle() - cut.y.middle()).abs(),
    )
  })

  Caption { ..cramped, room, pointer: pointer_between(room, cut) }
}

// A caption has a white edge, which would rub these out.
fn lines_and_holes(wrap: Wrap, face: Face) -> List<Area> {
  marks = wrap.marks(face)
  marks.waste.filter(it => not it.area.is_empty()).flat_map(it => it.area.sides())
    + marks.outline.sides()
    + [Area(wrap.panel(face).x, Span(0, 0))]
    + marks.holes.map(hole => Area.round(hole, wrap.cross_reach()))
}

// The nearest free place is either centered on the cut, or up against something.
fn places(size: Int, middle: Int, panel: Span, taken: [Span]) -> List<Span> {
  starts =
    taken.flat_map(it => [it.from - size, it.to]) + [middle - size / 2, panel.from, panel.to - size]
  starts.map(start => Span(start, start + size)).filter(it => panel.covers(it))
}

// The tip goes a little way into the cut, so that it isn't on a line that two cuts share.
fn pointer_between(room: Area, cut: Area) -> Pointer {
  inner =
    Area(cut.x.grown(-min(2 * mm, cut.x.size() / 2)), cut.y.grown(-min(2 * mm, cut.y.size() / 2)))
  to = nearest(inner, Point { x: room.x.middle(), y: room.y.middle() })
  Pointer { from: nearest(room, to), to }
}

fn nearest(area: Area, point: Point) -> Point {
  Point { x: point.x.clamp(area.x.from, area.x.to), y: point.y.clamp(area.y.from, area.y.to) }
}
