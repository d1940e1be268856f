// These tests fold each wrap round a model of its timber, and look at where the marks end up.
import ./design { Entry, Hand }
import ./samples { area, point, sample }

// A place in the shop, as seen from the front, measured from the top front corner of the shoulder.
data Place { right: Int, down: Int, back: Int }

// Lays paper on the front of a timber, between `front.from` and `front.to`, and folds its ends
// round.
// Returns where the paper's x lands: how far rightward, and how far back.
fn fold(x: Int, front: Span, thickness: Int) -> (Int, Int) {
  if x > front.to + thickness { return (front.to - (x - front.to - thickness), thickness) }
  if x > front.to { return (front.to, x - front.to) }
  if x < front.from - thickness {
    return (front.from + (front.from - thickness - x), thickness)
  }

  if x < front.from { return (front.from, front.from - x) }
  (x, 0)
}

fn on_post(design: Design, x: Int, y: Int) -> Place {
  joint = design.joint
  toward_beam = if joint.hand is :beam_on_right { 1 } else { -1 }
  toward_edge = if joint.entry is :reference_side { toward_beam } else { -toward_beam }
  (right, back) = fold(x, Span.between(0, -toward_edge * design.post.width), design.post.thickness)
  Place { right: toward_edge * joint.housing.floor + right, down: y, back }
}

// The paper is given a quarter turn, so that its foot points at the post.
fn on_beam(design: Design, x: Int, y: Int) -> Place {
  turn = if design.joint.hand is :beam_on_right { -1 } else { 1 }
  (across, back) = fold(x, Span.between(0, -turn * design.beam.width), design.beam.thickness)
  Place { right: turn * y, down: -turn * across, back }
}

fn varied(hand: Hand, entry: Entry, extra: (u16, u16, u16, u16)) -> Design {
  var design = sample()
  (design.joint.hand, design.joint.entry) = (hand, entry)
  if entry is :reference_side { design.joint.housing.floor = 15 * mm }
  design.post.width += extra.0
  design.post.thickness += extra.1
  design.beam.width += extra.2
  design.beam.thickness += extra.3
  design
}

test "once folded, the holes line up but for the drawbore" (
  hand: Hand,
  entry: Entry,
  extra: (u16, u16, u16, u16),
) {
  design = varied(hand, entry, extra)
  inward = if hand is :beam_on_right { -mm } else { mm }
  for face in [Face.front, :back] {
    in_post = Wrap { design, part: :post }.marks(face).holes[1]
    in_tenon = Wrap { design, part: :beam }.marks(face).holes[1]
    behind = if face is :back { 1 } else { 0 }
    expect on_post(design, in_post.x, in_post.y)
      == Place { right: 55 * inward, down: 140 * mm, back: behind * design.post.thickness }
    expect on_beam(design, in_tenon.x, in_tenon.y)
      == Place { right: 52 * inward, down: 140 * mm, back: behind * design.beam.thickness }
  }
}

test "once folded, the mortise faces the beam and lines up with the tenon" (
  hand: Hand,
  entry: Entry,
  extra: (u16, u16, u16, u16),
) {
  design = varied(hand, entry, extra)
  all_waste = Face.all.flat_map(face => Wrap { design, part: :post }.marks(face).waste)
  [mortise] = all_waste.filter(waste => waste.cut is :mortised(_)) else panic("there's one mortise")
  surface = design.housing_depth() * (if hand is :beam_on_right { 1 } else { -1 })
  mouth = [mortise.area.x.from, mortise.area.x.to].map(x => on_post(design, x, mortise.area.y.from))
  expect mouth.sorted_by(it => it.back)
    == [40, 78].map(back => Place { right: surface, down: 20 * mm, back: back * mm })

  for face in Face.all {
    tenon = Wrap { design, part: :beam }.marks(face).outline
    corners = [tenon.x.from, tenon.x.to].map(x => on_beam(design, x, 0))
    if face.is_bored() {
      expect corners.map(it => it.down).sorted() == [20 * mm, 190 * mm]
    } else {
      expect corners.map(it => it.back).sorted() == [40 * mm, 78 * mm]
    }
  }
}

test "a wrap is as long as its timber's girth" {
  wrap = Wrap { design: sample(), part: :post }
  expect wrap.bounds() == area(-400, 400, -14, 214)
  expect wrap.panel(:far) == area(205, 400, -14, 214)
  expect wrap.marks(:back).holes == [point(-333, 65), point(-328, 140)]
}
