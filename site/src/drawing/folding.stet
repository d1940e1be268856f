// A wrap partway through being folded round its timber.
import ../rules/geometry { Span }
import ../rules/layout { Face }
import ../rules/length { Units, mm, to_mm }
import ../rules/wrap { Wrap }
import ./camera { full_size }
import ./shapes { Block, PlumbLine }
import ./solids { Solid, SolidDrawing, Spot, mapping, project, view_box_round }
import ./wrap_drawing { FaceDrawing }

const quarter_turn = 1.5707963267948966

// The paper lies on the timber's front, and each crease is bent by `percent` of a right angle.
pub data Folding { wrap: Wrap, percent: Int }

// Where the paper's x has got to: how far across the front, and how far behind it.
fn Folding.bent(self, x: Int) -> (F64, F64) {
  angle = quarter_turn * F64(@percent) / 100.0
  front = @wrap.panel(:front).x
  on_front = x.clamp(front.from, front.to)
  past = to_mm((x - on_front).abs())
  on_side = min(past, to_mm(@wrap.timber().thickness))
  outward = on_side * angle.cos() + (past - on_side) * (2.0 * angle).cos()
  behind = on_side * angle.sin() + (past - on_side) * (2.0 * angle).sin()
  (to_mm(on_front) + (if x < on_front { -outward } else { outward }), behind)
}

fn Folding.spot(self, x: Int, y: Int) -> Spot {
  hand = @wrap.design.joint.hand
  (across, back) = @bent(x)
  turned = if hand is :beam_on_right { across } else { -across }
  match @wrap.part {
    :post => project(hand, to_mm(@wrap.design.reference_side()) - turned, to_mm(y), back)
    :beam => project(hand, to_mm(y), turned, back)
  }
}

// A point on a face's left edge, and the points a millimeter to its right and below it.
fn Folding.axes(self, face: Face) -> (Spot, Spot, Spot) {
  left = @wrap.panel(face).x.from
  (@spot(left, 0), @spot(left + mm, 0), @spot(left, mm))
}

fn Folding.transform(self, face: Face) -> Text {
  (origin, right, below) = @axes(face)
  "{mapping(origin, right, below)} translate({-to_mm(@wrap.panel(face).x.from)} 0)"
}

// A face that would be drawn mirrored is being seen from behind.
fn Folding.shows_print(self, face: Face) -> Bool {
  (origin, right, below) = @axes(face)
  (right.x - origin.x) * (below.y - origin.y) > (right.y - origin.y) * (below.x - origin.x)
}

fn Folding.corners(self, face: Face) -> List<Spot> {
  (x, y) = (@wrap.panel(face).x, @wrap.along())
  [@spot(x.from, y.from), @spot(x.to, y.from), @spot(x.from, y.to), @spot(x.to, y.to)]
}

fn uncut_timber(wrap: Wrap) -> Solid {
  (covered, back) = (wrap.along(), Span(0, wrap.timber().thickness))
  match wrap.part {
    :post => Solid { along: wrap.design.post_along(), down: covered.grown(40 * mm), back }
    :beam => Solid {
      along: Span(covered.from - 110 * mm, covered.to),
      down: Span(0, wrap.timber().width),
      back,
    }
  }
}

pub view FoldedWrap(folding: Folding, units: Units) {
  (wrap, hand) = (folding.wrap, folding.wrap.design.joint.hand)
  timber = uncut_timber(wrap)
  corners = timber.corners(hand) + Face.all.flat_map(face => folding.corners(face))

  <svg
    class="solids folded"
    viewBox={view_box_round(corners)}
    role="img"
    aria-label="{wrap.part.title}, on its timber"
  >
    for face in Face.all.filter(it => not folding.shows_print(it)) {
      <Block
        class="paper-back"
        transform={folding.transform(face)}
        camera={full_size}
        area={wrap.panel(face)}
      />
    }
    <SolidDrawing class={wrap.part.name} solid={timber} hand={hand}/>
    for face in Face.all.filter(it => folding.shows_print(it)) {
      <g class="wrap" transform={folding.transform(face)}>
        <FaceDrawing wrap={wrap} face={face} units={units}/>
        if face is :front {
          <PlumbLine class="reference-edge" camera={full_size} x={0} y={wrap.along()}/>
        }
      </g>
    }
  </svg>
}
