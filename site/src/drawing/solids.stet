// Blocks of wood, seen from in front, above and the beam's side. The picture is in millimeters.
import ../rules/design { Hand }
import ../rules/geometry { Span }
import ../rules/length { to_mm }

pub data Spot { x: F64, y: F64 }
pub data Solid { along: Span, down: Span, back: Span }

// These angles are in radians.
const swing = 0.66
const tilt = 0.38

pub fn project(hand: Hand, along: F64, down: F64, back: F64) -> Spot {
  toward_beam = back * swing.sin() - along * swing.cos()
  away = back * swing.cos() + along * swing.sin()
  Spot {
    x: if hand is :beam_on_right { toward_beam } else { -toward_beam },
    y: down * tilt.cos() - away * tilt.sin(),
  }
}

// The SVG transform that takes (0, 0), (1, 0) and (0, 1) to these spots.
pub fn mapping(origin: Spot, x: Spot, y: Spot) -> Text {
  "matrix({x.x - origin.x} {x.y - origin.y} {y.x - origin.x} {y.y - origin.y} {origin.x} {origin.y})"
}

pub fn view_box_round(spots: [Spot]) -> Text {
  (xs, ys) = (spots.map(spot => spot.x), spots.map(spot => spot.y))
  (left, top) = (xs.min() else 0.0, ys.min() else 0.0)
  (width, height) = ((xs.max() else 0.0) - left, (ys.max() else 0.0) - top)
  "{left - width * 0.05} {top - height * 0.05} {width * 1.1} {height * 1.1}"
}

// A corner's index has a bit for each direction: 4 for along, 2 for down and 1 for back.
pub fn Solid.corners(self, hand: Hand) -> List<Spot> {
  var corners = List<Spot>()
  for along in [@along.from, @along.to] {
    for down in [@down.from, @down.to] {
      for back in [@back.from, @back.to] {
        corners.push(project(hand, to_mm(along), to_mm(down), to_mm(back)))
      }
    }
  }

  corners
}

table Facet    | corners: [Int] {
  facing_beam  | [0, 1, 3, 2]
  facing_up    | [0, 1, 5, 4]
  facing_front | [0, 2, 6, 4]
}

// Draw the farthest solids first.
pub view SolidDrawing(solid: Solid, hand: Hand, ...g) {
  if solid.along.size() < 0 or solid.down.size() <= 0 or solid.back.size() <= 0 { return }

  corners = solid.corners(hand)
  <g ...>
    for facet in Facet.all {
      <polygon
        class={facet.name}
        points={facet.corners.map(i => "{corners[i].x},{corners[i].y}").join(" ")}
      />
    }
  </g>
}
