// Where a sheet's alignment marks go.
import ./geometry { Area, Point }
import ./layout { Face }
import ./length { mm }
import ./sheets { Sheet }
import ./wrap { Wrap }

// Targets that are a stride apart don't touch, and seven strides are under half of any join.
const stride = 10 * mm
const strides = [1, 2, 3, 4, 5, 6, 7]

// There's one on each corner of the dotted line. Where a hole is in the way, there's one further
// along each of that corner's two sides instead, and the sheet across that side has it too.
pub fn targets_on(sheet: Sheet, wrap: Wrap) -> List<Point> {
  // No target can be taken for the place to bore.
  claim every target in result { is_off_every_hole(wrap, target) }

  // Nor is one left out without that reason.
  claim every corner in sheet.corners() {
    if is_off_every_hole(wrap, corner) { result.has(corner) }
  }

  sheet.corners().flat_map(corner => targets_for(corner, sheet.cell, wrap))
}

fn targets_for(corner: Point, cell: Area, wrap: Wrap) -> List<Point> {
  claim every target in result { is_off_every_hole(wrap, target) }
  claim if is_off_every_hole(wrap, corner) { result == [corner] }

  if is_clear(wrap, corner) { return [corner] }

  right = if corner.x == cell.x.from { stride } else { -stride }
  down = if corner.y == cell.y.from { stride } else { -stride }
  sides = [
    strides.map(count => Point { ..corner, x: corner.x + count * right }),
    strides.map(count => Point { ..corner, y: corner.y + count * down }),
  ]
  sides.filter_map(side => side.first_where(spot => is_clear(wrap, spot)))
}

fn is_clear(wrap: Wrap, spot: Point) -> Bool {
  claim result == is_off_every_hole(wrap, spot)

  holes = wrap.marks(:front).holes + wrap.marks(:back).holes
  reach = wrap.design.joint.peg_diameter / 2 + 8 * mm
  holes.all(hole => (hole.x - spot.x).abs() > reach or (hole.y - spot.y).abs() > reach)
}

// A hole's cross reaches 3 mm past its rim, and a target's reaches 4.5 mm from its center.
spec fn is_off_every_hole(wrap: Wrap, target: Point) -> Bool {
  every face: Face {
    every hole in wrap.marks(face).holes {
      apart = max((hole.x - target.x).abs(), (hole.y - target.y).abs())
      apart > wrap.design.joint.peg_diameter / 2 + 8 * mm
    }
  }
}
