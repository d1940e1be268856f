// Where a sheet's alignment marks go.
import ./geometry { Area, Point }
import ./layout { Face }
import ./length { mm }
import ./sheets { Sheet }
import ./wrap { Wrap }

pub fn targets_on(sheet: Sheet, wrap: Wrap) -> List<Point> {
  // No target can be taken for the place to bore.
  claim every target in result { is_off_every_hole(wrap, target) }

  // Nor is one left out without that reason.
  claim every corner in sheet.corners() {
    if is_off_every_hole(wrap, corner) { result.has(corner) }
  }

  sheet.corners()
}

// A hole's cross reaches 3 mm past its rim, and a target's reaches 4.5 mm from its center.
spec fn is_off_every_hole(wrap: Wrap, target: Point) -> Bool {
  every face: Face {
    every hole in wrap.marks(face).holes {
      apart = max((hole.x - target.x).abs(), (hole.y - target.y).abs())
      apart > wrap.design.joint.peg_diameter / 2 + 8 * mm
    }
  }
}
