// Where a sheet's alignment marks go, and how a wrap is split so that there's room for them.
import ./geometry { Area, Point }
import ./layout { Face }
import ./length { mm }
import ./sheets { Paper, Sheet, is_sheet_sized, is_tiling, shifted_splits, split }
import ./wrap { Wrap }

// Targets that are a stride apart don't touch.
const stride = 10 * mm
const least_apart = 40 * mm

// The sheets are centered on the wrap, unless holes would then leave a side of one without its two
// targets. This is none if no shift mends that.
pub fn split_round_holes(wrap: Wrap, paper: Paper) -> List<Sheet>? {
  claim never panics
  claim if result is some(found) { is_laid_out(found, wrap, paper) }

  (centered, holes) = (split(wrap.bounds(), paper), hole_areas(wrap))
  if has_room_for_targets(centered, holes) { return centered }

  shifted = shifted_splits(wrap.bounds(), paper)
  shifted.sorted_by(it => it.size).first_where(it => has_room_for_targets(it, holes))
}

pub spec fn is_laid_out(found: [Sheet], wrap: Wrap, paper: Paper) -> Bool {
  is_tiling(found, wrap.bounds(), paper) and has_room_for_targets(found, hole_areas(wrap))
}

fn has_room_for_targets(laid_out: [Sheet], holes: [Area]) -> Bool {
  claim never panics
  claim if result {
    every sheet in laid_out {
      every side in sheet.cell.sides() { pair_on(side, holes).size == 2 }
    }
  }

  laid_out.all(sheet => sheet.cell.sides().all(side => pair_on(side, holes).size == 2))
}

// There's one on each corner of the dotted line. Where a hole is in the way, there's one further
// along each of that corner's two sides instead, and the sheet across that side has it too.
pub fn targets_on(sheet: Sheet, wrap: Wrap) -> List<Point> {
  claim never panics

  // No target can be taken for the place to bore.
  claim every target in result { is_off_every_hole(wrap, target) }

  // Nor is one left out without that reason.
  claim every corner in sheet.corners() {
    if is_off_every_hole(wrap, corner) { result.has(corner) }
  }

  // A side's pair depends on nothing but that side and the holes, so neighbors agree on it.
  claim every side in sheet.cell.sides() {
    every target in pair_on(side, hole_areas(wrap)) { result.has(target) }
  }

  (corners, holes) = (sheet.corners(), hole_areas(wrap))
  moved =
    sheet.cell.sides().flat_map(side => pair_on(side, holes)).filter(it => not corners.has(it))
  corners.filter(corner => is_clear(corner, holes)) + moved
}

// The clear spots that are nearest to a side's two ends, or neither if they're too close together.
fn pair_on(side: Area, holes: [Area]) -> List<Point> {
  proved require is_sheet_sized(side)
  claim never panics
  claim every target in result { side.has(target) and is_clear(target, holes) }
  claim result.size <= 2
  claim if result is [a, b] { max(b.x - a.x, b.y - a.y) >= least_apart }

  var start = 0, end = max(side.x.size(), side.y.size())
  while end - start >= least_apart {
    (first, last) = (spot_along(side, start), spot_along(side, end))
    if not is_clear(first, holes) {
      start += stride
    } else if not is_clear(last, holes) {
      end -= stride
    } else {
      return [first, last]
    }
  }

  []
}

fn spot_along(side: Area, distance: Int) -> Point {
  Point {
    x: side.x.from + min(distance, side.x.size()),
    y: side.y.from + min(distance, side.y.size()),
  }
}

fn is_clear(spot: Point, holes: [Area]) -> Bool { not holes.any(hole => hole.has(spot)) }

// Where a target's center can't go.
fn hole_areas(wrap: Wrap) -> List<Area> {
  claim every spot: Point { is_clear(spot, result) == is_off_every_hole(wrap, spot) }

  holes = wrap.marks(:front).holes + wrap.marks(:back).holes
  reach = wrap.design.joint.peg_diameter / 2 + 8 * mm
  holes.map(hole => Area.round(hole, reach))
}

// Sheets that are side by side, or one above the other, have two targets in common on their join,
// at least 40 mm apart.
pub proof fn neighbors_share_two_targets(
  found: [Sheet],
  wrap: Wrap,
  paper: Paper,
  one: Sheet,
  other: Sheet,
) {
  require is_laid_out(found, wrap, paper) and found.has(one) and found.has(other)
  require (other.row == one.row and other.column == one.column + 1)
    or (other.row == one.row + 1 and other.column == one.column)

  spec join = one.cell.within(other.cell)
  claim if targets_on(one, wrap) returns mine and targets_on(other, wrap) returns theirs {
    any a in mine {
      any b in mine {
        theirs.has(a)
          and theirs.has(b)
          and join.has(a)
          and join.has(b)
          and max(b.x - a.x, b.y - a.y) >= 40 * mm
      }
    }
  }

  prove one.cell.sides().has(join) and other.cell.sides().has(join)
  pair = pair_on(join, hole_areas(wrap))
  prove pair.size == 2
  prove targets_on(one, wrap).has(pair[0]) and targets_on(one, wrap).has(pair[1])
  prove targets_on(other, wrap).has(pair[0]) and targets_on(other, wrap).has(pair[1])
}

// A hole's cross reaches 3 mm past its rim, and a target's reaches 4.5 mm from its center.
spec fn is_off_every_hole(wrap: Wrap, target: Point) -> Bool {
  every face: Face {
    every hole in wrap.marks(face).holes {
      apart = max((hole.x - target.x).abs(), (hole.y - target.y).abs())
      apart > wrap.design.joint.peg_diameter / 2 + 8 * mm
    }
  }
}
