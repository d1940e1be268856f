// A sheet is spare if it has no hatching and no part of a hole inside its dotted line.
import ./geometry { Area, Point }
import ./layout { Face }
import ./sheets { Sheet }
import ./wrap { Wrap }

pub fn is_spare(sheet: Sheet, wrap: Wrap) -> Bool {
  Face.all.all(face => {
    marks = wrap.marks(face)
    not marks.waste.any(waste => waste.area.overlaps(sheet.cell))
      and not marks.holes.any(hole => reaches(hole, wrap.design.joint.peg_diameter, sheet.cell))
  })
}

// A hole is round, so it can be close to a sheet's corner and still miss it.
fn reaches(hole: Point, diameter: Int, cell: Area) -> Bool {
  (across, down) = (cell.x.gap_to(hole.x), cell.y.gap_to(hole.y))
  4 * (across * across + down * down) < diameter * diameter
}

// The point is inside some hatching, or inside a hole's rim.
pub spec fn is_marked(wrap: Wrap, face: Face, x: Int, y: Int) -> Bool {
  (any waste in wrap.marks(face).waste {
    waste.area.x.from < x < waste.area.x.to and waste.area.y.from < y < waste.area.y.to
  })
    or any hole in wrap.marks(face).holes { is_in_hole(hole, wrap.design.joint.peg_diameter, x, y) }
}

pub spec fn is_in_hole(hole: Point, diameter: Int, x: Int, y: Int) -> Bool {
  4 * ((x - hole.x) * (x - hole.x) + (y - hole.y) * (y - hole.y)) < diameter * diameter
}

pub proof fn no_spare_sheet_has_a_mark(sheet: Sheet, wrap: Wrap, face: Face, x: Int, y: Int) {
  spec cell = sheet.cell
  spec diameter = wrap.design.joint.peg_diameter
  claim if not cell.is_empty() and cell.x.has(x) and cell.y.has(y) {
    not (is_spare(sheet, wrap) and is_marked(wrap, face, x, y))
  }

  prove every hole in wrap.marks(face).holes {
    if cell.x.has(x) and cell.y.has(y) and is_in_hole(hole, diameter, x, y) {
      reaches(hole, diameter, cell)
    }
  } by {
    hole_reaches_its_points(hole, diameter, cell, x, y)
  }
}

pub proof fn hole_reaches_its_points(hole: Point, diameter: Size, cell: Area, x: Int, y: Int) {
  claim if is_in_hole(hole, diameter, x, y) {
    (x - hole.x).abs() <= diameter / 2 and (y - hole.y).abs() <= diameter / 2
  }

  claim if cell.x.has(x) and cell.y.has(y) and is_in_hole(hole, diameter, x, y) {
    reaches(hole, diameter, cell)
  }

  // Each way, the cell is no further from the center than the point is.
  (across, down) = (cell.x.gap_to(hole.x), cell.y.gap_to(hole.y))
  squares_keep_their_order(x - hole.x, diameter)
  squares_keep_their_order(y - hole.y, diameter)
  prove if cell.x.has(x) { across * across <= (x - hole.x) * (x - hole.x) }
  prove if cell.y.has(y) { down * down <= (y - hole.y) * (y - hole.y) }
}

proof fn squares_keep_their_order(offset: Int, diameter: Size) {
  claim offset * offset >= 0
  claim if 4 * offset * offset < diameter * diameter { -diameter < 2 * offset < diameter }
}
