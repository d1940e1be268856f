// Which of a wrap's sheets still print when she saves paper.
//
// A mark is in its place on the timber only while paper joins it to the fold and to the line that
// the wrap is set by. So a spare sheet that holds others together can't be left out.
import ./geometry { Area, Point, Span }
import ./layout { Face }
import ./length { mm }
import ./notes { is_cut }
import ./piece { Tile, smallest_piece }
import ./sheets { Sheet }
import ./wrap { Wrap }

// `depths` are those that are written beside their cuts. Any one of `bore_notes` will do, so a
// spare sheet prints for one only if that can't be helped.
pub fn sheets_to_print(
  laid_out: [Sheet],
  wrap: Wrap,
  depths: [Area],
  bore_notes: [List<Area>],
) -> List<Sheet> {
  require not bore_notes.is_empty()
  claim result == laid_out.filter(sheet => result.has(sheet))
  claim every sheet in laid_out {
    result.has(sheet) or (is_spare(sheet, wrap) and not depths.any(it => it.overlaps(sheet.cell)))
  }

  claim every sheet in laid_out { result.has(sheet) or not has_shoulder(sheet, wrap) }
  claim result == laid_out or is_usable(result, wrap)
  claim any note in bore_notes { not is_cut(note, cells_left_out(laid_out, result)) }

  fewest = without_spares(laid_out, wrap, depths)
  gaps = cells_left_out(laid_out, fewest)
  if bore_notes.any(note => not is_cut(note, gaps)) { return fewest }

  note = bore_notes.min_by(note => cost(without_spares(laid_out, wrap, depths + note)))
    else panic("there's a bore note")
  kept = without_spares(laid_out, wrap, depths + note)
  prove every place in note { (depths + note).has(place) }
  prove not is_cut(note, cells_left_out(laid_out, kept))
  kept
}

fn cost(kept: [Sheet]) -> (Int, Int) { (kept.size, kept.sum(distance_from_line)) }

pub fn cells_left_out(laid_out: [Sheet], kept: [Sheet]) -> List<Area> {
  laid_out.filter(sheet => not kept.has(sheet)).map(sheet => sheet.cell)
}

// `words` have to print whole. The search only proposes, and if its sheets wouldn't do, none is
// left out.
fn without_spares(laid_out: [Sheet], wrap: Wrap, words: [Area]) -> List<Sheet> {
  claim result == laid_out.filter(sheet => result.has(sheet))
  claim every sheet in laid_out {
    result.has(sheet) or (is_spare(sheet, wrap) and not words.any(it => it.overlaps(sheet.cell)))
  }

  claim every sheet in laid_out { result.has(sheet) or not has_shoulder(sheet, wrap) }
  claim result == laid_out or is_usable(result, wrap)

  chosen = fewest_sheets(laid_out, wrap, words)
  kept = laid_out.filter(sheet => chosen.has(sheet) or is_needed(sheet, wrap, words))
  if can_be_set(kept, wrap) { kept } else { laid_out }
}

// The post's lines add to the sheets that its marks would take alone, and reroute them only where
// that saves paper.
fn fewest_sheets(laid_out: [Sheet], wrap: Wrap, words: [Area]) -> List<Sheet> {
  for_marks = search(laid_out, wrap, words, lines: [], favored: [])
  if can_be_leveled(for_marks, wrap) { return for_marks }
  search(laid_out, wrap, words, lines: level_lines(wrap), favored: for_marks)
}

fn search(
  laid_out: [Sheet],
  wrap: Wrap,
  words: [Area],
  lines: [Span],
  favored: [Sheet],
) -> List<Sheet> {
  by_column = laid_out.sorted_by(sheet => (sheet.column, sheet.row))
  tiles = by_column.map(sheet => Tile {
    is_needed: is_needed(sheet, wrap, words),
    is_favored: favored.has(sheet),
    gives: lines.map(line => length_inside(sheet, line)),
    distance: distance_from_line(sheet),
  })

  rows = laid_out.count(sheet => sheet.column == 0)
  piece = smallest_piece(tiles, rows, quotas: lines.map(least_length))
  (piece else panic("the sheets have all of every line")).map(at => by_column[at])
}

fn distance_from_line(sheet: Sheet) -> Int { nearest_gap(sheet.cell.y, 0) }

fn is_needed(sheet: Sheet, wrap: Wrap, words: [Area]) -> Bool {
  not is_spare(sheet, wrap) or has_shoulder(sheet, wrap) or words.any(it => it.overlaps(sheet.cell))
}

// A shoulder that's right on a join has half of its ink on each side.
fn has_shoulder(sheet: Sheet, wrap: Wrap) -> Bool { wrap.part is :beam and sheet.cell.y.has(0) }

// The top-of-beam line, across each face of the post that has hatching or a hole.
fn level_lines(wrap: Wrap) -> List<Span> {
  marked = Face.all.filter(face => {
    marks = wrap.marks(face)
    wrap.part is :post
      and (not marks.holes.is_empty() or marks.waste.any(waste => not waste.area.is_empty()))
  })

  marked.map(face => wrap.panel(face).x)
}

fn least_length(line: Span) -> Int { min(40 * mm, line.size()) }

// A line that's right on a join is counted just once, for the sheet below.
fn length_inside(sheet: Sheet, line: Span) -> Int {
  Area { x, y } = sheet.cell
  if y.from <= 0 < y.to { max(0, x.within(line).size()) } else { 0 }
}

fn can_be_leveled(kept: [Sheet], wrap: Wrap) -> Bool {
  level_lines(wrap).all(line => kept.sum(sheet => length_inside(sheet, line)) >= least_length(line))
}

pub fn is_spare(sheet: Sheet, wrap: Wrap) -> Bool {
  Face.all.all(face => {
    marks = wrap.marks(face)
    not marks.waste.any(waste => waste.area.overlaps(sheet.cell))
      and not marks.holes.any(hole => reaches(hole, wrap.design.joint.peg_diameter, sheet.cell))
  })
}

// A hole is round, so it can be close to a sheet's corner and still miss it.
fn reaches(hole: Point, diameter: Int, cell: Area) -> Bool {
  (across, down) = (nearest_gap(cell.x, hole.x), nearest_gap(cell.y, hole.y))
  4 * (across * across + down * down) < diameter * diameter
}

fn nearest_gap(span: Span, at: Int) -> Int { max(0, max(span.from - at, at - span.to)) }

// The sheets tape into one piece, which can be folded on the reference edge, slid to her mark and
// kept level.
pub spec fn is_usable(kept: [Sheet], wrap: Wrap) -> Bool {
  (every pile: List<Sheet> { holds_on_to(pile, kept) })
    and can_be_leveled(kept, wrap)
    and (any sheet in kept {
      sheet.cell.x.has(0) and sheet.cell.y.within(wrap.along()).size() > 0
    })
    and any sheet in kept {
      sheet.cell.y.has(0)
        and (sheet.cell.x.within(wrap.panel(:front).x).size() > 0
          or sheet.cell.x.within(wrap.panel(:side).x).size() > 0)
    }
}

// If only some of the sheets are in the pile, one of those is next to one that isn't.
spec fn holds_on_to(pile: [Sheet], kept: [Sheet]) -> Bool {
  (every sheet in kept { pile.has(sheet) })
    or (every sheet in kept { not pile.has(sheet) })
    or any one in kept {
      any other in kept {
        pile.has(one) and not pile.has(other) and are_neighbors(one, other)
      }
    }
}

spec fn are_neighbors(one: Sheet, other: Sheet) -> Bool {
  (one.row == other.row and (one.column == other.column + 1 or other.column == one.column + 1))
    or (one.column == other.column and (one.row == other.row + 1 or other.row == one.row + 1))
}

fn can_be_set(kept: [Sheet], wrap: Wrap) -> Bool {
  claim if result { is_usable(kept, wrap) }

  kept.any(sheet => has_fold(sheet, wrap))
    and kept.any(sheet => has_setting_line(sheet, wrap))
    and can_be_leveled(kept, wrap)
    and is_one_piece(kept)
}

fn has_fold(sheet: Sheet, wrap: Wrap) -> Bool {
  sheet.cell.x.has(0) and sheet.cell.y.within(wrap.along()).size() > 0
}

// Only a reference face counts, since the other two may be cut loose.
fn has_setting_line(sheet: Sheet, wrap: Wrap) -> Bool {
  sheet.cell.y.has(0)
    and [Face.front, Face.side].any(face => sheet.cell.x.within(wrap.panel(face).x).size() > 0)
}

// Tapes on one sheet after another, starting from the first.
fn is_one_piece(kept: [Sheet]) -> Bool {
  claim if result {
    every pile: List<Sheet> { holds_on_to(pile, kept) }
  }

  var taped: List<Sheet> = kept[..min(kept.size, 1)]
  var loose: List<Sheet> = kept[taped.size..]
  while loose.find_where(sheet => taped.any(other => share_a_join(sheet, other))) is some(at) {
    invariant every pile: List<Sheet> { holds_on_to(pile, taped) }
    invariant every sheet: Sheet { kept.has(sheet) == (taped.has(sheet) or loose.has(sheet)) }

    taped.push(loose.remove(at))
  }

  loose.is_empty()
}

// Sheets that meet at a corner have just one target in common, and could turn about it.
fn share_a_join(one: Sheet, other: Sheet) -> Bool {
  (one.row - other.row).abs() + (one.column - other.column).abs() == 1
}

// The point is inside some hatching, or inside a hole's rim.
pub spec fn is_marked(wrap: Wrap, face: Face, x: Int, y: Int) -> Bool {
  (any waste in wrap.marks(face).waste {
    waste.area.x.from < x < waste.area.x.to and waste.area.y.from < y < waste.area.y.to
  })
    or any hole in wrap.marks(face).holes { is_in_hole(hole, wrap.design.joint.peg_diameter, x, y) }
}

pub spec fn is_in_hole(hole: Point, diameter: Int, x: Int, y: Int) -> Bool {
  4 * ((x - hole.x) * (x - hole.x) + (y - hole.y) * (y - hole.y)) < diameter * diameter
}

pub proof fn no_spare_sheet_has_a_mark(sheet: Sheet, wrap: Wrap, face: Face, x: Int, y: Int) {
  spec cell = sheet.cell
  spec diameter = wrap.design.joint.peg_diameter
  claim if not cell.is_empty() and cell.x.has(x) and cell.y.has(y) {
    not (is_spare(sheet, wrap) and is_marked(wrap, face, x, y))
  }

  prove every hole in wrap.marks(face).holes {
    if cell.x.has(x) and cell.y.has(y) and is_in_hole(hole, diameter, x, y) {
      reaches(hole, diameter, cell)
    }
  } by {
    hole_reaches_its_points(hole, diameter, cell, x, y)
  }
}

pub proof fn hole_reaches_its_points(hole: Point, diameter: Size, cell: Area, x: Int, y: Int) {
  claim if is_in_hole(hole, diameter, x, y) {
    (x - hole.x).abs() <= diameter / 2 and (y - hole.y).abs() <= diameter / 2
  }

  claim if cell.x.has(x) and cell.y.has(y) and is_in_hole(hole, diameter, x, y) {
    reaches(hole, diameter, cell)
  }

  // Each way, the cell is no further from the center than the point is.
  (across, down) = (nearest_gap(cell.x, hole.x), nearest_gap(cell.y, hole.y))
  squares_keep_their_order(x - hole.x, diameter)
  squares_keep_their_order(y - hole.y, diameter)
  prove if cell.x.has(x) { across * across <= (x - hole.x) * (x - hole.x) }
  prove if cell.y.has(y) { down * down <= (y - hole.y) * (y - hole.y) }
}

proof fn squares_keep_their_order(offset: Int, diameter: Size) {
  claim offset * offset >= 0
  claim if 4 * offset * offset < diameter * diameter { -diameter < 2 * offset < diameter }
}
