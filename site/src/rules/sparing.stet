// Which of a wrap's sheets still print when she saves paper.
//
// A mark is in its place on the timber only while paper joins it to the fold and to the line that
// the wrap is set by. So a spare sheet that holds others together can't be left out.
import ./geometry { Area, Point, Span }
import ./layout { Face }
import ./piece { Tile, smallest_piece }
import ./sheets { Sheet }
import ./wrap { Wrap }

// `depths` are those that are written beside their cuts. The search only proposes, and if its
// sheets wouldn't do, none is left out.
pub fn without_spares(laid_out: [Sheet], wrap: Wrap, depths: [Area]) -> List<Sheet> {
  claim result == laid_out.filter(sheet => result.has(sheet))
  claim every sheet in laid_out { result.has(sheet) or not is_needed(sheet, wrap, depths) }
  claim result == laid_out or can_be_set(result, wrap)

  chosen = fewest_sheets(laid_out, wrap, depths)
  kept = laid_out.filter(sheet => chosen.has(sheet) or is_needed(sheet, wrap, depths))
  if can_be_set(kept, wrap) { kept } else { laid_out }
}

fn fewest_sheets(laid_out: [Sheet], wrap: Wrap, depths: [Area]) -> List<Sheet> {
  by_column = laid_out.sorted_by(sheet => (sheet.column, sheet.row))
  tiles = by_column.map(sheet => Tile {
    is_needed: is_needed(sheet, wrap, depths),
    is_anchor: has_setting_line(sheet, wrap),
    distance: nearest_gap(sheet.cell.y, 0),
  })

  piece = smallest_piece(tiles, rows: laid_out.count(sheet => sheet.column == 0))
  (piece else panic("some sheet has the setting line")).map(at => by_column[at])
}

fn is_needed(sheet: Sheet, wrap: Wrap, depths: [Area]) -> Bool {
  not is_spare(sheet, wrap) or depths.any(depth => depth.overlaps(sheet.cell))
}

pub fn is_spare(sheet: Sheet, wrap: Wrap) -> Bool {
  Face.all.all(face => {
    marks = wrap.marks(face)
    not marks.waste.any(waste => waste.area.overlaps(sheet.cell))
      and not marks.holes.any(hole => reaches(hole, wrap.design.joint.peg_diameter, sheet.cell))
  })
}

// A hole is round, so it can be close to a sheet's corner and still miss it.
fn reaches(hole: Point, diameter: Int, cell: Area) -> Bool {
  (across, down) = (nearest_gap(cell.x, hole.x), nearest_gap(cell.y, hole.y))
  4 * (across * across + down * down) < diameter * diameter
}

fn nearest_gap(span: Span, at: Int) -> Int { max(0, max(span.from - at, at - span.to)) }

// The sheets tape into one piece, which can be folded on the reference edge and slid to her mark.
fn can_be_set(kept: [Sheet], wrap: Wrap) -> Bool {
  kept.any(sheet => has_fold(sheet, wrap))
    and kept.any(sheet => has_setting_line(sheet, wrap))
    and is_one_piece(kept)
}

fn has_fold(sheet: Sheet, wrap: Wrap) -> Bool {
  sheet.cell.x.has(0) and sheet.cell.y.within(wrap.along()).size() > 0
}

// Only a reference face counts, since the other two may be cut loose.
fn has_setting_line(sheet: Sheet, wrap: Wrap) -> Bool {
  sheet.cell.y.has(0)
    and [Face.front, Face.side].any(face => sheet.cell.x.within(wrap.panel(face).x).size() > 0)
}

// Tapes on one sheet after another, starting from the first.
fn is_one_piece(kept: [Sheet]) -> Bool {
  var taped: List<Sheet> = kept[..min(kept.size, 1)]
  var loose: List<Sheet> = kept[taped.size..]
  while loose.find_where(sheet => taped.any(other => share_a_join(sheet, other))) is some(at) {
    taped.push(loose.remove(at))
  }

  loose.is_empty()
}

// Sheets that meet at a corner have just one target in common, and could turn about it.
fn share_a_join(one: Sheet, other: Sheet) -> Bool {
  (one.row - other.row).abs() + (one.column - other.column).abs() == 1
}
