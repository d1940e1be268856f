// Which of a wrap's sheets still print when she saves paper.
//
// A mark is in its place on the timber only while paper joins it to the fold and to the line that
// the wrap is set by. So a spare sheet that holds others together can't be left out.
import ./geometry { Area, Span }
import ./notes { is_cropped }
import ./piece { Tile, smallest_piece }
import ./sheets { Sheet }
import ./spare_sheets { is_spare }
import ./usable {
  has_enough_datum, can_be_set, is_usable, datum_quota, datum_length, marked_datums,
}
import ./wrap { Wrap }

// `depths` are those that are written beside their cuts. Any one of `bore_notes` will do, so a
// spare sheet prints for one only if that can't be helped.
pub fn sheets_to_print(
  laid_out: [Sheet],
  wrap: Wrap,
  depths: [Area],
  bore_notes: [List<Area>],
) -> List<Sheet> {
  require not bore_notes.is_empty()
  claim result == laid_out.filter(sheet => result.has(sheet))
  claim every sheet in laid_out {
    result.has(sheet) or (is_spare(sheet, wrap) and not depths.any(it => it.overlaps(sheet.cell)))
  }

  claim every sheet in laid_out { result.has(sheet) or not has_shoulder(sheet, wrap) }
  claim result == laid_out or is_usable(result, wrap)
  claim any note in bore_notes { not is_cropped(note, cells_left_out(laid_out, result)) }

  fewest = without_spares(laid_out, wrap, depths)
  gaps = cells_left_out(laid_out, fewest)
  if bore_notes.any(note => not is_cropped(note, gaps)) { return fewest }

  note = bore_notes.min_by(note => cost(without_spares(laid_out, wrap, depths + note)))
    else panic("there's a bore note")
  kept = without_spares(laid_out, wrap, depths + note)
  prove every place in note { (depths + note).has(place) }
  prove not is_cropped(note, cells_left_out(laid_out, kept))
  kept
}

fn cost(kept: [Sheet]) -> (Int, Int) { (kept.size, kept.sum(distance_from_datum)) }

pub fn cells_left_out(laid_out: [Sheet], kept: [Sheet]) -> List<Area> {
  laid_out.filter(sheet => not kept.has(sheet)).map(sheet => sheet.cell)
}

// `words` have to print whole. The search only proposes, and if its sheets wouldn't do, none is
// left out.
fn without_spares(laid_out: [Sheet], wrap: Wrap, words: [Area]) -> List<Sheet> {
  claim result == laid_out.filter(sheet => result.has(sheet))
  claim every sheet in laid_out {
    result.has(sheet) or (is_spare(sheet, wrap) and not words.any(it => it.overlaps(sheet.cell)))
  }

  claim every sheet in laid_out { result.has(sheet) or not has_shoulder(sheet, wrap) }
  claim result == laid_out or is_usable(result, wrap)

  chosen = fewest_sheets(laid_out, wrap, words)
  kept = laid_out.filter(sheet => chosen.has(sheet) or is_needed(sheet, wrap, words))
  if can_be_set(kept, wrap) { kept } else { laid_out }
}

// The post's lines add to the sheets that its marks would take alone, and reroute them only where
// that saves paper.
fn fewest_sheets(laid_out: [Sheet], wrap: Wrap, words: [Area]) -> List<Sheet> {
  for_marks = search(laid_out, wrap, words, lines: [], favored: [])
  if has_enough_datum(for_marks, wrap) { return for_marks }
  search(laid_out, wrap, words, lines: marked_datums(wrap), favored: for_marks)
}

fn search(
  laid_out: [Sheet],
  wrap: Wrap,
  words: [Area],
  lines: [Span],
  favored: [Sheet],
) -> List<Sheet> {
  by_column = laid_out.sorted_by(sheet => (sheet.column, sheet.row))
  tiles = by_column.map(sheet => Tile {
    is_needed: is_needed(sheet, wrap, words),
    is_favored: favored.has(sheet),
    gives: lines.map(line => datum_length(sheet, line)),
    distance: distance_from_datum(sheet),
  })

  rows = laid_out.count(sheet => sheet.column == 0)
  piece = smallest_piece(tiles, rows, quotas: lines.map(datum_quota))
  (piece else panic("the sheets have all of every line")).map(at => by_column[at])
}

fn distance_from_datum(sheet: Sheet) -> Int { sheet.cell.y.gap_to(0) }

fn is_needed(sheet: Sheet, wrap: Wrap, words: [Area]) -> Bool {
  not is_spare(sheet, wrap) or has_shoulder(sheet, wrap) or words.any(it => it.overlaps(sheet.cell))
}

// A shoulder that's right on a join has half of its ink on each side.
fn has_shoulder(sheet: Sheet, wrap: Wrap) -> Bool { wrap.part is :beam and sheet.cell.y.has(0) }
