// Chooses which of a wrap's sheets still print when she saves paper.
//
// Some are needed for what's on them. piece.stet proposes the fewest more that join those up and
// have enough of the datum, and usable.stet checks what it proposes.
import ./geometry { Area }
import ./notes { is_cropped }
import ./piece { Tile, grown_piece }
import ./sheets { Sheet }
import ./spare_sheets { is_spare }
import ./usable { can_be_set, datum_length, datum_quota, is_usable, marked_datums }
import ./wrap { Wrap }

// `depths` are those that are written beside their cuts. Any one of `bore_notes` will do, so a
// spare sheet prints for one only if that can't be helped.
pub fn sheets_to_print(
  laid_out: [Sheet],
  wrap: Wrap,
  depths: [Area],
  bore_notes: [List<Area>],
) -> List<Sheet> {
  require not bore_notes.is_empty()
  claim result == laid_out.filter(sheet => result.has(sheet))
  claim every sheet in laid_out {
    result.has(sheet) or (is_spare(sheet, wrap) and not depths.any(it => it.overlaps(sheet.cell)))
  }

  claim every sheet in laid_out { result.has(sheet) or not has_shoulder(sheet, wrap) }
  claim result == laid_out or is_usable(result, wrap)
  claim any note in bore_notes { not is_cropped(note, cells_left_out(laid_out, result)) }

  needed_anyway = sheets_carrying(depths, laid_out, wrap)
  gaps = cells_left_out(laid_out, needed_anyway)
  if bore_notes.any(note => not is_cropped(note, gaps)) { return needed_anyway }

  choices = bore_notes.map(note => (note, sheets_carrying(depths + note, laid_out, wrap)))
  (note, kept) = choices.min_by(((_, sheets)) => cost(sheets)) else panic("there's a bore note")
  prove every place in note { (depths + note).has(place) }
  prove every place in note {
    every gap in cells_left_out(laid_out, kept) { not gap.overlaps(place) }
  }

  kept
}

fn cost(kept: [Sheet]) -> (Int, Int) { (kept.size, kept.sum(distance_from_datum)) }

pub fn cells_left_out(laid_out: [Sheet], kept: [Sheet]) -> List<Area> {
  laid_out.filter(sheet => not kept.has(sheet)).map(sheet => sheet.cell)
}

// Every mark, the shoulder and these words are whole on the sheets that this returns. If the
// proposal wouldn't do, none is left out.
fn sheets_carrying(words: [Area], laid_out: [Sheet], wrap: Wrap) -> List<Sheet> {
  claim result == laid_out.filter(sheet => result.has(sheet))
  claim every sheet in laid_out {
    result.has(sheet) or (is_spare(sheet, wrap) and not words.any(it => it.overlaps(sheet.cell)))
  }

  claim every sheet in laid_out { result.has(sheet) or not has_shoulder(sheet, wrap) }
  claim result == laid_out or is_usable(result, wrap)
  claim every place in words {
    every gap in cells_left_out(laid_out, result) { not gap.overlaps(place) }
  }

  proposed = propose_piece(words, laid_out, wrap)
  kept = laid_out.filter(sheet => proposed.has(sheet) or is_needed(sheet, wrap, words))
  if can_be_set(kept, wrap) { kept } else { laid_out }
}

// Each sheet is a tile, and the datum on each marked face is a quota.
fn propose_piece(words: [Area], laid_out: [Sheet], wrap: Wrap) -> List<Sheet> {
  datums = marked_datums(wrap)
  by_column = laid_out.sorted_by(sheet => (sheet.column, sheet.row))
  tiles = by_column.map(sheet => Tile {
    is_needed: is_needed(sheet, wrap, words),
    gives: datums.map(datum => datum_length(sheet, datum)),
    distance: distance_from_datum(sheet),
  })

  rows = laid_out.count(sheet => sheet.column == 0)
  piece = grown_piece(tiles, rows, quotas: datums.map(datum_quota))
  (piece else panic("the sheets have all of the datum")).map(at => by_column[at])
}

fn distance_from_datum(sheet: Sheet) -> Int { sheet.cell.y.gap_to(0) }

fn is_needed(sheet: Sheet, wrap: Wrap, words: [Area]) -> Bool {
  not is_spare(sheet, wrap) or has_shoulder(sheet, wrap) or words.any(it => it.overlaps(sheet.cell))
}

// A shoulder that's right on a join has half of its ink on each side.
fn has_shoulder(sheet: Sheet, wrap: Wrap) -> Bool { wrap.part is :beam and sheet.cell.y.has(0) }
