// Whether some of a wrap's sheets would do without the rest.
//
// A mark is in its place on the timber only while paper joins it to the fold and to the datum.
import ./geometry { Area, Span }
import ./layout { Face }
import ./length { mm }
import ./sheets { Sheet }
import ./wrap { Wrap }

// The sheets tape into one piece, which can be folded on the reference edge, slid to her mark and
// kept level.
pub spec fn is_usable(kept: [Sheet], wrap: Wrap) -> Bool {
  (every pile: List<Sheet> { holds_on_to(pile, kept) })
    and has_enough_datum(kept, wrap)
    and (any sheet in kept {
      sheet.cell.x.has(0) and sheet.cell.y.within(wrap.along()).size() > 0
    })
    and any sheet in kept {
      sheet.cell.y.has(0)
        and (sheet.cell.x.within(wrap.panel(:front).x).size() > 0
          or sheet.cell.x.within(wrap.panel(:side).x).size() > 0)
    }
}

// If only some of the sheets are in the pile, one of those is next to one that isn't.
spec fn holds_on_to(pile: [Sheet], kept: [Sheet]) -> Bool {
  (every sheet in kept { pile.has(sheet) })
    or (every sheet in kept { not pile.has(sheet) })
    or any one in kept {
      any other in kept {
        pile.has(one) and not pile.has(other) and are_neighbors(one, other)
      }
    }
}

spec fn are_neighbors(one: Sheet, other: Sheet) -> Bool {
  (one.row == other.row and (one.column == other.column + 1 or other.column == one.column + 1))
    or (one.column == other.column and (one.row == other.row + 1 or other.row == one.row + 1))
}

pub fn can_be_set(kept: [Sheet], wrap: Wrap) -> Bool {
  claim if result { is_usable(kept, wrap) }

  kept.any(sheet => has_fold(sheet, wrap))
    and kept.any(sheet => has_reference_datum(sheet, wrap))
    and has_enough_datum(kept, wrap)
    and is_one_piece(kept)
}

fn has_fold(sheet: Sheet, wrap: Wrap) -> Bool {
  sheet.cell.x.has(0) and sheet.cell.y.within(wrap.along()).size() > 0
}

// Only a reference face counts, since the other two may be cut loose.
fn has_reference_datum(sheet: Sheet, wrap: Wrap) -> Bool {
  sheet.cell.y.has(0)
    and [Face.front, Face.side].any(face => sheet.cell.x.within(wrap.panel(face).x).size() > 0)
}

// The datum, across each face of the post that has hatching or a hole.
pub fn marked_datums(wrap: Wrap) -> List<Span> {
  marked = Face.all.filter(face => {
    marks = wrap.marks(face)
    wrap.part is :post
      and (not marks.holes.is_empty() or marks.waste.any(waste => not waste.area.is_empty()))
  })

  marked.map(face => wrap.panel(face).x)
}

pub fn datum_quota(datum: Span) -> Int { min(40 * mm, datum.size()) }

// A datum that's right on a join is counted just once, for the sheet below.
pub fn datum_length(sheet: Sheet, datum: Span) -> Int {
  Area { x, y } = sheet.cell
  if y.from <= 0 < y.to { max(0, x.within(datum).size()) } else { 0 }
}

fn has_enough_datum(kept: [Sheet], wrap: Wrap) -> Bool {
  marked_datums(wrap)
    .all(datum => kept.sum(sheet => datum_length(sheet, datum)) >= datum_quota(datum))
}

// Tapes on one sheet after another, starting from the first.
pub fn is_one_piece(kept: [Sheet]) -> Bool {
  claim if result {
    every pile: List<Sheet> { holds_on_to(pile, kept) }
  }

  var taped: List<Sheet> = kept[..min(kept.size, 1)]
  var loose: List<Sheet> = kept[taped.size..]
  while loose.find_where(sheet => taped.any(other => share_a_join(sheet, other))) is some(at) {
    invariant every pile: List<Sheet> { holds_on_to(pile, taped) }
    invariant every sheet: Sheet { kept.has(sheet) == (taped.has(sheet) or loose.has(sheet)) }

    taped.push(loose.remove(at))
  }

  loose.is_empty()
}

// Sheets that meet at a corner have just one target in common, and could turn about it.
fn share_a_join(one: Sheet, other: Sheet) -> Bool {
  (one.row - other.row).abs() + (one.column - other.column).abs() == 1
}
