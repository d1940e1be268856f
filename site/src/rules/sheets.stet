// Splits a drawing over sheets of paper, without ever scaling it.
//
// The drawing is cut into equal cells. Each sheet shows its cell and a lap of the cells round it.
import json { Json }
import ./geometry { Area, Point, Span }
import ./length { inch, mm }

// This is wider than any browser's own margin, so none of them has a reason to shrink a sheet.
const unprinted = 13 * mm

// The check rulers go in a strip down the left of a sheet, and another along its foot.
pub const side_strip = 9 * mm
pub const foot_strip = 20 * mm
pub const lap = 5 * mm

pub table Paper | label: Str | width: Int    | height: Int {
  letter        | "Letter"   | 17 * inch / 2 | 11 * inch
  tabloid       | "Tabloid"  | 11 * inch     | 17 * inch
  a4            | "A4"       | 210 * mm      | 297 * mm
  a3            | "A3"       | 297 * mm      | 420 * mm
}

pub Paper is Json

// A sheet that's turned is read sideways. The printer gets every sheet upright.
pub data Format { paper: Paper, is_turned: Bool }

pub fn Format.width(self) -> Int {
  (if @is_turned { @paper.height } else { @paper.width }) - 2 * unprinted
}

pub fn Format.height(self) -> Int {
  (if @is_turned { @paper.width } else { @paper.height }) - 2 * unprinted
}

// The part of a sheet that shows the drawing.
pub fn Format.window(self) -> Area {
  Area(Span(side_strip, @width()), Span(0, @height() - foot_strip))
}

pub type Sheet {
  pub readonly format: Format,
  pub readonly row: Size,
  pub readonly column: Size,
  pub readonly cell: Area,
}
  claim is_sheet_sized(@cell)

pub spec fn is_sheet_sized(area: Area) -> Bool {
  0 <= area.x.to - area.x.from < 17 * inch and 0 <= area.y.to - area.y.from < 17 * inch
}

// The part of the drawing that's in the window.
pub fn Sheet.shown(self) -> Area { @cell.grown(lap) }

pub fn Sheet.corners(self) -> List<Point> {
  Area { x, y } = @cell
  [
    Point { x: x.from, y: y.from },
    Point { x: x.to, y: y.from },
    Point { x: x.from, y: y.to },
    Point { x: x.to, y: y.to },
  ]
}

// The row comes first, as in "2C", since "A4" would read as a size of paper.
pub fn Sheet.name(self) -> Text { "{@row + 1}{Char(u8(@column) + 'A')}" }

// How far the cells are moved from being centered on the drawing.
data Shift { left: u32 = 0, up: u32 = 0 }

const shifts =
  List.filled_by(144, i => Shift { left: u32(i % 12 * 20 * mm), up: u32(i / 12 * 20 * mm) })

// Returns the sheets row by row, on paper that's turned if that takes fewer of them.
pub fn split(drawing: Area, paper: Paper) -> List<Sheet> {
  proved require is_within_reach(drawing.x) and is_within_reach(drawing.y)
  claim never panics
  claim is_tiling(result, drawing, paper)

  upright = tile(drawing, Format { paper, is_turned: false }, Shift {})
  turned = tile(drawing, Format { paper, is_turned: true }, Shift {})
  if turned.size < upright.size { turned } else { upright }
}

// Other ways to split a drawing, with its joins in other places. They may take more sheets.
pub fn shifted_splits(drawing: Area, paper: Paper) -> List<List<Sheet>> {
  proved require is_within_reach(drawing.x) and is_within_reach(drawing.y)
  claim never panics
  claim every sheets in result { is_tiling(sheets, drawing, paper) }

  shifts.map(shift => tile(drawing, Format { paper, is_turned: false }, shift))
    + shifts.map(shift => tile(drawing, Format { paper, is_turned: true }, shift))
}

// The sheets have the whole drawing, at full size, and meet edge to edge.
pub spec fn is_tiling(sheets: [Sheet], drawing: Area, paper: Paper) -> Bool {
  (every x in drawing.x.from..=drawing.x.to {
    every y in drawing.y.from..=drawing.y.to { is_on_a_sheet(sheets, x, y) }
  })
    and (every sheet in sheets { is_full_size(sheet) and sheet.format.paper == paper })
    and every one in sheets {
      every other in sheets { are_in_line(one, other) }
    }
}

// Every wrap is far smaller than this, so none of the sums here can overflow.
spec fn is_within_reach(span: Span) -> Bool {
  span.from.abs() < 1 << 32 and span.to.abs() < 1 << 32
}

spec fn is_full_size(sheet: Sheet) -> Bool {
  window = sheet.format.window()
  sheet.shown().x.size() == window.x.size() and sheet.shown().y.size() == window.y.size()
}

// Sheets that are laid out by their rows and columns meet edge to edge, and so corner to corner.
spec fn are_in_line(one: Sheet, other: Sheet) -> Bool {
  one.format == other.format
    and (other.column != one.column or other.cell.x == one.cell.x)
    and (other.row != one.row or other.cell.y == one.cell.y)
    and (other.column != one.column + 1 or other.cell.x.from == one.cell.x.to)
    and (other.row != one.row + 1 or other.cell.y.from == one.cell.y.to)
}

fn tile(drawing: Area, format: Format, shift: Shift) -> List<Sheet> {
  proved require is_within_reach(drawing.x) and is_within_reach(drawing.y)
  claim never panics
  claim every x in drawing.x.from..=drawing.x.to {
    every y in drawing.y.from..=drawing.y.to { is_on_a_sheet(result, x, y) }
  }

  claim every sheet in result { is_full_size(sheet) and sheet.format == format }
  claim every one in result {
    every other in result { are_in_line(one, other) }
  }

  cell = format.window().grown(-lap)
  columns = cover(drawing.x, cell.x.size(), shift.left)
  rows = cover(drawing.y, cell.y.size(), shift.up)
  var sheets = List<Sheet>()
  for row, y in rows {
    invariant every sheet in sheets { is_in_its_place(sheet, columns, rows) }
    invariant every above in rows[..row] {
      every x in columns { has_cell(sheets, x, above) }
    }

    for column, x in columns {
      invariant every sheet in sheets { is_in_its_place(sheet, columns, rows) }
      invariant every above in rows[..row] {
        every left in columns { has_cell(sheets, left, above) }
      }

      invariant every left in columns[..column] { has_cell(sheets, left, y) }

      sheets.push(Sheet { format, row, column, cell: Area(x, y) })
    }
  }

  sheets
}

pub spec fn is_on_a_sheet(sheets: [Sheet], x: Int, y: Int) -> Bool {
  any sheet in sheets {
    sheet.cell.x.from <= x <= sheet.cell.x.to and sheet.cell.y.from <= y <= sheet.cell.y.to
  }
}

spec fn is_in_a_piece(pieces: [Span], at: Int) -> Bool {
  any piece in pieces { piece.from <= at <= piece.to }
}

spec fn is_in_its_place(sheet: Sheet, columns: [Span], rows: [Span]) -> Bool {
  sheet.column < columns.size
    and sheet.row < rows.size
    and sheet.cell.x == columns[sheet.column]
    and sheet.cell.y == rows[sheet.row]
}

spec fn has_cell(sheets: [Sheet], x: Span, y: Span) -> Bool {
  any sheet in sheets { sheet.cell.x == x and sheet.cell.y == y }
}

// The fewest pieces of this size that cover a span, centered on it. A shift may add one.
fn cover(span: Span, size: Int, shift: u32) -> List<Span> {
  require size > 0
  proved require is_within_reach(span) and size < 17 * inch
  claim never panics
  claim every at in span.from..=span.to { is_in_a_piece(result, at) }

  claim every piece in result { piece.size() == size }
  claim every i in 1..result.size { result[i].from == result[i - 1].to }

  spare = (-span.size()).floor_mod(size)
  var pieces = List<Span>(), start = span.from - (spare / 2 + shift) % size
  while pieces.is_empty() or start < span.to {
    invariant if pieces.last() is some(last) { last.to == start } else { start <= span.from }
    invariant every at in span.from..=start { pieces.is_empty() or is_in_a_piece(pieces, at) }

    pieces.push(Span(start, start + size))
    start += size
  }

  pieces
}
