// Adds pairs to the class's list from text, such as rows that were copied from a spreadsheet.
import unicode
import ./design { Timber, TimberSize }
import ./length { Units }
import ./roster { Measure, Objection, Roster }

pub type Fault =
  | missing(Measure)
  | unreadable(Measure)
  | beyond_limits(Measure)
  | too_many_sizes
  | objection(Objection)

// Lines are numbered from 1, and blank ones count.
pub data BadLine { number: Int, fault: Fault }

pub fn paste(edit roster: Roster, text: Str, units: Units) {
  spec before = old roster.pairs
  claim if fails { identical(roster, old roster) }
  claim if succeeds {
    roster.pairs.size == before.size + text.lines().count(line => not is_blank(line))
      and every i, pair in before { roster.pairs[i] == pair }
  }

  var longer = roster
  for index, line in text.lines() {
    if is_blank(line) { continue }
    add_line(edit longer, line, units) catch fault { fail BadLine { number: index + 1, fault } }
  }

  roster = longer
}

fn is_blank(line: Str) -> Bool { unicode.trim(line).is_empty() }

fn add_line(edit roster: Roster, line: Str, units: Units) {
  with_semicolons = line.replace("\t", ";")
  cells = with_semicolons.split(';').list()
  post = Timber {
    width: read_size(cells, :post_width, units),
    thickness: read_size(cells, :post_thickness, units),
  }

  beam = Timber {
    width: read_size(cells, :beam_depth, units),
    thickness: read_size(cells, :beam_thickness, units),
  }

  // A spreadsheet may add empty cells to the end of a row.
  if not cells[Measure.all.size + 1..].all(is_blank) { fail Fault.too_many_sizes }
  roster.add(cells[0], post, beam) catch objection { fail Fault.objection(objection) }
}

fn read_size(cells: [Str], measure: Measure, units: Units) -> TimberSize {
  cell = cells.get(Int(measure) + 1) else ""
  if is_blank(cell) { fail Fault.missing(measure) }
  length = units.read(cell) else fail Fault.unreadable(measure)
  TimberSize.of(length) else fail Fault.beyond_limits(measure)
}
