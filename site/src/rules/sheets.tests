import ./samples { area }

test "an A4 sheet adds 165 by 241 mm, and the drawing is centered" {
  found = split(area(-400, 400, 0, 201), :a4)
  expect found.map(sheet => sheet.name()) == ["1A", "1B", "1C", "1D", "1E"]
  expect found[0].cell == Area(Span(-825 * mm / 2, -495 * mm / 2), Span(-20 * mm, 221 * mm))
}

test "the paper is turned only if that saves a sheet" {
  expect split(area(0, 165, 0, 241), :a4).map(sheet => sheet.format.is_turned) == [false]
  expect split(area(0, 252, 0, 154), :a4).map(sheet => sheet.format.is_turned) == [true]
  expect split(area(0, 165, 0, 242), :a4).map(sheet => sheet.name()) == ["1A", "2A"]
}

test "neighbors share two corners, and no sheet is blank" (paper: Paper, width: u16, height: u16) {
  drawing = Area(Span(-7, 10 * Int(width)), Span(-3, 5 * Int(height)))
  found = split(drawing, paper)
  for one in found {
    expect not one.cell.within(drawing).is_empty()
    expect one.corners().all(mark => one.shown().grown(-4 * mm).has(mark))
    for other in found {
      if (one.row - other.row).abs() + (one.column - other.column).abs() != 1 { continue }
      expect one.corners().count(mark => other.corners().has(mark)) == 2
    }
  }
}
