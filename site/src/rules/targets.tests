import ./design { Diameter }
import ./geometry { Span }
import ./samples { sample }
import ./sheets { Paper, split }
import ./wrap { Part }

test "wherever four sheets meet in or near a hole, each join has two targets, well apart" (
  paper: Paper,
  part: Part,
  diameter: Diameter,
  right: i8,
  down: i8,
) {
  var wrap = Wrap { design: sample(), part }
  wrap.design.joint.pegs.truncate(1)
  wrap.design.joint.peg_diameter = diameter
  hole = wrap.marks(:front).holes[0]
  (x, y) = (hole.x + Int(right) * mm / 3, hole.y + Int(down) * mm / 3)
  cell = split(Area(Span(x, x), Span(y, y)), paper)[0].cell
  four = split(Area(Span(x, x).grown(cell.x.size()), Span(y, y).grown(cell.y.size())), paper)
  expect four.size == 4

  for (one, other) in [(0, 1), (2, 3), (0, 2), (1, 3)] {
    matching = targets_on(four[one], wrap).filter(it => targets_on(four[other], wrap).has(it))
    expect matching.size == 2
    expect matching.all(it => four[one].cell.has(it) and four[other].cell.has(it))
    expect (matching[0].x - matching[1].x).abs() + (matching[0].y - matching[1].y).abs() >= 80 * mm
  }
}
