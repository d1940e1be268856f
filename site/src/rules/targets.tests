import random
import ./design { Design, Diameter, Entry, Hand, Margins, Peg }
import ./geometry { Span }
import ./job { approve }
import ./length { inch }
import ./samples { sample }
import ./sheets { Paper, split }
import ./wrap { Part }

test "wherever four sheets meet in or near a hole, each join has two targets, well apart" (
  paper: Paper,
  part: Part,
  diameter: Diameter,
  right: i8,
  down: i8,
) {
  var wrap = Wrap { design: sample(), part }
  wrap.design.joint.pegs.truncate(1)
  wrap.design.joint.peg_diameter = diameter
  hole = wrap.marks(:front).holes[0]
  (x, y) = (hole.x + Int(right) * mm / 3, hole.y + Int(down) * mm / 3)
  cell = split(Area(Span(x, x), Span(y, y)), paper)[0].cell
  four = split(Area(Span(x, x).grown(cell.x.size()), Span(y, y).grown(cell.y.size())), paper)
  expect four.size == 4

  for (one, other) in [(0, 1), (2, 3), (0, 2), (1, 3)] {
    matching = targets_on(four[one], wrap).filter(it => targets_on(four[other], wrap).has(it))
    expect matching.size == 2
    expect matching.all(it => four[one].cell.has(it) and four[other].cell.has(it))
    expect (matching[0].x - matching[1].x).abs() + (matching[0].y - matching[1].y).abs() >= 80 * mm
  }
}

// A sound joint whose six pegs are crowded into a row or a block, anywhere on a large tenon.
fn crowded_joint(edit dice: random.Rng, diameter: Diameter) -> Design {
  var design = sample()
  design.margins = Margins {
    tenon_end: 0,
    tenon_edge: 0,
    post_edge: 0,
    between_holes: 0,
    beside_mortise: 0,
  }

  (design.post.width, design.beam.width) = (600 * mm, 600 * mm)
  design.post.thickness = 80 * mm + dice.below(200 * mm)
  design.beam.thickness = 80 * mm + dice.below(200 * mm)
  edit joint = design.joint
  (joint.hand, joint.entry) = (Hand.all[dice.below(2)], Entry.all[dice.below(2)])
  joint.housing.floor = if joint.entry is :far_side { 600 * mm } else { 0 }
  (joint.tenon.length, joint.tenon.drop, joint.tenon.height) = (600 * mm, 0, 600 * mm)
  joint.peg_diameter = diameter
  joint.drawbore = mm

  (pitch, per_row) = (diameter + dice.below(30 * mm), [1, 2, 3, 6][dice.below(4)])
  along = 30 * mm + dice.below(540 * mm - (per_row - 1) * pitch)
  down = 30 * mm + dice.below(540 * mm - (6 / per_row - 1) * pitch)
  joint.pegs = List.filled_by(6, i => Peg {
    along: along + i % per_row * pitch,
    down: down + i / per_row * pitch,
  })

  design
}

test "however the holes are crowded, neighbors share two targets that are 40 mm apart" (
  seed: u32,
  diameter: Diameter,
  paper: Paper,
  part: Part,
) {
  var dice = random.new(seed)
  expect_two_targets_on_every_join(crowded_joint(edit dice, diameter), paper, part)
}

// A search for the worst places for pegs found these. They spoil every shift of the paper, if it's
// turned whichever way takes fewer sheets.
test "pegs that are placed to spoil every shift still leave two targets on each join" {
  (paper, width, thickness, height, pegs) = each(
    (
      Paper.letter,
      542,
      138,
      606,
      [(302, 180), (323, 112), (375, 171), (361, 240), (324, 43), (376, 106)],
    ),
    (Paper.a4, 461, 30, 333, [(149, 133), (27, 185), (88, 205), (31, 255), (94, 135), (29, 118)]),
  )
  var dice = random.new(0), design = crowded_joint(edit dice, 2 * inch)
  (design.post.width, design.post.thickness) = (width * mm, thickness * mm)
  design.beam.width = height * mm
  edit joint = design.joint
  (joint.entry, joint.hand, joint.housing.floor) = (:reference_side, :beam_on_right, 0)
  (joint.tenon.height, joint.tenon.inset, joint.tenon.thickness) = (height * mm, 9 * mm, 12 * mm)
  joint.pegs = pegs.map(((along, down)) => Peg { along: along * mm, down: down * mm })
  expect_two_targets_on_every_join(design, paper, :post)
}

fn expect_two_targets_on_every_join(design: Design, paper: Paper, part: Part) {
  job = approve(design, paper) else panic("the joint is sound")
  printed = job.sheets(part).map(sheet => (sheet, targets_on(sheet, job.wrap(part))))
  for (one, mine) in printed {
    for (other, theirs) in printed {
      if (one.row - other.row).abs() + (one.column - other.column).abs() != 1 { continue }
      matching = mine.filter(it => theirs.has(it))
      expect matching.size == 2
      expect matching.all(it => one.cell.has(it) and other.cell.has(it))
      expect (matching[0].x - matching[1].x).abs() + (matching[0].y - matching[1].y).abs()
        >= 40 * mm
    }
  }
}
