import ./length { mm }
import ./samples { sample }

test "wood is measured from the rim, and in the tenon from the offset hole" {
  design = sample()
  expect Edge.all.map(edge => wood_left(design, design.joint.pegs[0], edge))
    == [61 * mm, 33 * mm, 113 * mm, 35 * mm, 38 * mm, 126 * mm]
  expect breaches(design).is_empty()
}

test "a hole may be exactly on its margin, but not a tick over it" {
  var design = sample()
  design.margins.tenon_end = 56 * mm
  expect breaches(design).is_empty()
  design.margins.tenon_end += 1
  expect breaches(design) == [:near_edge(1, :tenon_end)]
}

test "the wood between two holes is measured on the slant" {
  var design = sample()
  design.margins.tenon_end = 0
  design.joint.pegs[1] = Peg { along: 80 * mm, down: 105 * mm }
  expect wood_between(design, design.joint.pegs[0], design.joint.pegs[1]) == 26 * mm
  expect breaches(design) == [:near_hole(0, 1)]
  design.margins.between_holes = 26 * mm
  expect breaches(design).is_empty()
}

test "a hole in a through tenon has to be in the post too" {
  var design = sample()
  design.joint.tenon.length = 300 * mm
  design.joint.pegs[0].along = 220 * mm
  expect breaches(design) == [:near_edge(0, :post_side)]
}
