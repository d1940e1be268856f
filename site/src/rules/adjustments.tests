import ./length { mm }
import ./margins { breaches }
import ./samples { sample }

test "trimming makes any joint fit, and leaves one that already does" (
  design: Design,
  units: Units,
) {
  var trimmed = copy design
  trim_to_fit(edit trimmed, units)
  expect misfits(trimmed).is_empty()
  expect trimmed == Design { ..design, joint: trimmed.joint }

  var again = copy trimmed
  trim_to_fit(edit again, units)
  expect again == trimmed
}

test "a new peg keeps the margins if there's room, and moves no other" {
  var design = sample()
  design.joint.tenon.length = 170 * mm
  add_peg(edit design, :millimeters)
  expect design.joint.pegs.size == 3 and design.joint.pegs[..2] == sample().joint.pegs
  expect breaches(design).is_empty()
}

test "a peg can be added to any joint that isn't full" (design: Design, units: Units) {
  var pegged = copy design
  add_peg(edit pegged, units)
  expect pegged.joint.pegs.size == min(design.joint.pegs.size + 1, 6)
}
