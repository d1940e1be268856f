import ./design { Margins }
import ./dimensions { Dimension }
import ./length { mm }
import ./samples { sample }

test "changing any one length but a margin changes the code" (
  design: Design,
  dimension: Dimension,
  by: u32,
) {
  count = design.joint.pegs.size
  field: Dimension = match dimension {
    :peg_along(peg) => :peg_along(peg % count)
    :peg_down(peg) => :peg_down(peg % count)
    else => dimension
  }

  var changed = copy design
  field.write(edit changed, field.limits.from + Int(by) % field.limits.size())
  is_same_joint = Design { ..changed, margins: design.margins } == design
  expect (joint_code(changed) == joint_code(design)) == is_same_joint
}

test "a code has six characters, whatever the margins" (design: Design, margins: Margins) {
  expect joint_code(design).size == 6
  expect joint_code(Design { ..design, margins }) == joint_code(design)
}

test "the code depends on the hand, the side entered, a housing right across and the peg count" {
  var designs = List.filled(5, sample())
  designs[1].joint.hand = :beam_on_left
  designs[2].joint.entry = :reference_side
  designs[3].joint.housing.runs_across = true
  designs[4].joint.pegs.truncate(1)
  expect Set.of(designs.map(joint_code)).size == 5
}

test "a class's timbers, which differ a little in several sizes, all get their own codes" {
  var codes = Set<Text>()
  for n in 0..4096 {
    var design = sample()
    design.post.width += n % 8 * mm
    design.post.thickness += n / 8 % 8 * mm
    design.beam.width += n / 64 % 8 * mm
    design.beam.thickness += n / 512 * mm
    codes.add(joint_code(design))
  }

  expect codes.size == 4096
}
