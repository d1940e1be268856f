import ./fit { misfits }
import ./margins { breaches }
import ./samples { sample }

test "the first joint has the sizes that a framer would expect" {
  joint = first_design().joint
  half = inch / 2
  expect joint.housing
    == Housing { floor: 15 * half, height: 15 * half, width: 11 * half, runs_across: false }
  expect joint.tenon
    == Tenon { length: 9 * half, drop: 0, height: 15 * half, inset: 3 * half, thickness: 3 * half }
  expect joint.pegs
    == [Peg { along: 3 * half, down: 4 * half }, Peg { along: 3 * half, down: 11 * half }]
  expect (joint.peg_diameter, joint.drawbore) == (3 * inch / 4, 3 * inch / 32)
}

test "every starting joint keeps the margins in ordinary timbers" (
  starter: Starter,
  units: Units,
  entry: Entry,
) {
  var design = each(first_design(), sample())
  design.joint.entry = entry
  expect breaches(starter.applied_to(design, units)).is_empty()
}

test "every starting joint fits any timbers" (starter: Starter, design: Design, units: Units) {
  expect misfits(starter.applied_to(design, units)).is_empty()
}

test "a starting peg is a size that augers come in" {
  var design = sample()
  design.beam.thickness = 100 * mm
  expect Starter.girt.applied_to(design, :millimeters).joint.peg_diameter == 12 * mm
  expect Starter.girt.applied_to(design, :inches).joint.peg_diameter == inch / 2
}
