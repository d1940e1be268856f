import ./length { mm }
import ./samples { sample }

fn misfits_after(change: fn(edit Design)) -> List<Misfit> {
  var design = sample()
  change(edit design)
  misfits(design)
}

test "fatter timbers still fit" {
  expect misfits(sample()).is_empty()
  expect misfits_after(it => it.post.width = 300 * mm).is_empty()
  expect misfits_after(it => it.beam.thickness = 300 * mm).is_empty()
}

test "each way of not fitting is named" {
  expect misfits_after(it => it.post.width = 187 * mm) == [:post_too_narrow]
  expect misfits_after(it => it.joint.housing.floor = 0) == [:post_too_narrow]
  expect misfits_after(it => it.post.thickness = 78 * mm) == [:mortise_breaks_out]
  expect misfits_after(it => it.beam.width = 199 * mm) == [:beam_too_small]
  expect misfits_after(it => it.beam.thickness = 142 * mm) == [:beam_too_small]
  expect misfits_after(it => it.joint.tenon.height = 181 * mm) == [:tenon_overhangs]
  expect misfits_after(it => it.joint.tenon.inset = 106 * mm) == [:tenon_overhangs]
  expect misfits_after(it => it.joint.peg_diameter = 11 * mm) == [:drawbore_too_large]
}

test "the tenon may reach the housing's seat and its back, but not a tick past either" {
  expect misfits_after(it => it.joint.tenon.height = 180 * mm).is_empty()
  expect misfits_after(it => it.joint.tenon.height = 180 * mm + 1) == [:tenon_overhangs]
  expect misfits_after(it => it.joint.tenon.inset = 105 * mm).is_empty()
  expect misfits_after(it => it.joint.tenon.inset = 105 * mm + 1) == [:tenon_overhangs]
}
