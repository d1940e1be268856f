// test/depths.mjs measures real type in a few joints. This tries the layout on thousands.
import random
import ./design { Design, Entry, Hand, Peg, Timber }
import ./fit { misfits }
import ./length { inch }
import ./samples { sample }
import ./wrap { Part }

// This is often near one of its limits.
fn between(edit dice: random.Rng, low: Int, high: Int) -> Int {
  step = dice.below(high - low + 1) >> dice.below(7)
  if dice.below(2) == 0 { low + step } else { high - step }
}

// A joint that fits timbers of 3 1/2 inches and up, with cuts of any shape and pegs anywhere.
fn odd_joint(edit dice: random.Rng) -> Design {
  var design = sample()
  sizes = List.filled_by(4, _ => 7 * inch / 2 + (dice.below(20 * inch) >> dice.below(12)))
  design.post = Timber { width: sizes[0], thickness: sizes[1] }
  design.beam = Timber { width: sizes[2], thickness: sizes[3] }

  edit joint = design.joint
  (joint.hand, joint.entry) = (Hand.all[dice.below(2)], Entry.all[dice.below(2)])
  depth = between(edit dice, 0, sizes[0] - 1) * min(dice.below(5), 1)
  joint.housing.floor = if joint.entry is :far_side { sizes[0] - depth } else { depth }
  joint.housing.height = between(edit dice, 3 * mm, sizes[2])
  joint.housing.width = between(edit dice, 4 * mm, min(sizes[1] - 1, sizes[3]))
  joint.housing.runs_across = dice.below(5) == 0
  joint.tenon.length = between(edit dice, 3 * mm, sizes[0])
  joint.tenon.height = between(edit dice, 3 * mm, joint.housing.height)
  joint.tenon.drop = between(edit dice, 0, joint.housing.height - joint.tenon.height)
  joint.tenon.thickness = between(edit dice, 3 * mm, joint.housing.width - 1)
  joint.tenon.inset = between(edit dice, 1, joint.housing.width - joint.tenon.thickness)
  joint.peg_diameter = joint.tenon.height.clamp(6 * mm, 2 * inch)
  joint.drawbore = mm
  tenon = joint.tenon
  joint.pegs = List.filled_by(1 + dice.below(6), _ => Peg {
    along: dice.below(tenon.length),
    down: tenon.down().middle(),
  })

  design
}

fn expect_legible_depths(wrap: Wrap, face: Face, units: Units) {
  marks = wrap.marks(face)
  cuts = marks.waste.filter(it => it.cut is not :sawn_off)
  depths = depth_captions(wrap, face, units)
  words = depths + face_captions(wrap, face, units) + [fold_caption(wrap)]
  expect depths.size == cuts.size
  for i, depth in depths {
    allowed = depth.allowance()
    expect depth.type_size() >= 5 * mm / 2
    expect words.count(it => it.allowance().overlaps(allowed)) == 1
    expect allowed.within(wrap.panel(face)) == allowed

    // It's written across no cut line.
    expect marks.waste.all(
      it => not it.area.overlaps(allowed) or allowed.within(it.area) == allowed
    )

    shown = if depth.pointer is some(pointer) { Area.round(pointer.to, 0) } else { allowed }
    expect shown.within(cuts[i].area) == shown
    expect cuts[i].is_mortise() or not shown.grown(1).overlaps(marks.outline.grown(-1))
  }
}

test "every depth can be read, is clear of other words, and is in its cut or points to it" (
  seed: u32,
  units: Units,
) {
  var dice = random.new(seed)
  for _ in 0..20 {
    design = odd_joint(edit dice)
    expect misfits(design).is_empty()
    for part in Part.all {
      for face in Face.all { expect_legible_depths(Wrap { design, part }, face, units) }
    }
  }
}
