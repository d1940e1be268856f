import ./length { mm }
import ./samples { sample }

// Drags by these millimeters.
fn joint_after(grip: Grip, along: i32 = 0, down: i32 = 0, back: i32 = 0) -> Joint {
  dragged(sample(), grip, Pull {
    along: along * mm,
    down: down * mm,
    back: back * mm,
    units: :millimeters,
  }).joint
}

test "dragging one edge of the tenon leaves the opposite one" {
  expect joint_after(:tenon_top, down: 15).tenon.down() == Span(35 * mm, 190 * mm)
  expect joint_after(:tenon_bottom, down: -15).tenon.down() == Span(20 * mm, 175 * mm)
  expect joint_after(:front_cheek, back: -5).tenon.back() == Span(35 * mm, 78 * mm)
  expect joint_after(:back_cheek, back: 500).tenon.back() == Span(40 * mm, 143 * mm)
}

test "the tenon takes its pegs with it, and stops at the seat" {
  joint = joint_after(:tenon_face, down: 50)
  expect joint.tenon.down() == Span(30 * mm, 200 * mm)
  expect joint.pegs.map(peg => peg.down) == [75 * mm, 150 * mm]
}

test "a rising seat trims the tenon once it gets there" {
  expect joint_after(:housing_seat, down: -5).tenon.height == 170 * mm
  expect joint_after(:housing_seat, down: -25).tenon.height == 155 * mm
}

test "dragging the floor into the post deepens the housing, on either side" {
  var design = sample()
  pull = Pull { along: 10 * mm, units: :millimeters }
  expect dragged(design, :housing_floor, pull).housing_depth() == 27 * mm
  (design.joint.entry, design.joint.housing.floor) = (:reference_side, 15 * mm)
  expect dragged(design, :housing_floor, pull).housing_depth() == 25 * mm
}

test "a drag that's only a tremor changes nothing" (design: Design, grip: Grip, units: Units) {
  held: Grip = if grip is :peg(_) { :peg(0) } else { grip }
  expect dragged(design, held, Pull { along: 99, down: -99, back: 99, units }) == design
}
