// A cartoon of a tapered peg going down through a joint. Its sizes are pixels, and the drawbore is
// exaggerated so that it can be seen from the back of a class.

pub const center = 215.0
pub const radius = 28.0
pub const drawbore = 9.0
pub const tenon_top = 135.0
pub const tenon_bottom = 190.0

const loose_gap = 15.0
const peg_length = 330.0

// `gap` is how far the shoulder stands off the post, and `bend` is how far the peg has sprung.
pub data Driven { tip: F64, gap: F64, bend: F64 }

// The taper first draws the tenon in. Once the shoulder is home, it's the peg that has to give.
pub fn drive(percent: Int) -> Driven {
  tip = 70.0 + 3.0 * F64(percent)
  slack = radius - drawbore - half_width(tip - tenon_top)
  Driven { tip, gap: slack.clamp(0.0, loose_gap), bend: max(-slack, 0.0) }
}

fn half_width(from_tip: F64) -> F64 { min(radius, 4.0 + from_tip * 0.22) }

// The peg's outline, as the points of a polygon.
pub fn Driven.outline(self) -> Text {
  var left = List<Text>(), right = List<Text>()
  for step in 0..=66 {
    from_tip = peg_length * F64(step) / 66.0
    y = @tip - from_tip
    from_tenon = max(tenon_top - y, y - tenon_bottom)
    near = (1.0 - from_tenon / 30.0).clamp(0.0, 1.0)
    x = center + @bend * near * near * (3.0 - 2.0 * near)
    left.push("{x - half_width(from_tip)},{y}")
    right.push("{x + half_width(from_tip)},{y}")
  }

  (left + right.reversed()).join(" ")
}

test "the joint only ever closes, and the peg bends only once it has" {
  percent = each(1..=100)
  expect drive(percent).gap <= drive(percent - 1).gap
  expect drive(percent).gap == 0.0 or drive(percent).bend == 0.0
}
