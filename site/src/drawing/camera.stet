// Turns places in ticks into places in an SVG.
import ../rules/design { Design }
import ../rules/geometry { Area, Span }
import ../rules/length { mm }

pub data Frame { width: F64, height: F64 }
pub data Rect { x: F64, y: F64, width: F64, height: F64 }

// `left` and `top` are where the origin is drawn.
pub data Camera { scale: F64, is_mirrored: Bool = false, left: F64 = 0.0, top: F64 = 0.0 }

// Wraps and sheets are drawn in millimeters.
pub const full_size = Camera { scale: 1.0 / F64(mm) }

pub fn Camera.size(self, length: Int) -> F64 { F64(length) * @scale }

pub fn Camera.x(self, at: Int) -> F64 {
  @left + @size(if @is_mirrored { -at } else { at })
}

pub fn Camera.y(self, at: Int) -> F64 { @top + @size(at) }

// The length that's drawn at this size.
pub fn Camera.length(self, size: F64) -> Int {
  (size / @scale).round().to_int_clamped(-(1 << 40), 1 << 40)
}

pub fn Camera.rect(self, area: Area) -> Rect {
  Rect {
    x: min(@x(area.x.from), @x(area.x.to)),
    y: @y(area.y.from),
    width: @size(area.x.size()),
    height: @size(area.y.size()),
  }
}

// Frames the joint, with x along the beam. The framing is chosen for `settled`, which is the design
// as it was before any drag began, so that the post holds still under the pointer.
pub fn on_joint(design: Design, settled: Design, tall: Span, frame: Frame) -> Camera {
  deepest =
    max(settled.joint.mortise_depth(), settled.joint.pegs.map(peg => peg.along).max() else 0)
  stub = settled.post.width / 4 + 40 * mm

  // This is measured from the post's surface, since the shoulder moves when the housing does.
  seen = Span(
    min(settled.housing_depth(), 0) - stub,
    max(settled.post.width, settled.housing_depth() + deepest),
  )
  var camera = Camera {
    scale: min((frame.width - 90.0) / F64(seen.size()), frame.height * 0.72 / F64(tall.size())),
    is_mirrored: design.joint.hand is :beam_on_right,
  }

  camera.left = frame.width / 2.0 - camera.x(seen.middle() - design.housing_depth())
  camera.top = frame.height / 2.0 - camera.y(tall.middle())
  camera
}

// All that's in the frame.
pub fn Camera.seen(self, frame: Frame) -> Area {
  (left, right) = (@length(-@left), @length(frame.width - @left))
  Area(
    if @is_mirrored { Span(-right, -left) } else { Span(left, right) },
    Span(@length(-@top), @length(frame.height - @top)),
  )
}

// Diagonal lines that fill the rectangle, as an SVG path. They're real lines and not a pattern,
// which a browser would print as a blurred picture. Neighboring rectangles' lines join up.
pub fn Rect.hatching(self, gap: F64) -> Text {
  (right, bottom) = (@x + @width, @y + @height)
  var path = "", sum = ((@x + @y) / gap).floor() * gap + gap
  while sum < right + bottom {
    (from, to) = (max(@x, sum - bottom), min(right, sum - @y))
    path.add(
      "M{from.to_fixed(2)} {(sum - from).to_fixed(2)}L{to.to_fixed(2)} {(sum - to).to_fixed(2)}"
    )
    sum += gap
  }

  path
}

expect Rect { x: 0.0, y: 0.0, width: 4.0, height: 2.0 }.hatching(3.0) == "M1.00 2.00L3.00 0.00"
