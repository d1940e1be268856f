// Flat shapes, measured in ticks.

pub data Point { x: Int, y: Int }
pub data Span { from: Int, to: Int }
pub data Area { x: Span, y: Span }

pub fn Span.new(from: Int, to: Int) -> Span { Span { from, to } }
pub fn Span.between(a: Int, b: Int) -> Span { Span(min(a, b), max(a, b)) }

pub fn Span.size(self) -> Int { @to - @from }
pub fn Span.middle(self) -> Int { (@from + @to) / 2 }
pub fn Span.has(self, at: Int) -> Bool { @from <= at <= @to }
pub fn Span.covers(self, other: Span) -> Bool { @from <= other.from and other.to <= @to }
pub fn Span.grown(self, extra: Int) -> Span { Span(@from - extra, @to + extra) }

// This is zero for a place that's in the span.
pub fn Span.gap_to(self, at: Int) -> Int { max(0, max(@from - at, at - @to)) }

pub fn Span.within(self, other: Span) -> Span { Span(max(@from, other.from), min(@to, other.to)) }

pub fn Area.new(x: Span, y: Span) -> Area { Area { x, y } }

pub fn Area.round(center: Point, reach: Int) -> Area {
  Area(Span(center.x, center.x), Span(center.y, center.y)).grown(reach)
}

pub fn Area.is_empty(self) -> Bool { @x.size() <= 0 or @y.size() <= 0 }
pub fn Area.has(self, point: Point) -> Bool { @x.has(point.x) and @y.has(point.y) }
pub fn Area.grown(self, extra: Int) -> Area { Area(@x.grown(extra), @y.grown(extra)) }
pub fn Area.within(self, other: Area) -> Area { Area(@x.within(other.x), @y.within(other.y)) }
pub fn Area.overlaps(self, other: Area) -> Bool { not @within(other).is_empty() }

// Each is an area with no height or no width.
pub fn Area.sides(self) -> List<Area> {
  [
    Area(@x, Span(@y.from, @y.from)),
    Area(@x, Span(@y.to, @y.to)),
    Area(Span(@x.from, @x.from), @y),
    Area(Span(@x.to, @x.to), @y),
  ]
}
