// Which tab is showing, which also decides what's printed.
pub table Stage | label: Str {
  shape         | "Shape the joint"
  drawbore      | "See the drawbore"
  wraps         | "Wraps and sheets"
  class         | "The class"
}

pub var current = Stage.shape
pub live is_class = @current is :class

pub fn show(chosen: Stage) { @current = chosen }
