// A print job, which is all that the printed sheets are drawn from.
import ./design { Design }
import ./fit { fits, misfits }
import ./geometry { Area }
import ./layout { Face }
import ./margins { breaches, keeps_margins }
import ./sheets { Paper, Sheet, is_on_a_sheet }
import ./targets { split_round_holes }
import ./wrap { Part, Wrap }

// No other file can make or change a Job, so there's never one for a joint that breaks a margin.
pub type Job { pub readonly design: Design, pub readonly paper: Paper }
  claim keeps_margins(@design) and fits(@design)

pub fn approve(design: Design, paper: Paper) -> Job? {
  claim never panics
  claim (result is not none) == (keeps_margins(design) and fits(design))
  claim if result is some(job) { job.design == design and job.paper == paper }

  if not breaches(design).is_empty() or not misfits(design).is_empty() { return none }
  Job { design, paper }
}

pub fn Job.wrap(self, part: Part) -> Wrap { Wrap { design: @design, part } }

pub fn Job.sheets(self, part: Part) -> List<Sheet> {
  claim never panics except [no_room_for_targets]

  split_round_holes(@wrap(part), @paper) else no_room_for_targets()
}

// Six pegs are too few to spoil every shift, but that's only tested.
fn no_room_for_targets() -> never { panic("some shift leaves room for every target") }

pub fn Job.sheet_count(self) -> Int { Part.all.sum(part => @sheets(part).size) }

// Even with every margin at nothing, each hole that's printed is wholly on its own face and clear
// of all the waste, and the beam's holes are wholly in its tenon.
pub proof fn no_printed_hole_breaks_out(job: Job, part: Part, face: Face) {
  spec marks = job.wrap(part).marks(face)
  spec radius = job.design.joint.peg_diameter / 2

  claim every hole in marks.holes { job.wrap(part).panel(face).grown(-radius).has(hole) }
  claim every hole in marks.holes { part is :post or marks.outline.grown(-radius).has(hole) }
  claim every hole in marks.holes {
    every waste in marks.waste { not waste.area.grown(radius - 1).has(hole) }
  }
}

// All of a wrap's waste is on its own face, and so within the bounds that are split into sheets. So
// are the whole tenon and the line that the wrap is set by.
pub proof fn no_mark_is_off_the_wrap(job: Job, part: Part, face: Face) {
  spec marks = job.wrap(part).marks(face)
  spec panel = job.wrap(part).panel(face)

  claim every waste in marks.waste { is_inside(waste.area, panel) }
  claim part is :post or is_inside(marks.outline, panel)
  claim panel.y.from < 0 < panel.y.to
  claim is_inside(panel, job.wrap(part).bounds())
}

// Every point of a face, and so all of its waste and each of its holes, is on one of the sheets.
pub proof fn every_mark_is_on_a_sheet(job: Job, part: Part, face: Face, x: Int, y: Int) {
  spec marks = job.wrap(part).marks(face)
  spec is_printed = if job.sheets(part) returns printed { is_on_a_sheet(printed, x, y) }

  claim if holds(job.wrap(part).panel(face), x, y) { is_printed }
  claim every waste in marks.waste {
    if holds(waste.area, x, y) { is_printed }
  }

  claim every hole in marks.holes {
    if hole.x == x and hole.y == y { is_printed }
  }

  no_mark_is_off_the_wrap(job, part, face)
}

spec fn holds(area: Area, x: Int, y: Int) -> Bool {
  area.x.from <= x <= area.x.to and area.y.from <= y <= area.y.to
}

spec fn is_inside(inner: Area, outer: Area) -> Bool {
  holds(outer, inner.x.from, inner.y.from) and holds(outer, inner.x.to, inner.y.to)
}
