// A print job, which is all that the printed sheets are drawn from.
import ./design { Design }
import ./fit { fits, misfits }
import ./layout { Face }
import ./margins { breaches, keeps_margins }
import ./sheets { Paper, Sheet }
import ./wrap { Part, Wrap }

// No other file can make or change a Job, so there's never one for a joint that breaks a margin.
pub type Job { pub readonly design: Design, pub readonly paper: Paper }
  claim keeps_margins(@design) and fits(@design)

pub fn approve(design: Design, paper: Paper) -> Job? {
  claim (result is not none) == (keeps_margins(design) and fits(design))
  claim if result is some(job) { job.design == design and job.paper == paper }

  if not breaches(design).is_empty() or not misfits(design).is_empty() { return none }
  Job { design, paper }
}

pub fn Job.wrap(self, part: Part) -> Wrap { Wrap { design: @design, part } }
pub fn Job.sheets(self, part: Part) -> List<Sheet> { sheets.split(@wrap(part).bounds(), @paper) }
pub fn Job.sheet_count(self) -> Int { Part.all.sum(part => @sheets(part).size) }

// Even with every margin at nothing, each hole that's printed is wholly on its own face and clear
// of all the waste, and the beam's holes are wholly in its tenon.
pub proof fn no_printed_hole_breaks_out(job: Job, part: Part, face: Face) {
  spec marks = job.wrap(part).marks(face)
  spec radius = job.design.joint.peg_diameter / 2

  claim every hole in marks.holes { job.wrap(part).panel(face).grown(-radius).has(hole) }
  claim every hole in marks.holes { part is :post or marks.outline.grown(-radius).has(hole) }
  claim every hole in marks.holes {
    every waste in marks.waste { not waste.area.grown(radius - 1).has(hole) }
  }
}
