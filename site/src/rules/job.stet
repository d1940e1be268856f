// A print job, which is all that the printed sheets are drawn from.
import ./depths { depths_beside_cuts }
import ./design { Design }
import ./fit { Misfit, fits, misfits }
import ./geometry { Area }
import ./layout { Face }
import ./margins { Breach, breaches, keeps_margins }
import ./notes { bore_notes }
import ./sheets { Paper, Sheet, is_on_a_sheet }
import ./spare_sheets {
  hole_reaches_its_points, is_in_hole, is_marked, is_spare, no_spare_sheet_has_a_mark,
}
import ./sparing { sheets_to_print }
import ./targets { is_laid_out, split_round_holes }
import ./usable { is_usable }
import ./wrap { Part, Wrap }

// No other file can make or change a Job, so there's never one for a joint that breaks a margin,
// or whose sheets have no room for their targets.
pub type Job {
  pub readonly design: Design,
  pub readonly paper: Paper,
  post_sheets: List<Sheet>,
  beam_sheets: List<Sheet>,
}
  claim keeps_margins(@design) and fits(@design)
  claim is_laid_out(@post_sheets, Wrap { design: @design, part: :post }, @paper)
  claim is_laid_out(@beam_sheets, Wrap { design: @design, part: :beam }, @paper)

pub type Reason = misfit(Misfit) | breach(Breach) | no_room_for_targets(Part)

pub spec fn is_printable(design: Design, paper: Paper) -> Bool {
  keeps_margins(design)
    and fits(design)
    and every part: Part { split_round_holes(Wrap { design, part }, paper) is not none }
}

pub fn approve(design: Design, paper: Paper) -> Job? {
  claim never panics
  claim (result is not none) == is_printable(design, paper)
  claim if result is some(job) { job.design == design and job.paper == paper }

  if not breaches(design).is_empty() or not misfits(design).is_empty() { return none }
  post_sheets = try split_round_holes(Wrap { design, part: :post }, paper)
  beam_sheets = try split_round_holes(Wrap { design, part: :beam }, paper)
  Job { design, paper, post_sheets, beam_sheets }
}

pub fn reasons_to_refuse(design: Design, paper: Paper) -> List<Reason> {
  claim never panics
  claim result.is_empty() == is_printable(design, paper)

  faults =
    misfits(design).map(it => Reason.misfit(it)) + breaches(design).map(it => Reason.breach(it))
  if not faults.is_empty() { return faults }

  crowded =
    Part.all.filter(part => split_round_holes(Wrap { design: copy design, part }, paper) is none)
  crowded.map(part => Reason.no_room_for_targets(part))
}

pub fn Job.wrap(self, part: Part) -> Wrap { Wrap { design: @design, part } }

// These cover the whole wrap, whether or not they all print.
pub fn Job.sheets(self, part: Part) -> [Sheet] {
  claim never panics
  claim is_laid_out(result, @wrap(part), @paper)

  if part is :post { @post_sheets } else { @beam_sheets }
}

// Every print, and every count of sheets, comes from this.
pub fn Job.printed(self, part: Part, saves_paper: Bool) -> List<Sheet> {
  claim saves_paper or result == @sheets(part)
  claim result == @sheets(part).filter(sheet => result.has(sheet))
  claim every sheet in @sheets(part) { result.has(sheet) or is_spare(sheet, @wrap(part)) }
  claim every sheet in @sheets(part) {
    result.has(sheet) or part is :post or not sheet.cell.y.has(0)
  }

  claim result == @sheets(part) or is_usable(result, @wrap(part))

  if not saves_paper { return @sheets(part) }
  wrap = @wrap(part)
  sheets_to_print(@sheets(part), wrap, depths_beside_cuts(wrap), bore_notes(wrap))
}

pub fn Job.sheet_count(self, saves_paper: Bool) -> Int {
  Part.all.sum(part => @printed(part, saves_paper).size)
}

// Even with every margin at nothing, each hole that's printed is wholly on its own face and clear
// of all the waste, and the beam's holes are wholly in its tenon.
pub proof fn no_printed_hole_breaks_out(job: Job, part: Part, face: Face) {
  spec marks = job.wrap(part).marks(face)
  spec radius = job.design.joint.peg_diameter / 2

  claim every hole in marks.holes { job.wrap(part).panel(face).grown(-radius).has(hole) }
  claim every hole in marks.holes { part is :post or marks.outline.grown(-radius).has(hole) }
  claim every hole in marks.holes {
    every waste in marks.waste { not waste.area.grown(radius - 1).has(hole) }
  }
}

// All of a wrap's waste is on its own face, and so within the bounds that are split into sheets. So
// are the whole tenon and the datum.
pub proof fn no_mark_is_off_the_wrap(job: Job, part: Part, face: Face) {
  spec marks = job.wrap(part).marks(face)
  spec panel = job.wrap(part).panel(face)

  claim every waste in marks.waste { is_inside(waste.area, panel) }
  claim part is :post or is_inside(marks.outline, panel)
  claim panel.y.from < 0 < panel.y.to
  claim is_inside(panel, job.wrap(part).bounds())
}

// Every point of a face, and so all of its waste and each of its holes, is on one of the sheets.
pub proof fn every_mark_is_on_a_sheet(job: Job, part: Part, face: Face, x: Int, y: Int) {
  spec marks = job.wrap(part).marks(face)
  spec is_printed = is_on_a_sheet(job.sheets(part), x, y)

  claim if holds(job.wrap(part).panel(face), x, y) { is_printed }
  claim every waste in marks.waste {
    if holds(waste.area, x, y) { is_printed }
  }

  claim every hole in marks.holes {
    if hole.x == x and hole.y == y { is_printed }
  }

  no_mark_is_off_the_wrap(job, part, face)
}

// Every point inside any hatching, or inside a hole's rim, is on a sheet that prints.
pub proof fn saving_paper_drops_no_mark(job: Job, part: Part, face: Face, x: Int, y: Int) {
  require is_marked(job.wrap(part), face, x, y)
  claim if job.printed(part, saves_paper: true) returns printed { is_on_a_sheet(printed, x, y) }

  no_printed_hole_breaks_out(job, part, face)
  every_mark_is_on_a_sheet(job, part, face, x, y)
  spec diameter = job.design.joint.peg_diameter
  spec panel = job.wrap(part).panel(face)
  prove every hole in job.wrap(part).marks(face).holes {
    if is_in_hole(hole, diameter, x, y) { holds(panel, x, y) }
  } by {
    hole_reaches_its_points(hole, diameter, panel, x, y)
  }

  prove every sheet in job.sheets(part) {
    not (holds(sheet.cell, x, y) and is_spare(sheet, job.wrap(part)))
  } by {
    no_spare_sheet_has_a_mark(sheet, job.wrap(part), face, x, y)
  }
}

// So is every point of the shoulder line, all round the beam.
pub proof fn saving_paper_keeps_the_shoulder(job: Job, face: Face, x: Int) {
  require job.wrap(:beam).panel(face).x.has(x)
  claim if job.printed(:beam, saves_paper: true) returns printed { is_on_a_sheet(printed, x, 0) }

  every_mark_is_on_a_sheet(job, :beam, face, x, 0)
}

spec fn holds(area: Area, x: Int, y: Int) -> Bool {
  area.x.from <= x <= area.x.to and area.y.from <= y <= area.y.to
}

spec fn is_inside(inner: Area, outer: Area) -> Bool {
  holds(outer, inner.x.from, inner.y.from) and holds(outer, inner.x.to, inner.y.to)
}
