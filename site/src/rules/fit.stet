// Whether a joint can be cut in its timbers at all.
import ./design { Design }

pub table Misfit     | message: Str {
  post_too_narrow    | "The housing's floor isn't inside the post."
  mortise_breaks_out | "The mortise breaks out of the post's front or back."
  beam_too_small     | "The beam is too small to fill the housing."
  tenon_overhangs    | "The tenon runs off the beam's end."
  drawbore_too_large | "The drawbore is over a quarter of the peg's diameter, and could break it."
}

pub fn misfits(design: Design) -> List<Misfit> {
  spec tenon = design.joint.tenon

  // A joint that fits has its tenon inside the beam, and wood on both sides of its mortise.
  claim if result.is_empty() {
    tenon.drop + tenon.height <= design.beam.width
      and tenon.inset + tenon.thickness <= design.beam.thickness
      and 0 < tenon.inset < design.post.thickness - tenon.thickness
      and 4 * design.joint.drawbore <= design.joint.peg_diameter
  }

  Misfit.all.filter(misfit => has_misfit(design, misfit))
}

fn has_misfit(design: Design, misfit: Misfit) -> Bool {
  tenon = design.joint.tenon
  match misfit {
    :post_too_narrow => not 0 <= design.housing_depth() < design.post.width
    :mortise_breaks_out => tenon.inset == 0 or tenon.back().to >= design.post.thickness
    :beam_too_small =>
      design.neck_height() > design.beam.width or design.neck_thickness() > design.beam.thickness
    :tenon_overhangs =>
      tenon.down().to > design.neck_height() or tenon.back().to > design.neck_thickness()
    :drawbore_too_large => 4 * design.joint.drawbore > design.joint.peg_diameter
  }
}
