// Whether a joint can be cut in its timbers at all.
import ./design { Design, Housing }

pub table Misfit     | message: Str {
  post_too_narrow    | "The housing's floor isn't inside the post."
  mortise_breaks_out | "The mortise breaks out of the post's front or back."
  beam_too_small     | "The beam is too small to fill the housing."
  tenon_overhangs    | "The tenon runs off the beam's end."
  drawbore_too_large | "The drawbore is over a quarter of the peg's diameter, and could break it."
}

pub fn misfits(design: Design) -> List<Misfit> {
  spec tenon = design.joint.tenon

  // Every sound joint is accepted, and no other.
  claim result.is_empty() == fits(design)

  // A joint that fits has its tenon inside the beam, and wood on both sides of its mortise.
  claim if result.is_empty() {
    tenon.drop + tenon.height <= design.beam.width
      and tenon.inset + tenon.thickness <= design.beam.thickness
      and 0 < tenon.inset < design.post.thickness - tenon.thickness
      and 4 * design.joint.drawbore <= design.joint.peg_diameter
  }

  Misfit.all.filter(misfit => has_misfit(design, misfit))
}

fn has_misfit(design: Design, misfit: Misfit) -> Bool {
  tenon = design.joint.tenon
  match misfit {
    :post_too_narrow => not 0 <= design.housing_depth() < design.post.width
    :mortise_breaks_out => tenon.inset == 0 or tenon.back().to >= design.post.thickness
    :beam_too_small =>
      design.neck_height() > design.beam.width or design.neck_thickness() > design.beam.thickness
    :tenon_overhangs =>
      tenon.down().to > design.neck_height() or tenon.back().to > design.neck_thickness()
    :drawbore_too_large => 4 * design.joint.drawbore > design.joint.peg_diameter
  }
}

// The rule itself, which is written out from the design's fields and shares no code with the above.
pub spec fn fits(design: Design) -> Bool {
  (post, beam, joint) = (design.post, design.beam, design.joint)
  (tenon, housing) = (joint.tenon, joint.housing)
  (bottom, back_cheek) = (tenon.drop + tenon.height, tenon.inset + tenon.thickness)
  depth = if joint.entry is :far_side { post.width - housing.floor } else { housing.floor }

  // The beam's end is pared to the housing's size, so it has to start out at least that large.
  is_inside_housing = bottom <= housing.height <= beam.width
    and (housing.runs_across or back_cheek <= housing.width <= beam.thickness)

  0 <= depth < post.width
    and 0 < tenon.inset
    and back_cheek < post.thickness
    and bottom <= beam.width
    and back_cheek <= beam.thickness
    and (depth == 0 or is_inside_housing)
    and 4 * joint.drawbore <= joint.peg_diameter
}

// A housing that has just appeared changes size only as far as it must to hold the tenon and be
// filled by the beam. Its width doesn't count if it runs across.
pub spec fn is_housing_resized_least(was: Housing, design: Design) -> Bool {
  (tenon, now) = (design.joint.tenon, design.joint.housing)
  is_least_change(was.height, now.height, tenon.drop + tenon.height, design.beam.width)
    and now.runs_across == was.runs_across
    and if now.runs_across {
      now.width == was.width
    } else {
      is_least_change(was.width, now.width, tenon.inset + tenon.thickness, design.beam.thickness)
    }
}

// If no size would do, there's no reason to change.
spec fn is_least_change(was: Int, now: Int, least: Int, most: Int) -> Bool {
  if least > most { return now == was }
  least <= now <= most and every size in least..=most { (now - was).abs() <= (size - was).abs() }
}
