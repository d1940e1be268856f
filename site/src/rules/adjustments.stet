// Changes to a joint that take more than setting one length. None changes the timbers or the
// margins.
import ./design { Design, Entry, Joint, Peg, distances, extents, max_pegs }
import ./fit { fits, misfits }
import ./length { Units, round_down, round_up }
import ./margins { Edge, margin_at, wood_between, wood_left }
import ./starters { Starter }

// Measures the same housing from the post's other side.
pub fn set_entry(edit design: Design, entry: Entry) {
  claim design == Design { ..old design, joint: design.joint }
  claim design.joint == Joint { ..old design.joint, entry, housing: design.joint.housing }
  claim if misfits(old design).is_empty() { design.housing_depth() == old design.housing_depth() }

  if design.joint.entry == entry { return }
  design.joint.entry = entry
  design.joint.housing.floor = max(design.post.width - design.joint.housing.floor, 0)
}

// The new peg goes near the shoulder, wherever it comes closest to keeping the margins.
pub fn add_peg(edit design: Design, units: Units) {
  claim design == Design { ..old design, joint: design.joint }

  if design.joint.pegs.size == max_pegs { return }

  tenon = design.joint.tenon
  stride = round_up(max(tenon.length, tenon.height) / 64, units.step)
  var spots = List<Peg>()
  for column in 0..=tenon.length / stride {
    for row in 0..=min(tenon.height, distances.to - tenon.drop) / stride {
      spots.push(Peg { along: column * stride, down: tenon.drop + row * stride })
    }
  }

  best = spots.min_by(
    spot => (shortfall(design, spot), spot.along, (spot.down - tenon.down().middle()).abs())
  )
  design.joint.pegs.push(best else panic("the tenon's corner is always a spot"))
}

// The most by which a peg here would miss any margin.
fn shortfall(design: Design, spot: Peg) -> Int {
  var worst = 0
  for edge in Edge.all {
    worst = max(worst, margin_at(design, edge) - wood_left(design, spot, edge))
  }

  for peg in design.joint.pegs {
    worst = max(worst, design.margins.between_holes - wood_between(design, spot, peg))
  }

  worst
}

pub fn remove_last_peg(edit design: Design) {
  claim design == Design { ..old design, joint: design.joint }

  if design.joint.pegs.size > 1 { design.joint.pegs.pop() }
}

// Changes just the sizes that don't fit the timbers, and leaves the pegs where they are.
pub fn trim_to_fit(edit design: Design, units: Units) {
  claim never panics
  claim design == Design { ..old design, joint: design.joint }
  claim fits(design) and design.joint.pegs == old design.joint.pegs
  claim if fits(old design) { design == old design }

  // The mortise moves sideways only if it isn't inside both timbers.
  spec was = old design.joint.tenon
  spec back_cheek = was.inset + was.thickness
  claim if 0 < was.inset
      and back_cheek < design.post.thickness
      and back_cheek <= design.beam.thickness {
    design.joint.tenon.inset == was.inset and design.joint.tenon.thickness == was.thickness
  }

  // It's cut short only by the beam, or by a housing that it already had.
  claim if was.drop + was.height <= design.beam.width
      and (not (old design).is_housed()
        or was.drop + was.height <= old design.joint.housing.height) {
    design.joint.tenon.drop == was.drop and design.joint.tenon.height == was.height
  }

  usual = Starter.tie_beam.applied_to(design, units).joint
  is_below_seat = design.is_housed() and design.joint.tenon.down().to > design.joint.housing.height
  if misfits(design).has(:post_too_narrow) { design.joint.housing.floor = usual.housing.floor }
  if design.neck_height() > design.beam.width { design.joint.housing.height = usual.housing.height }
  if design.neck_thickness() > design.beam.thickness {
    design.joint.housing.width = usual.housing.width
  }

  // The housing gives way to the tenon, unless its seat was already set above the tenon's bottom.
  if design.is_housed() {
    suited = design.suited_housing()
    design.joint.housing.width = suited.width
    if not is_below_seat { design.joint.housing.height = suited.height }
  }

  if design.joint.tenon.down().to > design.neck_height() {
    if design.joint.tenon.drop + extents.from > design.neck_height() { design.joint.tenon.drop = 0 }
    design.joint.tenon.height = design.neck_height() - design.joint.tenon.drop
  }

  if misfits(design).any(misfit => misfit is :mortise_breaks_out | :tenon_overhangs) {
    design.joint.tenon.inset = usual.tenon.inset
    design.joint.tenon.thickness = usual.tenon.thickness
    if misfits(design).has(:tenon_overhangs) { design.joint.housing.width = usual.housing.width }
  }

  if misfits(design).has(:drawbore_too_large) {
    design.joint.drawbore = round_down(design.joint.peg_diameter / 8, units.finest)
  }
}
