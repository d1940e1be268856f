// What a student is left with, after folding each wrap round its timber and cutting all that's
// hatched to its marked depth. This file is only proofs.
//
// Its claims read a wrap only by where its marks are on the paper, and work out the rest from the
// design's fields. Keep it that way, so that they can't share a mistake with layout.stet or
// wrap.stet.
import ./design { Design }
import ./job { Job, no_mark_is_off_the_wrap }
import ./layout { Face, Marks, Waste, beam_marks, post_marks }
import ./length { inch, mm }
import ./wrap { Part }

// A cube of wood that's a tick wide, named by its lowest measurement in each direction.
spec data Speck { along: Int, down: Int, back: Int }

// The joint as it should be.

spec fn housing_depth(design: Design) -> Int {
  floor = design.joint.housing.floor
  if design.joint.entry is :far_side { design.post.width - floor } else { floor }
}

spec fn is_in_post(design: Design, speck: Speck) -> Bool {
  0 <= speck.along + housing_depth(design) < design.post.width
    and 0 <= speck.back < design.post.thickness
}

// The beam is taken to end 20 mm past its tenon. Any more falls away with that.
spec fn is_in_beam(design: Design, speck: Speck) -> Bool {
  speck.along < design.joint.tenon.length + 20 * mm
    and 0 <= speck.down < design.beam.width
    and 0 <= speck.back < design.beam.thickness
}

spec fn is_in_line_with_tenon(design: Design, speck: Speck) -> Bool {
  tenon = design.joint.tenon
  0 <= speck.down - tenon.drop < tenon.height and 0 <= speck.back - tenon.inset < tenon.thickness
}

spec fn is_in_line_with_housing(design: Design, speck: Speck) -> Bool {
  housing = design.joint.housing
  0 <= speck.down < housing.height and (housing.runs_across or speck.back < housing.width)
}

spec fn is_in_tenon(design: Design, speck: Speck) -> Bool {
  0 <= speck.along < design.joint.tenon.length and is_in_line_with_tenon(design, speck)
}

spec fn should_go(design: Design, part: Part, speck: Speck) -> Bool {
  (joint, depth) = (design.joint, housing_depth(design))
  match part {
    :post if speck.along < 0 => is_in_line_with_housing(design, speck)
    :post =>
      speck.along < joint.tenon.length + joint.end_gap and is_in_line_with_tenon(design, speck)
    :beam if speck.along < 0 =>
      depth > 0 and speck.along >= -depth - inch and not is_in_line_with_housing(design, speck)
    :beam => not is_in_tenon(design, speck)
  }
}

// The wrap as it's folded.

// A timber's surfaces, to someone who is reading the paper on its front.
type Surface = front | left | right | behind

// A speck lies under this place on the paper, with `depth` of wood over it.
spec data Under { x: Int, y: Int, depth: Int }

// Lays the paper on the timber's front, print side out, with x = 0 on the reference edge. The
// post's wrap is upright, and the beam's has its foot toward the post. Then folds both ends round.
spec fn under(design: Design, part: Part, surface: Surface, speck: Speck) -> Under {
  timber = if part is :post { design.post } else { design.beam }
  from_left = from_left_edge(design, part, speck)
  from_right = timber.width - 1 - from_left
  left = if is_fold_on_left(design, part) { 0 } else { -timber.width }
  right = left + timber.width
  y = if part is :post { speck.down } else { speck.along }
  match surface {
    :front => Under { x: left + from_left, y, depth: speck.back }
    :left => Under { x: left - 1 - speck.back, y, depth: from_left }
    :right => Under { x: right + speck.back, y, depth: from_right }
    :behind => Under {
      x: if is_fold_on_left(design, part) {
        left - timber.thickness - 1 - from_left
      } else {
        right + timber.thickness + from_right
      },
      y,
      depth: timber.thickness - 1 - speck.back,
    }
  }
}

spec fn is_fold_on_left(design: Design, part: Part) -> Bool {
  match part {
    :post => (design.joint.hand is :beam_on_right) == (design.joint.entry is :far_side)
    :beam => design.joint.hand is :beam_on_right
  }
}

spec fn from_left_edge(design: Design, part: Part, speck: Speck) -> Int {
  from_beam = speck.along + housing_depth(design)
  match (part, design.joint.hand) {
    (:post, :beam_on_left) => from_beam
    (:post, :beam_on_right) => design.post.width - 1 - from_beam
    (:beam, :beam_on_left) => design.beam.width - 1 - speck.down
    (:beam, :beam_on_right) => speck.down
  }
}

// The speck that's right over this one, on a surface.
spec fn outermost(design: Design, part: Part, surface: Surface, speck: Speck) -> Speck {
  timber = if part is :post { design.post } else { design.beam }
  is_beams_hand = (surface is :left) == (design.joint.hand is :beam_on_left)
  match (surface, part) {
    (:front, _) => Speck { ..speck, back: 0 }
    (:behind, _) => Speck { ..speck, back: timber.thickness - 1 }
    (_, :post) => Speck {
      ..speck,
      along: (if is_beams_hand { 0 } else { timber.width - 1 }) - housing_depth(design),
    }
    (_, :beam) => Speck { ..speck, down: if is_beams_hand { timber.width - 1 } else { 0 } }
  }
}

spec fn removes(waste: Waste, place: Under) -> Bool {
  waste.area.x.from <= place.x < waste.area.x.to
    and waste.area.y.from <= place.y < waste.area.y.to
    and match waste.cut {
      :pared(depth) | :mortised(depth) => place.depth < depth
      :sawn_off | :mortised_through => true
    }
}

spec fn is_hatched(marks: Marks, place: Under) -> Bool {
  any waste in marks.waste { removes(waste, place) }
}

spec fn is_cut_from(job: Job, part: Part, surface: Surface, speck: Speck) -> Bool {
  (wrap, place) = (job.wrap(part), under(job.design, part, surface, speck))
  is_hatched(wrap.marks(:far), place)
    or is_hatched(wrap.marks(:front), place)
    or is_hatched(wrap.marks(:side), place)
    or is_hatched(wrap.marks(:back), place)
}

spec fn is_cut(job: Job, part: Part, speck: Speck) -> Bool {
  is_cut_from(job, part, :front, speck)
    or is_cut_from(job, part, :left, speck)
    or is_cut_from(job, part, :right, speck)
    or is_cut_from(job, part, :behind, speck)
}

// The housing and the mortise are marked on each surface that they open on, to their exact depths.
pub proof fn each_side_of_the_post_is_marked(job: Job, surface: Surface, speck: Speck) {
  require is_in_post(job.design, speck)

  spec opens_here = should_go(job.design, :post, outermost(job.design, :post, surface, speck))
  claim is_cut_from(job, :post, surface, speck)
    == (should_go(job.design, :post, speck) and opens_here)

  one_face_lands_on_each_surface(job, :post, surface, speck)
}

// So is the beam's pared end. Past the shoulder, a surface is hatched wherever a saw could go right
// through and miss the tenon.
pub proof fn each_side_of_the_beam_is_marked(job: Job, surface: Surface, speck: Speck) {
  require is_in_beam(job.design, speck)

  spec tenon = job.design.joint.tenon
  spec opens_here = should_go(job.design, :beam, outermost(job.design, :beam, surface, speck))
  spec in_saws_way = if surface is :front | :behind {
    Speck { ..speck, back: tenon.inset }
  } else {
    Speck { ..speck, down: tenon.drop }
  }

  claim is_cut_from(job, :beam, surface, speck)
    == if speck.along < 0 {
      should_go(job.design, :beam, speck) and opens_here
    } else {
      not is_in_tenon(job.design, in_saws_way)
    }

  one_face_lands_on_each_surface(job, :beam, surface, speck)
}

// The post loses its housing and its mortise, and nothing else.
pub proof fn the_post_is_cut_exactly(job: Job, speck: Speck) {
  require is_in_post(job.design, speck)
  claim is_cut(job, :post, speck) == should_go(job.design, :post, speck)

  // Whatever should go opens on one of these four.
  each_side_of_the_post_is_marked(job, :front, speck)
  each_side_of_the_post_is_marked(job, :left, speck)
  each_side_of_the_post_is_marked(job, :right, speck)
  each_side_of_the_post_is_marked(job, :behind, speck)
}

// The beam loses all that's round its pared end and its tenon, and nothing else.
pub proof fn the_beam_is_cut_exactly(job: Job, speck: Speck) {
  require is_in_beam(job.design, speck)
  claim is_cut(job, :beam, speck) == should_go(job.design, :beam, speck)

  each_side_of_the_beam_is_marked(job, :front, speck)
  each_side_of_the_beam_is_marked(job, :left, speck)
  each_side_of_the_beam_is_marked(job, :right, speck)
  each_side_of_the_beam_is_marked(job, :behind, speck)
}

// With the fronts flush and the shoulder on the housing's floor, neither timber is in the other's
// way.
pub proof fn the_cut_timbers_go_together(job: Job, speck: Speck) {
  require is_in_post(job.design, speck) and is_in_beam(job.design, speck)

  claim is_cut(job, :post, speck) or is_cut(job, :beam, speck)

  // Nor is there any slack round the tenon.
  claim if 0 <= speck.along < job.design.joint.tenon.length {
    is_cut(job, :post, speck) != is_cut(job, :beam, speck)
  }

  the_post_is_cut_exactly(job, speck)
  the_beam_is_cut_exactly(job, speck)
}

// Folded, each hole is marked on the front and straight behind it, and the tenon's is nearer the
// shoulder than the post's by the drawbore.
pub proof fn each_hole_lands_on_its_peg(job: Job, part: Part, face: Face) {
  spec joint = job.design.joint
  spec holes = job.wrap(part).marks(face).holes
  spec surface = if face is :front { Surface.front } else { :behind }

  claim holes.size == if face is :front | :back { joint.pegs.size } else { 0 }
  claim every i, hole in holes {
    along = joint.pegs[i].along - (if part is :beam { joint.drawbore } else { 0 })
    down = joint.pegs[i].down

    // The hole's center is the corner that these two specks share.
    one = under(job.design, part, surface, Speck { along, down, back: 0 })
    other = under(job.design, part, surface, Speck { along: along - 1, down: down - 1, back: 0 })
    hole.x == max(one.x, other.x) and hole.y == max(one.y, other.y)
  }
}

// The rest is steps, which take a speck from the paper back to the face that it's marked on.

spec fn face_on(design: Design, part: Part, surface: Surface) -> Face {
  match surface {
    :front => :front
    :behind => :back
    :left | :right => if (surface is :left) == is_fold_on_left(design, part) { :side } else { :far }
  }
}

spec fn under_face(design: Design, part: Part, surface: Surface, speck: Speck) -> Under {
  from_left = from_left_edge(design, part, speck)
  width = if part is :post { design.post.width } else { design.beam.width }
  from_fold = if is_fold_on_left(design, part) { from_left } else { width - 1 - from_left }
  Under {
    ..under(design, part, surface, speck),
    x: if surface is :left | :right { speck.back } else { from_fold },
  }
}

spec fn face_marks(design: Design, part: Part, face: Face) -> Marks {
  if part is :post { post_marks(design, face) } else { beam_marks(design, face) }
}

proof fn one_face_lands_on_each_surface(job: Job, part: Part, surface: Surface, speck: Speck) {
  require if part is :post { is_in_post(job.design, speck) } else { is_in_beam(job.design, speck) }

  spec marks = face_marks(job.design, part, face_on(job.design, part, surface))
  claim is_cut_from(job, part, surface, speck)
    == is_hatched(marks, under_face(job.design, part, surface, speck))

  where_a_face_lands(job, part, :far, surface, speck)
  where_a_face_lands(job, part, :front, surface, speck)
  where_a_face_lands(job, part, :side, surface, speck)
  where_a_face_lands(job, part, :back, surface, speck)
}

proof fn where_a_face_lands(job: Job, part: Part, face: Face, surface: Surface, speck: Speck) {
  require if part is :post { is_in_post(job.design, speck) } else { is_in_beam(job.design, speck) }

  claim is_hatched(job.wrap(part).marks(face), under(job.design, part, surface, speck))
    == (face == face_on(job.design, part, surface)
      and is_hatched(
        face_marks(job.design, part, face),
        under_face(job.design, part, surface, speck),
      ))

  no_mark_is_off_the_wrap(job, part, face)
}
