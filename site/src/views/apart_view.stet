// The two timbers as they'll be once they're cut, pulled apart.
import ../bench
import ../drawing/solids { Solid, SolidDrawing, mapping, project, view_box_round }
import ../rules/design { Design, Joint }
import ../rules/geometry { Span }
import ../rules/length { mm, to_mm }

pub view ApartView() {
  design = bench.design
  shoulder = -(design.joint.tenon.length + design.housing_depth() + design.post.thickness * 2 / 3)
  post = Solid {
    along: design.post_along(),
    down: Span(0, design.neck_height()).grown(45 * mm),
    back: Span(0, design.post.thickness),
  }

  beam = Solid {
    along: Span(
      shoulder - design.neck_length() - design.beam.width,
      shoulder - design.neck_length(),
    ),
    down: Span(0, design.beam.width),
    back: Span(0, design.beam.thickness),
  }

  <svg
    id="apart-view"
    class="solids"
    viewBox={view_box_round(post.corners(design.joint.hand) + beam.corners(design.joint.hand))}
    role="img"
    aria-label="The cut timbers, pulled apart"
  >
    <CutPost design={design} post={post}/>
    <CutBeam design={design} beam={beam} shoulder={shoulder}/>
  </svg>
}

view CutPost(design: Design, post: Solid) {
  (joint, hand) = (design.joint, design.joint.hand)
  floor = Solid {
    along: Span(0, 0),
    down: Span(0, design.neck_height()),
    back: Span(0, design.housing_width()),
  }

  rim = Solid { ..post, along: Span(post.along.from, 0) }

  <SolidDrawing class="post" hand={hand} solid={Solid { ..post, along: Span(0, post.along.to) }}/>
  if design.is_housed() {
    <SolidDrawing class="housing" hand={hand} solid={floor}/>
  }
  <SolidDrawing
    class="mortise"
    hand={hand}
    solid={Solid { ..floor, down: joint.tenon.down(), back: joint.tenon.back() }}
  />
  <SolidDrawing
    class="post"
    hand={hand}
    solid={Solid { ..rim, down: Span(floor.down.to, post.down.to) }}
  />
  <SolidDrawing
    class="post"
    hand={hand}
    solid={Solid { ..rim, down: floor.down, back: Span(floor.back.to, post.back.to) }}
  />
  <SolidDrawing class="post" hand={hand} solid={Solid { ..rim, down: Span(post.down.from, 0) }}/>
  for i, peg in joint.pegs key i {
    <Hole joint={joint} along={peg.along} down={peg.down} back={0}/>
  }
}

view CutBeam(design: Design, beam: Solid, shoulder: Int) {
  (joint, tenon, hand) = (design.joint, design.joint.tenon, design.joint.hand)
  neck = Solid {
    along: Span(beam.along.to, shoulder),
    down: Span(0, design.neck_height()).within(beam.down),
    back: Span(0, design.neck_thickness()).within(beam.back),
  }

  <SolidDrawing
    class="tenon"
    hand={hand}
    solid={Solid {
      along: Span(shoulder, shoulder + tenon.length),
      down: tenon.down(),
      back: tenon.back(),
    }}
  />
  for i, peg in joint.pegs key i {
    <Hole
      joint={joint}
      along={shoulder + joint.tenon_hole(peg)}
      down={peg.down}
      back={tenon.inset}
    />
  }
  <SolidDrawing class="beam" hand={hand} solid={neck}/>
  <SolidDrawing class="beam" hand={hand} solid={beam}/>
}

view Hole(joint: Joint, along: Int, down: Int, back: Int) {
  (hand, depth) = (joint.hand, to_mm(back))
  onto_face = mapping(
    project(hand, 0.0, 0.0, depth),
    project(hand, 1.0, 0.0, depth),
    project(hand, 0.0, 1.0, depth),
  )

  <circle
    class="bored"
    transform={onto_face}
    cx={to_mm(along)}
    cy={to_mm(down)}
    r={to_mm(joint.peg_diameter) / 2.0}
  />
}
