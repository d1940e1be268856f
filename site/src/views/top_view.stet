// The joint from above, with the post cut off level with the beam's top. The front is at the
// bottom, so y is minus the distance back.
import ../bench
import ../drawing/camera { Camera, Frame, on_joint }
import ../drawing/shapes { Block, Grain, Hatched, LevelLine, PlumbLine, PlumbMeasure }
import ../rules/design { Design }
import ../rules/geometry { Area, Span }
import ./handles { Board, Handle, Knob }

const frame = Frame { width: 380.0, height: 290.0 }

pub view TopView() {
  live thickest = max(bench.design.post.thickness, bench.design.beam.thickness)
  live lens = on_joint(bench.design, bench.settled, upward(Span(0, @thickest)), frame)

  <Board id="top-view" frame={frame} camera={@lens} aria-label="The joint from above">
    <Timbers design={bench.design} camera={@lens}/>
    <Measures design={bench.design} camera={@lens}/>
    <Handles design={bench.design} camera={@lens}/>
  </Board>
}

fn upward(back: Span) -> Span { Span(-back.to, -back.from) }

view Timbers(design: Design, camera: Camera) {
  (joint, seen) = (design.joint, camera.seen(frame).grown(camera.length(4.0)))
  post = Area(design.post_along(), Span(-design.post.thickness, 0))
  beam = Area(Span(seen.x.from, -design.neck_length()), Span(-design.beam.thickness, 0))
  neck = Area(Span(beam.x.to, 0), Span(-design.neck_thickness(), 0))
  tenon = Area(joint.tenon.along(), upward(joint.tenon.back()))

  <Block class="post" camera={camera} area={post}/>
  <Rings camera={camera} area={post}/>
  <Block class="beam" camera={camera} area={beam}/>
  <Block class="beam" camera={camera} area={Area(neck.x, neck.y.within(beam.y))}/>
  <Grain camera={camera} area={beam}/>
  <Hatched
    class="waste sawn"
    camera={camera}
    area={Area(Span(neck.x.from, post.x.from), Span(beam.y.from, neck.y.from))}
    gap={8.0}
  />
  <Block
    class="housing"
    camera={camera}
    area={Area(Span(post.x.from, 0), Span(-design.housing_width(), 0))}
  />
  <Block
    class="mortise"
    camera={camera}
    area={Area(Span(0, joint.mortise_depth()).within(post.x), tenon.y)}
  />
  <LevelLine class="reference" camera={camera} x={Span(beam.x.from, post.x.to)} y={0}/>
  <PlumbLine class="reference" camera={camera} x={design.reference_side()} y={post.y}/>
  for i, peg in joint.pegs key i {
    <Block
      class="peg"
      rx="4"
      camera={camera}
      area={Area(
        Span(peg.along, peg.along).grown(joint.peg_diameter / 2),
        post.y.grown(camera.length(9.0)),
      )}
    />
  }
  <Handle grip={:tenon_edge}>
    <Block class="tenon" camera={camera} area={tenon}/>
  </Handle>
  <text class="name" x={camera.x(beam.x.middle())} y={camera.y(0) + 22.0}>"FRONT"</text>
}

// The growth rings in the post's end grain.
view Rings(camera: Camera, area: Area) {
  box = camera.rect(area)

  <g class="grain">
    for share in [0.07, 0.17, 0.27, 0.36, 0.45] key share.to_fixed(2) {
      <ellipse
        cx={box.x + box.width / 2.0}
        cy={box.y + box.height / 2.0}
        rx={box.width * share}
        ry={box.height * share}
      />
    }
  </g>
}

view Measures(design: Design, camera: Camera) {
  (tenon, beside) = (design.joint.tenon, -design.neck_length())

  <PlumbMeasure
    class="measure of-tenon"
    camera={camera}
    span={upward(tenon.back())}
    x={camera.x(beside - camera.length(28.0))}
    text={bench.units.number(tenon.thickness)}
  />
  <PlumbMeasure
    class="measure of-tenon"
    camera={camera}
    span={Span(-tenon.inset, 0)}
    x={camera.x(beside - camera.length(56.0))}
    text={bench.units.number(tenon.inset)}
  />
}

view Handles(design: Design, camera: Camera) {
  (tenon, housing) = (design.joint.tenon, design.joint.housing)

  <Knob grip={:back_cheek} camera={camera} x={tenon.length * 3 / 4} y={-tenon.back().to}/>
  <Knob grip={:front_cheek} camera={camera} x={tenon.length * 3 / 4} y={-tenon.back().from}/>
  if design.is_housed() and not housing.runs_across {
    <Knob grip={:housing_back} camera={camera} x={-design.housing_depth() / 2} y={-housing.width}/>
  }
}
