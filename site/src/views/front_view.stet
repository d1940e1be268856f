// The joint from the front, with the tenon showing through the post.
import ../bench
import ../drawing/camera { Camera, Frame, on_joint }
import ../drawing/shapes {
  Block, Disc, Grain, Hatched, LevelLine, LevelMeasure, PlumbLine, PlumbMeasure,
}
import ../rules/design { Design }
import ../rules/geometry { Area, Point, Span }
import ./handles { Board, Handle, Knob }
import ./overlay { TenonHoles, WoodLeft }

const frame = Frame { width: 560.0, height: 540.0 }

pub view FrontView(shows_overlay: Bool) {
  live tall = max(
    bench.design.beam.width,
    max(bench.design.joint.housing.height, bench.design.joint.tenon.down().to),
  )
  live lens = on_joint(bench.design, bench.settled, Span(0, @tall), frame)

  <Board id="front-view" frame={frame} camera={@lens} aria-label="The joint from the front">
    <Timbers design={bench.design} camera={@lens}/>
    <Measures design={bench.design} camera={@lens}/>
    if shows_overlay { <WoodLeft design={bench.design} camera={@lens}/> }
    <Handles design={bench.design} camera={@lens}/>
    if shows_overlay { <TenonHoles design={bench.design} camera={@lens}/> }
  </Board>
}

view Timbers(design: Design, camera: Camera) {
  (joint, tenon, seen) =
    (design.joint, design.joint.tenon, camera.seen(frame).grown(camera.length(4.0)))
  post = Area(design.post_along(), seen.y)
  beam = Area(Span(seen.x.from, -design.neck_length()), Span(0, design.beam.width))
  neck = Area(Span(beam.x.to, 0), Span(0, design.neck_height()))

  <Block class="post" camera={camera} area={post}/>
  <Grain camera={camera} area={post} is_upright={true}/>
  <Block class="beam" camera={camera} area={beam}/>
  <Block class="beam" camera={camera} area={Area(neck.x, neck.y.within(beam.y))}/>
  <Grain camera={camera} area={beam}/>
  <Hatched
    class="waste sawn"
    camera={camera}
    area={Area(Span(neck.x.from, post.x.from), Span(neck.y.to, beam.y.to))}
    gap={8.0}
  />
  <Block class="housing" camera={camera} area={Area(Span(post.x.from, 0), neck.y)}/>
  <Block
    class="mortise"
    camera={camera}
    area={Area(Span(0, joint.mortise_depth()).within(post.x), tenon.down())}
  />
  <LevelLine class="reference" camera={camera} x={Span(beam.x.from, 0)} y={0}/>
  <PlumbLine class="reference" camera={camera} x={design.reference_side()} y={seen.y}/>
  <Handle grip={:tenon_face}>
    <Block class="tenon" camera={camera} area={Area(tenon.along(), tenon.down())}/>
  </Handle>
  <text class="name" x={camera.x(post.x.middle())} y="26">"POST"</text>
  <text class="name" x={camera.x(beam.x.middle())} y={camera.y(0) - 12.0}>"BEAM"</text>
}

view Measures(design: Design, camera: Camera) {
  (units, tenon, housing) = (bench.units, design.joint.tenon, design.joint.housing)
  beside = -design.neck_length()
  below = camera.y(max(design.beam.width, tenon.down().to)) + 36.0

  <LevelMeasure
    class="measure of-tenon"
    camera={camera}
    span={tenon.along()}
    y={camera.y(0) - 22.0}
    text={units.show(tenon.length)}
  />
  <PlumbMeasure
    class="measure of-tenon"
    camera={camera}
    span={tenon.down()}
    x={camera.x(beside - camera.length(30.0))}
    text={units.show(tenon.height)}
  />
  <LevelMeasure
    class="measure of-housing"
    camera={camera}
    span={Span(0, design.reference_side())}
    y={below}
    text={units.show(housing.floor)}
  />
  if design.is_housed() {
    <PlumbMeasure
      class="measure of-housing"
      camera={camera}
      span={Span(0, housing.height)}
      x={camera.x(beside - camera.length(64.0))}
      text={units.show(housing.height)}
    />
  }
}

view Handles(design: Design, camera: Camera) {
  (joint, tenon) = (design.joint, design.joint.tenon)

  <Knob grip={:tenon_end} camera={camera} x={tenon.length} y={tenon.drop + tenon.height * 5 / 12}/>
  <Knob grip={:tenon_top} camera={camera} x={tenon.length / 2} y={tenon.down().from}/>
  <Knob grip={:tenon_bottom} camera={camera} x={tenon.length / 2} y={tenon.down().to}/>
  <Knob grip={:housing_floor} camera={camera} x={0} y={design.neck_height() * 5 / 12}/>
  if design.is_housed() {
    <Knob
      grip={:housing_seat}
      camera={camera}
      x={-design.housing_depth() / 2}
      y={joint.housing.height}
    />
  }
  for i, peg in joint.pegs key i {
    (x, y) = (camera.x(peg.along), camera.y(peg.down))
    <Handle grip={:peg(i)}>
      <circle class="reach" cx={x} cy={y} r="16"/>
      <Disc
        class="peg"
        class.unsafe={bench.breaches.any(breach => breach.involves(i))}
        camera={camera}
        center={Point { x: peg.along, y: peg.down }}
        diameter={joint.peg_diameter}
      />
      <text class="peg-number" x={x} y={y}>"{i + 1}"</text>
    </Handle>
  }
}
