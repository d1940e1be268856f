// The joint from the front, with the tenon showing through the post.
import ../bench
import ../drawing/camera { Camera, Frame, on_joint }
import ../drawing/figures { Placing, place_figures }
import ../drawing/shapes {
  Block, Disc, Grain, Hatched, LevelLine, LevelMeasure, PlumbLine, PlumbMeasure,
}
import ../rules/design { Design }
import ../rules/dragging { Grip }
import ../rules/geometry { Area, Point, Span }
import ./handles { Board, Handle, Knob }
import ./overlay { FigureList, TenonHoles, WoodLeft, with_room_for_list }

const frame = Frame { width: 560.0, height: 540.0 }

pub view FrontView(shows_overlay: Bool) {
  live tall = max(
    bench.design.beam.width,
    max(bench.design.joint.housing.height, bench.design.joint.tenon.down().to),
  )
  live lens = on_joint(bench.design, bench.settled, Span(0, @tall), frame)
  live placings: List<Placing> = if shows_overlay {
    overlay_placings(bench.design, @lens)
  } else {
    []
  }

  <Board
    id="front-view"
    frame={with_room_for_list(frame, @placings)}
    camera={@lens}
    aria-label="The joint from the front"
  >
    <Timbers design={bench.design} camera={@lens}/>
    <Measures design={bench.design} camera={@lens}/>
    if shows_overlay {
      <WoodLeft design={bench.design} camera={@lens} placings={@placings}/>
    }
    <Handles design={bench.design} camera={@lens}/>
    if shows_overlay {
      <TenonHoles design={bench.design} camera={@lens} placings={@placings}/>
      <FigureList design={bench.design} frame={frame} placings={@placings}/>
    }
  </Board>
}

// The figures stay inside the measures, which are above the beam, below it and beyond its neck.
fn overlay_placings(design: Design, camera: Camera) -> List<Placing> {
  seen = camera.seen(frame)
  down = Span(0, lowest_edge(design)).grown(camera.length(14.0))
  room = Area(Span(-design.neck_length(), seen.x.to), down).within(seen)
  place_figures(design, bench.units, camera, room, knobs(design).map(((_, at)) => at))
}

fn lowest_edge(design: Design) -> Int { max(design.beam.width, design.joint.tenon.down().to) }

view Timbers(design: Design, camera: Camera) {
  (joint, tenon, seen) =
    (design.joint, design.joint.tenon, camera.seen(frame).grown(camera.length(4.0)))
  post = Area(design.post_along(), seen.y)
  beam = Area(Span(seen.x.from, -design.neck_length()), Span(0, design.beam.width))
  neck = Area(Span(beam.x.to, 0), Span(0, design.neck_height()))

  <Block class="post" camera={camera} area={post}/>
  <Grain camera={camera} area={post} is_upright={true}/>
  <Block class="beam" camera={camera} area={beam}/>
  <Block class="beam" camera={camera} area={Area(neck.x, neck.y.within(beam.y))}/>
  <Grain camera={camera} area={beam}/>
  <Hatched
    class="waste sawn"
    camera={camera}
    area={Area(Span(neck.x.from, post.x.from), Span(neck.y.to, beam.y.to))}
    gap={8.0}
  />
  <Block class="housing" camera={camera} area={Area(Span(post.x.from, 0), neck.y)}/>
  <Block
    class="mortise"
    camera={camera}
    area={Area(Span(0, joint.mortise_depth()).within(post.x), tenon.down())}
  />
  <LevelLine class="reference" camera={camera} x={Span(beam.x.from, 0)} y={0}/>
  <PlumbLine class="reference" camera={camera} x={design.reference_side()} y={seen.y}/>
  <Handle grip={:tenon_face}>
    <Block class="tenon" camera={camera} area={Area(tenon.along(), tenon.down())}/>
  </Handle>
  <text class="name" x={camera.x(post.x.middle())} y="26">"POST"</text>
  <text class="name" x={camera.x(beam.x.middle())} y={camera.y(0) - 12.0}>"BEAM"</text>
}

view Measures(design: Design, camera: Camera) {
  (units, tenon, housing) = (bench.units, design.joint.tenon, design.joint.housing)
  beside = -design.neck_length()
  below = camera.y(lowest_edge(design)) + 36.0

  <LevelMeasure
    class="measure of-tenon"
    camera={camera}
    span={tenon.along()}
    y={camera.y(0) - 22.0}
    text={units.show(tenon.length)}
  />
  <PlumbMeasure
    class="measure of-tenon"
    camera={camera}
    span={tenon.down()}
    x={camera.x(beside - camera.length(30.0))}
    text={units.show(tenon.height)}
  />
  <LevelMeasure
    class="measure of-housing"
    camera={camera}
    span={Span(0, design.reference_side())}
    y={below}
    text={units.show(housing.floor)}
  />
  if design.is_housed() {
    <PlumbMeasure
      class="measure of-housing"
      camera={camera}
      span={Span(0, housing.height)}
      x={camera.x(beside - camera.length(64.0))}
      text={units.show(housing.height)}
    />
  }
}

fn knobs(design: Design) -> List<(Grip, Point)> {
  tenon = design.joint.tenon
  var found: List<(Grip, Point)> = [
    (:tenon_end, Point { x: tenon.length, y: tenon.drop + tenon.height * 5 / 12 }),
    (:tenon_top, Point { x: tenon.length / 2, y: tenon.down().from }),
    (:tenon_bottom, Point { x: tenon.length / 2, y: tenon.down().to }),
    (:housing_floor, Point { x: 0, y: design.neck_height() * 5 / 12 }),
  ]
  if design.is_housed() {
    seat = Point { x: -design.housing_depth() / 2, y: design.joint.housing.height }
    found.push((:housing_seat, seat))
  }

  found
}

view Handles(design: Design, camera: Camera) {
  joint = design.joint

  for i, (grip, at) in knobs(design) key i {
    <Knob grip={grip} camera={camera} x={at.x} y={at.y}/>
  }
  for i, peg in joint.pegs key i {
    (x, y) = (camera.x(peg.along), camera.y(peg.down))
    <Handle grip={:peg(i)}>
      <circle class="reach" cx={x} cy={y} r="16"/>
      <Disc
        class="peg"
        class.unsafe={bench.breaches.any(breach => breach.involves(i))}
        camera={camera}
        center={Point { x: peg.along, y: peg.down }}
        diameter={joint.peg_diameter}
      />
      <text class="peg-number" x={x} y={y}>"{i + 1}"</text>
    </Handle>
  }
}
