// The teaching overlay on the front view: the margins, the drawbore, and the wood that takes its
// pull.
import ../bench
import ../drawing/camera { Camera }
import ../drawing/shapes { Block, Disc }
import ../rules/design { Design, Peg }
import ../rules/geometry { Area, Point, Span }
import ../rules/margins { Edge, margin_at, room_for_pegs, wood_left }

// This goes under the pegs.
pub view WoodLeft(design: Design, camera: Camera) {
  <g class="overlay">
    <Block class="room" camera={camera} area={room_for_pegs(design)}/>
    for i, peg in design.joint.pegs key i {
      <Band design={design} camera={camera} peg={peg} edge={:tenon_end}/>
      <Band design={design} camera={camera} peg={peg} edge={:housing_floor}/>
    }
  </g>
}

// The plug of wood that a peg would have to shear out, to get to an edge.
view Band(design: Design, camera: Camera, peg: Peg, edge: Edge) {
  wood = wood_left(design, peg, edge)
  end = design.joint.tenon.length
  along = if edge is :tenon_end { Span(peg.along, end) } else { Span(0, peg.along) }
  middle = if edge is :tenon_end { end - wood / 2 } else { wood / 2 }
  down = Span(peg.down, peg.down).grown(design.joint.peg_diameter / 2)
  text = bench.units.number(bench.units.at_most(wood))
  fits_inside = camera.size(wood) > 7.0 * F64(text.size)

  <g class="band" class.short={wood < margin_at(design, edge)} data-edge={edge.name}>
    <Block camera={camera} area={Area(along, down)}/>
    <text
      x={camera.x(middle)}
      y={if fits_inside { camera.y(peg.down) } else { camera.y(down.from) - 9.0 }}
    >
      {text}
    </text>
  </g>
}

// This goes over them.
pub view TenonHoles(design: Design, camera: Camera) {
  joint = design.joint
  offset = "offset {bench.units.number(joint.drawbore)}"

  <g class="overlay">
    for i, peg in joint.pegs key i {
      <Disc
        class="tenon-hole"
        camera={camera}
        center={Point { x: joint.tenon_hole(peg), y: peg.down }}
        diameter={joint.peg_diameter}
      />
      <text
        class="offset"
        x={camera.x(peg.along)}
        y={camera.y(peg.down + joint.peg_diameter / 2) + 12.0}
      >
        if joint.hand is :beam_on_right { "{offset} →" } else { "← {offset}" }
      </text>
    }
  </g>
}
