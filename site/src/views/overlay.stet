// The teaching overlay on the front view: the margins, the drawbore, and the wood that takes its
// pull.
import ../bench
import ../drawing/camera { Camera, Frame }
import ../drawing/figures { Placing, offset_text, strip, wood_text }
import ../drawing/shapes { Block, Disc }
import ../rules/design { Design, Peg }
import ../rules/geometry { Point }
import ../rules/margins { Edge, margin_at, room_for_pegs, wood_left }

// This goes under the pegs.
pub view WoodLeft(design: Design, camera: Camera, placings: [Placing]) {
  <g class="overlay">
    <Block class="room" camera={camera} area={room_for_pegs(design)}/>
    for i, peg in design.joint.pegs key i {
      for edge in [Edge.tenon_end, Edge.housing_floor] {
        <Band design={design} camera={camera} peg={peg} edge={edge} placing={placings[i]}/>
      }
    }
  </g>
}

view Band(design: Design, camera: Camera, peg: Peg, edge: Edge, placing: Placing) {
  <g class="band" class.short={is_short(design, peg, edge)} data-edge={edge.name}>
    <Block camera={camera} area={strip(design, peg, edge)}/>
    if placing is :by_hole(places) {
      place = if edge is :tenon_end { places.to_end } else { places.to_floor }
      <text x={camera.x(place.x)} y={camera.y(place.y)}>
        {wood_text(design, peg, edge, bench.units)}
      </text>
    }
  </g>
}

fn is_short(design: Design, peg: Peg, edge: Edge) -> Bool {
  wood_left(design, peg, edge) < margin_at(design, edge)
}

// This goes over them.
pub view TenonHoles(design: Design, camera: Camera, placings: [Placing]) {
  joint = design.joint

  <g class="overlay">
    for i, peg in joint.pegs key i {
      <Disc
        class="tenon-hole"
        camera={camera}
        center={Point { x: joint.tenon_hole(peg), y: peg.down }}
        diameter={joint.peg_diameter}
      />
      if placings[i] is :by_hole(places) {
        <text class="offset" x={camera.x(places.offset.x)} y={camera.y(places.offset.y)}>
          {offset_text(design, bench.units)}
        </text>
      }
    }
  </g>
}

// The list is at the drawing's foot, which has room for two lines. For more, the drawing grows
// downward, so that nothing moves under the pointer.
const line_height = 16.0

fn list_top(frame: Frame) -> F64 { frame.height - 2.0 * line_height - 4.0 }

pub fn with_room_for_list(frame: Frame, placings: [Placing]) -> Frame {
  extra_lines = max(0, placings.count(it => it is :listed) - 2)
  Frame { ..frame, height: frame.height + F64(extra_lines) * line_height }
}

// The figures that have no place by their holes.
pub view FigureList(design: Design, frame: Frame, placings: [Placing]) {
  listed = List.filled_by(placings.size, i => i).filter(i => placings[i] is :listed)

  if listed.is_empty() { return }

  top = list_top(frame)

  <g class="overlay figure-list">
    <rect y={top} width={frame.width} height={with_room_for_list(frame, placings).height - top}/>
    for line, i in listed key line {
      peg = design.joint.pegs[i]
      <text class="listed" x="12" y={top + 2.0 + (F64(line) + 0.5) * line_height}>
        <tspan class="whose">"Peg {i + 1}: "</tspan>
        <Listed design={design} peg={peg} edge={:tenon_end}/>
        " to the tenon's end, "
        <Listed design={design} peg={peg} edge={:housing_floor}/>
        " to the floor, {offset_text(design, bench.units)}"
      </text>
    }
  </g>
}

view Listed(design: Design, peg: Peg, edge: Edge) {
  <tspan class="wood" class.short={is_short(design, peg, edge)}>
    {wood_text(design, peg, edge, bench.units)}
  </tspan>
}
