// The pieces that every drawing is made of.
import ../rules/geometry { Area, Point, Span }
import ./camera { Camera }

pub view Block(camera: Camera, area: Area, ...rect) {
  if area.is_empty() { return }
  box = camera.rect(area)
  <rect x={box.x} y={box.y} width={box.width} height={box.height} .../>
}

pub view Hatched(camera: Camera, area: Area, gap: F64, ...g) {
  if area.is_empty() { return }
  <g ...>
    <Block camera={camera} area={area}/>
    <path d={camera.rect(area).hatching(gap)}/>
  </g>
}

pub view Disc(camera: Camera, center: Point, diameter: Int, ...circle) {
  <circle cx={camera.x(center.x)} cy={camera.y(center.y)} r={camera.size(diameter) / 2.0} .../>
}

pub view LevelLine(camera: Camera, x: Span, y: Int, ...line) {
  <line x1={camera.x(x.from)} x2={camera.x(x.to)} y1={camera.y(y)} y2={camera.y(y)} .../>
}

pub view PlumbLine(camera: Camera, x: Int, y: Span, ...line) {
  <line x1={camera.x(x)} x2={camera.x(x)} y1={camera.y(y.from)} y2={camera.y(y.to)} .../>
}

// A measurement from left to right, on a line at the height `y` of the frame.
pub view LevelMeasure(camera: Camera, span: Span, y: F64, text: Str, ...g) {
  (from, to) = (camera.x(span.from), camera.x(span.to))
  <g ...>
    <path d="M{from} {y - 5.0}v10m0-5H{to}m0-5v10"/>
    <text x={(from + to) / 2.0} y={y - 7.0}>{text}</text>
  </g>
}

pub view PlumbMeasure(camera: Camera, span: Span, x: F64, text: Str, ...g) {
  (from, to) = (camera.y(span.from), camera.y(span.to))
  <g ...>
    <path d="M{x - 5.0} {from}h10m-5 0V{to}m-5 0h10"/>
    <text transform="translate({x - 7.0} {(from + to) / 2.0}) rotate(-90)">{text}</text>
  </g>
}

// Wavy lines along a timber.
pub view Grain(camera: Camera, area: Area, is_upright: Bool = false) {
  box = camera.rect(area)

  <g class="grain">
    for i, share in [0.09, 0.23, 0.4, 0.52, 0.71, 0.88] key i {
      sway = if i % 3 == 0 { 9.0 } else { -7.0 }
      if is_upright {
        <path d="M{box.x + box.width * share} {box.y}q{sway} {box.height / 4.0} 0 {box.height / 2.0}t0 {box.height / 2.0}"/>
      } else {
        <path d="M{box.x} {box.y + box.height * share}q{box.width / 4.0} {sway / 2.0} {box.width / 2.0} 0t{box.width / 2.0} 0"/>
      }
    }
  </g>
}
