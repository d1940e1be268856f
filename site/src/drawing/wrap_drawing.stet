// A wrap as it's printed, in millimeters. The previews use these same views.
import ../rules/geometry { Area, Point, Span }
import ../rules/layout { Face, Marks, Waste }
import ../rules/length { Units, mm, to_mm }
import ../rules/wrap { Part, Wrap }
import ./camera { full_size }
import ./shapes { Block, Disc, Hatched, LevelLine, PlumbLine }

const line_height = 7 * mm

table face_name(part: Part, face: Face) -> Str {
  _     | :front => "front (reference)"
  _     | :back  => "back"
  :post | :side  => "side (reference)"
  :post | :far   => "far side"
  :beam | :side  => "top (reference)"
  :beam | :far   => "underside"
}

// Faces that are wholly outside `shown` are left out.
pub view WrapDrawing(wrap: Wrap, units: Units, shown: Area) {
  bounds = wrap.bounds()

  <g class="wrap">
    for face in Face.all {
      if wrap.panel(face).within(shown).is_empty() { continue }
      <FaceDrawing wrap={wrap} face={face} units={units}/>
    }
    <PlumbLine class="reference-edge" camera={full_size} x={0} y={bounds.y}/>
    <Caption
      class="of-reference"
      area={Area(bounds.x, Span(bounds.y.to - 11 * mm, bounds.y.to - 4 * mm))}
      text="Fold on the reference edge"
    />
  </g>
}

pub view FaceDrawing(wrap: Wrap, face: Face, units: Units) {
  (panel, marks) = (wrap.panel(face), wrap.marks(face))

  <g data-face={face.name}>
    <Block class="panel" camera={full_size} area={panel}/>
    for i, waste in marks.waste key i {
      <Hatched
        class="waste"
        class.sawn={waste.cut is :sawn_off}
        class.pared={waste.cut is :pared(_)}
        class.mortised={is_mortise(waste)}
        camera={full_size}
        area={waste.area}
        gap={if is_mortise(waste) { 3.5 } else if waste.cut is :sawn_off { 7.0 } else { 11.0 }}
      />
    }
    <Block
      class="outline"
      class.unseen={wrap.part is :post and not marks.waste.any(is_mortise)}
      camera={full_size}
      area={marks.outline.within(panel)}
    />
    <LevelLine class="datum" camera={full_size} x={panel.x} y={0}/>
    <FaceCaptions wrap={wrap} face={face} units={units}/>
    for i, hole in marks.holes key i {
      <Hole center={hole} diameter={wrap.design.joint.peg_diameter}/>
    }
  </g>
}

fn is_mortise(waste: Waste) -> Bool { waste.cut is :mortised(_) | :mortised_through }

view Hole(center: Point, diameter: Int) {
  reach = diameter / 2 + 3 * mm

  <g class="hole">
    <Disc camera={full_size} center={center} diameter={diameter}/>
    <LevelLine camera={full_size} x={Span(center.x - reach, center.x + reach)} y={center.y}/>
    <PlumbLine camera={full_size} x={center.x} y={Span(center.y - reach, center.y + reach)}/>
  </g>
}

view FaceCaptions(wrap: Wrap, face: Face, units: Units) {
  (panel, marks) = (wrap.panel(face), wrap.marks(face))
  outline = marks.outline.within(panel)

  <Caption
    class="title"
    class.of-reference={face is :front | :side}
    area={Area(panel.x, Span(panel.y.from + mm, panel.y.from + mm + line_height))}
    text="{wrap.part.label} {face_name(wrap.part, face)}, {units.show(panel.x.size())}"
  />
  <Caption area={Area(panel.x, Span(-11 * mm / 2, -mm))} text="↓ {wrap.part.datum} ↓"/>
  for i, waste in marks.waste key i {
    match waste.cut {
      :pared(depth) => <Caption
        class="depth"
        area={clear_of(waste.area, outline)}
        text="Cut {units.show(depth)} deep"
      />
      :mortised(depth) => <Caption
        class="depth"
        area={waste.area}
        text="Mortise, {units.show(depth)} deep from this face"
      />
      :mortised_through => <Caption class="depth" area={waste.area} text="Mortise, right through"/>
      :sawn_off => {}
    }
  }
  if not marks.waste.any(is_mortise) {
    for i, note in outline_notes(wrap, face, units) key i {
      bottom = outline.y.to - mm - i * line_height
      <Caption class="note" area={Area(outline.x, Span(bottom - line_height, bottom))} text={note}/>
    }
  }
}

// These go in the mortise's or the tenon's outline, from the bottom up.
fn outline_notes(wrap: Wrap, face: Face, units: Units) -> List<Text> {
  joint = wrap.design.joint
  bore = "Bore {units.show(joint.peg_diameter)}"
  match wrap.part {
    :post if face.is_bored() => ["Mortise inside. Don't cut.", bore]
    :post => ["Don't cut."]
    :beam if face.is_bored() => [
      "Tenon. Bore it before you saw the cheeks.",
      "{bore}. The {units.show(joint.drawbore)} drawbore is already in.",
    ]
    :beam => ["Tenon"]
  }
}

// The wider strip of an area that's beside an obstacle, or all of it if they don't overlap.
fn clear_of(area: Area, obstacle: Area) -> Area {
  if area.within(obstacle).is_empty() { return area }

  (left, right) = (Span(area.x.from, obstacle.x.from), Span(obstacle.x.to, area.x.to))
  Area(if left.size() > right.size() { left } else { right }, area.y)
}

// Words in the middle of an area, which run its long way and shrink to fit it.
view Caption(area: Area, text: Str, ...text) {
  if area.is_empty() { return }

  (width, height) = (to_mm(area.x.size()), to_mm(area.y.size()))
  size = min(4.6, min(min(width, height) * 0.75, max(width, height) * 1.7 / F64(text.char_count())))
  turn = if height > width { -90 } else { 0 }
  <text
    transform="translate({to_mm(area.x.middle())} {to_mm(area.y.middle())}) rotate({turn})"
    font-size={size}
    ...
  >
    {text}
  </text>
}
