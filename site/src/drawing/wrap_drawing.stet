// A wrap as it's printed, in millimeters. The previews use these same views.
import ../rules/captions { Caption, Pointer, Role, face_captions, fold_caption }
import ../rules/depths { depth_captions }
import ../rules/geometry { Area, Point, Span }
import ../rules/layout { Face }
import ../rules/length { Units, to_mm }
import ../rules/notes { whole_notes }
import ../rules/wrap { Wrap }
import ./camera { full_size }
import ./shapes { Block, Disc, Hatched, LevelLine, PlumbLine }

// Faces that are wholly outside `shown` are left out. `gaps` are the cells of the sheets that won't
// print.
pub view WrapDrawing(wrap: Wrap, units: Units, shown: Area, gaps: [Area]) {
  bounds = wrap.bounds()

  <g class="wrap">
    for face in Face.all {
      if wrap.panel(face).within(shown).is_empty() { continue }
      <FaceDrawing wrap={wrap} face={face} units={units} gaps={gaps}/>
    }
    <PlumbLine class="reference-edge" camera={full_size} x={0} y={bounds.y}/>
    <Captions words={whole_notes([fold_caption(wrap)], gaps)}/>
  </g>
}

// The notes that the drawing above leaves off, for a preview to gray.
pub view LeftOffNotes(wrap: Wrap, units: Units, gaps: [Area]) {
  groups = Face.all.map(face => face_captions(wrap, face, units)) + [[fold_caption(wrap)]]

  <g class="wrap left-off">
    for i, notes in groups key i {
      whole = whole_notes(notes, gaps)
      <Captions words={notes.filter(note => not whole.has(note))}/>
    }
  </g>
}

pub view FaceDrawing(wrap: Wrap, face: Face, units: Units, gaps: [Area] = []) {
  (panel, marks) = (wrap.panel(face), wrap.marks(face))
  words = whole_notes(face_captions(wrap, face, units), gaps) + depth_captions(wrap, face, units)

  <g data-face={face.name}>
    <Block class="panel" camera={full_size} area={panel}/>
    for i, waste in marks.waste key i {
      <Hatched
        class="waste"
        class.sawn={waste.cut is :sawn_off}
        class.pared={waste.cut is :pared(_)}
        class.mortised={waste.is_mortise()}
        camera={full_size}
        area={waste.area}
        gap={if waste.is_mortise() { 3.5 } else if waste.cut is :sawn_off { 7.0 } else { 11.0 }}
      />
    }
    <Block
      class="outline"
      class.unseen={wrap.part is :post and not marks.waste.any(it => it.is_mortise())}
      camera={full_size}
      area={marks.outline.within(panel)}
    />
    <LevelLine class="datum" camera={full_size} x={panel.x} y={0}/>
    <Captions words={words}/>
    for i, hole in marks.holes key i {
      <Hole center={hole} diameter={wrap.design.joint.peg_diameter} reach={wrap.cross_reach()}/>
    }
  </g>
}

view Captions(words: [Caption]) {
  for i, caption in words key i {
    if caption.pointer is some(pointer) {
      <Arrow class="pointer" data-from={caption.role.name} pointer={pointer}/>
    }
  }
  for i, caption in words key i { <Words caption={caption}/> }
}

view Hole(center: Point, diameter: Int, reach: Int) {
  <g class="hole">
    <Disc camera={full_size} center={center} diameter={diameter}/>
    <LevelLine camera={full_size} x={Span(center.x - reach, center.x + reach)} y={center.y}/>
    <PlumbLine camera={full_size} x={center.x} y={Span(center.y - reach, center.y + reach)}/>
  </g>
}

view Arrow(pointer: Pointer, ...g) {
  (x, y) = (to_mm(pointer.to.x), to_mm(pointer.to.y))
  (tail_x, tail_y) = (to_mm(pointer.from.x), to_mm(pointer.from.y))
  degrees = (y - tail_y).atan2(x - tail_x).to_degrees()

  <g ...>
    <line x1={tail_x} y1={tail_y} x2={x} y2={y}/>
    <path d="M0 0l-2.4 0.9v-1.8z" transform="translate({x} {y}) rotate({degrees})"/>
  </g>
}

table classes(role: Role) -> Literal {
  :title           => "title"
  :reference_title => "title of-reference"
  :fold            => "of-reference"
  :datum           => "datum-name"
  :note or :bore   => "note"
  :edge_note       => "edge-note"
  :depth           => "depth"
}

view Words(caption: Caption) {
  (x, y) = (to_mm(caption.room.x.middle()), to_mm(caption.room.y.middle()))

  <text
    class={classes(caption.role)}
    transform="translate({x} {y}) rotate({if caption.is_upright() { -90 } else { 0 }})"
    font-size={to_mm(caption.type_size())}
  >
    {caption.text}
  </text>
}
