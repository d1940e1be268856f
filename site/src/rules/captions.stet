// The words on a wrap, and where they go.
import ./geometry { Area, Point, Span }
import ./layout { Face }
import ./length { Units, mm }
import ./lettering { allowed_length, inked_length, largest_type_allowed, line_height }
import ./wrap { Part, Wrap }

const largest_type = 46 * mm / 10
const line_spacing = 7 * mm

table face_name(part: Part, face: Face) -> Str {
  _     | :front => "front (reference)"
  _     | :back  => "back"
  :post | :side  => "side (reference)"
  :post | :far   => "far side"
  :beam | :side  => "top (reference)"
  :beam | :far   => "underside"
}

pub type Role = title | reference_title | fold | datum | note | bore | edge_note | depth

pub data Pointer { from: Point, to: Point }

pub fn Pointer.bounds(self) -> Area {
  Area(Span.between(@from.x, @to.x), Span.between(@from.y, @to.y)).grown(mm / 2)
}

// Words in the middle of some room, which run its long way and shrink to fit it.
pub data Caption { role: Role, text: Text, room: Area, pointer: Pointer? = none }

pub fn Caption.is_upright(self) -> Bool { @room.y.size() > @room.x.size() }

pub fn Caption.type_size(self) -> Int {
  (width, height) = (@room.x.size(), @room.y.size())
  min(largest_type, largest_type_allowed(@text, max(width, height), min(width, height)))
}

// The part of its room that its words are allowed. lettering.stet says what this is for, and what
// `inked` is.
pub fn Caption.allowance(self) -> Area {
  @line_along(centered(@run(), allowed_length(@text, @type_size())))
}

// Where its words leave ink, and its pointer if it has one.
pub fn Caption.inked(self) -> List<Area> {
  (middle, half) = (@run().middle(), inked_length(@text, @type_size()).ceil_div(2))
  words = @line_along(Span(middle - half, middle + half))
  if @pointer is some(pointer) { [words, pointer.bounds()] } else { [words] }
}

// The way that its words run.
fn Caption.run(self) -> Span {
  if @is_upright() { @room.y } else { @room.x }
}

fn Caption.line_along(self, run: Span) -> Area {
  height = line_height(@type_size())
  if @is_upright() {
    Area(centered(@room.x, height), run)
  } else {
    Area(run, centered(@room.y, height))
  }
}

fn centered(room: Span, size: Int) -> Span { room.grown((size - room.size()) / 2) }

pub fn fold_caption(wrap: Wrap) -> Caption {
  Area { x, y } = wrap.bounds()
  Caption {
    role: :fold,
    text: "Fold on the reference edge",
    room: Area(x, Span(y.to - 11 * mm, y.to - 4 * mm)),
  }
}

// All of a face's words but its depths, which are then fitted round them.
pub fn face_captions(wrap: Wrap, face: Face, units: Units) -> List<Caption> {
  (panel, marks) = (wrap.panel(face), wrap.marks(face))
  outline = marks.outline.within(panel)
  var found: List<Caption> = [
    Caption {
      role: if face is :front | :side { :reference_title } else { :title },
      text: "{wrap.part.label} {face_name(wrap.part, face)}, {units.show(panel.x.size())}",
      room: Area(panel.x, Span(panel.y.from + mm, panel.y.from + mm + line_spacing)),
    },
    Caption {
      role: :datum,
      text: "↓ {wrap.part.datum_name} ↓",
      room: Area(panel.x, Span(-11 * mm / 2, -mm)),
    },
  ]
  if not marks.waste.any(it => it.is_mortise()) {
    for i, (role, text) in outline_notes(wrap, face, units) {
      bottom = outline.y.to - mm - i * line_spacing
      found.push(Caption { role, text, room: Area(outline.x, Span(bottom - line_spacing, bottom)) })
    }
  }

  if face is :far | :back { found.append(edge_note(wrap, face)) }
  found
}

const edge_advice = [
  "Marks here are measured from this edge. If this fold",
  "misses the corner, cut along it and set this edge on",
  "the corner, keeping the line across the faces level.",
]

// A face that isn't a reference slips if the timber isn't as it was measured. This goes at its
// foot.
fn edge_note(wrap: Wrap, face: Face) -> List<Caption> {
  panel = wrap.panel(face)
  (edge, start, top) = (wrap.place(face, 0), wrap.place(face, 8 * mm), panel.y.to - 13 * mm)
  across = Span.between(start, wrap.place(face, 104 * mm)).within(panel.x.grown(-mm))
  var lines = List.filled_by(edge_advice.size, i => Caption {
    role: :edge_note,
    text: edge_advice[i],
    room: Area(across, Span(top + i * 4 * mm, top + (i + 1) * 4 * mm)),
  })

  y = lines[1].room.y.middle()
  lines[1].pointer = Pointer { from: Point { x: start, y }, to: Point { x: edge, y } }
  lines
}

// These go in the mortise's or the tenon's outline, from the bottom up.
fn outline_notes(wrap: Wrap, face: Face, units: Units) -> List<(Role, Text)> {
  joint = wrap.design.joint
  bore = "Bore {units.show(joint.peg_diameter)}"
  match wrap.part {
    :post if face.is_bored() => [(:note, "Mortise inside. Don't cut."), (:bore, bore)]
    :post => [(:note, "Don't cut.")]
    :beam if face.is_bored() => [
      (:note, "Tenon. Bore it before you saw the cheeks."),
      (:bore, "{bore}. The {units.show(joint.drawbore)} drawbore is already in."),
    ]
    :beam => [(:note, "Tenon")]
  }
}
