// The words on a wrap, and where they go.
import ./geometry { Area, Point, Span }
import ./layout { Face }
import ./length { Units, mm }
import ./wrap { Part, Wrap }

const largest_type = 46 * mm / 10
const line_height = 7 * mm

table face_name(part: Part, face: Face) -> Str {
  _     | :front => "front (reference)"
  _     | :back  => "back"
  :post | :side  => "side (reference)"
  :post | :far   => "far side"
  :beam | :side  => "top (reference)"
  :beam | :far   => "underside"
}

pub type Role = title | reference_title | fold | datum | note | bore | edge_note | depth

pub data Pointer { from: Point, to: Point }

pub fn Pointer.bounds(self) -> Area {
  Area(Span.between(@from.x, @to.x), Span.between(@from.y, @to.y)).grown(mm / 2)
}

// Words in the middle of some room, which run its long way and shrink to fit it.
pub data Caption { role: Role, text: Text, room: Area, pointer: Pointer? = none }

pub fn Caption.is_upright(self) -> Bool { @room.y.size() > @room.x.size() }

// A line is 4/3 of its type's size in height, and 17 letters are at most 10 times it in length.
pub fn Caption.type_size(self) -> Int {
  (width, height) = (@room.x.size(), @room.y.size())
  min(
    largest_type,
    min(min(width, height) * 3 / 4, max(width, height) * 17 / (10 * letters(@text))),
  )
}

// An m counts twice, or "Bore 6 mm" would overrun its room.
fn letters(text: Str) -> Int { text.char_count() + text.bytes.count(it => it == 'm') }

// The room that a line takes up, along it and then across it.
pub fn line_size(text: Str, type_size: Int) -> (Int, Int) {
  ((type_size * letters(text) * 10).ceil_div(17), (type_size * 4).ceil_div(3))
}

// The part of its room that a caption fills.
pub fn Caption.filled(self) -> Area {
  (long, short) = line_size(@text, @type_size())
  (width, height) = if @is_upright() { (short, long) } else { (long, short) }
  Area(@room.x.grown((width - @room.x.size()) / 2), @room.y.grown((height - @room.y.size()) / 2))
}

pub fn fold_caption(wrap: Wrap) -> Caption {
  Area { x, y } = wrap.bounds()
  Caption {
    role: :fold,
    text: "Fold on the reference edge",
    room: Area(x, Span(y.to - 11 * mm, y.to - 4 * mm)),
  }
}

// All of a face's words but its depths, which are then fitted round them.
pub fn face_captions(wrap: Wrap, face: Face, units: Units) -> List<Caption> {
  (panel, marks) = (wrap.panel(face), wrap.marks(face))
  outline = marks.outline.within(panel)
  var found: List<Caption> = [
    Caption {
      role: if face is :front | :side { :reference_title } else { :title },
      text: "{wrap.part.label} {face_name(wrap.part, face)}, {units.show(panel.x.size())}",
      room: Area(panel.x, Span(panel.y.from + mm, panel.y.from + mm + line_height)),
    },
    Caption {
      role: :datum,
      text: "↓ {wrap.part.datum_name} ↓",
      room: Area(panel.x, Span(-11 * mm / 2, -mm)),
    },
  ]
  if not marks.waste.any(it => it.is_mortise()) {
    for i, (role, text) in outline_notes(wrap, face, units) {
      bottom = outline.y.to - mm - i * line_height
      found.push(Caption { role, text, room: Area(outline.x, Span(bottom - line_height, bottom)) })
    }
  }

  if face is :far | :back { found.append(edge_note(wrap, face)) }
  found
}

const edge_advice = [
  "Marks here are measured from this edge. If this fold",
  "misses the corner, cut along it and set this edge on",
  "the corner, keeping the line across the faces level.",
]

// A face that isn't a reference slips if the timber isn't as it was measured. This goes at its
// foot.
fn edge_note(wrap: Wrap, face: Face) -> List<Caption> {
  panel = wrap.panel(face)
  (edge, start, top) = (wrap.place(face, 0), wrap.place(face, 8 * mm), panel.y.to - 13 * mm)
  across = Span.between(start, wrap.place(face, 104 * mm)).within(panel.x.grown(-mm))
  var lines = List.filled_by(edge_advice.size, i => Caption {
    role: :edge_note,
    text: edge_advice[i],
    room: Area(across, Span(top + i * 4 * mm, top + (i + 1) * 4 * mm)),
  })

  y = lines[1].room.y.middle()
  lines[1].pointer = Pointer { from: Point { x: start, y }, to: Point { x: edge, y } }
  lines
}

// These go in the mortise's or the tenon's outline, from the bottom up.
fn outline_notes(wrap: Wrap, face: Face, units: Units) -> List<(Role, Text)> {
  joint = wrap.design.joint
  bore = "Bore {units.show(joint.peg_diameter)}"
  match wrap.part {
    :post if face.is_bored() => [(:note, "Mortise inside. Don't cut."), (:bore, bore)]
    :post => [(:note, "Don't cut.")]
    :beam if face.is_bored() => [
      (:note, "Tenon. Bore it before you saw the cheeks."),
      (:bore, "{bore}. The {units.show(joint.drawbore)} drawbore is already in."),
    ]
    :beam => [(:note, "Tenon")]
  }
}
