// These tests tape the printed sheets together by their targets, as a student would, and measure
// what's on them against the wrap's proved marks. They use nothing from rules/sheets.stet to do it.
import json
import random
import test_tabs { BoundingBox, BrowserTab, css, open_blank_tab }
import ../rules/design { Design, Entry, Hand, Margins, Peg, Timber }
import ../rules/geometry { Span }
import ../rules/layout { Cut, Face }
import ../rules/samples { sample }
import ../rules/sheets { Paper }
import ../rules/starters { Starter, first_design }
import ../rules/wrap { Part }

with test_tabs

// This is a sixth of the smallest drawbore.
const tolerance = mm / 20

table Kind | selector: Str {
  heading  | ".heading"
  target   | ".target circle"
  join     | ".join"
  fold     | ".reference-edge"
  datum    | ".datum"
  panel    | ".panel"
  outline  | ".outline"
  sawn     | ".sawn rect"
  pared    | ".pared rect"
  mortised | ".mortised rect"
  stripes  | ".waste path"
  depth    | ".depth"
  rim      | ".hole circle"
  cross    | ".hole line"
}

// A printed sheet on the bench, turned so that it can be read, and slid over by `shift`.
data Leaf {
  heading: Text,
  boxes: List<(Kind, BoundingBox)> = [],
  depths: List<Text> = [],
  shift: Point = Point { x: 0, y: 0 },
}

// Each question to the browser is slow, so this asks for a kind of mark on all the sheets at once.
// They come in the page's order, with each sheet's own box ahead of its marks.
fn read_sheets(tab: BrowserTab) -> List<Leaf> {
  var leaves = tab.texts(css(".sheet .heading")).map(heading => Leaf { heading })
  var depths = tab.texts(css(".sheet .depth"))
  papers = tab.bounding_boxes(css(".sheet"))
  for kind in Kind.all {
    var page = -1
    for box in tab.bounding_boxes(css(".sheet, .sheet {kind.selector}")) {
      if papers.get(page + 1) == box {
        page += 1
      } else {
        leaves[page].boxes.push((kind, box))
        if kind is :depth { leaves[page].depths.push(depths.remove(0)) }
      }
    }
  }

  leaves
}

fn Leaf.is_turned(self) -> Bool {
  @boxes.any(((kind, box)) => kind is :heading and box.height > box.width)
}

// Where a sheet's marks are on the bench. A line is an area with no width or no height.
fn Leaf.find(self, kind: Kind) -> List<Area> {
  @boxes.filter(it => it.0 == kind).map(((_, box)) => if @is_turned() {
    Area(span(box.y, box.height, @shift.x), span(-box.x - box.width, box.width, @shift.y))
  } else {
    Area(span(box.x, box.width, @shift.x), span(box.y, box.height, @shift.y))
  })
}

fn span(start: F64, size: F64, shift: Int) -> Span {
  Span(from_pixels(start) + shift, from_pixels(start + size) + shift)
}

fn from_pixels(pixels: F64) -> Int {
  (pixels * F64(inch) / 96.0).round().to_int() else panic("a box has a size")
}

fn middle(area: Area) -> Point { Point { x: area.x.middle(), y: area.y.middle() } }
fn dot(at: Point) -> Area { Area(Span(at.x, at.x), Span(at.y, at.y)) }

fn is_near(one: Area, other: Area) -> Bool {
  [(one.x, other.x), (one.y, other.y)].all(
    ((a, b)) => (a.from - b.from).abs() <= tolerance and (a.to - b.to).abs() <= tolerance
  )
}

// What's left of a sheet that's trimmed on its dotted line.
fn Leaf.trimmed(self) -> Area {
  [kept] = @find(:join) else panic("a sheet has one dotted line")
  kept
}

fn Leaf.targets_matching(self, other: Leaf) -> Int {
  theirs = other.find(:target)
  @find(:target).count(mine => theirs.any(it => is_near(it, mine)))
}

// Picks out sheets by their printed names, and puts each one's targets on its neighbors'. Then
// slides them all, so that places are measured from the fold and the datum.
fn tape(pile: [Leaf], part: Part) -> List<List<Leaf>> {
  var rows = List<List<Leaf>>()
  for printed in pile {
    name = printed.heading.strip_prefix("{part.title} ") else continue
    if name.starts_with("{rows.size + 1}A ") { rows.push([]) }
    (row, column) = (rows.size - 1, rows[rows.size - 1].size)
    expect name.starts_with("{row + 1}{Char(u8(column) + 'A')} ")

    left = if column > 0 { some(rows[row][column - 1].trimmed()) } else { none }
    above = if row > 0 { some(rows[row - 1][column].trimmed()) } else { none }
    loose = printed.trimmed()
    var leaf = printed
    leaf.shift = Point {
      x: (left?.x.to else 0) - loose.x.from,
      y: (above?.y.to else 0) - loose.y.from,
    }

    laid = leaf.trimmed()
    expect is_near(laid, Area(above?.x else laid.x, left?.y else laid.y))
    if column > 0 { expect leaf.targets_matching(rows[row][column - 1]) == 2 }
    if row > 0 { expect leaf.targets_matching(rows[row - 1][column]) == 2 }
    rows[row].push(leaf)
  }

  leaves = rows.flat_map(row => row)
  fold = seen(leaves, :fold).first() else panic("no sheet has the fold")
  datum = seen(leaves, :datum).first() else panic("no sheet has the datum")
  for edit row in rows {
    for edit leaf in row {
      leaf.shift = Point { x: leaf.shift.x - fold.x.from, y: leaf.shift.y - datum.y.from }
    }
  }

  rows
}

// A line that's right on a join counts as being on both sheets.
fn reaches(mark: Area, kept: Area) -> Bool { not mark.grown(mm).within(kept).is_empty() }

fn seen(leaves: [Leaf], kind: Kind) -> List<Area> {
  leaves.flat_map(leaf => {
    kept = leaf.trimmed()
    leaf.find(kind).filter(mark => reaches(mark, kept))
  })
}

// Each kind of mark, and all the places where a wrap should have one.
fn wanted_marks(wrap: Wrap) -> List<(Kind, List<Area>)> {
  panels = Face.all.map(face => wrap.panel(face))
  waste = Face.all.flat_map(face => wrap.marks(face).waste).filter(it => not it.area.is_empty())
  holes = Face.all.flat_map(face => wrap.marks(face).holes).map(dot)
  radius = wrap.design.joint.peg_diameter / 2
  arm = radius + 3 * mm
  [
    (:panel, panels),
    (:datum, panels.map(it => Area(it.x, Span(0, 0)))),
    (:fold, [Area(Span(0, 0), wrap.along())]),
    (:outline, Face.all.map(face => wrap.marks(face).outline.within(wrap.panel(face)))),
    (:sawn, waste.filter(it => it.cut is :sawn_off).map(it => it.area)),
    (:pared, waste.filter(it => it.cut is :pared(_)).map(it => it.area)),
    (:mortised, waste.filter(it => it.cut is :mortised(_) | :mortised_through).map(it => it.area)),
    (:rim, holes.map(it => it.grown(radius))),
    (:cross, holes.flat_map(it => [Area(it.x.grown(arm), it.y), Area(it.x, it.y.grown(arm))])),
  ]
}

// The marks that should be on a sheet and aren't, and those that are on it and shouldn't be.
fn wrong_marks(leaf: Leaf, wrap: Wrap) -> List<Text> {
  kept = leaf.trimmed()
  var faults = List<Text>()
  for (kind, wanted) in wanted_marks(wrap) {
    found = leaf.find(kind)
    for (fault, these, those) in [("lacks", wanted, found), ("has a stray", found, wanted)] {
      for mark in these {
        if reaches(mark, kept) and not those.any(it => is_near(it, mark)) {
          faults.push(
            "{leaf.heading} {fault} {kind.name} at {to_mm(mark.x.from)}, {to_mm(mark.y.from)}"
          )
        }
      }
    }
  }

  blocks = leaf.find(:sawn) + leaf.find(:pared) + leaf.find(:mortised)
  for stripes in leaf.find(:stripes) {
    if not blocks.any(block => is_near(stripes.within(block), stripes)) {
      faults.push("{leaf.heading} has hatching outside its waste")
    }
  }

  for rim in leaf.find(:rim) {
    if leaf.find(:target).any(it => not it.within(rim).is_empty()) {
      faults.push("{leaf.heading} has a target on a hole")
    }
  }

  faults
}

fn depth_label(cut: Cut) -> Text? {
  match cut {
    :pared(depth) => "Cut {Units.millimeters.show(depth)} deep"
    :mortised(depth) => "Mortise, {Units.millimeters.show(depth)} deep from this face"
    :mortised_through => "Mortise, right through"
    :sawn_off => none
  }
}

// The depths that aren't written in their own waste.
fn missing_depths(leaves: [Leaf], wrap: Wrap) -> List<Text> {
  var labels = List<(Text, Point)>()
  for leaf in leaves {
    kept = leaf.trimmed()
    for i, box in leaf.find(:depth) {
      if reaches(dot(middle(box)), kept) { labels.push((leaf.depths[i], middle(box))) }
    }
  }

  Face.all.flat_map(face => wrap.marks(face).waste).filter_map(waste => {
    wanted = try depth_label(waste.cut)
    if labels.any(((text, at)) => text == wanted and waste.area.has(at)) {
      none
    } else {
      some(wanted)
    }
  })
}

// Returns how each wrap's sheets were laid out, so that a test can tell that it tried what it meant
// to.
fn expect_whole_wraps(design: Design, paper: Paper) -> List<Text> {
  tab = open_blank_tab()
  tab.store(
    :local,
    "bench",
    "\{\"design\": {json.encode(design)}, \"paper\": {json.encode(paper)}}",
  )
  tab.visit("/")
  tab.click("Millimeters")
  tab.set_printing(true)

  pile = read_sheets(tab)
  Part.all.map(part => {
    (wrap, rows) = (Wrap { design, part }, tape(pile, part))
    leaves = rows.flat_map(row => row)
    (first, last) = (leaves[0].trimmed(), leaves[leaves.size - 1].trimmed())
    expect rows.all(row => row.size == rows[0].size)
    expect Span(first.x.from, last.x.to).grown(tolerance).covers(wrap.bounds().x)
    expect Span(first.y.from, last.y.to).grown(tolerance).covers(wrap.bounds().y)
    expect leaves.flat_map(leaf => wrong_marks(leaf, wrap)) == []
    expect missing_depths(leaves, wrap) == []
    "{rows.size} by {rows[0].size}, {if leaves[0].is_turned() { "turned" } else { "upright" }}"
  })
}

test "taped together, the first joint's sheets give back both wraps whole" {
  set_time_limit(120s)
  expect expect_whole_wraps(first_design(), :letter) == ["1 by 5, upright", "1 by 5, upright"]
}

// The mirror image of the sample, on the post's other side, with a long through tenon whose second
// peg is far from its first.
fn deep_joint() -> Design {
  var design = sample()
  (design.post.width, design.beam.width) = (340 * mm, 410 * mm)
  edit joint = design.joint
  (joint.hand, joint.entry) = (:beam_on_left, :reference_side)
  (joint.housing.floor, joint.housing.height) = (15 * mm, 400 * mm)
  (joint.tenon.length, joint.tenon.height) = (380 * mm, 370 * mm)
  joint.pegs[1] = Peg { along: 260 * mm, down: 330 * mm }
  design
}

test "wraps that take several rows of sheets come back whole, on any paper" {
  set_time_limit(120s)
  (paper, post, beam) = each(
    (Paper.letter, "2 by 7, upright", "3 by 5, turned"),
    (Paper.tabloid, "2 by 3, turned", "3 by 3, turned"),
    (Paper.a4, "2 by 7, upright", "2 by 7, upright"),
    (Paper.a3, "2 by 3, turned", "2 by 4, turned"),
  )
  expect expect_whole_wraps(deep_joint(), paper) == [post, beam]
}

test "a joint with a housing right across, or with none, comes back whole" {
  set_time_limit(120s)
  var design = Starter.anchor_beam.applied_to(sample(), :millimeters)
  design.joint.housing.runs_across = true
  design.joint.housing.floor = each(190 * mm, design.post.width)
  _ = expect_whole_wraps(design, :a4)
}

// Four of the post's sheets meet at (-82.5, 200), and this hole's center is at (-84, 198.5).
test "where sheets meet in a hole, there's no target to mistake for its center" {
  set_time_limit(120s)
  var design = deep_joint()
  design.joint.pegs[0] = Peg { along: 69 * mm, down: 397 * mm / 2 }
  expect expect_whole_wraps(design, :a4)[0] == "2 by 7, upright"
}

test "a join that has two holes at one end still has two targets" {
  set_time_limit(120s)
  var design = first_design()
  (design.beam.width, design.margins.between_holes) = (12 * inch, 3 * inch / 4)
  edit joint = design.joint
  (joint.housing.height, joint.tenon.height) = (23 * inch / 2, 23 * inch / 2)
  joint.tenon.length = 13 * inch / 2
  joint.pegs = [51 * inch / 8, 8 * inch].map(down => Peg { along: 33 * inch / 8, down })
  expect expect_whole_wraps(design, :letter)[0] == "2 by 5, upright"
}

// Centered sheets would have a join down these holes, with no room for its second target.
test "sheets that are shifted off a row of holes come back whole" {
  set_time_limit(120s)
  var design = deep_joint()
  (design.beam.width, design.margins.between_holes) = (600 * mm, 0)
  (design.joint.housing.height, design.joint.tenon.height) = (600 * mm, 560 * mm)
  design.joint.pegs = List.filled_by(6, i => Peg { along: 69 * mm, down: (195 + 40 * i) * mm })
  _ = expect_whole_wraps(design, :a4)
}

test "starting joints in timbers of odd sizes come back whole" {
  set_time_limit(120s)
  var dice = random.new(each(1..9)), design = sample()
  sizes = List.filled_by(4, _ => 90 * mm + dice.below(230 * mm))
  design.post = Timber { width: sizes[0], thickness: sizes[1] }
  design.beam = Timber { width: sizes[2], thickness: sizes[3] }
  design.margins = Margins {
    tenon_end: 0,
    tenon_edge: 0,
    post_edge: 0,
    between_holes: 0,
    beside_mortise: 0,
  }

  (design.joint.hand, design.joint.entry) = (Hand.all[dice.below(2)], Entry.all[dice.below(2)])
  starter = Starter.all[dice.below(Starter.all.size)]
  paper = Paper.all[dice.below(Paper.all.size)]
  _ = expect_whole_wraps(starter.applied_to(design, :millimeters), paper)
}
