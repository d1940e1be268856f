import random
import ./captions { face_captions }
import ./depths { depths_beside_cuts }
import ./design { Design, Entry, Hand, Margins, Peg, Timber }
import ./geometry { Span }
import ./job { approve }
import ./layout { Face }
import ./length { Units, inch, mm }
import ./notes { bore_notes }
import ./sheets { Paper, split }
import ./starters { Starter, first_design }
import ./usable { is_one_piece }
import ./wrap { Part }

// The sizes are in quarters of an inch, and are the post's and then the beam's.
fn joint_in(sizes: [Int], starter: Starter, entry: Entry) -> Design {
  var design = first_design()
  design.post = Timber { width: sizes[0] * inch / 4, thickness: sizes[1] * inch / 4 }
  design.beam = Timber { width: sizes[2] * inch / 4, thickness: sizes[3] * inch / 4 }
  design.joint.entry = entry
  starter.applied_to(design, :inches)
}

// The mortise wrap's rows: # has a mark, + is spare but prints, and a dot is left out.
fn picture(design: Design, paper: Paper) -> List<Text> {
  job = approve(design, paper) else panic("the joint is sound")
  printed = job.printed(:post, saves_paper: true)
  var rows = List<Text>()
  for sheet in job.sheets(:post) {
    if sheet.column == 0 { rows.push("") }
    mark = if is_spare(sheet, job.wrap(:post)) { "+" } else { "#" }
    rows[sheet.row].add(if printed.has(sheet) { mark } else { "." })
  }

  rows
}

test "spare sheets at a wrap's ends are left out" {
  expect picture(joint_in([40, 40, 40, 32], :tie_beam, :reference_side), :letter)
    == ["..##.", "..##."]
}

test "spare sheets that join the back's holes to the fold and the front still print" {
  expect picture(first_design(), :letter) == ["#++##"]
  expect picture(joint_in([40, 40, 40, 32], :tie_beam, :far_side), :letter) == ["#++##", "#..##"]
}

test "with no housing, spare sheets may print for the datum on the front and back" {
  var design = joint_in([46, 44, 33, 41], :girt, :far_side)
  design.joint.housing.floor = design.post.width
  expect picture(design, :letter) == [".+.+#", "#++##"]
}

test "a spare sheet prints if a thin notch's depth is written on it" {
  var design = joint_in([21, 30, 36, 16], :girt, :far_side)
  design.joint.housing.floor = design.post.width - inch / 16
  expect picture(design, :a4) == ["++#", "###"]

  // The post's datum keeps that one too, but nothing else keeps 2C here.
  design = joint_in([41, 38, 62, 21], :through, :far_side)
  design.joint.housing.floor = design.post.width - inch / 16
  expect picture(design, :a4) == ["####", ".#+#", "####"]

  wrap = Wrap { design, part: :post }
  expect sheets_to_print(split(wrap.bounds(), :a4), wrap, [], bore_notes(wrap)).size == 10
}

test "a spare sheet prints if no other has the whole bore size" {
  var design = first_design()
  design.post = Timber { width: 24 * inch, thickness: 24 * inch }
  design.beam = design.post
  edit joint = design.joint
  (joint.housing.floor, joint.housing.height) = (47 * inch / 2, 24 * inch)
  (joint.tenon.height, joint.tenon.length) = (24 * inch, 36 * inch)
  expect picture(design, :a4) == ["#++++++#..###..", ".......#...##..", ".......#+++##.."]

  wrap = Wrap { design, part: :post }
  expect not gives_bore_size(sheets_carrying([], split(wrap.bounds(), :a4), wrap), wrap, :inches)
}

fn random_joint(edit dice: random.Rng) -> Design {
  sizes = List.filled_by(4, _ => 4 + dice.below(93))
  var design = joint_in(sizes, Starter.all[dice.below(4)], Entry.all[dice.below(2)])
  design.margins = Margins {
    tenon_end: 0,
    tenon_edge: 0,
    post_edge: 0,
    between_holes: 0,
    beside_mortise: 0,
  }

  edit joint = design.joint
  joint.hand = Hand.all[dice.below(2)]
  depth = [0, inch / 16, inch / 2][dice.below(3)]
  joint.housing.floor = if joint.entry is :far_side { design.post.width - depth } else { depth }
  joint.pegs = List.filled_by(1 + dice.below(6), _ => Peg {
    along: dice.below(joint.tenon.length),
    down: joint.tenon.drop + dice.below(joint.tenon.height),
  })

  design
}

// The check would hide a search that went wrong, by printing every sheet.
test "no spare sheet that still prints could be left out" (seed: u32, paper: Paper, part: Part) {
  var dice = random.new(seed)
  wrap = Wrap { design: random_joint(edit dice), part }
  kept = sheets_carrying([], split(wrap.bounds(), paper), wrap)
  expect can_be_set(kept, wrap) and has_its_datum(kept, wrap)
  for sheet in kept {
    others = kept.filter(it => it != sheet)
    if is_spare(sheet, wrap) {
      expect not (is_one_piece(others) and has_its_datum(others, wrap))
    }
  }
}

test "any job that saves paper gives wraps that can be set" (seed: u32, paper: Paper) {
  var dice = random.new(seed)
  job = approve(random_joint(edit dice), paper) else return
  for part in Part.all {
    expect can_be_set(job.printed(part, saves_paper: true), job.wrap(part))
  }
}

// A starting joint in timbers of 4 to 16 inches, which is likelier to print than one that's random.
fn random_starter(edit dice: random.Rng) -> Design {
  sizes = List.filled_by(4, _ => 16 + dice.below(49))
  var design = joint_in(sizes, Starter.all[dice.below(4)], Entry.all[dice.below(2)])
  design.joint.hand = Hand.all[dice.below(2)]
  design
}

fn area_inside(kept: [Sheet], place: Area) -> Int {
  parts = kept.map(sheet => sheet.cell.within(place)).filter(part => not part.is_empty())
  parts.sum(part => part.x.size() * part.y.size())
}

fn gives_bore_size(kept: [Sheet], wrap: Wrap, units: Units) -> Bool {
  notes = Face.all.flat_map(face => face_captions(wrap, face, units))
  places = notes.filter(it => it.text.starts_with("Bore")).flat_map(it => it.inked())
  places.any(it => area_inside(kept, it) == it.x.size() * it.y.size())
}

test "a wrap that saves paper gives its bore size whole" (seed: u32, paper: Paper) {
  var dice = random.new(seed)
  for _ in 0..5 {
    job = approve(random_starter(edit dice), paper) else continue
    for part in Part.all {
      printed = job.printed(part, saves_paper: true)
      for units in Units.all { expect gives_bore_size(printed, job.wrap(part), units) }
    }
  }
}

// This measures the datum as a strip that's one tick high.
fn has_its_datum(kept: [Sheet], wrap: Wrap) -> Bool {
  Face.all.all(face => {
    (across, marks) = (wrap.panel(face).x, wrap.marks(face))
    length = area_inside(kept, Area(across, Span(0, 1)))
    is_blank = marks.holes.is_empty() and marks.waste.all(it => it.area.is_empty())
    length == across.size() or (wrap.part is :post and (is_blank or length >= 40 * mm))
  })
}

test "a wrap that saves paper has its datum, and no fewer sheets would do" (
  seed: u32,
  paper: Paper,
) {
  var dice = random.new(seed)
  job = approve(random_starter(edit dice), paper) else return
  for part in Part.all {
    (wrap, printed) = (job.wrap(part), job.printed(part, saves_paper: true))
    expect has_its_datum(printed, wrap)

    depths = depths_beside_cuts(wrap)
    free = job.sheets(part)
      .filter(sheet => is_spare(sheet, wrap) and not depths.any(it => it.overlaps(sheet.cell)))
    for bits in 0..(1 << free.size) {
      kept = job.sheets(part)
        .filter(sheet => free.find(sheet) is not some(at) or ((bits >> at) & 1) == 1)
      if kept.size < printed.size and is_one_piece(kept) and has_its_datum(kept, wrap) {
        expect not Units.all.all(units => gives_bore_size(kept, wrap, units))
      }
    }
  }
}
