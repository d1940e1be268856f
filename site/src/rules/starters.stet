// Starting joints, which are proportioned to whatever timbers and margins have been entered.
import ./design { Design, Entry, Hand, Housing, Joint, Margins, Peg, Tenon, Timber, diameters }
import ./fit { fits }
import ./length { Units, inch, mm, round_down, round_nearest, round_up }

pub table Starter | label: Str {
  tie_beam        | "Tie beam"
  girt            | "Wall girt"
  through         | "Through tenon"
  anchor_beam     | "Anchor beam"
}

// A rough-sawn 8 by 8 post and 6 by 8 beam.
pub fn first_design() -> Design {
  post = Timber { width: 65 * inch / 8, thickness: 63 * inch / 8 }
  beam = Timber { width: 63 * inch / 8, thickness: 49 * inch / 8 }
  margins = Margins {
    tenon_end: 2 * inch,
    tenon_edge: inch,
    post_edge: inch,
    between_holes: 3 * inch / 2,
  }

  brief = Brief { post, beam, margins, entry: :far_side, hand: :beam_on_right, units: :inches }

  Design { post, beam, margins, joint: brief.joint(:tie_beam) }
}

// A starting joint always fits. Small timbers may leave no room for the margins, though.
pub fn Starter.applied_to(self, design: Design, units: Units) -> Design {
  claim never panics
  claim result == Design { ..design, joint: result.joint }
  claim fits(result)

  Design { post, beam, margins, joint } = design
  brief = Brief { post, beam, margins, entry: joint.entry, hand: joint.hand, units }

  Design { ..design, joint: brief.joint(self) }
}

// Describes the joint as it comes out in this design's timbers.
pub fn Starter.summary(self, design: Design, units: Units) -> Text {
  applied = @applied_to(design, units)
  match self {
    :tie_beam if applied.wood_under_mortise() > 0 => "Blind, two pegs"
    :tie_beam => "Through, two pegs"
    :girt if applied.joint.tenon.drop > 0 => "Set down, one peg"
    :girt => "Full height, one peg"
    :through => "Two staggered pegs"
    :anchor_beam => "Proud, three pegs"
  }
}

// What a starting joint has to suit.
data Brief { post: Timber, beam: Timber, margins: Margins, entry: Entry, hand: Hand, units: Units }

// The joint's sizes are multiples of this.
fn Brief.grid(self) -> Int {
  if @units is :inches { inch / 4 } else { 5 * mm }
}

fn Brief.joint(self, starter: Starter) -> Joint {
  tenon = @tenon(starter)
  Joint {
    entry: @entry,
    hand: @hand,
    tenon,
    end_gap: @grid(),
    housing: @housing(),
    pegs: @pegs(starter, tenon),
    peg_diameter: @peg_diameter(),
    drawbore: @drawbore(),
  }
}

// The square rule pictures a perfect timber of a round size inside the sawn one.
fn Brief.perfect(self, sawn: Int) -> Int { round_down(sawn - @grid(), 2 * @grid()) }

fn Brief.housing(self) -> Housing {
  Housing {
    floor: if @entry is :far_side { @perfect(@post.width) } else { 2 * @grid() },
    height: @perfect(@beam.width),
    width: @perfect(@beam.thickness),
    runs_across: @beam.thickness >= @perfect(@post.thickness),
  }
}

// By the usual rules of thumb, a tenon is a quarter of the timber, and a peg is half of the tenon.
fn Brief.tenon_thickness(self) -> Int {
  round_nearest(min(@post.thickness, @beam.thickness) / 4, @grid())
}

fn Brief.peg_diameter(self) -> Int {
  auger_step = if @units is :inches { inch / 8 } else { 2 * mm }
  round_down((@tenon_thickness() / 2).clamp(inch / 4, diameters.to), auger_step)
}

fn Brief.drawbore(self) -> Int { @units.at_most(min(@peg_diameter() / 8, @grid() / 2)) }

// Pegs go as near to the shoulder as the margins allow, which leaves the most wood beyond them.
fn Brief.first_row(self) -> Int {
  clear = max(@margins.post_edge, @margins.tenon_edge + @drawbore())
  min(round_up(clear + @peg_diameter() / 2, @grid()), @post.width)
}

fn Brief.tenon(self, starter: Starter) -> Tenon {
  housing = @housing()
  through = if @entry is :far_side { housing.floor } else { @post.width - housing.floor }
  needed = @first_row() + @peg_diameter() / 2 + @margins.tenon_end
  length = match starter {
    :tie_beam | :girt => min(round_up(max(needed, through / 2), 2 * @grid()) + 2 * @grid(), through)
    :through => through
    :anchor_beam => through + round_up(@post.width / 4, @grid())
  }

  drop = if starter is :girt { round_down(housing.height / 4, @grid()) } else { 0 }
  thickness = @tenon_thickness()
  Tenon { length, drop, height: housing.height - drop, inset: thickness, thickness }
}

fn Brief.pegs(self, starter: Starter, tenon: Tenon) -> List<Peg> {
  near = @first_row()
  far = near + round_up(2 * @peg_diameter(), @grid())

  // Each peg's distance from the shoulder, and how far down the tenon it is, in percent.
  places: List<(Int, Int)> = match starter {
    :tie_beam => [(near, 27), (near, 73)]
    :girt => [(near, 50)]
    :through => [(near, 27), (far, 73)]
    :anchor_beam => [(near, 22), (far, 50), (near, 78)]
  }

  places.map(((along, percent)) => Peg {
    along,
    down: tenon.drop + round_nearest(tenon.height * percent / 100, @grid()),
  })
}
