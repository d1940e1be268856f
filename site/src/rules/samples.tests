// A design for tests, in which no two measurements are alike, so that a swapped pair shows.
import ./design { Design, Housing, Joint, Margins, Peg, Tenon, Timber }
import ./geometry { Area, Point, Span }
import ./length { mm }

pub fn sample() -> Design {
  Design {
    post: Timber { width: 205 * mm, thickness: 195 * mm },
    beam: Timber { width: 210 * mm, thickness: 155 * mm },
    joint: Joint {
      entry: :far_side,
      hand: :beam_on_right,
      tenon: Tenon {
        length: 120 * mm,
        drop: 20 * mm,
        height: 170 * mm,
        inset: 40 * mm,
        thickness: 38 * mm,
      },
      end_gap: 6 * mm,
      housing: Housing { floor: 188 * mm, height: 200 * mm, width: 143 * mm, runs_across: false },
      pegs: [Peg { along: 50 * mm, down: 65 * mm }, Peg { along: 55 * mm, down: 140 * mm }],
      peg_diameter: 24 * mm,
      drawbore: 3 * mm,
    },
    margins: Margins {
      tenon_end: 50 * mm,
      tenon_edge: 25 * mm,
      post_edge: 30 * mm,
      between_holes: 35 * mm,
      beside_mortise: 18 * mm,
    },
  }
}

// These two take millimeters.
pub fn area(left: Int, right: Int, top: Int, bottom: Int) -> Area {
  Area(Span(left * mm, right * mm), Span(top * mm, bottom * mm))
}

pub fn point(x: Int, y: Int) -> Point { Point { x: x * mm, y: y * mm } }
