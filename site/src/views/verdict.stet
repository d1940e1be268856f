// Says whether the joint can be printed, and if not, what's wrong with it.
import icons { Icon }
import ../bench
import ../rules/adjustments { trim_to_fit }
import ../rules/design { Design }
import ../rules/length { Units, round_up }
import ../rules/margins {
  Breach, margin_at, thin_bottom, wood_beside_mortise, wood_between, wood_left,
}

pub live problems: List<Text> = bench.misfits.map(misfit => "{misfit.message}")
  + bench.breaches.map(breach => explain(breach, bench.design, bench.units))

pub view Verdict() {
  <div class="verdict" class.refused={not @problems.is_empty()} role="status">
    if @problems.is_empty() {
      <Icon name={icons.circle_check}/>
      <p><strong>"Ready to print."</strong>" Every hole keeps your margins."</p>
    } else {
      <Icon name={icons.triangle_alert}/>
      <div>
        <strong>"Printing is off until this is mended."</strong>
        <ProblemList/>
      </div>
      if not bench.misfits.is_empty() {
        <button on.click={bench.change(it => trim_to_fit(edit it, bench.units))}>
          "Trim the joint to fit"
        </button>
      }
    }
    if thin_bottom(bench.design) is some(wood) {
      <p class="caution">
        <strong>"Take care."</strong>
        " Only {bench.units.show(bench.units.at_most(wood))} of wood is left under the mortise."
      </p>
    }
  </div>
}

pub view ProblemList() {
  <ul>
    for i, problem in @problems key i { <li>{problem}</li> }
  </ul>
}

// A shortfall is rounded up, so that it never reads as nothing.
fn explain(breach: Breach, design: Design, units: Units) -> Text {
  pegs = design.joint.pegs
  match breach {
    :near_edge(peg, edge) => {
      short = margin_at(design, edge) - wood_left(design, pegs[peg], edge)
      "Peg {peg + 1} needs {units.show(round_up(short, units.finest))} more wood {edge.place}."
    }
    :near_hole(peg, other) => {
      short = design.margins.between_holes - wood_between(design, pegs[peg], pegs[other])
      "Pegs {peg + 1} and {other + 1} need {units.show(round_up(short, units.finest))} more wood between them."
    }
    :thin_cheek(cheek) => {
      short = design.margins.beside_mortise - wood_beside_mortise(design, cheek)
      "The mortise needs {units.show(round_up(short, units.finest))} more wood at the post's {cheek.name}."
    }
  }
}
