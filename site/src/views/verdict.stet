// Says whether the joint can be printed, and if not, what's wrong with it.
import icons { Icon }
import ../bench
import ../rules/adjustments { trim_to_fit }
import ../rules/design { Design }
import ../rules/job { Reason, reasons_to_refuse }
import ../rules/length { Units, round_up }
import ../rules/margins {
  Breach, deep_housing, margin_at, thin_bottom, wood_beside_mortise, wood_between, wood_left,
}
import ./stage

pub live problems: List<Text> = if bench.job is none { problems_with(bench.design) } else { [] }

pub fn problems_with(design: Design) -> List<Text> {
  reasons_to_refuse(design, bench.paper).map(reason => explain(reason, design, bench.units))
}

// What she has to do, if the class can't be printed.
pub fn class_advice() -> Text {
  names = bench.refused.map(pair => "{pair.name}")
  if names.is_empty() { "No wrap is ticked." } else { "Mend or untick: {names.join(", ")}." }
}

// On the class's tab this is still about the sidebar's timbers, which don't decide what prints
// there.
pub view Verdict() {
  <div class="verdict" class.refused={not @problems.is_empty()} role="status">
    if @problems.is_empty() {
      <Icon name={icons.circle_check}/>
      <p>
        <strong>
          if stage.is_class { "The joint suits the sidebar's timbers." } else { "Ready to print." }
        </strong>
        " Every hole keeps your margins."
      </p>
    } else {
      <Icon name={icons.triangle_alert}/>
      <div>
        <strong>
          if stage.is_class {
            "The joint doesn't suit the sidebar's timbers."
          } else {
            "Printing is off until this is mended."
          }
        </strong>
        <ProblemList problems={@problems}/>
      </div>
      if not bench.misfits.is_empty() {
        <button on.click={bench.change(it => trim_to_fit(edit it, bench.units))}>
          "Trim the joint to fit"
        </button>
      }
    }
    <Cautions design={bench.design}/>
    <ChangedPairs/>
  </div>
}

// In the verdict, this stays in sight however long the list is, and moves none of its rows.
view ChangedPairs() {
  names = bench.changed_by_opening.map(pair => "{pair.name}")

  if not names.is_empty() {
    <p id="changed-pairs" class="caution">
      "Opening that pair changed the shared housing, and so the code or verdict of: "
      <strong>{names.join(", ")}</strong>
      ". Undo puts them back."
    </p>
  }
}

// The wood that's left is rounded down and the housing's depth up, so neither looks better than it
// is.
pub view Cautions(design: Design) {
  units = bench.units

  if thin_bottom(design) is some(wood) {
    <p class="caution">
      <strong>"Take care."</strong>
      " Only {units.show(units.at_most(wood))} of wood is left under the mortise."
    </p>
  }
  if deep_housing(design) is some(depth) {
    <p class="caution">
      <strong>"Take care."</strong>
      " The housing is {units.show(round_up(depth, units.finest))} deep. Check the post's width."
    </p>
  }
}

pub view ProblemList(problems: [Text]) {
  <ul>
    for i, problem in problems key i { <li>{problem}</li> }
  </ul>
}

fn explain(reason: Reason, design: Design, units: Units) -> Text {
  match reason {
    :misfit(misfit) => misfit.message
    :breach(breach) => explain_breach(breach, design, units)
    :no_room_for_targets(part) => "The holes leave no room for the targets that join the {part.title.lower_ascii()}'s sheets. Move a peg, or choose another paper."
  }
}

// A shortfall is rounded up, so that it never reads as nothing.
fn explain_breach(breach: Breach, design: Design, units: Units) -> Text {
  pegs = design.joint.pegs
  match breach {
    :near_edge(peg, edge) => {
      short = margin_at(design, edge) - wood_left(design, pegs[peg], edge)
      "Peg {peg + 1} needs {units.show(round_up(short, units.finest))} more wood {edge.place}."
    }
    :near_hole(peg, other) => {
      short = design.margins.between_holes - wood_between(design, pegs[peg], pegs[other])
      "Pegs {peg + 1} and {other + 1} need {units.show(round_up(short, units.finest))} more wood between them."
    }
    :thin_cheek(cheek) => {
      short = design.margins.beside_mortise - wood_beside_mortise(design, cheek)
      "The mortise needs {units.show(round_up(short, units.finest))} more wood at the post's {cheek.name}."
    }
  }
}
