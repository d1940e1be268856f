// Every measurement in the design, as a field.
import ../bench
import ../rules/adjustments { add_peg, remove_last_peg, set_entry }
import ../rules/design { max_pegs }
import ./fields { LengthField }
import ./starter_picker { StarterPicker }

pub view Sidebar() {
  <aside class="sidebar" aria-label="Measurements">
    if bench.is_unreadable {
      <p class="alert warning" role="alert">
        "Your saved joint couldn't be read, so this is a new one."
      </p>
    }
    <TimberFields/>
    <Group class="of-wood" title="Starting joints, sized to suit" open><StarterPicker/></Group>
    <TenonFields/>
    <HousingFields/>
    <PegFields/>
    <MarginFields/>
  </aside>
}

view Group(title: Str, children: view(), ...details) {
  <details ...>
    <summary><span class="key">{title}</span></summary>
    <div class="fields">children()</div>
  </details>
}

view TimberFields() {
  <Group class="of-reference" title="Your timbers, as sawn" open>
    <LengthField dimension={:post_width}/>
    <LengthField dimension={:post_thickness}/>
    <LengthField dimension={:beam_depth}/>
    <LengthField dimension={:beam_thickness}/>
    <label>
      "The beam is on"
      <select value={bench.design.joint.hand} on.change={bench.change(it => it.joint.hand = value)}>
        <option value="beam_on_right">"the right"</option>
        <option value="beam_on_left">"the left"</option>
      </select>
    </label>
    <label>
      "It enters the post's"
      <select
        value={bench.design.joint.entry}
        on.change={bench.change(it => set_entry(edit it, value))}
      >
        <option value="far_side">"far side"</option>
        <option value="reference_side">"reference side"</option>
      </select>
    </label>
    <p>
      "The front faces are flush. The joint is measured from the blue reference faces, so a fatter timber never moves it."
    </p>
  </Group>
}

view TenonFields() {
  <Group class="of-tenon" title="Tenon and mortise">
    <LengthField dimension={:tenon_length}/>
    <LengthField dimension={:end_gap}/>
    <LengthField dimension={:tenon_height}/>
    <LengthField dimension={:tenon_drop}/>
    <LengthField dimension={:tenon_thickness}/>
    <LengthField dimension={:tenon_inset}/>
  </Group>
}

view HousingFields() {
  live runs_across = bench.design.joint.housing.runs_across

  <Group class="of-housing" title="Housing">
    <LengthField dimension={:housing_floor}/>
    <LengthField dimension={:housing_height}/>
    <label>
      <input
        type="checkbox"
        checked={@runs_across}
        on.change={bench.change(it => it.joint.housing.runs_across = checked)}
      />
      "Right across the post"
    </label>
    if not @runs_across { <LengthField dimension={:housing_width}/> }
    <p id="housing-depth">
      if bench.design.is_housed() {
        "In this post it's {bench.units.show(bench.design.housing_depth())} deep."
      } else {
        "This post gets no housing."
      }
    </p>
  </Group>
}

view PegFields() {
  live count = bench.design.joint.pegs.size

  <Group class="of-peg" title="Pegs">
    <LengthField dimension={:peg_diameter}/>
    <LengthField dimension={:drawbore}/>
    for peg in 0..@count {
      <LengthField dimension={:peg_along(peg)}/>
      <LengthField dimension={:peg_down(peg)}/>
    }
    <button
      disabled={@count == max_pegs}
      on.click={bench.change(it => add_peg(edit it, bench.units))}
    >
      "Add a peg"
    </button>
    <button disabled={@count == 1} on.click={bench.change(remove_last_peg)}>
      "Remove peg {@count}"
    </button>
  </Group>
}

view MarginFields() {
  <Group class="of-margin" title="Your edge margins">
    <p>
      "The least wood to leave, from a hole's rim, and from the mortise to the post's front and back. Nothing prints while one is broken."
    </p>
    <LengthField dimension={:end_margin}/>
    <LengthField dimension={:edge_margin}/>
    <LengthField dimension={:post_margin}/>
    <LengthField dimension={:hole_margin}/>
    <LengthField dimension={:mortise_margin}/>
  </Group>
}
