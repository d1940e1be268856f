import ../bench
import ../rules/dimensions { Dimension }
import ../rules/length { Units, round_down, round_up }

// An entry that's refused is put back as it was, so a field always shows what would be printed.
pub view LengthField(dimension: Dimension) {
  var problem: Text? = none
  live shown = bench.units.number(dimension.read(bench.design))

  task forget_problem {
    restart on @shown

    @problem = none
  }

  fn enter(typed: Str) {
    @problem = none
    match bench.units.read(typed) {
      some(length) if dimension.limits.has(length) =>
        bench.change(it => dimension.write(edit it, length))
      some(_) => @problem = "Not changed. {describe_limits(dimension, bench.units)}"
      none => @problem = "Not changed. Type a length such as {example(bench.units)}."
    }
  }

  <div class="field">
    <label>
      {dimension.title()}
      <span class="input">
        <input
          aria-label={dimension.title()}
          autocomplete="off"
          value={@shown}
          on.change={enter(value)}
        />
        <span>{bench.units.symbol}</span>
      </span>
    </label>
    if @problem is some(message) { <small class="danger" role="alert">{message}</small> }
  </div>
}

fn describe_limits(dimension: Dimension, units: Units) -> Text {
  least = round_up(dimension.limits.from, units.finest)
  most = round_down(dimension.limits.to, units.finest)
  "It can be {units.number(least)} to {units.show(most)}."
}

table example(units: Units) -> Str {
  :inches      => "7 3/8"
  :millimeters => "187.5"
}

pub view UnitsSwitch() {
  <div class="segmented" role="group" aria-label="Units">
    for units in Units.all {
      <button aria-pressed={bench.units == units} on.click={bench.set_units(units)}>
        {units.label}
      </button>
    }
  </div>
}
