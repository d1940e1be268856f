// The fields for lengths, and the switch for their units.
import ../bench
import ../rules/dimensions { Dimension }
import ../rules/geometry { Span }
import ../rules/length { Units, round_down, round_up }
import ./typing { Entry, refuse }

pub view LengthField(dimension: Dimension) {
  <label>
    {dimension.title()}
    <LengthInput
      title={dimension.title()}
      length={dimension.read(bench.design)}
      limits={dimension.limits}
      on.enter={bench.set_length(dimension, value)}
    />
  </label>
}

pub view LengthInput(title: Str, length: Int, limits: Span, on.enter: Int) {
  fn enter(typed: Str) {
    match bench.units.read(typed) {
      some(entered) if limits.has(entered) => on.enter(entered)
      some(_) => refuse(:size, title, describe_limits(limits, bench.units))
      none => refuse(:size, title, ask_for_length(bench.units))
    }
  }

  <span class="input">
    <Entry kind={:size} title={title} text={bench.units.number(length)} on.enter={enter(value)}/>
    <span>{bench.units.symbol}</span>
  </span>
}

pub fn describe_limits(limits: Span, units: Units) -> Text {
  least = round_up(limits.from, units.finest)
  most = round_down(limits.to, units.finest)
  "It can be {units.number(least)} to {units.show(most)}."
}

pub fn ask_for_length(units: Units) -> Text { "Type a length such as {example(units)}." }

table example(units: Units) -> Str {
  :inches      => "7 3/8"
  :millimeters => "187.5"
}

pub view UnitsSwitch() {
  <div class="segmented" role="group" aria-label="Units">
    for units in Units.all {
      <button aria-pressed={bench.units == units} on.click={bench.set_units(units)}>
        {units.label}
      </button>
    }
  </div>
}
