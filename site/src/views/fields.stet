import widgets/toasts
import ../bench
import ../rules/dimensions { Dimension }
import ../rules/length { Units, round_down, round_up }

// While this is true, a field shows a size that the design doesn't have yet.
pub var is_typing = false

pub fn stop_typing() { @is_typing = false }

// An entry that's refused is put back as it was, so a field always shows what would be printed.
pub view LengthField(dimension: Dimension) {
  <label>
    {dimension.title()}
    <span class="input">
      // With `on.input`, Stet would no longer treat this as a field that waits for `on.change`.
      <input
        aria-label={dimension.title()}
        autocomplete="off"
        value={bench.units.number(dimension.read(bench.design))}
        on.beforeinput={@is_typing = true}
        on.change={enter(dimension, value)}
        on.keyup.enter={stop_typing()}
        on.blur={stop_typing()}
      />
      <span>{bench.units.symbol}</span>
    </span>
  </label>
}

fn enter(dimension: Dimension, typed: Str) {
  stop_typing()
  match bench.units.read(typed) {
    some(length) if dimension.limits.has(length) =>
      bench.change(it => dimension.write(edit it, length))
    some(_) => refuse(dimension, describe_limits(dimension, bench.units))
    none => refuse(dimension, "Type a length such as {example(bench.units)}.")
  }
}

// This runs on for a moment, so that a press of Print that ended the entry can tell that it failed.
pub action refuse(dimension: Dimension, advice: Text) {
  restart if running

  toasts.show("{dimension.title()} wasn't changed. {advice}", kind: :error, duration: 8s)
  await sleep(1s)
}

fn describe_limits(dimension: Dimension, units: Units) -> Text {
  least = round_up(dimension.limits.from, units.finest)
  most = round_down(dimension.limits.to, units.finest)
  "It can be {units.number(least)} to {units.show(most)}."
}

table example(units: Units) -> Str {
  :inches      => "7 3/8"
  :millimeters => "187.5"
}

pub view UnitsSwitch() {
  <div class="segmented" role="group" aria-label="Units">
    for units in Units.all {
      <button aria-pressed={bench.units == units} on.click={bench.set_units(units)}>
        {units.label}
      </button>
    }
  </div>
}
