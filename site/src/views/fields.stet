import widgets/toasts
import ../bench
import ../rules/dimensions { Dimension }
import ../rules/geometry { Span }
import ../rules/length { Units, round_down, round_up }

pub type Typed = size | name

// While this is set, a field shows something that the bench doesn't have yet.
pub var typing: Typed? = none
pub var last_refused = Typed.size

pub fn stop_typing() { @typing = none }

pub view LengthField(dimension: Dimension) {
  <label>
    {dimension.title()}
    <LengthInput
      title={dimension.title()}
      length={dimension.read(bench.design)}
      limits={dimension.limits}
      on.enter={bench.change(it => dimension.write(edit it, value))}
    />
  </label>
}

pub view LengthInput(title: Str, length: Int, limits: Span, on.enter: Int) {
  fn enter(typed: Str) {
    match bench.units.read(typed) {
      some(entered) if limits.has(entered) => on.enter(entered)
      some(_) => refuse(:size, title, describe_limits(limits, bench.units))
      none => refuse(:size, title, ask_for_length(bench.units))
    }
  }

  <span class="input">
    <Entry kind={:size} title={title} text={bench.units.number(length)} on.enter={enter(value)}/>
    <span>{bench.units.symbol}</span>
  </span>
}

// An entry that's refused is put back as it was, so a field always shows what would be printed.
pub view Entry(kind: Typed, title: Str, text: Str, on.enter: Text) {
  // With `on.input`, Stet would no longer treat this as a field that waits for `on.change`.
  <input
    aria-label={title}
    autocomplete="off"
    value={text}
    on.beforeinput={@typing = kind}
    on.change={
      stop_typing()
      on.enter(value)
    }
    on.keyup.enter={stop_typing()}
    on.blur={stop_typing()}
  />
}

// This runs on for a moment, so that a press of Print that ended the entry can tell that it failed.
pub action refuse(kind: Typed, title: Text, advice: Text) {
  restart if running

  @last_refused = kind
  toasts.show("{title} wasn't changed. {advice}", kind: :error, duration: 8s)
  await sleep(1s)
}

pub fn describe_limits(limits: Span, units: Units) -> Text {
  least = round_up(limits.from, units.finest)
  most = round_down(limits.to, units.finest)
  "It can be {units.number(least)} to {units.show(most)}."
}

pub fn ask_for_length(units: Units) -> Text { "Type a length such as {example(units)}." }

table example(units: Units) -> Str {
  :inches      => "7 3/8"
  :millimeters => "187.5"
}

pub view UnitsSwitch() {
  <div class="segmented" role="group" aria-label="Units">
    for units in Units.all {
      <button aria-pressed={bench.units == units} on.click={bench.set_units(units)}>
        {units.label}
      </button>
    }
  </div>
}
