import widgets/shortcuts
import widgets/toasts
import ../bench
import ../rules/dimensions { Dimension }
import ../rules/geometry { Span }
import ../rules/length { Units, round_down, round_up }

pub type Typed = size | name

// While this is set, a field shows something that the bench doesn't have yet.
pub var typing: Typed? = none
pub var last_refused = Typed.size

pub fn stop_typing() { @typing = none }

pub view LengthField(dimension: Dimension) {
  <label>
    {dimension.title()}
    <LengthInput
      title={dimension.title()}
      length={dimension.read(bench.design)}
      limits={dimension.limits}
      on.enter={bench.set_length(dimension, value)}
    />
  </label>
}

pub view LengthInput(title: Str, length: Int, limits: Span, on.enter: Int) {
  fn enter(typed: Str) {
    match bench.units.read(typed) {
      some(entered) if limits.has(entered) => on.enter(entered)
      some(_) => refuse(:size, title, describe_limits(limits, bench.units))
      none => refuse(:size, title, ask_for_length(bench.units))
    }
  }

  <span class="input">
    <Entry kind={:size} title={title} text={bench.units.number(length)} on.enter={enter(value)}/>
    <span>{bench.units.symbol}</span>
  </span>
}

// An entry that's refused is put back as it was, so a field always shows what would be printed.
pub view Entry(kind: Typed, title: Str, text: Str, on.enter: Text) {
  var typed: Text? = none

  fn drop_typing() {
    @typed = none
    stop_typing()
  }

  // `text` may be rounded, so what counts is whether she typed, and not whether the text differs.
  fn finish() {
    if @typed.take() is some(entered) { on.enter(entered) }
    stop_typing()
  }

  // The browser's own Undo and Redo can reach this field from any other, even while it's hidden.
  fn follow(edited: Str, edit_kind: Str) {
    if edit_kind.starts_with("history") { return drop_typing() }
    (@typed, @typing) = (edited, kind)
  }

  <input
    aria-label={title}
    autocomplete="off"
    value={@typed else text}
    on.input={follow(value, event.input_type)}
    on.keydown={if @typed is not none and takes_typing_back(event) { drop_typing() }}
    on.keydown.enter.prevent={finish()}
    on.blur={finish()}
    on.change={
      // An extension can fill in a field with no keys.
      if value != text { @typed = value }
      finish()
    }
  />
}

// For a field whose typing isn't entered yet. Neither Undo nor Redo gets past it to the joint.
pub fn takes_typing_back(key: KeyEvent) -> Bool {
  if is_undo(key) or is_redo(key) { keep_in_field(key) }
  is_undo(key)
}

pub fn is_undo(key: KeyEvent) -> Bool { shortcuts.keys_of(key) is some("mod+z") }
pub fn is_redo(key: KeyEvent) -> Bool { shortcuts.keys_of(key) is some("mod+shift+z" | "mod+y") }

pub fn keep_in_field(key: KeyEvent) {
  key.prevent_default()
  key.stop_propagation()
}

// This runs on for a moment, so that a press of Print that ended the entry can tell that it failed.
pub action refuse(kind: Typed, title: Text, advice: Text) {
  restart if running

  @last_refused = kind
  toasts.show("{title} wasn't changed. {advice}", kind: :error, duration: 8s)
  await sleep(1s)
}

pub fn describe_limits(limits: Span, units: Units) -> Text {
  least = round_up(limits.from, units.finest)
  most = round_down(limits.to, units.finest)
  "It can be {units.number(least)} to {units.show(most)}."
}

pub fn ask_for_length(units: Units) -> Text { "Type a length such as {example(units)}." }

table example(units: Units) -> Str {
  :inches      => "7 3/8"
  :millimeters => "187.5"
}

pub view UnitsSwitch() {
  <div class="segmented" role="group" aria-label="Units">
    for units in Units.all {
      <button aria-pressed={bench.units == units} on.click={bench.set_units(units)}>
        {units.label}
      </button>
    }
  </div>
}
