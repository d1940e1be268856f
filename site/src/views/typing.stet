// Typing that isn't entered yet. While a field has any, Undo's and Redo's keys are that field's,
// and don't reach the joint. The three kinds of field are meant to differ in just these ways:
//
//              Is for                 Takes effect   Stops a print  Ctrl+Z takes back
//   Entry      a size, a pair's name  once entered   yes            all of it, for good
//   LiveEntry  the sheets' name       at each key    no             all of it, for good
//   DraftBox   the list to paste      by its button  no             one edit, which can be redone
//
// Only an Entry decides what's cut, so only it is guarded against edits that she didn't type.
import extra/undo { History }
import widgets/toasts
import ./keys { shortcut_of }

fn keep_from_page(key: KeyEvent) {
  key.prevent_default()
  key.stop_propagation()
}

// What a line had before she began to type, and what it has now.
data Typing { before: Text, now: Text }

// An edit may come from the browser's own Undo or Redo, which isn't the page's.
data Edit { text: Text, is_from_history: Bool }

// A field of one line. Its typing is entered at Enter or when she leaves, unless it's taken back.
view Line(
  text: Str,
  edit typing: Typing?,
  on.type: Edit,
  on.finish: Text?,
  on.take_back: Text,
  ...input,
) {
  fn hear(key: KeyEvent) {
    if @typing is none { return }
    shortcut = shortcut_of(key)
    if shortcut is some(:undo | :redo) { keep_from_page(key) }
    if shortcut is some(:undo) and @typing.take() is some(undone) { on.take_back(undone.before) }
  }

  <input
    value={text}
    on.input={
      @typing = Typing { before: @typing?.before else text, now: value }
      on.type(Edit { text: value, is_from_history: event.input_type.starts_with("history") })
    }
    on.keydown={hear(event)}
    on.keydown.enter.prevent={on.finish(@typing.take()?.now)}
    on.blur={on.finish(@typing.take()?.now)}
    ...
  />
}

pub type EntryKind = size | name

// While this is set, an Entry shows something that the bench doesn't have yet.
pub var unfinished: EntryKind? = none

// Print calls this too, since a field that's removed while she types never finishes.
pub fn release_print() { @unfinished = none }

// An entry that's refused is put back as it was, so a field always shows what would be printed.
pub view Entry(kind: EntryKind, title: Str, text: Str, on.enter: Text) {
  var typing: Typing? = none

  // The browser's own Undo and Redo can reach this field from any other, even while it's hidden.
  fn follow(change: Edit) {
    if change.is_from_history { @typing = none }
    @unfinished = if @typing is none { none } else { some(kind) }
  }

  // `text` may be rounded, so what counts is whether she typed, and not whether the text differs.
  fn finish(typed: Text?) {
    if typed is some(entered) { on.enter(entered) }
    release_print()
  }

  <Line
    aria-label={title}
    autocomplete="off"
    text={@typing?.now else text}
    typing={edit @typing}
    on.type={follow(value)}
    on.finish={finish(value)}
    on.take_back={release_print()}
    on.change={
      // An extension can fill in a field with no keys.
      typed = @typing.take()?.now
      finish(if value != text { some(value) } else { typed })
    }
  />
}

data Refusal { kind: EntryKind, time: MonotonicTime }

var last_refusal: Refusal? = none

pub fn refuse(kind: EntryKind, title: Str, advice: Str) {
  @last_refusal = Refusal { kind, time: Clock.monotonic() }
  toasts.show("{title} wasn't changed. {advice}", kind: :error, duration: 8s)
}

// A refused entry stops a print for a second, since she may not have seen yet that it was put back.
pub fn just_refused() -> EntryKind? {
  refusal = try @last_refusal
  if Clock.monotonic() - refusal.time < 1s { refusal.kind } else { none }
}

// The caller takes each key at once, so taking the typing back is one more edit.
pub view LiveEntry(text: Str, on.write: Text, ...input) {
  var typing: Typing? = none

  <Line
    text={text}
    typing={edit @typing}
    on.type={on.write(value.text)}
    on.finish={}
    on.take_back={on.write(value)}
    ...
  />
}

// The caller keeps this, so that it can outlast its box.
pub type Draft { pub readonly text: Text, edits: History<Text> }

pub fn Draft.new() -> Draft { Draft { text: "", edits: History<Text>.new() } }

fn Draft.undo(edit self) -> Bool { @edits.undo(edit @text) }
fn Draft.redo(edit self) -> Bool { @edits.redo(edit @text) }

// A list is a lot to lose, so an edit is just one paste or one run of keys.
pub view DraftBox(edit draft: Draft, ...textarea) {
  var is_mid_run = false

  fn follow(edited: Str, is_paste: Bool) {
    if is_paste or not @is_mid_run { @draft.edits.record(@draft.text) }
    (@draft.text, @is_mid_run) = (edited, not is_paste)
  }

  fn hear(key: KeyEvent) {
    has_moved = match shortcut_of(key) {
      some(:undo) => @draft.undo()
      some(:redo) => @draft.redo()
      else => return
    }

    @is_mid_run = false

    // Once the box is empty, the keys are the page's again.
    if has_moved or not @draft.text.is_empty() { keep_from_page(key) } else { @draft = Draft() }
  }

  <textarea
    value={@draft.text}
    on.input={follow(value, event.input_type == "insertFromPaste")}
    on.keydown={hear(event)}
    on.pointerdown={@is_mid_run = false}
    on.blur={@is_mid_run = false}
    ...
  ></textarea>
}
