// What's on the workbench: the design, the class's list, their history and the drag that's under
// way. The design and the list are saved in the browser.
import json { Json }
import storage
import extra/undo { History }
import ./rules/class_job { approve_class, changed_pairs, refused_pairs }
import ./rules/design { Design }
import ./rules/dimensions { Dimension }
import ./rules/dragging { Grip, Pull, dragged }
import ./rules/fit
import ./rules/job { approve }
import ./rules/length { Units }
import ./rules/margins
import ./rules/roster { Pair, Roster }
import ./rules/sheets { Paper }
import ./rules/starters

data Saved is Json {
  design: Design,
  units: Units = :inches,
  paper: Paper = :letter,
  saves_paper: Bool = false,
  // This is the name on the sheets, under the key that it has always been saved by.
  owner: Text = "",
  roster: Roster = Roster(),
}

// What Undo covers.
data Work { design: Design, roster: Roster }

// What the history keeps. Typing the name on the sheets is no step, so only the Undo or Redo of an
// Open takes the name from here.
data Version { work: Work, sheet_name: Text, was_opened: Bool }

// The step that led to the work as it is. An Open can change the shared housing, so a fresh one has
// the design from before it. It's stale if she has come back to it by undoing a later step.
type LastStep = change | fresh_open(before: Design) | stale_open

// `x` and `y` are where in the window the pointer took hold.
pub data Drag { grip: Grip, pointer: Int, x: F64, y: F64, pull: Pull }

live store =
  storage.slot("bench", Saved { design: starters.first_design() }, on.outside_change: forget_past())

var history = History<Version>.new()
var last_step = LastStep.change
pub var drag: Drag? = none

// The work as this tab last left it, which is where its history leads.
var last_own: Work? = none

// A drag is only shown until it's let go, so one that's interrupted leaves nothing behind.
pub live settled = @store.value.design
pub live roster = @store.value.roster
live work = Work { design: @settled, roster: @roster }

live version = Version {
  work: @work,
  sheet_name: @sheet_name,
  was_opened: @last_step is not :change,
}

pub live design = if @drag is some(drag) {
  dragged(@settled, drag.grip, drag.pull)
} else {
  @settled
}

pub live breaches = margins.breaches(@design)
pub live misfits = fit.misfits(@design)
pub live job = approve(@design, @paper)
pub live paper = @store.value.paper
pub live saves_paper = @store.value.saves_paper
pub live sheet_name = @store.value.owner
pub live is_unreadable = @store.is_unreadable
pub live units = @store.value.units
pub live can_undo = @history.can_undo()
pub live can_redo = @history.can_redo()

// Only the class's tab reads these, so they aren't worked out while she shapes the joint.
pub live class_job = approve_class(@roster, @settled, @paper)
pub live refused = refused_pairs(@roster, @settled, @paper)

pub live changed_by_opening: List<Pair> = if @last_step is :fresh_open(before) {
  changed_pairs(@roster, before, @settled, @paper)
} else {
  []
}

pub fn change(make_change: fn(edit Design)) {
  var changed = @work
  make_change(edit changed.design)
  step_to(changed)
}

// A press on a handle takes hold just before it ends an entry. So this keeps the drag, unless its
// handle has gone with the housing.
pub fn set_length(dimension: Dimension, length: Int) {
  held = copy @drag
  change(it => dimension.write(edit it, length))
  if @settled.is_housed() or held?.grip is not some(:housing_seat | :housing_back) { @drag = held }
}

// If the change fails, nothing is changed.
pub fn change_roster<E>(make_change: fn(edit Roster) fails E) fails E {
  var changed = @work
  make_change(edit changed.roster)
  step_to(changed)
}

// Gives the sidebar just what this pair prints in the class.
pub fn open_pair(id: Size) {
  pair = @roster.get(id) else return
  opened = Work { ..@work, design: pair.design(@settled) }
  if opened == @work and pair.name == @sheet_name { return }
  @history.record(@version)
  settle_open(opened, pair.name)
}

// Makes one step that can be undone, and abandons any drag.
fn step_to(take changed: Work) {
  if changed == @work { return cancel_drag() }
  @history.record(@version)
  settle(changed, :change)
}

// In the middle of a drag, Undo and Redo just abandon it.
pub fn go_back() {
  var earlier = copy @version
  if @drag is not none or not @history.undo(edit earlier) { return cancel_drag() }
  name = if @last_step is :change { none } else { some(earlier.sheet_name) }
  settle(earlier.work, if earlier.was_opened { :stale_open } else { :change }, new_name: name)
}

pub fn go_forward() {
  var later = copy @version
  if @drag is not none or not @history.redo(edit later) { return cancel_drag() }
  if later.was_opened {
    settle_open(later.work, later.sheet_name)
  } else {
    settle(later.work, :change)
  }
}

fn settle_open(opened: Work, name: Text) { settle(opened, :fresh_open(@settled), new_name: name) }

// Puts this work on the bench, and saves it.
fn settle(chosen: Work, step: LastStep, new_name: Text? = none) {
  (@drag, @last_own, @last_step) = (none, chosen, step)
  @store.change(saved => {
    (saved.design, saved.roster) = (chosen.design, chosen.roster)
    if new_name is some(name) { saved.owner = name }
  })
}

// If another tab has changed the design or the list, and not just a setting, Undo mustn't erase
// its work.
fn forget_past() {
  @drag = none
  if @last_own == @work { return }
  @history.clear()
  @last_step = :change
}

pub fn take_hold(grip: Grip, pointer: Int, x: F64, y: F64) {
  if @drag is some(drag) and drag.pointer != pointer { return }
  @drag = Drag { grip, pointer, x, y, pull: Pull { units: @units } }
}

pub fn pull_to(pull: Pull) {
  if edit @drag is some(drag) { drag.pull = pull }
}

pub fn let_go() {
  dropped = copy @design
  change(it => it = dropped)
}

pub fn cancel_drag() { @drag = none }

pub fn set_units(chosen: Units) { @store.change(saved => saved.units = chosen) }
pub fn set_paper(chosen: Paper) { @store.change(saved => saved.paper = chosen) }
pub fn set_saves_paper(is_on: Bool) { @store.change(saved => saved.saves_paper = is_on) }
pub fn set_sheet_name(name: Str) { @store.change(saved => saved.owner = name) }
