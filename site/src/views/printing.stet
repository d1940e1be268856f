import icons { Icon }
import widgets/toasts
import ../bench
import ../drawing/sheet_drawing { SheetDrawing }
import ../rules/job { Job, approve }
import ../rules/sheets { Paper }
import ../rules/wrap { Part }
import ./fields
import ./verdict { ProblemList }

pub action print_wraps() {
  skip if running

  // Moving the focus commits a size that's been typed, which may be what breaks a margin. The focus
  // only moves after the next draw, so this waits for a whole frame.
  bench.cancel_drag()
  fields.stop_typing()
  Window.focus("print")
  _ = await Window.next_frame()
  if fields.refuse.running {
    toasts.show("Nothing was printed. Check that {fields.last_refused.name} first.", kind: :error)
  } else {
    print_if_approved()
  }
}

pub fn print_if_approved() {
  claim before Window.print() { last approve returned some(_) }

  if approve(bench.design, bench.paper) is none {
    toasts.show("Nothing was printed. Mend the joint first.", kind: :error)
  } else {
    Window.print()
  }
}

pub view PaperChoice() {
  <label>
    "Paper"
    <select value={bench.paper} on.change={bench.set_paper(value)}>
      for paper in Paper.all { <option value={paper.name}>{paper.label}</option> }
    </select>
  </label>
}

// A press leaves the focus for `print_wraps` to move, so it sees how an entry ends however long the
// button is held.
pub view PrintButton() {
  <span id="print" tabindex="-1">
    <button
      class="primary"
      disabled={bench.job is none}
      on.mousedown.prevent={}
      on.click={print_wraps()}
    >
      <Icon name={icons.printer}/>
      if bench.job is some(job) { "Print {job.sheet_count()} sheets" } else { "Can't print yet" }
    </button>
  </span>
}

// This is all that goes on paper, so the browser's own Print command is refused in the same way.
pub view Printout() {
  <div class="printout on-{bench.paper.name}">
    if bench.drag is not none {
      <p>"Let go of the drawing, and print again."</p>
    } else if fields.typing is some(typed) {
      <p>"Press Enter to finish the {typed.name} that you're typing, and print again."</p>
    } else if bench.job is some(job) {
      for part in Part.all { <WrapSheets job={job} part={part}/> }
    } else {
      <h2>"These wraps can't be printed yet"</h2>
      <ProblemList/>
    }
  </div>
}

view WrapSheets(job: Job, part: Part) {
  sheets = job.sheets(part)
  owner = if bench.owner.is_blank() { "" } else { " · {bench.owner.trim()}" }

  for i, sheet in sheets key i {
    <div class="leaf">
      <SheetDrawing
        wrap={job.wrap(part)}
        sheet={sheet}
        units={bench.units}
        heading="{part.title} {sheet.name()} ({i + 1} of {sheets.size}){owner}"
      />
    </div>
  }
}
