import icons { Icon }
import widgets/toasts
import ../bench
import ../drawing/sheet_drawing { SheetDrawing }
import ../rules/class_job { approve_class }
import ../rules/job { Job, approve }
import ../rules/sheets { Paper }
import ../rules/sparing { cells_left_out }
import ../rules/wrap { Part }
import ./handout { Handout }
import ./stage
import ./typing
import ./verdict { ProblemList, class_advice, problems_with }

pub action print_wraps() {
  skip if running

  // Moving the focus commits a size that's been typed, which may be what breaks a margin. The focus
  // only moves after the next draw, so this waits for a whole frame.
  bench.cancel_drag()
  typing.release_print()
  Window.focus("print")
  _ = await Window.next_frame()
  if typing.just_refused() is some(kind) {
    toasts.show("Nothing was printed. Check that {kind.name} first.", kind: :error)
  } else if stage.is_class {
    print_class_if_approved()
  } else {
    print_if_approved()
  }
}

pub fn print_if_approved() {
  claim before Window.print() { last approve returned some(_) }

  if approve(bench.design, bench.paper) is none {
    toasts.show("Nothing was printed. Mend the joint first.", kind: :error)
  } else {
    Window.print()
  }
}

pub fn print_class_if_approved() {
  claim before Window.print() { last approve_class returned some(_) }

  if approve_class(bench.roster, bench.settled, bench.paper) is none {
    toasts.show("Nothing was printed. {class_advice()}", kind: :error)
  } else {
    Window.print()
  }
}

pub view PaperChoice() {
  <label class="save-paper">
    <input type="checkbox" checked={bench.saves_paper} on.change={bench.set_saves_paper(checked)}/>
    "Save paper"
  </label>
  <label>
    "Paper"
    <select value={bench.paper} on.change={bench.set_paper(value)}>
      for paper in Paper.all { <option value={paper.name}>{paper.label}</option> }
    </select>
  </label>
}

// A press leaves the focus for `print_wraps` to move, so it sees how an entry ends however long the
// button is held.
pub view PrintButton() {
  live count = if stage.is_class {
    bench.class_job?.sheet_count(bench.saves_paper)
  } else {
    bench.job?.sheet_count(bench.saves_paper)
  }

  <span id="print" tabindex="-1">
    <button
      class="primary"
      disabled={@count is none}
      on.mousedown.prevent={}
      on.click={print_wraps()}
    >
      <Icon name={icons.printer}/>
      if @count is some(count) {
        "Print {count.with_noun("sheet", "sheets")}"
      } else if stage.is_class and bench.refused.is_empty() {
        "Nothing to print"
      } else {
        "Can't print yet"
      }
    </button>
  </span>
}

// This is all that goes on paper, so the browser's own Print command is refused in the same way.
pub view Printout() {
  <div class="printout on-{bench.paper.name}">
    if bench.drag is not none {
      <p>"Let go of the drawing, and print again."</p>
    } else if typing.unfinished is some(kind) {
      <p>"Press Enter to finish the {kind.name} that you're typing, and print again."</p>
    } else if not stage.is_class {
      <BenchPrintout/>
    }

    // A class's sheets are too many to draw afresh after every entry, so they're only hidden.
    if stage.is_class {
      <div hidden={bench.drag is not none or typing.unfinished is not none}><ClassPrintout/></div>
    }
  </div>
}

view BenchPrintout() {
  if bench.job is some(job) {
    for part in Part.all {
      <WrapSheets job={job} part={part} name={bench.sheet_name}/>
    }
  } else {
    <h2>"These wraps can't be printed yet"</h2>
    <ProblemList problems={verdict.problems}/>
  }
}

view ClassPrintout() {
  if bench.class_job is some(class_job) {
    <Handout class_job={class_job}/>
    for share in class_job.shares key share.pair.id {
      for part in share.parts() {
        <WrapSheets job={share.job} part={part} name={share.pair.name}/>
      }
    }
  } else if bench.refused.is_empty() {
    <p>"There's nothing to print. {class_advice()}"</p>
  } else {
    <h2>"The class's wraps can't be printed yet"</h2>
    for pair in bench.refused {
      <h3>{pair.name}</h3>
      <ProblemList problems={problems_with(pair.design(bench.settled))}/>
    }
  }
}

view WrapSheets(job: Job, part: Part, name: Str) {
  sheets = job.printed(part, bench.saves_paper)
  gaps = cells_left_out(job.sheets(part), sheets)
  whose = if name.is_blank() { "" } else { " · {name.trim()}" }

  for i, sheet in sheets key i {
    <div class="leaf">
      <SheetDrawing
        wrap={job.wrap(part)}
        sheet={sheet}
        gaps={gaps}
        units={bench.units}
        heading="{part.title} {sheet.name()} ({i + 1} of {sheets.size}){whose}"
      />
    </div>
  }
}
