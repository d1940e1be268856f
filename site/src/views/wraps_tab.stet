// The two wraps, laid flat and folded round their timbers.
import extra/zoomable { Zoomable }
import ../bench
import ../drawing/camera { full_size }
import ../drawing/folding { FoldedWrap, Folding }
import ../drawing/shapes { Block }
import ../drawing/wrap_drawing { LeftOffNotes, WrapDrawing }
import ../rules/geometry { Area, Span }
import ../rules/job { Job }
import ../rules/joint_code { joint_code }
import ../rules/length { mm, to_mm }
import ../rules/sheets { Sheet }
import ../rules/spare_sheets { is_spare }
import ../rules/sparing { cells_left_out }
import ../rules/wrap { Part }
import ./typing { LiveEntry }

var percent_folded = 75

pub view WrapsTab() {
  if bench.job is some(job) {
    <div class="stack wraps">
      <WrapFields job={job}/>
      if bench.saves_paper { <Savings job={job}/> }
      for part in Part.all { <WrapBoard job={job} part={part}/> }
      <Instructions/>
    </div>
  } else {
    <p class="empty">
      "There are no wraps for this joint yet. Mend what's listed below, and they'll be back."
    </p>
  }
}

view WrapFields(job: Job) {
  <div class="row wrap-fields">
    <label>
      "Name on the sheets"
      <LiveEntry
        maxlength="32"
        placeholder="A student, or a joint"
        text={bench.sheet_name}
        on.write={bench.set_sheet_name(value)}
      />
    </label>
    <p>"Code on every sheet " <strong id="joint-code">{joint_code(job.design)}</strong></p>
    <label class="end">
      "Fold them round"
      <input type="range" min="0" max="100" value={edit @percent_folded}/>
    </label>
  </div>
}

view Savings(job: Job) {
  live printed = Part.all.map(part => (part, job.printed(part, saves_paper: true)))
  live saved = @printed.sum(((part, sheets)) => job.sheets(part).size - sheets.size)
  live still_spare =
    @printed.sum(((part, sheets)) => sheets.count(it => is_spare(it, job.wrap(part))))

  <p id="savings" role="status">
    <strong>
      if @saved == 0 {
        "No sheets are saved."
      } else {
        "{@saved.with_noun("sheet is", "sheets are")} saved."
      }
    </strong>
    if @saved > 0 {
      " What's gray won't print. Check an arrowed fold even if its arrow is gray."
    }
    if @still_spare > 0 {
      " {@still_spare.with_noun("spare sheet still prints", "spare sheets still print")}, to hold the wrap together or to carry a line, a depth or the bore size."
    }
  </p>
}

view WrapBoard(job: Job, part: Part) {
  live printed = job.printed(part, bench.saves_paper)

  <figure class="board">
    <figcaption>
      <strong>"{part.title} " <small>"Double-click to zoom."</small></strong>
      <span class="key sawn">"Saw off"</span>
      <span class="key pared">"Cut to depth"</span>
      if part is :post { <span class="key mortised">"Mortise"</span> }
      <span class="key of-sheets">{@printed.size.with_noun("sheet", "sheets")}</span>
    </figcaption>
    <div class="flat-and-folded">
      <Zoomable label="{part.title}, laid flat">
        <FlatWrap job={job} part={part} printed={@printed}/>
      </Zoomable>
      <FoldedWrap
        folding={Folding { wrap: job.wrap(part), percent: @percent_folded }}
        units={bench.units}
      />
    </div>
  </figure>
}

view FlatWrap(job: Job, part: Part, printed: [Sheet]) {
  (wrap, sheets) = (job.wrap(part), job.sheets(part))
  (first, last) = (sheets[0].cell, sheets[sheets.size - 1].cell)
  all_cells = Area(Span(first.x.from, last.x.to), Span(first.y.from, last.y.to))
  gaps = cells_left_out(sheets, printed)
  box = full_size.rect(all_cells.grown(6 * mm))

  <svg
    id="wrap-{part.name}"
    class="flat"
    viewBox="{box.x} {box.y} {box.width} {box.height}"
    role="img"
    aria-label={part.title}
  >
    <WrapDrawing wrap={wrap} units={bench.units} shown={wrap.bounds()} gaps={gaps}/>
    if not gaps.is_empty() {
      <LeftOffNotes wrap={wrap} units={bench.units} gaps={gaps}/>
    }
    for i, sheet in sheets key i {
      is_left_out = not printed.has(sheet)
      <Block class="cell" class.left-out={is_left_out} camera={full_size} area={sheet.cell}/>
      <text
        class="cell-name"
        class.left-out={is_left_out}
        x={to_mm(sheet.cell.x.from) + 4.0}
        y={to_mm(sheet.cell.y.to) - 4.0}
        font-size={box.width / 70.0}
      >
        {sheet.name()}
      </text>
    }
  </svg>
}

view Instructions() {
  <ol class="instructions">
    <li>
      <strong>"Print at 100%,"</strong>
      " on one side, and never “fit to page”. Measure both rulers on each sheet."
    </li>
    <li>
      <strong>"Tape the sheets up."</strong>
      " At each join, trim one on its dotted line and match its targets to the other's."
    </li>
    <li>
      <strong>"Fold the blue line"</strong>
      " over the reference edge, print side out, and slide it to your mark."
    </li>
    <li>
      <strong>"Check the two arrowed folds."</strong>
      " Each is the edge that its face's marks are measured from. If one misses its corner, cut along it and set that edge on the corner, keeping the line across the faces level."
    </li>
    <li>
      <strong>"Prick the holes,"</strong>
      " knife the shoulder and round the waste, and bore before you saw."
    </li>
  </ol>
}
