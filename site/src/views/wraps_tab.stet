// The two wraps, laid flat.
import ../bench
import ../drawing/camera { full_size }
import ../drawing/shapes { Block }
import ../drawing/wrap_drawing { WrapDrawing }
import ../rules/geometry { Area, Span }
import ../rules/job { Job }
import ../rules/length { mm, to_mm }
import ../rules/sheets { Paper }
import ../rules/wrap { Part }

pub view WrapsTab() {
  if bench.job is some(job) {
    <div class="stack wraps">
      <PaperFields/>
      for part in Part.all { <FlatWrap job={job} part={part}/> }
    </div>
  } else {
    <p class="empty">
      "There are no wraps for this joint yet. Mend what's listed below, and they'll be back."
    </p>
  }
}

view PaperFields() {
  <div class="row paper-fields">
    <label>
      "Paper"
      <select value={bench.paper} on.change={bench.set_paper(value)}>
        for paper in Paper.all { <option value={paper.name}>{paper.label}</option> }
      </select>
    </label>
    <label>
      "Name on the sheets"
      <input
        maxlength="32"
        placeholder="A student, or a joint"
        value={bench.owner}
        on.input={bench.set_owner(value)}
      />
    </label>
    <p class="muted">"Print at 100%, on one side of the paper, and never “fit to page”."</p>
  </div>
}

view FlatWrap(job: Job, part: Part) {
  (wrap, sheets) = (job.wrap(part), job.sheets(part))
  (first, last) = (sheets[0].cell, sheets[sheets.size - 1].cell)
  box = full_size.rect(
    Area(Span(first.x.from, last.x.to), Span(first.y.from, last.y.to)).grown(6 * mm)
  )

  <figure class="board" id="wrap-{part.name}">
    <figcaption>
      <strong>{part.title}</strong>
      <span class="key sawn">"Saw off"</span>
      <span class="key pared">"Cut to depth"</span>
      if part is :post { <span class="key mortised">"Mortise"</span> }
      <span class="key of-sheets">{sheets.size.with_noun("sheet", "sheets")}</span>
    </figcaption>
    <svg
      class="flat"
      viewBox="{box.x} {box.y} {box.width} {box.height}"
      role="img"
      aria-label={part.title}
    >
      <WrapDrawing wrap={wrap} units={bench.units} shown={wrap.bounds()}/>
      for i, sheet in sheets key i {
        <Block class="cell" camera={full_size} area={sheet.cell}/>
        <text
          class="cell-name"
          x={to_mm(sheet.cell.x.from) + 4.0}
          y={to_mm(sheet.cell.y.to) - 4.0}
          font-size={box.width / 80.0}
        >
          {sheet.name()}
        </text>
      }
    </svg>
  </figure>
}
