// The two wraps, laid flat.
import ../bench
import ../drawing/camera { full_size }
import ../drawing/wrap_drawing { WrapDrawing }
import ../rules/job { Job }
import ../rules/length { mm }
import ../rules/wrap { Part }

pub view WrapsTab() {
  if bench.job is some(job) {
    <div class="stack">
      for part in Part.all { <FlatWrap job={job} part={part}/> }
    </div>
  } else {
    <p class="empty">
      "There are no wraps for this joint yet. Mend what's listed below, and they'll be back."
    </p>
  }
}

view FlatWrap(job: Job, part: Part) {
  wrap = job.wrap(part)
  box = full_size.rect(wrap.bounds().grown(10 * mm))

  <figure class="board" id="wrap-{part.name}">
    <figcaption>
      <strong>{part.title}</strong>
      <span class="key sawn">"Saw off"</span>
      <span class="key pared">"Cut to depth"</span>
      if part is :post { <span class="key mortised">"Mortise"</span> }
    </figcaption>
    <svg
      class="flat"
      viewBox="{box.x} {box.y} {box.width} {box.height}"
      role="img"
      aria-label={part.title}
    >
      <WrapDrawing wrap={wrap} units={bench.units}/>
    </svg>
  </figure>
}
