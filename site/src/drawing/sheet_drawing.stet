// One printed sheet. Its size is given in millimeters, and so is its viewBox, so it's true to size.
import ../rules/geometry { Area, Point }
import ../rules/joint_code { joint_code }
import ../rules/length { Units, inch, mm, to_mm }
import ../rules/sheets { Sheet }
import ../rules/targets { targets_on }
import ../rules/wrap { Wrap }
import ./camera { full_size }
import ./shapes { Block }
import ./wrap_drawing { WrapDrawing }

pub view SheetDrawing(wrap: Wrap, sheet: Sheet, gaps: [Area], units: Units, heading: Str) {
  (across, down) = (to_mm(sheet.format.width()), to_mm(sheet.format.height()))
  (width, height) = if sheet.format.is_turned { (down, across) } else { (across, down) }
  turn = if sheet.format.is_turned { "translate({width} 0) rotate(90)" } else { "rotate(0)" }
  (window, shown) = (full_size.rect(sheet.format.window()), full_size.rect(sheet.shown()))

  <svg
    class="sheet"
    data-sheet="{wrap.part.name}-{sheet.name()}"
    width="{width}mm"
    height="{height}mm"
    viewBox="0 0 {width} {height}"
    role="img"
    aria-label={heading}
  >
    <g transform={turn}>
      <svg
        x={window.x}
        y={window.y}
        width={window.width}
        height={window.height}
        viewBox="{shown.x} {shown.y} {shown.width} {shown.height}"
      >
        <WrapDrawing wrap={wrap} units={units} shown={sheet.shown()} gaps={gaps}/>
        <Block class="join" camera={full_size} area={sheet.cell}/>
        for i, mark in targets_on(sheet, wrap) key i {
          <AlignmentMark center={mark}/>
        }
      </svg>
      <Ruler
        class="ruler across"
        units={units}
        transform="translate({window.x} {window.height + 1.5})"
      />
      <Ruler class="ruler down" units={units} transform="translate({window.x - 1.5} 2) rotate(90)"/>
      <g transform="translate({window.x} {window.height})">
        <text class="heading" y="12">{heading}</text>
        <text class="sizes" y="15.8">{describe(wrap, units)}</text>
        <text y="19.2">
          "Check that both rulers measure {units.show(ruler_length(units))}. Trim on the dotted line, and match the targets to the next sheet's."
        </text>
      </g>
      <g class="foot-end" transform="translate({across - 0.5} {window.height})">
        <text class="paper" y="7.5">"{sheet.format.paper.label} paper"</text>
        <text class="code" y="15.8">"Code {joint_code(wrap.design)}"</text>
        <text y="19.2">"Both wraps' codes must match."</text>
      </g>
    </g>
  </svg>
}

// This helps to find a sheet's timbers. Two joints can have these same sizes, hence the code.
fn describe(wrap: Wrap, units: Units) -> Text {
  (post, beam, tenon) = (wrap.design.post, wrap.design.beam, wrap.design.joint.tenon)
  [
    "Post {units.number(post.width)} × {units.show(post.thickness)}",
    "Beam {units.number(beam.width)} × {units.show(beam.thickness)}",
    "Tenon {units.number(tenon.length)} × {units.number(tenon.height)} × {units.show(tenon.thickness)}",
  ].join(" · ")
}

view AlignmentMark(center: Point) {
  <g class="target" transform="translate({to_mm(center.x)} {to_mm(center.y)})">
    <circle r="3"/>
    <path class="quarters" d="M0 0h3a3 3 0 0 1-3 3zM0 0h-3a3 3 0 0 1 3-3z"/>
    <path d="M-4.5 0h9M0-4.5v9"/>
  </g>
}

table ruler_length(units: Units) -> Int {
  :inches      => 6 * inch
  :millimeters => 150 * mm
}

// There's a ruler each way, since a printer can be true across the paper and not along it.
view Ruler(units: Units, ...g) {
  (count, per_number) = (ruler_length(units) / units.step, if units is :inches { 8 } else { 10 })

  <g ...>
    <line x2={to_mm(ruler_length(units))}/>
    <path d={graduations(count, per_number, to_mm(units.step))}/>
    for at in 0..=count by per_number {
      <text x={to_mm(at * units.step)} y="6">
        if at == count { {units.show(at * units.step)} } else { {units.number(at * units.step)} }
      </text>
    }
  </g>
}

fn graduations(count: Int, per_number: Int, gap: F64) -> Text {
  var path = ""
  for at in 0..=count {
    height = if at % per_number == 0 { 3.4 } else if 2 * at % per_number == 0 { 2.4 } else { 1.4 }
    path.add("M{(F64(at) * gap).to_fixed(3)} 0v{height}")
  }

  path
}
