// The lesson on drawboring.
import icons { Icon }
import ../bench
import ../drawing/peg_driving { Driven, center, drawbore, drive, radius, tenon_bottom, tenon_top }
import ./wood_table { WoodTable }

live is_beam_on_right = bench.design.joint.hand is :beam_on_right

pub view DrawboreTab() {
  <div class="boards lesson">
    <DownTheHole/>
    <PegDriver/>
    <WoodTable/>
  </div>
}

view DownTheHole() {
  joint = bench.design.joint
  toward_beam = if @is_beam_on_right { 1.0 } else { -1.0 }
  shift = toward_beam * 200.0 * F64(joint.drawbore) / F64(joint.peg_diameter)

  // Daylight shows where the two holes overlap, which is between the points where their rims cross.
  cross = max(100.0 * 100.0 - shift * shift / 4.0, 0.0).sqrt()
  daylight = "M{shift / 2.0} {-cross}a100 100 0 0 1 0 {2.0 * cross}a100 100 0 0 1 0 {-2.0 * cross}"

  <figure class="board">
    <figcaption>
      <strong>"Down the hole " <small>"Enlarged, in true proportion."</small></strong>
    </figcaption>
    <svg class="drawing" viewBox="-230 -160 460 320" role="img" aria-label="The two holes, offset">
      <rect class="post" x="-235" y="-165" width="470" height="330"/>
      <circle class="tenon" r="100"/>
      <path class="bore" d={daylight}/>
      <circle class="post-hole" r="100"/>
      <circle class="tenon-hole" cx={shift} r="100"/>
      <g class="measure of-tenon">
        <path d="M0 -12v24m0 -12h{shift}m0 -12v24"/>
        <text id="offset" x={shift / 2.0} y="-22">"{bench.units.show(joint.drawbore)} offset"</text>
        <path d="M{shift} 100v18"/>
        <text x={shift} y="134">"Hole in the tenon"</text>
      </g>
      <g class="measure of-peg">
        <path d="M0 -100v-18"/>
        <text y="-124">"Hole in the post, {bench.units.show(joint.peg_diameter)}"</text>
      </g>
      <text class="name" x={toward_beam * 160.0} y="-85">
        if @is_beam_on_right { "SHOULDER →" } else { "← SHOULDER" }
      </text>
    </svg>
    <p class="legend">
      "The orange sliver is the tenon, standing in the peg's way. To get past, the peg has to haul it deeper into the mortise."
    </p>
  </figure>
}

view PegDriver() {
  var percent = 0
  live driven = drive(@percent)

  action drive_home() {
    restart if running

    for step in 0..=100 {
      @percent = step
      await sleep(35ms)
    }
  }

  <figure class="board">
    <figcaption>
      <strong>"Cut open " <small>"Exaggerated."</small></strong>
      <span id="peg-story">{story(@driven)}</span>
    </figcaption>
    <CutOpen driven={@driven}/>
    <p class="legend">
      <button on.click={drive_home()}><Icon name={icons.hammer}/>"Drive the peg"</button>
      <input
        type="range"
        aria-label="How far the peg is driven"
        min="0"
        max="100"
        value={edit @percent}
        on.input={drive_home.stop()}
      />
    </p>
  </figure>
}

fn story(driven: Driven) -> Str {
  if driven.tip <= tenon_top { return "The shoulder is loose." }
  if driven.gap > 0.0 { "The taper draws the tenon in." } else { "The sprung peg holds it tight." }
}

view CutOpen(driven: Driven) {
  thickness = tenon_bottom - tenon_top

  <svg class="drawing" viewBox="0 0 460 320" role="img" aria-label="A peg going through the joint">
    <g transform={if @is_beam_on_right { "scale(1)" } else { "translate(460 0) scale(-1 1)" }}>
      <rect class="post" x="25" y="80" width="305" height="175"/>
      <rect class="bore" x={center - radius} y="79" width={2.0 * radius} height="177"/>
      <rect class="bore" x="65" y={tenon_top} width="266" height={thickness}/>
      <g id="drawn-beam" transform="translate({driven.gap.to_fixed(1)} 0)">
        <rect class="beam" x="330" y="80" width="140" height="175"/>
        <rect class="tenon" x="78" y={tenon_top} width="252" height={thickness}/>
        <rect
          class="bore"
          x={center + drawbore - radius}
          y={tenon_top - 2.0}
          width={2.0 * radius}
          height={thickness + 4.0}
        />
      </g>
      <polygon class="peg" points={driven.outline()}/>
    </g>
  </svg>
}
