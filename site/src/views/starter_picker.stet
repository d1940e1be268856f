import ../bench
import ../drawing/camera { Camera }
import ../drawing/shapes { Block, Disc }
import ../rules/design { Design }
import ../rules/geometry { Area, Point, Span }
import ../rules/starters { Starter, first_design }

pub view StarterPicker() {
  for starter in Starter.all {
    <button
      class="starter"
      aria-label={starter.label}
      aria-pressed={starter.applied_to(bench.settled, bench.units) == bench.settled}
      data-tip={starter.summary(bench.settled, bench.units)}
      on.click={bench.change(it => it = starter.applied_to(it, bench.units))}
    >
      <Thumbnail design={starter.applied_to(first_design(), :inches)}/>
      {starter.label}
    </button>
  }
}

view Thumbnail(design: Design) {
  camera = Camera { scale: 22.0 / F64(design.post.width), is_mirrored: true, left: 28.0, top: 7.0 }
  (joint, length) = (design.joint, design.post.width)

  <svg class="drawing" viewBox="0 0 40 36" aria-hidden="true">
    <Block
      class="post"
      camera={camera}
      area={Area(design.post_along(), Span(-length, 2 * length))}
    />
    <Block class="beam" camera={camera} area={Area(Span(-length, 0), Span(0, design.beam.width))}/>
    <Block class="tenon" camera={camera} area={Area(joint.tenon.along(), joint.tenon.down())}/>
    for i, peg in joint.pegs key i {
      <Disc
        class="peg"
        camera={camera}
        center={Point { x: peg.along, y: peg.down }}
        diameter={joint.peg_diameter}
      />
    }
  </svg>
}
