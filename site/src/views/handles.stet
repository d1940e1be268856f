// Lets the parts of a drawing be moved, with a pointer or the arrow keys.
import ../bench
import ../drawing/camera { Camera, Frame }
import ../rules/dragging { Grip, Pull, dragged }

// A drawing in which things can be dragged.
pub view Board(frame: Frame, camera: Camera, children: view(), ...svg) {
  fn follow(pointer: PointerEvent) {
    drag = bench.drag else return
    if drag.pointer != pointer.id or pointer.width <= 0.0 { return }

    zoom = frame.width / pointer.width
    right = camera.length((pointer.client_x - drag.x) * zoom)
    down = camera.length((pointer.client_y - drag.y) * zoom)
    bench.pull_to(pull_on_screen(right, down))
  }

  <svg
    class="drawing draggable"
    role="group"
    viewBox="0 0 {frame.width} {frame.height}"
    on.pointermove={follow(event)}
    ...
  >
    children()
  </svg>
}

// Up the screen is up in the front view, and back in the view from above. Each grip heeds just one.
fn pull_on_screen(right: Int, down: Int) -> Pull {
  along = if bench.design.joint.hand is :beam_on_right { -right } else { right }
  Pull { along: i32(along), down: i32(down), back: i32(-down), units: bench.units }
}

pub view Handle(grip: Grip, children: view()) {
  live is_held = bench.drag?.grip == grip

  fn is_holding(pointer: PointerEvent) -> Bool { @is_held and bench.drag?.pointer == pointer.id }

  fn nudge(press: KeyEvent) {
    if press.ctrl or press.alt or press.meta { return }

    step = bench.units.step
    pull = match press.key {
      "ArrowLeft" => pull_on_screen(-step, 0)
      "ArrowRight" => pull_on_screen(step, 0)
      "ArrowUp" => pull_on_screen(0, -step)
      "ArrowDown" => pull_on_screen(0, step)
      else => return
    }

    press.prevent_default()
    bench.change(it => it = dragged(it, grip, pull))
  }

  <g
    class="handle"
    class.held={@is_held}
    role="button"
    tabindex="0"
    aria-label={grip.title()}
    aria-roledescription="handle, moved with the arrow keys"
    on.pointerdown={
      if event.button == 0 {
        bench.take_hold(grip, event.id, event.client_x, event.client_y)
      }
    }
    on.pointermove={}
    on.pointerup={if is_holding(event) { bench.let_go() }}
    on.pointercancel={if is_holding(event) { bench.cancel_drag() }}
    on.lostpointercapture={if is_holding(event) { bench.cancel_drag() }}
    on.keydown={nudge(event)}
  >
    children()
  </g>
}

// A round handle on an edge, with arrows that show which way it goes.
pub view Knob(grip: Grip, camera: Camera, x: Int, y: Int) {
  turn = if grip is :tenon_end | :housing_floor { 0 } else { 90 }
  is_housing = grip is :housing_floor | :housing_seat | :housing_back

  <Handle grip={grip}>
    <g
      class="knob"
      class.of-housing={is_housing}
      class.of-tenon={not is_housing}
      transform="translate({camera.x(x)} {camera.y(y)}) rotate({turn})"
    >
      <circle class="reach" r="16"/>
      <circle class="face" r="10"/>
      <path d="M-2 -4v8l-5 -4zM2 -4v8l5 -4z"/>
    </g>
  </Handle>
}
