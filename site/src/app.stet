// A designer of full-size paper wraps, for marking a pegged mortise and tenon on real timbers.
import icons { Icon }
import site
import widgets/shortcuts
import widgets/tabs
import widgets/toasts
import widgets/tooltips
import ./bench
import ./views/class_tab { ClassTab }
import ./views/drawbore_tab { DrawboreTab }
import ./views/fields { UnitsSwitch }
import ./views/keys { Shortcut, commands }
import ./views/printing { PaperChoice, PrintButton, Printout }
import ./views/shape_tab { ShapeTab }
import ./views/sidebar { Sidebar }
import ./views/stage { Stage }
import ./views/verdict { Verdict }
import ./views/wraps_tab { WrapsTab }

const config = site.Config { base: "./" }

claim never uses Window.print except [printing.print_if_approved, printing.print_class_if_approved]

fn run(shortcut: Shortcut) {
  match shortcut {
    :undo => bench.go_back()
    :redo => bench.go_forward()
    :cancel_drag => bench.cancel_drag()
    :print => printing.print_wraps()
  }
}

view Page() {
  var listener = shortcuts.Listener()

  // The listener would leave a field's Ctrl+Z to the browser, whose history isn't the joint's. A
  // field that has typing to take back stops the key before it gets here.
  fn hear(key: KeyEvent) {
    if @listener.press(KeyEvent { ..key, in_text_field: false }, commands) is some(id) { run(id) }
  }

  <div class="page light" on.keydown={hear(event)}>
    <div class="workbench">
      <Masthead/>
      <Sidebar/>
      <Stages/>
      <tooltips.Tooltips/>
      <toasts.ToastList/>
    </div>
    <Printout/>
  </div>
}

view Stages() {
  <main>
    <tabs.Tabs
      id="stages"
      aria-label="Stages"
      items={Stage.all}
      selected={stage.current}
      on.select={stage.show(value)}
    >
      view label(item) { {item.label} }
    </tabs.Tabs>
    <tabs.Panel id="stages">
      match stage.current {
        :shape => <ShapeTab/>
        :drawbore => <DrawboreTab/>
        :wraps => <WrapsTab/>
        :class => <ClassTab/>
      }
    </tabs.Panel>
    <Verdict/>
  </main>
}

view Masthead() {
  <header class="masthead">
    <Logo/>
    <hgroup>
      <h1>"Wraparound Joint Templates"</h1>
      <p>"Measure two timbers, shape the joint, and print wraps that fit."</p>
    </hgroup>
    <button
      class="ghost icon"
      aria-label="Undo"
      data-tip="Undo"
      disabled={not bench.can_undo}
      on.click={bench.go_back()}
    >
      <Icon name={icons.undo_2}/>
    </button>
    <button
      class="ghost icon"
      aria-label="Redo"
      data-tip="Redo"
      disabled={not bench.can_redo}
      on.click={bench.go_forward()}
    >
      <Icon name={icons.redo_2}/>
    </button>
    <UnitsSwitch/>
    <div class="print-controls">
      <PaperChoice/>
      <PrintButton/>
    </div>
  </header>
}

view Logo() {
  <svg class="logo drawing" viewBox="0 0 44 44" aria-hidden="true">
    <rect class="post" x="2" y="2" width="22" height="40" rx="3"/>
    <rect class="beam" x="24" y="11" width="18" height="22" rx="2"/>
    <rect class="tenon" x="8" y="14" width="16" height="16"/>
    <circle class="peg" cx="16" cy="22" r="3.5"/>
  </svg>
}
