// A designer of full-size paper wraps, for marking a pegged mortise and tenon on real timbers.
import site
import ./views/fields { UnitsSwitch }
import ./views/shape_tab { ShapeTab }
import ./views/sidebar { Sidebar }

const config = site.Config { base: "./" }

view Page() {
  <div class="page light">
    <div class="workbench">
      <header class="masthead">
        <Logo/>
        <hgroup>
          <h1>"Wraparound Joint Templates"</h1>
          <p>"Measure two timbers, shape the joint, and print wraps that fit."</p>
        </hgroup>
        <UnitsSwitch/>
      </header>
      <Sidebar/>
      <main>
        <ShapeTab/>
      </main>
    </div>
  </div>
}

view Logo() {
  <svg class="logo drawing" viewBox="0 0 44 44" aria-hidden="true">
    <rect class="post" x="2" y="2" width="22" height="40" rx="3"/>
    <rect class="beam" x="24" y="11" width="18" height="22" rx="2"/>
    <rect class="tenon" x="8" y="14" width="16" height="16"/>
    <circle class="peg" cx="16" cy="22" r="3.5"/>
  </svg>
}
