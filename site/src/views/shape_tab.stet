import ./apart_view { ApartView }
import ./front_view { FrontView }
import ./top_view { TopView }

var shows_overlay = true

pub view ShapeTab() {
  <div class="boards">
    <figure class="board main">
      <figcaption>
        <strong>"From the front " <small>"Drag a handle or a peg."</small></strong>
        <label>
          <input type="checkbox" role="switch" checked={edit @shows_overlay}/>"Drawbore overlay"
        </label>
      </figcaption>
      <FrontView shows_overlay={@shows_overlay}/>
      <p class="legend">
        <span class="key of-tenon">"Tenon"</span>
        <span class="key of-housing">"Housing"</span>
        <span class="key of-peg">"Pegs"</span>
        <span class="key of-reference">"Reference faces"</span>
        if @shows_overlay { <span class="key of-margin">"Wood left, and margins"</span> }
      </p>
    </figure>
    <figure class="board">
      <figcaption><strong>"From above"</strong></figcaption>
      <TopView/>
    </figure>
    <figure class="board">
      <figcaption><strong>"Cut, and pulled apart"</strong></figcaption>
      <ApartView/>
    </figure>
  </div>
}
