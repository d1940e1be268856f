import ./front_view { FrontView }
import ./top_view { TopView }

pub view ShapeTab() {
  <div class="boards">
    <figure class="board main">
      <figcaption>
        <strong>"From the front"</strong>
        <span class="key of-tenon">"Tenon"</span>
        <span class="key of-housing">"Housing"</span>
        <span class="key of-peg">"Pegs"</span>
        <span class="key of-reference">"Reference faces"</span>
      </figcaption>
      <FrontView/>
    </figure>
    <figure class="board">
      <figcaption><strong>"From above"</strong></figcaption>
      <TopView/>
    </figure>
  </div>
}
