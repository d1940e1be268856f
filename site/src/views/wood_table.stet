// How much wood is left on every side of every hole.
import fields
import extra/data_table
import ../bench
import ../rules/design { Peg }
import ../rules/margins { Edge, margin_at, wood_left }

data Hole is fields.Fields { number: Int }

pub view WoodTable() {
  live pegs = bench.design.joint.pegs
  live holes = List.filled_by(@pegs.size, i => Hole { number: i + 1 })
  live columns = [data_table.column("number", "Peg", sortable: false)] + Edge.all.map(
    edge => data_table.column(
      edge.name,
      edge.heading,
      sortable: false,
      numeric: true,
      has_data: false,
    )
  )
  live table = data_table.table(@holes, hole => "{hole.number}", @columns)

  <figure class="board wide">
    <figcaption>
      <strong>"Wood left " <small>"From each hole's rim to each edge."</small></strong>
    </figcaption>
    <data_table.Table table={@table} label="Wood left" class="in-pane">
      view cell(hole, field) {
        if Edge.from_name(field) is some(edge) and @pegs.get(hole.number - 1) is some(peg) {
          <Wood peg={peg} edge={edge}/>
        } else {
          "Peg {hole.number}"
        }
      }
    </data_table.Table>
  </figure>
}

view Wood(peg: Peg, edge: Edge) {
  wood = wood_left(bench.design, peg, edge)
  text = bench.units.show(bench.units.at_most(wood))

  if wood < margin_at(bench.design, edge) {
    <strong class="badge danger">{text}</strong>
  } else {
    {text}
  }
}
