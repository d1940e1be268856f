// The list that comes before a class's sheets, by which she hands them out.
import fields
import extra/data_table
import ../bench
import ../rules/class_job { ClassJob, Share }
import ../rules/design { Timber }
import ../rules/joint_code { joint_code }
import ./verdict { Cautions }

data Line is fields.Fields { position: Int }

const headings: List<Text> = ["Name", "Post", "Beam", "Code", "Sheets", "Cautions"]

pub view Handout(class_job: ClassJob) {
  live lines = List.filled_by(class_job.shares.size, position => Line { position })
  live columns = headings.map(it => data_table.column(it, it, sortable: false, has_data: false))
  live table = data_table.table(@lines, line => "{line.position}", @columns)

  <div class="handout">
    <h2>"Handout list"</h2>
    <p>
      "For {class_job.sheet_count(bench.saves_paper).with_noun("sheet", "sheets")} of {bench.paper.label} paper, in this order. Sizes are width or depth, and then thickness."
    </p>
    <data_table.Table table={@table} label="Handout list" cards={false}>
      view cell(line, field) {
        if class_job.shares.get(line.position) is some(share) {
          <ShareCell share={share} heading={field}/>
        }
      }
    </data_table.Table>
  </div>
}

view ShareCell(share: Share, heading: Str) {
  match heading {
    "Name" => <strong>{share.pair.name}</strong>
    "Post" => <Sizes timber={share.pair.post}/>
    "Beam" => <Sizes timber={share.pair.beam}/>
    "Code" => "{joint_code(share.job.design)}"
    "Sheets" => {
      counts = share.parts()
        .map(part => "{share.job.printed(part, bench.saves_paper).size} {part.cut.lower_ascii()}")
      "{share.sheet_count(bench.saves_paper)} ({counts.join(", ")})"
    }
    else => <Cautions design={share.job.design}/>
  }
}

// A line may break between the two sizes, but not inside a mixed fraction.
view Sizes(timber: Timber) {
  <span class="whole">{bench.units.number(timber.width)}</span>
  " × "
  <span class="whole">{bench.units.show(timber.thickness)}</span>
}
