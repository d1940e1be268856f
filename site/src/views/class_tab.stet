// The class's list, in which each pair of timbers gets the current joint.
import fields as record_fields
import icons { Icon }
import extra/data_table
import widgets/toasts
import ../bench
import ../rules/design { Design }
import ../rules/job { approve }
import ../rules/joint_code { joint_code }
import ../rules/length { Units }
import ../rules/pasting { Fault, paste }
import ../rules/roster { Measure, Objection, Pair, longest_name, max_pairs }
import ../rules/wrap { Part }
import ./fields { LengthInput, ask_for_length, describe_limits }
import ./typing { Draft, DraftBox, Entry, refuse }
import ./verdict { Cautions, class_advice, problems_with }

data Row is record_fields.Fields { id: Int }

// This outlasts a visit to another tab.
var pasted = Draft()

pub view ClassTab() {
  <div class="stack class-tab">
    <figure class="board">
      <figcaption>
        <strong>"Their timbers " <small>"Each pair gets this joint."</small></strong>
        <TickAll label="Tick all" is_on={true}/>
        <TickAll label="Untick all" is_on={false}/>
        <span id="pair-count">"{bench.roster.pairs.size} of {max_pairs} pairs"</span>
      </figcaption>
      <PairTable/>
      <button class="add-pair" disabled={bench.roster.is_full()} on.click={add_pair()}>
        <Icon name={icons.plus}/>"Add a pair"
      </button>
    </figure>
    if bench.class_job is none and not bench.roster.pairs.is_empty() {
      <p id="class-advice" class="alert warning" role="status">
        "The class can't be printed yet. {class_advice()}"
      </p>
    }
    <PasteBox/>
  </div>
}

view TickAll(label: Str, is_on: Bool) {
  <button
    class="small"
    disabled={bench.roster.pairs.is_empty()}
    on.click={bench.change_roster(it => it.tick_all(is_on))}
  >
    {label}
  </button>
}

fn add_pair() {
  (post, beam) = (bench.settled.post, bench.settled.beam)
  bench.change_roster(it => it.add(it.unused_name(), post, beam)) catch objection {
    toasts.show("No pair was added. {explain(objection)}", kind: :error)
  }
}

fn column(field: Str, label: Str, class: Literal) -> data_table.Column {
  data_table.column(field, label, sortable: false, cell_class: "{class}", has_data: false)
}

view PairTable() {
  live rows = bench.roster.pairs.map(pair => Row { id: pair.id })
  live columns = [column("name", "Name", "pair-name")]
    + Measure.all.map(measure => column(measure.name, measure.dimension.label, "pair-size"))
    + [
      column("buttons", "Actions", "pair-buttons"),
      column("ticks", "Print", "pair-ticks"),
      column("outcome", "Status", "pair-outcome"),
    ]
  live table = data_table.table(@rows, row => "{row.id}", @columns)

  <data_table.Table
    table={@table}
    label="The class"
    class="pairs"
    cards={false}
    empty="There are no pairs yet. Add one, or paste a list below."
  >
    view cell(row, field) {
      if bench.roster.get(row.id) is some(pair) { <PairCell pair={pair} field={field}/> }
    }
  </data_table.Table>
}

view PairCell(pair: Pair, field: Str) {
  if Measure.from_name(field) is some(measure) {
    <LengthInput
      title="{pair.name}'s {measure.dimension.label.lower_ascii()}"
      length={pair.size(measure)}
      limits={measure.dimension.limits}
      on.enter={bench.change_roster(it => it.resize(pair.id, measure, value))}
    />
  } else {
    match field {
      "name" => <Entry
        kind={:name}
        title="{pair.name}'s name"
        text={pair.name}
        on.enter={rename(pair, value)}
      />
      "ticks" => for part in Part.all { <Tick pair={pair} part={part}/> }
      "buttons" => <PairButtons pair={pair}/>
      else => <Outcome design={pair.design(bench.settled)}/>
    }
  }
}

fn rename(pair: Pair, typed: Str) {
  bench.change_roster(it => it.rename(pair.id, typed)) catch objection {
    refuse(:name, "{pair.name}'s name", explain(objection))
  }
}

view Tick(pair: Pair, part: Part) {
  <label>
    <input
      type="checkbox"
      aria-label="{pair.name}'s {part.cut}"
      checked={pair.is_ticked(part)}
      on.change={bench.change_roster(it => it.tick(pair.id, part, checked))}
    />
    {part.cut}
  </label>
}

view PairButtons(pair: Pair) {
  is_open = pair.name == bench.sheet_name and pair.design(bench.settled) == bench.settled

  <button
    class="small"
    aria-label="Open {pair.name}"
    aria-current={is_open}
    data-tip="Copy these timbers to the sidebar"
    on.click={bench.open_pair(pair.id)}
  >
    "Open"
  </button>
  <button
    class="ghost icon small"
    aria-label="Remove {pair.name}"
    data-tip="Remove"
    on.click={bench.change_roster(it => it.remove(pair.id))}
  >
    <Icon name={icons.trash_2}/>
  </button>
}

view Outcome(design: Design) {
  <div class="outcome">
    if approve(design, bench.paper) is some(job) {
      <strong class="badge success">"Ready"</strong>
      <span>"Code " <strong>{joint_code(design)}</strong></span>
      <span>"{job.sheet_count(bench.saves_paper)} sheets"</span>
    } else {
      <strong class="badge danger">"Refused"</strong>
      for i, problem in problems_with(design) key i { <span class="problem">{problem}</span> }
    }
    <span>
      if design.is_housed() {
        "Housing {bench.units.show(design.housing_depth())} deep"
      } else {
        "No housing"
      }
    </span>
    <Cautions design={design}/>
  </div>
}

view PasteBox() {
  var complaint = ""

  fn add_pairs() {
    @complaint = ""
    bench.change_roster(it => paste(edit it, @pasted.text, bench.units)) catch bad {
      @complaint = "Nothing was added. Line {bad.number}: {explain_fault(bad.fault, bench.units)}"
      return
    }

    @pasted = Draft()
  }

  <form class="board paste-box" on.submit={add_pairs()}>
    <label>
      "Paste a list"
      <DraftBox
        aria-label="Paste a list"
        placeholder="A name; 8 1/4; 8; 8; 6"
        spellcheck="false"
        draft={edit @pasted}
      />
      <small>
        "A line for each pair: its name, post width, post thickness, beam depth and beam thickness, with tabs or semicolons between them."
      </small>
    </label>
    // This appears where she has just pressed, so it can't be out of sight.
    if not @complaint.is_empty() { <p class="alert danger" role="alert">{@complaint}</p> }
    <button>"Add these pairs"</button>
  </form>
}

fn explain_fault(fault: Fault, units: Units) -> Text {
  match fault {
    :missing(measure) => "{measure.dimension.label} is missing."
    :unreadable(measure) => "{measure.dimension.label} can't be read. {ask_for_length(units)}"
    :beyond_limits(measure) => "{measure.dimension.label} is out of range. {describe_limits(measure.dimension.limits, units)}"
    :too_many_sizes => "There's more than a name and four sizes."
    :objection(objection) => explain(objection)
  }
}

fn explain(objection: Objection) -> Text {
  match objection {
    :full => "The list holds no more than {max_pairs} pairs."
    :no_name => "A pair needs a name."
    :long_name => "A name can have up to {longest_name} characters."
    :name_taken(name) => "Another pair is already named {name}."
  }
}
