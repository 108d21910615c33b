// Every plan that has been judged, side by side on the same sealed batch.
import fields
import extra/data_table
import ../charts/scale { percent_across, percent_down }
import ../design/draft
import ../design/mark { threshold_of }
import ../rules/estimate { Estimate }
import ../rules/ledger { Entry }
import ../rules/plan { Plan, ShortPlan }
import ../rules/plan_link
import ../rules/presets { preset_of }
import ../wording { length_text, plan_text }

// The table sorts by these numbers, and its cells are drawn from the entry itself. A row's id
// comes from its plan, so the focus never passes from a removed plan's button to the next plan's.
data Row {
  id: Text,
  index: Int,
  name: Text,
  false_alarms: Int,
  missed: Int,
  early: Int,
  weeks: F64,
  wasted: F64,
}

Row is fields.Fields

fn row_for(index: Int, entry: Entry) -> Row {
  Row {
    id: plan_link.write(entry.plan),
    index,
    name: "{index + 1}. {name_of(entry.plan)}",
    false_alarms: entry.report.false_alarms().count,
    missed: entry.report.missed_effects().count,
    early: entry.report.early_answers().count,
    weeks: entry.report.time_to_answer(),
    wasted: entry.report.time_on_useless(),
  }
}

fn name_of(plan: Plan) -> Text {
  if preset_of(plan) is some(preset) { return preset.label }
  looks = plan.looks.size.with_noun("look", "looks")
  floors = plan.looks.count(look => look.floor is not none)
  if floors == 0 { looks } else { "{looks}, {floors.with_noun("floor", "floors")}" }
}

pub view Scoreboard(entries: List<Entry>, on.remove: Plan) {
  live rows = List.filled_by(entries.size, index => row_for(index, entries[index]))
  live columns = [
    data_table.column("name", "Plan", sortable: false, cell_class: "card-top"),
    data_table.column("false_alarms", "False alarms"),
    data_table.column("missed", "Missed effects"),
    data_table.column("early", "Early answers"),
    data_table.column("weeks", "Time to answer"),
    data_table.column("wasted", "Time on a useless pill"),
    data_table.actions_column("Edit or remove", width: 140),
  ]
  live table = data_table.table(@rows, row => row.id, @columns)

  <div class="scoreboard">
    <h3>"Your plans, on the same sealed batch"</h3>
    <p class="note">
      "All of these are estimates, with 95% intervals. The time to an answer is the average for a pill that works."
      if entries.any(entry => entry.plan.has_floors()) {
        " False alarms count as if every floor were overruled, and the rest obey the floors."
      }
    </p>
    <data_table.Table table={@table} label="Judged plans">
      view cell(row, field) {
        if entries.get(row.index) is some(entry) {
          <Cell entry={entry} row={row} field={field} on.remove={on.remove(entry.plan)}/>
        }
      }
    </data_table.Table>
    if @table.page_count > 1 { <data_table.Footer table={@table}/> }
  </div>
}

view Cell(entry: Entry, row: Row, field: Str, on.remove) {
  match field {
    "name" => <Name entry={entry} name={row.name}/>
    "false_alarms" => <Rate rate={entry.report.false_alarms()}/>
    "missed" => <Rate rate={entry.report.missed_effects()}/>
    "early" => <Rate rate={entry.report.early_answers()}/>
    "weeks" => "{length_text(row.weeks)}"
    "wasted" => "{length_text(row.wasted)}"
    else => <Buttons number={row.index + 1} plan={entry.plan} on.remove={on.remove()}/>
  }
}

view Buttons(number: Int, plan: ShortPlan, on.remove) {
  <div class="row-buttons">
    <button class="small" aria-label="Edit plan {number}" on.click={edit_plan(plan)}>"Edit"</button>
    <button class="small" aria-label="Remove plan {number}" on.click={on.remove()}>"Remove"</button>
  </div>
}

fn edit_plan(plan: ShortPlan) {
  draft.adopt(plan)
  Window.focus(threshold_of(0).id())
}

view Name(entry: Entry, name: Str) {
  <div class="name">
    <Sketch plan={entry.plan}/>
    <b>{name}</b>
    if not entry.is_blind { <span class="badge warning">"After a peek"</span> }
  </div>
}

view Sketch(plan: Plan) {
  // Thresholds need only the top of the chart.
  height = if plan.has_floors() { 100 } else { 56 }

  <svg class="sketch" viewBox="0 0 104 {height}" role="img" aria-label={plan_text(plan)}>
    for look in plan.looks key look.week {
      (x, y) = (percent_across(look.week), percent_down(look.threshold))
      <line x1={x} x2={x} y1="0" y2={y}/>
      <circle cx={x} cy={y} r="4"/>
      if look.floor is some(floor) {
        <g class="floor">
          <line x1={x} x2={x} y1={percent_down(floor)} y2="100"/>
          <rect x={x - 3.5} y={percent_down(floor) - 3.5} width="7" height="7"/>
        </g>
      }
    }
  </svg>
}

view Rate(rate: Estimate) {
  <span>
    <b>{rate.text()}</b> " " <span class="note interval">"({rate.interval_text()})"</span>
  </span>
}
