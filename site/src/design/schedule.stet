// The plan as a table, where looks can be typed exactly, with the studies that stop at each.
import fields
import icons { Icon }
import unicode
import extra/data_table
import widgets/toasts
import ../practice
import ../rules/stops { Stops, stops_by_look }
import ../rules/study { last_week, patients_by }
import ../rules/typed_score
import ../wording { p_text, z_field_text }
import ./draft

data Row {
  number: Int,
  week: Int,
  patients: Int,
  threshold: Int,
  p: Text,
  crowned: Int,
  found: Int,
  floor: Int?,
  useless_given_up: Int,
  working_given_up: Int,
}

Row is fields.Fields

live all_stops = stops_by_look(draft.plan, practice.batch)
live rows = List.filled_by(@all_stops.size, index => row_for(index, @all_stops[index]))

fn row_for(index: Int, stops: Stops) -> Row {
  look = stops.look
  Row {
    number: index + 1,
    week: look.week,
    patients: patients_by(look.week),
    threshold: look.threshold,
    p: p_text(look.threshold),
    crowned: stops.crowned,
    found: stops.found,
    floor: look.floor,
    useless_given_up: stops.useless_given_up,
    working_given_up: stops.working_given_up,
  }
}

// The table is drawn only while it's open, since counting its rows would slow a drag.
pub view Schedule() {
  var is_open = false

  <div class="schedule">
    <button aria-expanded={@is_open} on.click={@is_open = not @is_open}>
      <Icon name={if @is_open { icons.chevron_up } else { icons.chevron_down }}/>
      "List or type the looks"
    </button>
    if @is_open { <Looks/> }
  </div>
}

view Looks() {
  live columns = [
    data_table.column("number", "Look", sortable: false),
    data_table.column("week", "Week", sortable: false),
    data_table.column("patients", "Patients", sortable: false),
    data_table.column("threshold", "Stop if z ≥", sortable: false),
    data_table.column("p", "Two-sided p", sortable: false, numeric: true),
    data_table.column("crowned", "Useless, crowned", sortable: false),
    data_table.column("found", "Working, found", sortable: false),
    data_table.column("floor", "Give up if z <", sortable: false),
    data_table.column("useless_given_up", "Useless, given up", sortable: false),
    data_table.column("working_given_up", "Working, given up", sortable: false),
    data_table.actions_column("Remove"),
  ]
  live table = data_table.table(@rows, row => "{row.number}", @columns)

  <data_table.Table table={@table} label="Your looks">
    view cell(row, field) {
      match field {
        "week" if row.week < last_week => <WeekField row={row}/>
        "threshold" => <ThresholdField row={row}/>
        "crowned" => "{row.crowned.with_commas()}"
        "found" => "{row.found.with_commas()}"
        "floor" => if row.week < last_week { <FloorField row={row}/> } else { "never" }
        "useless_given_up" => "{row.useless_given_up.with_commas()}"
        "working_given_up" => "{row.working_given_up.with_commas()}"
        "actions" => if row.week < last_week { <Remove row={row}/> }
        else => "{@table.cell_text(row, field)}"
      }
    }
  </data_table.Table>
  <p class="note">
    "A look stays between its neighbours, and a threshold between 1 and 5. A floor is no lower than −2, and at least 0.5 under its threshold. Type one to add it, and clear it to remove it."
  </p>
}

view WeekField(row: Row) {
  <input
    inputmode="numeric"
    aria-label="Week of look {row.number}"
    value={row.week}
    on.change={draft.move_look(row.number - 1, value, row.threshold)}
  />
}

// This and the floor's field hold text, since a number's field would read it by the browser's
// language, and refuse a third decimal.
view ThresholdField(row: Row) {
  <input
    inputmode="decimal"
    aria-label="Threshold of look {row.number}"
    value={z_field_text(row.threshold)}
    on.change={enter_threshold(row, value)}
  />
}

fn enter_threshold(row: Row, typed: Str) {
  if typed_score.read(typed) is some(threshold) {
    draft.move_look(row.number - 1, row.week, threshold)
  } else {
    toasts.show("Type the threshold as a number, such as 2.576.", kind: :warning)
  }
}

// It has no inputmode, since a phone's keypad for decimals may have no minus sign.
view FloorField(row: Row) {
  <input
    aria-label="Floor of look {row.number}"
    placeholder="none"
    value={row.floor.map(z_field_text) else ""}
    on.change={enter_floor(row, value)}
  />
}

fn enter_floor(row: Row, typed: Str) {
  floor = typed_score.read(typed)
  if floor is not none or unicode.trim(typed).is_empty() {
    draft.set_floor(row.number - 1, floor)
  } else {
    toasts.show(
      "Type the floor as a number, such as −0.5, or clear it to have none.",
      kind: :warning,
    )
  }
}

view Remove(row: Row) {
  <button
    class="ghost icon small"
    aria-label="Remove look {row.number}"
    on.click={draft.remove_look(row.number - 1)}
  >
    <Icon name={icons.x}/>
  </button>
}
