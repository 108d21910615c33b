// Every study of a useless pill as a dot. Each keeps its place, whatever the stopping rule.
import ../practice
import ../rules/batch { batch_size }
import ../rules/study { last_week }
import ../trial/desk
import ../wording { z_text }
import ./habit

// With 40 rows, the victories that one look allows would just fill a row.
const rows = 40
const columns = batch_size / rows

pub view Wall() {
  <figure>
    <figcaption>
      <p class="picked">{caption()}</p>
      <button class="small" on.click={habit.pick_next_victory()}>
        "Follow the next false victory"
      </button>
    </figcaption>
    <div
      role="slider"
      tabindex="0"
      aria-label="Study to follow"
      aria-valuemin="1"
      aria-valuemax="{batch_size}"
      aria-valuenow="{(habit.followed else 0) + 1}"
      aria-valuetext={caption()}
      on.keydown={press(event)}
      on.pointermove={if not event.touch { habit.point_at(index_at(event)) }}
      on.pointerleave={habit.point_at(none)}
      on.click={habit.pick(index_at(event))}
    >
      <Dots/>
    </div>
    <p class="note">
      "These are always the same 5,000 studies. Only the looking changes."
      if not desk.verdicts.is_empty() { " The gold ring marks your first trial." }
    </p>
  </figure>
}

view Dots() {
  <svg
    class="wall"
    viewBox="0 0 {columns} {rows}"
    role="img"
    aria-label="A dot for each study, which is red if it was a false victory"
  >
    <pattern id="every-study" width="1" height="1" patternUnits="userSpaceOnUse">
      <circle cx="0.5" cy="0.5" r="0.3"/>
    </pattern>
    <rect width={columns} height={rows} fill="url(#every-study)"/>
    // Each week's victories light up together, so a new habit plays out in order.
    for crowned in habit.crowned_by_look key crowned.week {
      <path
        data-week="{crowned.week}"
        d={dots_at(crowned.indexes)}
        style.animation-delay="{crowned.week * 20}ms"
      />
    }
    if habit.followed is some(index) { <Ring index={index} class="pointer"/> }
    if not desk.verdicts.is_empty() { <Ring index={desk.tempting_study} class="first-trial"/> }
  </svg>
}

view Ring(index: Int, ...circle) {
  <circle cx="{index % columns}.5" cy="{index / columns}.5" r="1" .../>
}

fn caption() -> Text {
  index = habit.followed
    else return "One dot for each study. Click one, or use the arrow keys, to follow it on the chart."
  study = practice.batch.useless[index]
  name = "Study {(index + 1).with_commas()}"
  final = z_text(study.score(last_week))
  week =
    habit.crowning_weeks[index] else return "{name} ran to the end without a win, at z = {final}."
  crowned = "{name} was crowned in week {week}, at z = {z_text(study.score(week))}."
  if week == last_week { crowned } else { "{crowned} Left to run, it would have ended at {final}." }
}

// A line of no length is drawn as just its round cap.
fn dots_at(indexes: [Int]) -> Text {
  var path = ""
  for index in indexes { path.add("M{index % columns}.5 {index / columns}.5h0") }
  path
}

fn index_at(event: PointerEvent) -> Int {
  column = (event.x / event.width * F64(columns)).floor().to_int_clamped(0, columns - 1)
  row = (event.y / event.height * F64(rows)).floor().to_int_clamped(0, rows - 1)
  row * columns + column
}

fn press(event: KeyEvent) {
  if event.ctrl or event.alt or event.meta { return }
  (across, down) = match event.key {
    "ArrowLeft" => (-1, 0)
    "ArrowRight" => (1, 0)
    "ArrowUp" => (0, -1)
    "ArrowDown" => (0, 1)
    else => return
  }

  event.prevent_default()
  habit.pick(habit.followed.map(index => neighbor(index, across, down)) else 0)
}

fn neighbor(index: Int, across: Int, down: Int) -> Int {
  column = (index % columns + across).clamp(0, columns - 1)
  row = (index / columns + down).clamp(0, rows - 1)
  row * columns + column
}
