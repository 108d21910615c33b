// The timeline on which looks are dragged, over a sample of the studies that they act on.
import ../charts/chart { Chart }
import ../charts/crowd { CrowdLines, CrowdWins }
import ../charts/scale { hundredths_in, percent_across, percent_down, top_score, weeks_in }
import ../practice
import ../rules/plan { Look, highest_threshold, lowest_threshold, nearest_threshold }
import ../rules/study { Drug, Week }
import ../wording { z_text }
import ./draft
import ./labels { Label, Leaders }

pub const studies_drawn = 60

// How far an arrow key moves a threshold, in hundredths.
const key_step = 5

pub view Board() {
  <Chart
    label="Your looks, over {studies_drawn} studies of each kind of pill"
    id="board"
    role="presentation"
    on.click={if event.target_is_self { add_look_at(event) }}
    on.pointermove={drag(event)}
    on.pointerup={if is_gripping(event) { draft.let_go() }}
    on.pointercancel={if is_gripping(event) { draft.cancel_drag() }}
  >
    view lines() {
      for drug in Drug.all {
        <CrowdLines
          studies={practice.batch.studies(drug)[..studies_drawn]}
          drug={drug}
          plan={draft.plan}
        />
      }
    }
    for look in draft.plan.looks key look.week {
      <span
        class="post"
        style.left="{percent_across(look.week)}%"
        style.height="{percent_down(look.threshold)}%"
      ></span>
    }
    <Leaders/>
    for drug in Drug.all {
      <CrowdWins
        studies={practice.batch.studies(drug)[..studies_drawn]}
        drug={drug}
        plan={draft.plan}
      />
    }
    for index, look in draft.plan.looks key index { <Handle index={index} look={look}/> }
  </Chart>
}

view Handle(index: Int, look: Look) {
  // An element with both of the pointer's handlers keeps the pointer when it strays off the chart.
  <div
    id="look-{index}"
    class="handle"
    class.held={draft.grip?.index == index}
    role="slider"
    tabindex="0"
    aria-label="Look {index + 1}"
    aria-describedby="board-help"
    aria-valuemin="{lowest_threshold}"
    aria-valuemax="{highest_threshold}"
    aria-valuenow="{look.threshold}"
    aria-valuetext="Week {look.week}, z ≥ {z_text(look.threshold)}"
    style.left="{percent_across(look.week)}%"
    style.top="{percent_down(look.threshold)}%"
    on.pointerdown={
      if event.button == 0 {
        draft.take_hold(index, event.id, event.client_x, event.client_y)
      }
    }
    on.pointermove={}
    on.keydown={press(index, event)}
    on.focus={labels.note_focus(index)}
    on.blur={labels.note_focus(none)}
  >
    <Label index={index} look={look}/>
  </div>
}

fn is_gripping(event: PointerEvent) -> Bool { draft.grip?.pointer == event.id }

fn drag(event: PointerEvent) {
  grip = draft.grip else return
  if grip.pointer != event.id { return }
  weeks = weeks_in((event.client_x - grip.x) / event.width)
  draft.drag_by(weeks, hundredths_in((grip.y - event.client_y) / event.height))
}

// A click that's too low to be a threshold only picks the week, and the next look lends it one.
fn add_look_at(event: PointerEvent) {
  week = Week.of(weeks_in(event.x / event.width)) else return
  score = top_score - hundredths_in(event.y / event.height)
  next = draft.plan.looks.first_where(look => look.week >= week) else return
  threshold = if score < lowest_threshold { next.threshold } else { nearest_threshold(score) }
  draft.add_look(Look { week, threshold })
}

fn press(index: Int, event: KeyEvent) {
  if event.ctrl or event.alt or event.meta { return }
  look = draft.plan.looks.get(index) else return
  match event.key {
    "ArrowLeft" => draft.move_look(index, look.week - 1, look.threshold)
    "ArrowRight" => draft.move_look(index, look.week + 1, look.threshold)
    "ArrowUp" => draft.move_look(index, look.week, look.threshold + key_step)
    "ArrowDown" => draft.move_look(index, look.week, look.threshold - key_step)
    "Delete" | "Backspace" => draft.remove_look(index)
    "Escape" => draft.cancel_drag()
    else => return
  }

  event.prevent_default()
}
