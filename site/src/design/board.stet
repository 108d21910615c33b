// The timeline on which looks and floors are dragged, over a sample of the studies that they act
// on.
import widgets/toasts
import ../charts/chart { Chart }
import ../charts/crowd { CrowdLines, CrowdWins }
import ../charts/scale { hundredths_in, percent_across, percent_down, top_score, weeks_in }
import ../practice
import ../rules/plan {
  Look, highest_floor, highest_threshold, lowest_floor, lowest_threshold, nearest_threshold,
}
import ../rules/study { Drug, Week, last_week }
import ../wording { z_text }
import ./draft
import ./floor_buttons { FloorButtons }
import ./labels { Label, Leaders }
import ./mark { Mark, marks_of }

pub const studies_drawn = 60

// How far an arrow key moves a threshold or a floor, in hundredths.
const key_step = 5

// A new floor gives up a pill that's behind the placebo, and fits under any threshold.
const new_floor = 0

pub view Board() {
  <Chart
    label="Your looks, over {studies_drawn} studies of each kind of pill"
    id="board"
    role="presentation"
    on.click={if event.target_is_self { add_look_at(event) }}
    on.pointermove={drag(event)}
    on.pointerup={if is_gripping(event) { draft.let_go() }}
    on.pointercancel={if is_gripping(event) { draft.cancel_drag() }}
  >
    view lines() {
      for drug in Drug.all {
        <CrowdLines
          studies={practice.batch.studies(drug)[..studies_drawn]}
          drug={drug}
          plan={draft.plan}
        />
      }
    }
    for look in draft.plan.looks key look.week {
      <span
        class="post"
        style.left="{percent_across(look.week)}%"
        style.height="{percent_down(look.threshold)}%"
      ></span>
      if look.floor is some(floor) {
        <span
          class="post floor"
          style.left="{percent_across(look.week)}%"
          style.height="{100.0 - percent_down(floor)}%"
        ></span>
      }
    }
    <Leaders/>
    for drug in Drug.all {
      <CrowdWins
        studies={practice.batch.studies(drug)[..studies_drawn]}
        drug={drug}
        plan={draft.plan}
      />
    }
    for mark in marks_of(draft.plan) { <Handle mark={mark}/> }
  </Chart>
  <FloorButtons on.add={add_floor(value)}/>
}

view Handle(mark: Mark) {
  (hold, look, is_floor) = (mark.hold, mark.look, mark.hold.part == :floor)

  // An element with both of the pointer's handlers keeps the pointer when it strays off the chart.
  // A handle is no taller than the gap to its twin, so that neither covers the other.
  <div
    id={if is_floor { "floor-{hold.index}" } else { "look-{hold.index}" }}
    class="handle {hold.part.name}"
    class.held={draft.grip?.hold == hold}
    role="slider"
    tabindex="0"
    aria-label={if is_floor { "Look {hold.index + 1}’s floor" } else { "Look {hold.index + 1}" }}
    aria-describedby={if is_floor { "floor-help" } else { "board-help" }}
    aria-valuemin="{if is_floor { lowest_floor } else { lowest_threshold }}"
    aria-valuemax="{if is_floor { highest_floor(look.threshold) } else { highest_threshold }}"
    aria-valuenow="{mark.score}"
    aria-valuetext="Week {look.week}, {if is_floor { "give up if z is below" } else { "z ≥" }} {z_text(mark.score)}"
    style.left="{percent_across(look.week)}%"
    style.top="{percent_down(mark.score)}%"
    style.max-height="{mark.twin.map(twin => (percent_down(twin) - percent_down(mark.score)).abs()) else 100.0}%"
    on.pointerdown={
      if event.button == 0 {
        draft.take_hold(hold, event.id, event.client_x, event.client_y)
      }
    }
    on.pointermove={}
    on.keydown={if is_floor { press_floor(hold.index, event) } else { press(hold.index, event) }}
    on.focus={labels.note_focus(hold)}
    on.blur={labels.note_focus(none)}
  >
    <Label mark={mark}/>
  </div>
}

fn is_gripping(event: PointerEvent) -> Bool { draft.grip?.pointer == event.id }

fn drag(event: PointerEvent) {
  grip = draft.grip else return
  if grip.pointer != event.id { return }
  weeks = weeks_in((event.client_x - grip.x) / event.width)
  draft.drag_by(weeks, hundredths_in((grip.y - event.client_y) / event.height))
}

// A click that's too low to be a threshold only picks the week, and the next look lends it one.
fn add_look_at(event: PointerEvent) {
  week = Week.of(weeks_in(event.x / event.width)) else return
  score = top_score - hundredths_in(event.y / event.height)
  next = draft.plan.looks.first_where(look => look.week >= week) else return
  threshold = if score < lowest_threshold { next.threshold } else { nearest_threshold(score) }
  draft.add_look(Look { week, threshold })
}

fn press(index: Int, event: KeyEvent) {
  if event.ctrl or event.alt or event.meta { return }
  look = draft.plan.looks.get(index) else return
  match event.key {
    "ArrowLeft" => draft.move_look(index, look.week - 1, look.threshold)
    "ArrowRight" => draft.move_look(index, look.week + 1, look.threshold)
    "ArrowUp" => draft.move_look(index, look.week, look.threshold + key_step)
    "ArrowDown" => draft.move_look(index, look.week, look.threshold - key_step)
    "f" | "F" => add_floor(index)
    "Delete" | "Backspace" => draft.remove_look(index)
    "Escape" => draft.cancel_drag()
    else => return
  }

  event.prevent_default()
}

fn press_floor(index: Int, event: KeyEvent) {
  if event.ctrl or event.alt or event.meta { return }
  floor = draft.plan.looks.get(index)?.floor else return
  match event.key {
    "ArrowUp" | "ArrowRight" => draft.set_floor(index, floor + key_step)
    "ArrowDown" | "ArrowLeft" => draft.set_floor(index, floor - key_step)
    "Delete" | "Backspace" => remove_floor(index)
    "Escape" => draft.cancel_drag()
    else => return
  }

  event.prevent_default()
}

// A look that has a floor keeps it. Either way the focus goes to the floor, ready to move it.
fn add_floor(index: Int) {
  look = draft.plan.looks[index]
  if look.week == last_week {
    toasts.show("The final look can’t have a floor.")
    return
  }

  draft.set_floor(index, look.floor else new_floor)
  Window.focus("floor-{index}")
}

fn remove_floor(index: Int) {
  draft.set_floor(index, none)
  Window.focus("look-{index}")
}
