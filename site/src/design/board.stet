// Draws the timeline on which looks and floors are dragged, over a sample of the studies that they
// act on.
import ../charts/chart { Chart }
import ../charts/crowd { CrowdLines, CrowdWins }
import ../charts/scale { percent_across, percent_down }
import ../practice
import ../rules/study { Drug }
import ../wording { z_text }
import ./draft
import ./floor_buttons { FloorButtons }
import ./keys
import ./knobs
import ./labels { Label, Leaders }
import ./mark { Mark, marks_of }
import ./pointer

pub const studies_drawn = 60

pub view Board() {
  // A tap that goes down on one handle and comes up on another is a click on the chart too.
  var was_pressed_on_knob = false

  // The knob that's pointed at comes to the top, and so takes the pointer from another handle.
  // That's why the board notes that the pointer has left a knob, and the handles don't.
  <Chart
    label="Your looks, over {studies_drawn} studies of each kind of pill"
    id="board"
    role="presentation"
    on.mousedown={@was_pressed_on_knob = not event.target_is_self}
    on.click={if event.target_is_self and not @was_pressed_on_knob { pointer.add_look_at(event) }}
    on.pointermove={
      if event.target_is_self { knobs.note_pointer(none) }
      pointer.drag(event)
    }
    on.pointerleave={knobs.note_pointer(none)}
    on.pointerup={pointer.let_go(event)}
    on.pointercancel={pointer.cancel_drag(event)}
  >
    view lines() {
      for drug in Drug.all {
        <CrowdLines
          studies={practice.batch.studies(drug)[..studies_drawn]}
          drug={drug}
          plan={draft.plan}
        />
      }
    }
    for look in draft.plan.looks key look.week {
      <span
        class="post"
        style.left="{percent_across(look.week)}%"
        style.height="{percent_down(look.threshold)}%"
      ></span>
      if look.floor is some(floor) {
        <span
          class="post floor"
          style.left="{percent_across(look.week)}%"
          style.height="{100.0 - percent_down(floor)}%"
        ></span>
      }
    }
    <Leaders/>
    for drug in Drug.all {
      <CrowdWins
        studies={practice.batch.studies(drug)[..studies_drawn]}
        drug={drug}
        plan={draft.plan}
      />
    }
    for mark in marks_of(draft.plan) { <Handle mark={mark}/> }
  </Chart>
  <FloorButtons/>
}

view Handle(mark: Mark) {
  (hold, look, part) = (mark.hold, mark.look, mark.hold.part)

  // An element with both of the pointer's handlers keeps the pointer when it strays off the chart.
  <div
    id={hold.id()}
    class="handle {part.name}"
    class.held={knobs.is_held(hold)}
    class.pointed-at={knobs.pointed_at == hold}
    role="slider"
    tabindex="0"
    aria-label="Look {hold.index + 1}{part.name_suffix}"
    aria-describedby={part.help_id}
    aria-valuemin="{mark.lowest}"
    aria-valuemax="{mark.highest}"
    aria-valuenow="{mark.score}"
    aria-valuetext="Week {look.week}, {part.meaning} {z_text(mark.score)}"
    style.left="{percent_across(look.week)}%"
    style.top="{percent_down(mark.score)}%"
    on.pointerdown={pointer.take_hold(event, hold)}
    on.mousedown={pointer.focus_pressed_knob(event, hold)}
    on.pointermove={pointer.hover(event, hold)}
    on.keydown={keys.press(hold, event)}
    on.focus={knobs.note_focus(hold)}
    on.blur={knobs.note_focus(none)}
  >
    <Label mark={mark}/>
  </div>
}
