// The timeline on which looks and floors are dragged, over a sample of the studies that they act
// on.
import page
import ../charts/chart { Chart }
import ../charts/crowd { CrowdLines, CrowdWins }
import ../charts/scale { hundredths_in, percent_across, percent_down, top_score, weeks_in }
import ../practice
import ../rules/plan { Look, lowest_threshold, nearest_threshold }
import ../rules/study { Drug, Week }
import ../wording { z_text }
import ./draft
import ./floor_buttons { FloorButtons }
import ./keys
import ./knobs
import ./labels { Label, Leaders }
import ./mark { Handhold, Mark, marks_of }

pub const studies_drawn = 60

pub view Board() {
  // A tap that goes down on one handle and comes up on another is a click on the chart too.
  var was_pressed_on_knob = false

  // The knob that's pointed at comes to the top, and so takes the pointer from another handle.
  // That's why the board notes that the pointer has left a knob, and the handles don't.
  <Chart
    label="Your looks, over {studies_drawn} studies of each kind of pill"
    id="board"
    role="presentation"
    on.mousedown={@was_pressed_on_knob = not event.target_is_self}
    on.click={if event.target_is_self and not @was_pressed_on_knob { add_look_at(event) }}
    on.pointermove={
      if event.target_is_self { knobs.note_pointer(none) }
      drag(event)
    }
    on.pointerleave={knobs.note_pointer(none)}
    on.pointerup={if is_gripping(event) { draft.let_go() }}
    on.pointercancel={if is_gripping(event) { draft.cancel_drag() }}
  >
    view lines() {
      for drug in Drug.all {
        <CrowdLines
          studies={practice.batch.studies(drug)[..studies_drawn]}
          drug={drug}
          plan={draft.plan}
        />
      }
    }
    for look in draft.plan.looks key look.week {
      <span
        class="post"
        style.left="{percent_across(look.week)}%"
        style.height="{percent_down(look.threshold)}%"
      ></span>
      if look.floor is some(floor) {
        <span
          class="post floor"
          style.left="{percent_across(look.week)}%"
          style.height="{100.0 - percent_down(floor)}%"
        ></span>
      }
    }
    <Leaders/>
    for drug in Drug.all {
      <CrowdWins
        studies={practice.batch.studies(drug)[..studies_drawn]}
        drug={drug}
        plan={draft.plan}
      />
    }
    for mark in marks_of(draft.plan) { <Handle mark={mark}/> }
  </Chart>
  <FloorButtons/>
}

view Handle(mark: Mark) {
  (hold, look, part) = (mark.hold, mark.look, mark.hold.part)

  // An element with both of the pointer's handlers keeps the pointer when it strays off the chart.
  <div
    id={hold.id()}
    class="handle {part.name}"
    class.held={knobs.is_held(hold)}
    class.pointed-at={knobs.pointed_at == hold}
    role="slider"
    tabindex="0"
    aria-label="Look {hold.index + 1}{part.name_suffix}"
    aria-describedby={part.help_id}
    aria-valuemin="{mark.lowest}"
    aria-valuemax="{mark.highest}"
    aria-valuenow="{mark.score}"
    aria-valuetext="Week {look.week}, {part.meaning} {z_text(mark.score)}"
    style.left="{percent_across(look.week)}%"
    style.top="{percent_down(mark.score)}%"
    on.pointerdown={
      if event.button == 0 {
        draft.take_hold(knob_for(event, hold), event.id, event.client_x, event.client_y)
      }
    }
    on.mousedown={focus_pressed_knob(event, hold)}
    on.pointermove={knobs.note_pointer(knob_for(event, hold))}
    on.keydown={keys.press(hold, event)}
    on.focus={knobs.note_focus(hold)}
    on.blur={knobs.note_focus(none)}
  >
    <Label mark={mark}/>
  </div>
}

// Close knobs' handles overlap, and the browser tells only the one that's on top. Of all those that
// the pointer is over, it means the one whose center is nearest. A drag keeps to its own knob.
fn knob_for(event: PointerEvent, on_top: Handhold) -> Handhold {
  if knobs.grip is some(grip) { return grip.hold }
  var in_reach = List<(Handhold, F64)>()
  for mark in marks_of(draft.plan) {
    box = page.rect("#{mark.hold.id()}") else continue
    across = (event.client_x - box.x - box.width / 2.0).abs()
    down = (event.client_y - box.y - box.height / 2.0).abs()
    if mark.hold == on_top or (across <= box.width / 2.0 and down <= box.height / 2.0) {
      in_reach.push((mark.hold, across * across + down * down))
    }
  }

  in_reach.min_by(knob => knob.1)?.0 else on_top
}

// A click or a tap would otherwise give the focus to the handle that's on top.
fn focus_pressed_knob(event: PointerEvent, on_top: Handhold) {
  pressed = knob_for(event, on_top)
  if pressed == on_top { return }
  event.prevent_default()
  Window.focus(pressed.id())
}

fn is_gripping(event: PointerEvent) -> Bool { knobs.grip?.pointer == event.id }

fn drag(event: PointerEvent) {
  grip = knobs.grip else return
  if grip.pointer != event.id { return }
  weeks = weeks_in((event.client_x - grip.x) / event.width)
  draft.drag_by(weeks, hundredths_in((grip.y - event.client_y) / event.height))
}

// A click that's too low to be a threshold only picks the week, and the next look lends it one.
fn add_look_at(event: PointerEvent) {
  week = Week.of(weeks_in(event.x / event.width)) else return
  score = top_score - hundredths_in(event.y / event.height)
  next = draft.plan.looks.first_where(look => look.week >= week) else return
  threshold = if score < lowest_threshold { next.threshold } else { nearest_threshold(score) }
  draft.add_look(Look { week, threshold })
}
