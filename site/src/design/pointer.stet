// What the mouse or a finger does on the board. `on_top` is the handle that the browser told of it.
import page
import ../charts/scale { hundredths_in, top_score, weeks_in }
import ../rules/plan { Look, lowest_threshold, nearest_threshold }
import ../rules/study { Week }
import ./draft
import ./knobs
import ./mark { Handhold, marks_of }

pub fn hover(event: PointerEvent, on_top: Handhold) { knobs.note_pointer(knob_for(event, on_top)) }

pub fn take_hold(event: PointerEvent, on_top: Handhold) {
  if event.button != 0 { return }
  draft.take_hold(knob_for(event, on_top), event.id, event.client_x, event.client_y)
}

// A click or a tap would otherwise give the focus to the handle that's on top.
pub fn focus_pressed_knob(event: PointerEvent, on_top: Handhold) {
  pressed = knob_for(event, on_top)
  if pressed == on_top { return }
  event.prevent_default()
  Window.focus(pressed.id())
}

pub fn drag(event: PointerEvent) {
  grip = knobs.grip else return
  if grip.pointer != event.id { return }
  weeks = weeks_in((event.client_x - grip.x) / event.width)
  draft.drag_by(weeks, hundredths_in((grip.y - event.client_y) / event.height))
}

pub fn let_go(event: PointerEvent) {
  if is_gripping(event) { draft.let_go() }
}

pub fn cancel_drag(event: PointerEvent) {
  if is_gripping(event) { draft.cancel_drag() }
}

// A click that's too low to be a threshold only picks the week, and the next look lends it one.
pub fn add_look_at(event: PointerEvent) {
  week = Week.of(weeks_in(event.x / event.width)) else return
  score = top_score - hundredths_in(event.y / event.height)
  next = draft.plan.looks.first_where(look => look.week >= week) else return
  threshold = if score < lowest_threshold { next.threshold } else { nearest_threshold(score) }
  draft.add_look(Look { week, threshold })
}

fn is_gripping(event: PointerEvent) -> Bool { knobs.grip?.pointer == event.id }

// Close knobs' handles overlap, and the browser tells only the one that's on top. Of all those that
// the pointer is over, it means the one whose center is nearest. A drag keeps to its own knob.
fn knob_for(event: PointerEvent, on_top: Handhold) -> Handhold {
  if knobs.grip is some(grip) { return grip.hold }
  var in_reach = List<(Handhold, F64)>()
  for mark in marks_of(draft.plan) {
    box = page.rect("#{mark.hold.id()}") else continue
    across = (event.client_x - box.x - box.width / 2.0).abs()
    down = (event.client_y - box.y - box.height / 2.0).abs()
    if mark.hold == on_top or (across <= box.width / 2.0 and down <= box.height / 2.0) {
      in_reach.push((mark.hold, across * across + down * down))
    }
  }

  in_reach.min_by(knob => knob.1)?.0 else on_top
}
