// What each key does to the knob that has the focus.
import ./draft
import ./floor_buttons { add_floor }
import ./mark { Handhold, marks_of, threshold_of }

// How far an arrow key moves a threshold or a floor, in hundredths.
const step = 5

// A floor can't change its week, so Left and Right move it down and up, as on any slider.
pub fn press(hold: Handhold, event: KeyEvent) {
  if event.ctrl or event.alt or event.meta { return }

  // A handle that has just been removed stays on the page until the next draw.
  if not marks_of(draft.plan).any(mark => mark.hold == hold) { return }
  match (event.key, hold.part) {
    ("ArrowUp", _) | ("ArrowRight", :floor) => draft.nudge(hold, 0, step)
    ("ArrowDown", _) | ("ArrowLeft", :floor) => draft.nudge(hold, 0, -step)
    ("ArrowRight", :threshold) => draft.nudge(hold, 1, 0)
    ("ArrowLeft", :threshold) => draft.nudge(hold, -1, 0)
    ("f" | "F", :threshold) => add_floor(hold.index)
    ("Delete" | "Backspace", :threshold) => draft.remove_look(hold.index)
    ("Delete" | "Backspace", :floor) => remove_floor(hold.index)
    ("Escape", _) => draft.cancel_drag()
    else => return
  }

  event.prevent_default()
}

// The floor's handle goes, so the focus moves to its look.
fn remove_floor(index: Int) {
  draft.set_floor(index, none)
  Window.focus(threshold_of(index).id())
}
