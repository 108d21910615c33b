// Which of the board's knobs is pointed at, which has the focus, and which is held.
import ../rules/plan { ShortPlan }
import ./mark { Handhold }

// A knob that's being dragged. `x` and `y` are where the pointer went down, in the window, and
// `before` is the plan as it was then.
pub data Grip { hold: Handhold, pointer: Int, x: F64, y: F64, before: ShortPlan }

// The knob that a press would take.
pub var pointed_at: Handhold? = none
var focused: Handhold? = none
pub var grip: Grip? = none

pub fn is_held(hold: Handhold) -> Bool { @grip?.hold == hold }

pub fn is_in_use(hold: Handhold) -> Bool { @focused == hold or is_held(hold) }

pub fn note_pointer(hold: Handhold?) { @pointed_at = hold }

pub fn note_focus(hold: Handhold?) { @focused = hold }

// A drag changes the plan and is a step to undo, so only draft.stet begins or ends one.
pub fn grab(take grip: Grip) { @grip = grip }

pub fn release() -> Grip? { @grip.take() }
