// The plan that the reader is working on, and each way that she can change it.
import extra/undo
import widgets/toasts
import ../practice
import ../rules/plan { Look, ShortPlan, most_looks }
import ../rules/presets { Preset }
import ../rules/report { Report }
import ../rules/tuning { shift_needed }
import ../wording { z_text }
import ./knobs { Grip }
import ./mark { Handhold }

pub const first_plan: ShortPlan = Preset.naive.plan()

pub var plan: ShortPlan = first_plan
var history = undo.History<ShortPlan>.new()

pub live report = Report.in_practice(@plan, practice.batch)
pub live can_undo = @history.can_undo()
pub live is_full = @plan.looks.size >= most_looks

// The plan that the page opens with is no change of hers, so Undo stops there.
pub fn open_with(take first: ShortPlan) { @plan = first }

// Every change but a drag comes through here, as one step that can be undone.
pub fn adopt(take next: ShortPlan) {
  let_go()
  if next != @plan { @history.record(replace(edit @plan, next)) }
}

pub fn undo_change() {
  let_go()
  @history.undo(edit @plan)
}

pub fn move_look(index: Int, week: Int, threshold: Int) {
  var next = @plan
  next.move_look(index, week, threshold)
  adopt(next)
}

pub fn nudge(hold: Handhold, weeks: Int, hundredths: Int) {
  adopt(with_knob_moved(@plan, hold, weeks, hundredths))
}

pub fn set_floor(index: Int, floor: Int?) {
  var next = @plan
  next.set_floor(index, floor)
  adopt(next)
}

pub fn add_look(look: Look) {
  if @is_full {
    toasts.show("A plan here has room for {most_looks} looks.")
    return
  }

  var next = @plan
  if next.add_look(look) is none { toasts.show("Week {look.week} already has a look.") }
  adopt(next)
}

pub fn remove_look(index: Int) {
  var next = @plan
  next.remove_look(index)
  adopt(next)
}

pub fn tune() {
  shift = shift_needed(@plan, practice.batch)
    else panic("hardly any useless pill reaches the highest threshold")
  tuned = @plan.raised_by(shift)
  if tuned == @plan {
    toasts.show("These thresholds are already tuned.")
    return
  }

  direction = if shift > 0 { "Raised" } else { "Lowered" }

  // A threshold that reached its limit has moved by less than the others.
  is_cut_short =
    tuned.looks.map(look => look.threshold) != @plan.looks.map(look => look.threshold + shift)
  caveat = if is_cut_short { ", or as far as they go" } else { "" }
  toasts.show("{direction} the thresholds by {z_text(shift.abs())}{caveat}.")
  adopt(tuned)
}

// A second finger is ignored while the first is holding a look.
pub fn take_hold(hold: Handhold, pointer: Int, x: F64, y: F64) {
  if knobs.grip is some(held) and held.pointer != pointer { return }
  let_go()
  knobs.grab(Grip { hold, pointer, x, y, before: @plan })
}

// Both distances are from where she took hold, so a floor that's pushed down on the way comes back.
pub fn drag_by(weeks: Int, hundredths: Int) {
  held = knobs.grip else return
  @plan = with_knob_moved(held.before, held.hold, weeks, hundredths)
}

// A whole drag is one step to undo.
pub fn let_go() {
  held = knobs.release() else return
  if held.before != @plan { @history.record(held.before) }
}

pub fn cancel_drag() {
  held = knobs.release() else return
  @plan = held.before
}

// A floor only goes up and down, since moving its look would change the false alarms.
fn with_knob_moved(start: ShortPlan, hold: Handhold, weeks: Int, hundredths: Int) -> ShortPlan {
  look = start.looks[hold.index]
  var next = start
  match hold.part {
    :threshold => next.move_look(hold.index, look.week + weeks, look.threshold + hundredths)
    :floor => next.set_floor(hold.index, look.floor.map(floor => floor + hundredths))
  }

  next
}
