// The threshold and week under each of the board's looks, laid out for the size that the board has.
import browser
import ../charts/scale { percent_across, percent_down }
import ../rules/label_layout { Knob, Plot, label_height, label_width, place_labels }
import ../rules/plan { Look }
import ../wording { z_text }
import ./draft

const units_per_rem = 16.0

// Between a label's edge and that of the room which it's given.
const margin = 2

// The plot's width and height in the layout's units, once it has been measured.
var plot: (F64, F64)? = none
var focused: Int? = none

// For each look, how far the room for its label is to the right of its knob, and below it.
live offsets: List<(Int, Int)?> = if @plot is some((width, height)) {
  knobs = List.filled_by(draft.plan.looks.size, index => Knob {
    x: whole(width * percent_across(draft.plan.looks[index].week) / 100.0),
    y: whole(height * percent_down(draft.plan.looks[index].threshold) / 100.0),
    is_in_use: @focused == index or draft.grip?.index == index,
  })

  areas = place_labels(knobs, Plot { width: whole(width), height: whole(height) })
  List.filled_by(
    knobs.size,
    i => areas[i].map(area => (area.left - knobs[i].x, area.top - knobs[i].y)),
  )
} else {
  []
}

pub fn note_focus(index: Int?) { @focused = index }

fn whole(length: F64) -> Int {
  length.round().to_int() else panic("a length on the page is finite")
}

fn rem(length: Int) -> F64 { F64(length) / units_per_rem }

fn measure(element: HTMLElement) {
  font_size = window.get_computed_style(document.document_element).get_property_value("font-size")
  one_rem = font_size.strip_suffix("px")?.to_float() else panic("a computed size is in pixels")
  box = element.get_bounding_client_rect()
  @plot = (units_per_rem * box.width / one_rem, units_per_rem * box.height / one_rem)
}

// A line from each knob down to its label. They're drawn apart from the labels, to pass under them.
pub view Leaders() {
  <div class="leaders" on.mount={ResizeObserver(_ => measure(element)).observe(element)}>
    for index, look in draft.plan.looks key index {
      if @offsets.get(index) is some(some((_, down))) {
        <span
          style.left="{percent_across(look.week)}%"
          style.top="{percent_down(look.threshold)}%"
          style.height="{rem(down + margin)}rem"
        ></span>
      }
    }
  </div>
}

// This goes inside the look's handle.
pub view Label(index: Int, look: Look) {
  if @offsets.get(index) is some(some((across, down))) {
    <span
      class="label"
      style.margin-left="{rem(across + margin)}rem"
      style.margin-top="{rem(down + margin)}rem"
      style.width="{rem(label_width - 2 * margin)}rem"
      style.height="{rem(label_height - 2 * margin)}rem"
    >
      <b>{z_text(look.threshold)}</b> <small>"wk {look.week}"</small>
    </span>
  }
}
