// The score and week by each of the board's knobs, laid out for the size that the board has.
import browser
import ../charts/scale { percent_across, percent_down }
import ../rules/label_layout { Knob, Plot, label_height, label_width, place_labels }
import ../wording { z_text }
import ./draft
import ./knobs
import ./mark { Handhold, Mark, marks_of }

const units_per_rem = 16.0

// Between a label's edge and that of the room which it's given.
const margin = 2

// The plot's width and height in the layout's units, once it has been measured.
var plot: (F64, F64)? = none

pub live plot_rems: F64? = @plot.map(((width, _)) => width / units_per_rem)

// The layout takes the thresholds first, and then the floors.
live marks = marks_of(draft.plan).sorted_by(mark => Int(mark.hold.part))

// For each mark, how far the room for its label is to the right of its knob, and below it.
live offsets: List<(Int, Int)?> = if @plot is some((width, height)) {
  on_plot = @marks.map(mark => Knob {
    x: whole(width * percent_across(mark.look.week) / 100.0),
    y: whole(height * percent_down(mark.score) / 100.0),
    is_in_use: knobs.is_in_use(mark.hold),
    twin_y: mark.twin.map(score => whole(height * percent_down(score) / 100.0)),
  })

  areas = place_labels(on_plot, Plot { width: whole(width), height: whole(height) })
  List.filled_by(
    on_plot.size,
    i => areas[i].map(area => (area.left - on_plot[i].x, area.top - on_plot[i].y)),
  )
} else {
  []
}

fn offset_of(hold: Handhold) -> (Int, Int)? {
  try @offsets.get(try @marks.find_where(mark => mark.hold == hold))
}

fn whole(length: F64) -> Int {
  length.round().to_int() else panic("a length on the page is finite")
}

fn rem(length: Int) -> F64 { F64(length) / units_per_rem }

fn measure(element: HTMLElement) {
  font_size = window.get_computed_style(document.document_element).get_property_value("font-size")
  one_rem = font_size.strip_suffix("px")?.to_float() else panic("a computed size is in pixels")
  box = element.get_bounding_client_rect()
  @plot = (units_per_rem * box.width / one_rem, units_per_rem * box.height / one_rem)
}

// A line from each knob to its label. They're drawn apart from the labels, to pass under them.
pub view Leaders() {
  <div class="leaders" on.mount={ResizeObserver(_ => measure(element)).observe(element)}>
    for mark in @marks {
      (across, down) = offset_of(mark.hold) else continue
      (x, y) = (reach(across, label_width), reach(down, label_height))
      <span
        class={mark.hold.part.name}
        style.left="{percent_across(mark.look.week)}%"
        style.top="{percent_down(mark.score)}%"
        style.height="{(x * x + y * y).sqrt()}rem"
        style.rotate="{(-x).atan2(y)}rad"
      ></span>
    }
  </div>
}

// How far it is along one axis from a knob to the nearest part of its label, in rem.
fn reach(offset: Int, size: Int) -> F64 {
  rem(max(offset + margin, min(0, offset + size - margin)))
}

// This goes inside the mark's handle.
pub view Label(mark: Mark) {
  if offset_of(mark.hold) is some((across, down)) {
    <span
      class="label {mark.hold.part.name}"
      style.margin-left="{rem(across + margin)}rem"
      style.margin-top="{rem(down + margin)}rem"
      style.width="{rem(label_width - 2 * margin)}rem"
      style.height="{rem(label_height - 2 * margin)}rem"
    >
      <b>{z_text(mark.score)}</b> <small>"wk {mark.look.week}"</small>
    </span>
  }
}
