// Where the label of each look goes on the board, so that it's read whole or not shown. Lengths are
// in sixteenths of a rem, which are pixels at the usual size of text, from the plot's top left.

// The room that a label takes, with its margin.
pub const label_width = 48
pub const label_height = 38

const half_width = label_width / 2
const knob_radius = 13

// Any further below its knob, a label would no longer seem to belong to it.
const longest_drop = 2 * label_height

// The middle of a look's handle. It's in use if it's held, or has the focus.
pub data Knob { x: Int, y: Int, is_in_use: Bool }

pub data Area { left: Int, top: Int, right: Int, bottom: Int }

fn Knob.area(self) -> Area {
  Area {
    left: @x - knob_radius,
    top: @y - knob_radius,
    right: @x + knob_radius,
    bottom: @y + knob_radius,
  }
}

fn label_at(left: Int, top: Int) -> Area {
  Area { left, top, right: left + label_width, bottom: top + label_height }
}

fn are_apart(a: Area, b: Area) -> Bool {
  a.right <= b.left or b.right <= a.left or a.bottom <= b.top or b.bottom <= a.top
}

spec fn overlap(a: Area, b: Area) -> Bool {
  max(a.left, b.left) < min(a.right, b.right) and max(a.top, b.top) < min(a.bottom, b.bottom)
}

// Each label that's shown has its full size, and neither a knob nor another label is over any of
// it.
spec fn are_readable(labels: [Area?], knobs: [Knob]) -> Bool {
  every i, shown in labels {
    if shown is some(label) {
      label.right - label.left == label_width
        and label.bottom - label.top == label_height
        and every knob in knobs { not overlap(label, knob.area()) }
        and every j, another in labels {
          if another is some(other) { i == j or not overlap(label, other) }
        }
    }
  }
}

// Gives each knob's label, or none if it's left out. The knobs are in order from the left.
pub fn place_labels(knobs: [Knob], plot_height: Int) -> List<Area?> {
  claim result.size == knobs.size and are_readable(result, knobs)
  claim every i, knob in knobs {
    if knob.is_in_use { result[i] is not none }
  }

  // The labels stay still as the focus moves among them, until it reaches one that was left out.
  labels = arrange(knobs.map(knob => Knob { ..knob, is_in_use: false }), plot_height)
  for i, knob in knobs {
    if knob.is_in_use and labels[i] is none { return arrange(knobs, plot_height) }
  }

  labels
}

// The knobs that are in use choose first, and always get a label.
fn arrange(knobs: [Knob], plot_height: Int) -> List<Area?> {
  claim result.size == knobs.size and are_readable(result, knobs)
  claim every i, knob in knobs {
    if knob.is_in_use { result[i] is not none }
  }

  var labels = List<Area?>.filled(knobs.size, none), taken = knobs.map(knob => knob.area())
  for is_in_use in [true, false] {
    for i, knob in knobs {
      invariant labels.size == knobs.size and are_readable(labels, knobs)
      invariant every other in knobs { taken.has(other.area()) }
      invariant every shown in labels {
        if shown is some(label) { taken.has(label) }
      }

      if knob.is_in_use != is_in_use { continue }
      home = knob.area().bottom
      label = highest_clear_label(middle_for(knobs, i) - half_width, home, taken)
      if is_in_use or (label.top - home <= longest_drop and label.bottom <= plot_height) {
        labels[i] = label
        taken.push(label)
      }
    }
  }

  labels
}

// A label leans away from a close neighbor, if there's room on its other side. It keeps off the
// axis on the left, and the last has no room to lean to the right.
fn middle_for(knobs: [Knob], index: Int) -> Int {
  x = knobs[index].x
  least = if index == 0 { half_width } else { (knobs[index - 1].x + x) / 2 + half_width }
  most = if index == knobs.size - 1 { x } else { (x + knobs[index + 1].x) / 2 - half_width }
  if least <= most { x.clamp(least, most) } else { max(x, half_width) }
}

// Slides a label down from `home` until nothing is in its way.
fn highest_clear_label(left: Int, home: Int, taken: [Area]) -> Area {
  claim result == label_at(left, result.top)
  claim every area in taken { not overlap(result, area) }

  var label = label_at(left, home)
  while taken.first_where(area => not are_apart(label, area)) is some(obstacle) {
    label = label_at(left, obstacle.bottom)
  }

  label
}
