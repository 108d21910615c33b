// Where the label of each threshold and floor goes on the board, so that it's read whole or not
// shown. Lengths are in sixteenths of a rem, which are pixels at the usual size of text, from the
// plot's top left.

// The room that a label takes, with its margin.
pub const label_width = 48
pub const label_height = 38

const half_width = label_width / 2
const knob_radius = 13

// Any further from its knob, a label would no longer seem to belong to it.
const longest_drop = 2 * label_height

// The middle of a handle. It's in use if it's held, or has the focus. A look with a floor has two
// knobs, one over the other, and each is the other's twin.
pub data Knob { x: Int, y: Int, is_in_use: Bool, twin_y: Int? = none }

// The final look is on the plot's right edge, so a label may hang halfway over that.
pub data Plot { width: Int, height: Int }

pub data Area { left: Int, top: Int, right: Int, bottom: Int }

fn Knob.area(self) -> Area {
  Area {
    left: @x - knob_radius,
    top: @y - knob_radius,
    right: @x + knob_radius,
    bottom: @y + knob_radius,
  }
}

fn label_at(left: Int, top: Int) -> Area {
  Area { left, top, right: left + label_width, bottom: top + label_height }
}

fn are_apart(a: Area, b: Area) -> Bool {
  a.right <= b.left or b.right <= a.left or a.bottom <= b.top or b.bottom <= a.top
}

fn distance(a: Area, b: Area) -> Int {
  max(0, max(a.left - b.right, b.left - a.right)) + max(0, max(a.top - b.bottom, b.top - a.bottom))
}

spec fn overlap(a: Area, b: Area) -> Bool {
  max(a.left, b.left) < min(a.right, b.right) and max(a.top, b.top) < min(a.bottom, b.bottom)
}

// Each label that's shown has its full size, and neither a knob nor another label is over any of
// it.
spec fn are_readable(labels: [Area?], knobs: [Knob]) -> Bool {
  every i, shown in labels {
    if shown is some(label) {
      label.right - label.left == label_width
        and label.bottom - label.top == label_height
        and every knob in knobs { not overlap(label, knob.area()) }
        and every j, another in labels {
          if another is some(other) { i == j or not overlap(label, other) }
        }
    }
  }
}

// Gives each knob's label, or none if it's left out. The thresholds' knobs come first, in order
// from the left, and then the floors'.
pub fn place_labels(knobs: [Knob], plot: Plot) -> List<Area?> {
  claim result.size == knobs.size and are_readable(result, knobs)
  claim every i, knob in knobs {
    if knob.is_in_use { result[i] is not none }
  }

  // The labels stay still as the focus moves among them, until it reaches one that was left out.
  labels = arrange(knobs.map(knob => Knob { ..knob, is_in_use: false }), plot)
  for i, knob in knobs {
    if knob.is_in_use and labels[i] is none { return arrange(knobs, plot) }
  }

  labels
}

// The knobs that are in use choose first, and always get a label.
fn arrange(knobs: [Knob], plot: Plot) -> List<Area?> {
  claim result.size == knobs.size and are_readable(result, knobs)
  claim every i, knob in knobs {
    if knob.is_in_use { result[i] is not none }
  }

  var labels = List<Area?>.filled(knobs.size, none), taken = knobs.map(knob => knob.area())
  for is_in_use in [true, false] {
    for i, knob in knobs {
      invariant labels.size == knobs.size and are_readable(labels, knobs)
      invariant every other in knobs { taken.has(other.area()) }
      invariant every shown in labels {
        if shown is some(label) { taken.has(label) }
      }

      if knob.is_in_use != is_in_use { continue }
      if label_for(knobs, i, taken, plot) is some(label) {
        labels[i] = label
        taken.push(label)
      }
    }
  }

  labels
}

// A label goes under its knob. If the knob has a twin, that may be in the way or leave no room, so
// the label takes the nearest place on any side.
fn label_for(knobs: [Knob], index: Int, taken: [Area], plot: Plot) -> Area? {
  require 0 <= index < knobs.size
  claim if knobs[index].is_in_use { result is not none }
  claim if result is some(label) {
    label == label_at(label.left, label.top) and every area in taken { not overlap(label, area) }
  }

  knob = knobs[index]
  room = Area { left: 0, top: 0, right: plot.width + half_width, bottom: plot.height }
  below =
    highest_clear_label(middle_for(knobs, index, plot) - half_width, knob.area().bottom, taken)
  places = if knob.twin_y is none {
    [below]
  } else {
    [below] + other_places(knob, below.left, room)
  }

  if nearest_clear(places, knob, taken, room) is some(label) {
    if knob.is_in_use or distance(label, knob.area()) <= longest_drop { return label }
  }

  if not knob.is_in_use { return none }
  nearest_clear(places_all_over(room), knob, taken, room) else below
}

// The three rows over a knob, and then its right and its left.
fn other_places(knob: Knob, left: Int, room: Area) -> List<Area> {
  own = knob.area()
  level = max(0, min(knob.y - label_height / 2, room.bottom - label_height))
  List.filled_by(3, row => label_at(left, own.top - (row + 1) * label_height))
    + [label_at(own.right, level), label_at(own.left - label_width, level)]
}

fn places_all_over(room: Area) -> List<Area> {
  claim every place in result { place == label_at(place.left, place.top) }

  var places = List<Area>()
  for left in 0..room.right by label_width / 4 {
    for top in 0..room.bottom by label_height / 4 { places.push(label_at(left, top)) }
  }

  places
}

// Of two places that are as near as each other, the earlier is taken.
fn nearest_clear(places: [Area], knob: Knob, taken: [Area], room: Area) -> Area? {
  claim if result is some(label) {
    places.has(label) and every area in taken { not overlap(label, area) }
  }

  places
    .filter(
      place => is_inside(place, room)
        and not is_near_twin(place, knob)
        and taken.all(area => are_apart(place, area))
    )
    .min_by(place => distance(place, knob.area()))
}

fn is_inside(area: Area, room: Area) -> Bool {
  area.left >= room.left
    and area.right <= room.right
    and area.top >= room.top
    and area.bottom <= room.bottom
}

// A label that's in line with two knobs could be taken for the twin's, if it's over halfway there.
fn is_near_twin(label: Area, knob: Knob) -> Bool {
  twin_y = knob.twin_y else return false
  if label.right <= knob.area().left or label.left >= knob.area().right { return false }
  if twin_y > knob.y { 2 * label.bottom > knob.y + twin_y } else { 2 * label.top < knob.y + twin_y }
}

// A label leans away from a close neighbor, if there's room on its other side. It keeps off the
// axis on the left, and doesn't lean past the plot's right edge.
fn middle_for(knobs: [Knob], index: Int, plot: Plot) -> Int {
  x = knobs[index].x
  is_first = index == 0 or knobs[index - 1].x > x
  is_last = index == knobs.size - 1 or knobs[index + 1].x < x
  least = if is_first { half_width } else { (knobs[index - 1].x + x) / 2 + half_width }
  most = if is_last {
    max(x, plot.width - half_width)
  } else {
    (x + knobs[index + 1].x) / 2 - half_width
  }

  if least <= most { x.clamp(least, most) } else { max(x, half_width) }
}

// Slides a label down from `home` until nothing is in its way.
fn highest_clear_label(left: Int, home: Int, taken: [Area]) -> Area {
  claim result == label_at(left, result.top)
  claim every area in taken { not overlap(result, area) }

  var label = label_at(left, home)
  while taken.first_where(area => not are_apart(label, area)) is some(obstacle) {
    label = label_at(left, obstacle.bottom)
  }

  label
}
