// The top left corner of each label, for knobs that are level with one another.
fn corners(xs: [Int], in_use: Int? = none, plot_height: Int = 300) -> List<(Int, Int)?> {
  knobs = List.filled_by(xs.size, i => Knob { x: xs[i], y: 100, is_in_use: in_use == i })
  plot = Plot { width: max(label_width, xs[xs.size - 1]), height: plot_height }
  place_labels(knobs, plot).map(label => label.map(area => (area.left, area.top)))
}

test "a label with room is centered under its knob, unless that would put it on the axis" {
  expect corners([8, 100, 200]) == [(0, 113), (76, 113), (176, 113)]
}

test "two close labels lean apart" {
  expect corners([100, 116, 300]) == [(60, 113), (108, 113), (276, 113)]
}

test "labels that can't lean take turns in a lower row, and stay there as the focus moves" {
  expect corners([30, 60, 90, 120], in_use: each(0..4))
    == [(6, 113), (36, 151), (66, 113), (96, 151)]
}

test "a label is left out if it would be too far down, or off the plot" {
  expect corners([8, 12, 16, 20]) == [(0, 113), (0, 151), (0, 189), none]
  expect corners([8, 12, 16, 20], plot_height: 226) == [(0, 113), (0, 151), none, none]
}

test "a label that was left out has first choice while its knob is in use" {
  expect corners([8, 12, 16, 20], in_use: 3) == [(0, 151), (0, 189), none, (0, 113)]
}

// The corners of a threshold's label and its floor's, on a plot that's 300 each way.
fn twin_corners(threshold: Int, floor: Int, x: Int = 100) -> List<(Int, Int)?> {
  knobs = [
    Knob { x, y: threshold, is_in_use: false, twin_y: floor },
    Knob { x: 300, y: 100, is_in_use: false },
    Knob { x, y: floor, is_in_use: false, twin_y: threshold },
  ]
  labels = place_labels(knobs, Plot { width: 300, height: 300 })
  [labels[0], labels[2]].map(label => label.map(area => (area.left, area.top)))
}

test "a threshold's label goes over its knob, if under it would be over halfway to the floor" {
  expect twin_corners(100, 202) == [(76, 113), (76, 215)]
  expect twin_corners(100, 201) == [(76, 49), (76, 214)]
}

test "the label of a floor at the foot of the plot goes over its knob" {
  expect twin_corners(100, 270) == [(76, 113), (76, 219)]
}

test "a label with no room over its knob or under it goes beside it" {
  expect twin_corners(10, 27) == [(113, 0), (76, 40)]
  expect twin_corners(10, 27, x: 290)[0] == (229, 0)
  expect twin_corners(180, 270)[1] == (113, 251)
}

test "a knob that's in use and walled in gets the nearest place that's free" {
  var knobs = [Knob { x: 100, y: 10, is_in_use: true, twin_y: 27 }].list()
  for (x, y) in [(70, 10), (130, 10), (300, 100), (100, 27)] {
    knobs.push(Knob { x, y, is_in_use: false })
  }

  label =
    place_labels(knobs, Plot { width: 300, height: 300 })[0] else panic("a knob in use has a label")
  expect (label.left, label.top) == (36, 27)
}
