// The top left corner of each label, for knobs that are level with one another.
fn corners(xs: [Int], in_use: Int? = none, plot_height: Int = 300) -> List<(Int, Int)?> {
  knobs = List.filled_by(xs.size, i => Knob { x: xs[i], y: 100, is_in_use: in_use == i })
  place_labels(knobs, plot_height).map(label => label.map(area => (area.left, area.top)))
}

test "a label with room is centered under its knob, unless that would put it on the axis" {
  expect corners([8, 100, 200]) == [(0, 113), (76, 113), (176, 113)]
}

test "two close labels lean apart" {
  expect corners([100, 116, 300]) == [(60, 113), (108, 113), (276, 113)]
}

test "labels that can't lean take turns in a lower row, and stay there as the focus moves" {
  expect corners([30, 60, 90, 120], in_use: each(0..4))
    == [(6, 113), (36, 151), (66, 113), (96, 151)]
}

test "a label is left out if it would be too far down, or off the plot" {
  expect corners([8, 12, 16, 20]) == [(0, 113), (0, 151), (0, 189), none]
  expect corners([8, 12, 16, 20], plot_height: 226) == [(0, 113), (0, 151), none, none]
}

test "a label that was left out has first choice while its knob is in use" {
  expect corners([8, 12, 16, 20], in_use: 3) == [(0, 151), (0, 189), none, (0, 113)]
}
