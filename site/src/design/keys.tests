import test_tabs { open_tab }
import ../helpers { handles }
import ./board_helpers { naive }

with test_tabs

const floor_2 = "Look 2’s floor"

test "the keys move and remove looks, but the final look stays in the last week" {
  tab = open_tab("/")
  for key in ["right", "right", "left", "up", "up", "down"] { tab.press_in("Look 1", key) }
  for key in ["left", "up", "delete"] { tab.press_in("Look 5", key) }
  tab.press_in("Look 2", "delete")
  expect handles(tab) == ["2.01 wk 9", "1.96 wk 24", "1.96 wk 32", "2.01 wk 40"]
}

test "the keys alone add a floor, move it and remove it, and a screen reader is told of it" {
  tab = open_tab("/")
  tab.press_in("Pocock", "enter")
  tab.press_in("Look 2", "f")
  expect tab.is_focused(floor_2) and tab.attribute(floor_2, "role") == "slider"
  expect tab.attribute(floor_2, "aria-valuetext") == "Week 16, give up if z is below 0.00"
  for key in ["down", "down", "left", "up", "shift+tab", "right", "f"] { tab.press(key) }
  expect tab.is_focused(floor_2) and handles(tab)[1..3] == ["2.41 wk 17", "−0.10 wk 17"]
  expect tab.attribute(floor_2, "aria-valuetext") == "Week 17, give up if z is below −0.10"
  tab.press("delete")
  expect tab.is_focused("Look 2") and handles(tab).size == 5
  tab.click("Undo")
  expect handles(tab)[2] == "−0.10 wk 17"
  tab.press_in("Look 2", "delete")
  expect handles(tab) == ["2.41 wk 8", "2.41 wk 24", "2.41 wk 32", "2.41 wk 40"]
  expect tab.is_focused("Look 2")
}

test "the final look gets no floor" {
  tab = open_tab("/")
  tab.press_in("Look 5", "f")
  expect handles(tab) == naive and tab.is_visible("The final look can’t have a floor.")
}

test "a key with Ctrl or Alt changes nothing, and Backspace removes a floor and then its look" {
  tab = open_tab("/?plan=20-280f0_40-198")
  for knob in ["Look 1", "Look 1’s floor"] {
    for key in ["ctrl+up", "alt+up", "ctrl+delete"] {
      tab.press_in(knob, key)
      expect tab.address() == "/?plan=20-280f0_40-198" and tab.is_disabled("Undo")
    }
  }

  tab.press("right")
  expect handles(tab) == ["2.80 wk 20", "0.05 wk 20", "1.98 wk 40"]
  tab.press("backspace")
  expect tab.address() == "/?plan=20-280_40-198" and tab.is_focused("Look 1")
  tab.press("backspace")
  expect tab.address() == "/?plan=40-198"
}
