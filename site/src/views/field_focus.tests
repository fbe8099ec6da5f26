// A field that's clicked has the keyboard, so that typing there can't work the pedals.
import test_tabs { css, role, wait }
import ../playing { Silent, all_natural, notices, open_harp, pedals_shown }
import ../sound/speaker { Speaker }

with test_tabs, Speaker = Silent {}

test "a click in a field takes the keyboard from a notice's Undo" {
  set_time_limit(2m)
  field = each("Progression", "Chord name")
  tab = open_harp()
  tab.click("Remove Cdim7")
  tab.press("F8")
  expect tab.is_focused("Undo")
  tab.click(field)
  for key in ["B", "b", "m"] { tab.press(key) }
  expect tab.value(field) == "Bbm" and pedals_shown(tab) == all_natural
}

// There's a control here from each part of the page, and from each widget that moves the keyboard.
test "wherever the keyboard was, it stays in a field that's been clicked or tapped" {
  set_time_limit(4m)
  (field, is_tapped) = (each("Progression", "Chord name"), each(false, true))
  tab = open_harp()
  controls = [
    "Undo", "Dismiss", "Progression", "Chord name", "G pedal", "Move G♭maj7", "Pin G♭maj7", "Plan",
    "Damp all", role(:tab, "E♭"), css(".printed"),
  ]

  tab.click("Remove Cdim7")
  for control in controls {
    tab.focus(control)
    if is_tapped { tab.tap(field) } else { tab.click(field) }
    wait(500ms)
    tab.press("b")
    expect (control, tab.is_focused(field), pedals_shown(tab)) == (control, true, all_natural)
    tab.press("backspace")
  }

  // Nor does it move when the notice goes.
  wait(15s)
  expect notices(tab) == [] and tab.is_focused(field)
}
