// A field that's clicked has the keyboard, so that typing there can't work the pedals.
import test_tabs { css, wait }
import ../playing { Silent, open_harp, pedals_shown }
import ../sound/speaker { Speaker }

with test_tabs, Speaker = Silent {}

test "a click in a field takes the keyboard from a notice's Undo" {
  set_time_limit(2m)
  field = each("Progression", "Chord name")
  tab = open_harp()
  tab.click("Remove Cdim7")
  tab.press("F8")
  expect tab.is_focused("Undo")
  tab.click(field)
  for key in ["B", "b", "m"] { tab.press(key) }
  expect tab.value(field) == "Bbm" and pedals_shown(tab) == "D♮ C♮ B♮ E♮ F♮ G♮ A♮"
}
