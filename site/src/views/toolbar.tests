import test_tabs { open_tab, wait }
import ../playing { Silent, heard, point, ringing }
import ../sound/speaker { Speaker }

with test_tabs, Speaker = Silent {}

test "a glissando rises from C2 to G7, or falls the same way" {
  tab = open_tab("/")
  tab.click("Sweep up")
  wait(2s)
  rising = heard()
  expect rising.size == 40 and rising == rising.sorted() and rising[0] == 36 and rising[39] == 103
  tab.press(",")
  wait(2s)
  expect heard() == rising + rising.reversed()
}

test "damping all stills the strings, and cuts a glissando short" {
  tab = open_tab("/")
  tab.press(".")
  wait(300ms)
  expect ringing(tab) != ""
  if each(true, false) { tab.press("escape") } else { tab.click("Damp all") }
  count = heard().size
  wait(300ms)
  expect ringing(tab) == "" and heard().size == count
}

test "a glissando is silent under a resting palm" {
  tab = open_tab("/")
  tab.set_frame_rate(4)
  tab.click("Palm")
  point(tab, 424.0)
  tab.pointer_down()
  tab.press(".")
  wait(2s)
  expect heard().filter(pitch => 59 <= pitch <= 72) == [59, 72]
}

test "the help opens and closes, and no key plays the harp behind it" {
  tab = open_tab("/")
  tab.click("How to play")
  tab.press(".")
  expect tab.is_visible("Close") and heard() == []
  tab.press("escape")
  expect not tab.is_visible("Close")
}

test "a pedal changes a glissando as it goes" {
  tab = open_tab("/")
  tab.press(".")
  wait(500ms)
  tab.press("n")
  wait(2s)
  expect heard().size == 40 and heard()[4] == 43 and heard()[39] == 104
}
