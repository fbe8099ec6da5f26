import test_tabs { css, open_tab }
import ../playing { Silent, all_natural, heard, pedals_shown, point, sweep_middle_octave }
import ../sound/speaker { Speaker }

with test_tabs, Speaker = Silent {}

test "three pedals are on the left, and four on the right" {
  tab = open_tab("/")
  expect tab.texts(css(".left .tread")) == ["D♮", "C♮", "B♮"]
  expect tab.texts(css(".right .tread")) == ["E♮", "F♮", "G♮", "A♮"]
}

test "the key that's printed by a notch moves that pedal there" {
  tab = open_tab("/")
  printed = tab.texts(css(".pedal kbd"))
  expect printed.join("") == "qazwsxedcrfvtgbyhnujm"
  for i, key in printed {
    tab.press(key)
    letter = ["D", "C", "B", "E", "F", "G", "A"][i / 3]
    expect tab.texts(css(".tread"))[i / 3] == "{letter}{["♭", "♮", "♯"][i % 3]}"
  }
}

test "a pedal changes the sound, the label and the discs of every string of its letter" {
  tab = open_tab("/")
  tab.press("b")
  tab.press("e")
  sweep_middle_octave(tab)
  expect heard() == [60, 62, 64, 66, 67, 69, 70]
  expect tab.texts(css(".string")).join("") == "CDEF♯GAB♭".repeat(6) + "CDEF♯G"
  expect tab.count(css(".letter-f .gripping")) == 14
  expect tab.count(css(".letter-g .gripping")) == 7
  expect tab.count(css(".letter-b .gripping")) == 0
}

test "a pedal works in the middle of a sweep, and bends the strings of its letter" {
  tab = open_tab("/")
  point(tab, 388.0)
  tab.pointer_down()
  tab.press("x")
  point(tab, 475.0)
  expect heard() == [60, 62, 64, 65, 67, 69, 71, 73]
  expect Speaker.retune.calls.map(call => call.args.pitch) == [25, 37, 49, 61, 73, 85, 97]
}

test "a pedal can be pressed at a notch and dragged, and the keys still work afterward" {
  tab = open_tab("/")
  tab.point_at("G pedal", 20.0, 26.0)
  tab.pointer_down()
  expect pedals_shown(tab) == "D♮ C♮ B♮ E♮ F♮ G♭ A♮"
  tab.point_at("G pedal", 20.0, 66.0)
  tab.pointer_up()
  expect pedals_shown(tab) == "D♮ C♮ B♮ E♮ F♮ G♯ A♮"
  tab.press("h")
  expect tab.value("G pedal") == "1"
  tab.press("up")
  expect pedals_shown(tab) == "D♮ C♮ B♮ E♮ F♮ G♭ A♮"
}

test "the browser's own shortcuts move no pedal" {
  tab = open_tab("/")
  tab.press("ctrl+c")
  expect pedals_shown(tab) == all_natural
}

test "the pedals' keys work while Shift holds a palm on the strings" {
  tab = open_tab("/")
  tab.key_down("shift")
  point(tab, 388.0)
  tab.pointer_down()
  tab.press("q")
  expect tab.count(css(".palm")) == 1 and pedals_shown(tab) == "D♭ C♮ B♮ E♮ F♮ G♮ A♮"
}
