// A card that's been picked up, and what a click then does.
import test_tabs { BrowserTab, css, role, wait }
import ../playing { Silent, all_natural, kept, open_harp, pedals_shown, sample_names }
import ../sound/speaker { Speaker }

with test_tabs, Speaker = Silent {}

type Pointer = mouse | finger

fn Pointer.press(self, tab: BrowserTab, target: Str) {
  if self == :mouse { tab.click(target) } else { tab.tap(target) }
}

// Unlike `tab.type`, this sends the keys to wherever the keyboard is.
fn press_keys(tab: BrowserTab, text: Str) {
  for key in text.chars {
    tab.press(if key == ' ' { "space" } else { "{key}" })
  }
}

fn held(tab: BrowserTab) -> Text { tab.texts(css(".lifted .name")).join(", ") }

test "after a click on a card's handle, a click in either field takes the keyboard" {
  set_time_limit(2m)
  pointer = each(Pointer.all)
  tab = open_harp()
  pointer.press(tab, "Move G♭maj7")
  expect held(tab) == "G♭maj7"
  pointer.press(tab, "Progression")
  press_keys(tab, "Cm7 Bb Eb")
  tab.press("enter")
  expect kept(tab) == "{sample_names}, Cm7, B♭ major, E♭ major"
  expect held(tab) == "" and pedals_shown(tab) == all_natural

  for target in ["Move G♭maj7", "Chord name"] { pointer.press(tab, target) }
  press_keys(tab, "Bbm7")
  expect tab.value("Chord name") == "Bbm7" and pedals_shown(tab) == all_natural
}

fn keyboard_and_screen(tab: BrowserTab) -> (Text, Text) {
  focused = css(":focus")
  (if tab.count(focused) == 0 { "" } else { tab.name_of(focused) }, tab.screen())
}

// The second tab gets the same clicks with no card picked up, and so says what each one should do.
test "a click outside the cards puts a held one back, and does just what it does without one" {
  set_time_limit(4m)
  pointer = each(Pointer.all)
  (tab, plain) = (open_harp(), open_harp(browser: "another"))
  handle = css(".cards li:first-child > :first-child")
  targets = [
    "Progression", "Chord name", "G pedal", "Transpose up", "Chart", "Keep in sketch", "Palm",
    "Play", "Clear", css("#strings"), css("#verdict"), css("#sketch h2"), role(:tab, "C"),
  ]

  for turn, target in targets {
    // A tap on a pedal doesn't take the keyboard, which then stays with the sketch.
    plain.focus(css("#sketch"))
    if turn % 2 == 0 { pointer.press(tab, handle) } else { tab.press_in(handle, "space") }
    tab.press("right")
    expect held(tab) != ""

    for either in [tab, plain] { pointer.press(either, target) }
    expect (target, held(tab), keyboard_and_screen(tab)) == (target, "", keyboard_and_screen(plain))
    for either in [tab, plain] {
      if target == "Clear" { either.press_in("Undo", "enter") } else { either.press("escape") }
    }
  }
}

test "the empty room after the last card, or between two, is outside the cards" {
  set_time_limit(2m)

  // The browser takes a tap between two cards for one on the nearer.
  (pointer, card, beyond) =
    each((Pointer.mouse, "Cdim7", 4.0), (:mouse, "D♭6/9", 70.0), (:finger, "D♭6/9", 70.0))
  tab = open_harp()
  pointer.press(tab, "Move G♭maj7")
  box = tab.bounding_box(css(".cards li", showing: card))
  x = box.x + box.width + beyond - tab.bounding_box(css(".cards")).x
  if pointer == :mouse {
    tab.point_at(css(".cards"), x, 50.0)
    tab.pointer_down()
    tab.pointer_up()
  } else {
    tab.finger_down(css(".cards"), x, 50.0)
    tab.finger_up()
  }

  expect held(tab) == "" and kept(tab) == sample_names
}

test "a right click in a field puts a held card back, and the field has the keyboard" {
  tab = open_harp()
  tab.click("Move G♭maj7")
  tab.right_click("Progression")
  expect held(tab) == "" and tab.is_focused("Progression")
}

type Way = mouse_drag | finger_drag | two_clicks | taps_and_a_scroll | keys

test "a card can be moved in every way" {
  set_time_limit(2m)
  tab = open_harp()
  third = css(".kept", showing: "Cdim7")
  match each(Way.all) {
    :mouse_drag => tab.drag("Move G♭maj7", third)
    :finger_drag => {
      tab.finger_down(css(".kept", showing: "G♭maj7"), 50.0, 40.0)
      wait(1s)
      tab.finger_move(third, 50.0, 40.0)
      wait(1s)
      tab.finger_up()
    }
    :two_clicks => for target in ["Move G♭maj7", third] { tab.click(target) }
    :taps_and_a_scroll => {
      tab.resize(390, 800)
      tab.tap("Move G♭maj7")
      tab.finger_down(css("#sketch h2"), 10.0, 10.0)
      tab.finger_move(css("#sketch h2"), 10.0, 50.0)
      tab.finger_up()
      tab.tap(third)
    }
    :keys => for key in ["space", "right", "right", "space"] { tab.press_in("Move G♭maj7", key) }
  }

  expect held(tab) == "" and kept(tab) == "E♭m7, Cdim7, G♭maj7, D♭6/9"
}
