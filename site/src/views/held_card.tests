// A card that's been picked up, and what a click then does.
import test_tabs { BrowserTab, css }
import ../playing { Silent, kept, open_harp, pedals_shown }
import ../sound/speaker { Speaker }

with test_tabs, Speaker = Silent {}

type Pointer = mouse | finger

fn Pointer.press(self, tab: BrowserTab, target: Str) {
  if self == :mouse { tab.click(target) } else { tab.tap(target) }
}

// Unlike `tab.type`, this sends the keys to wherever the keyboard is.
fn press_keys(tab: BrowserTab, text: Str) {
  for key in text.chars {
    tab.press(if key == ' ' { "space" } else { "{key}" })
  }
}

fn held(tab: BrowserTab) -> Text { tab.texts(css(".lifted .name")).join(", ") }

test "after a click on a card's handle, a click in either field takes the keyboard" {
  set_time_limit(2m)
  pointer = each(Pointer.all)
  tab = open_harp()
  pointer.press(tab, "Move G♭maj7")
  expect held(tab) == "G♭maj7"
  pointer.press(tab, "Progression")
  press_keys(tab, "Cm7 Bb Eb")
  tab.press("enter")
  expect kept(tab) == "G♭maj7, E♭m7, Cdim7, D♭6/9, Cm7, B♭ major, E♭ major"
  expect held(tab) == "" and pedals_shown(tab) == "D♮ C♮ B♮ E♮ F♮ G♮ A♮"

  for target in ["Move G♭maj7", "Chord name"] { pointer.press(tab, target) }
  press_keys(tab, "Bbm7")
  expect tab.value("Chord name") == "Bbm7" and pedals_shown(tab) == "D♮ C♮ B♮ E♮ F♮ G♮ A♮"
}
