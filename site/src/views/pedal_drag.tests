// Where the pedals are on the screen, as one of them is dragged.
import test_tabs { BoundingBox, BrowserTab, css, open_blank_tab, role, wait }
import ../playing { Silent, pedals_shown, tuning_name }
import ../sound/speaker { Speaker }

with test_tabs, Speaker = Silent {}

fn open_touch_screen(width: Int, height: Int) -> BrowserTab {
  tab = open_blank_tab()
  tab.add_touch_screen()
  tab.resize(width, height)
  tab.visit("/")
  tab.set_frame_rate(2)
  tab
}

fn slots(tab: BrowserTab) -> List<BoundingBox> { tab.bounding_boxes(css(".slot")) }

// The middle of a notch, down from the top of its slot. The flat notch is 0.
fn notch_y(slot: BoundingBox, notch: Int) -> F64 { slot.height * (F64(notch) + 0.5) / 3.0 }

test "on a phone, the G pedal can be dragged from C major's natural to its flat" {
  set_time_limit(2m)
  tab = open_touch_screen(each(360, 320, 344, 390), 800)
  for target in [role(:tab, "C"), css(".chord", text: "C major")] {
    tab.tap(target)
    wait(4s)
  }

  slot = slots(tab)[5]
  tab.finger_down("G pedal", slot.width / 2.0, notch_y(slot, 1))
  before = slots(tab)
  tab.finger_move("G pedal", slot.width / 2.0, notch_y(slot, 0))
  expect slots(tab) == before
  tab.finger_up()
  expect pedals_shown(tab) == "D♮ C♮ B♯ E♮ F♭ G♭ A♮" and tuning_name(tab) == "D9"
}
