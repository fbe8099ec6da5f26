// Where the pedals are on the screen, as one of them is dragged.
import random
import test_tabs { BoundingBox, BrowserTab, css, role, wait }
import ../playing { Silent, ask, open_touch_screen, pedals_shown, tuning_name }
import ../rules/chords { Chord, Kind }
import ../sound/speaker { Speaker }

with test_tabs, Speaker = Silent {}

fn slots(tab: BrowserTab) -> List<BoundingBox> { tab.bounding_boxes(css(".slot")) }

// The middle of a notch, down from the top of its slot. The flat notch is 0.
fn notch_y(slot: BoundingBox, notch: Int) -> F64 { slot.height * (F64(notch) + 0.5) / 3.0 }

test "on a phone, the G pedal can be dragged from C major's natural to its flat" {
  set_time_limit(2m)
  tab = open_touch_screen(each(360, 320, 344, 390), 800)
  for target in [role(:tab, "C"), css(".chord", text: "C major")] {
    tab.tap(target)
    wait(4s)
  }

  slot = slots(tab)[5]
  tab.finger_down("G pedal", slot.width / 2.0, notch_y(slot, 1))
  before = slots(tab)
  tab.finger_move("G pedal", slot.width / 2.0, notch_y(slot, 0))
  expect slots(tab) == before
  tab.finger_up()
  expect pedals_shown(tab) == "D♮ C♮ B♯ E♮ F♭ G♭ A♮" and tuning_name(tab) == "D9"
}

// The page is scrolled to its foot if the pedals then show, since it would slide if it got shorter.
test "in any window and after any chord, the pedals stay put, and one ends where it's let go" {
  set_time_limit(4m)
  (width, height) = each((320, 1400), (344, 700), (375, 1300), (520, 800), (900, 640), (1280, 720))
  tab = open_touch_screen(width, height)
  var dice = random.new(width)
  drawn = List.filled_by(4, _ => {
    Chord { root: chords.roots[dice.below(12)], kind: Kind.all[dice.below(28)] }.label()
  })

  for turn, name in [Text("Csus2"), "F#7#5", "Db harmonic minor", "Cmaj7"] + drawn {
    // Half of the drags interrupt the feet, and half are by the mouse.
    ask(tab, name, then_wait: if dice.below(2) == 0 { 0s } else { 2s })
    is_by_mouse = turn % 2 == 1
    place = dice.below(7)
    pedal = "{"DCBEFGA"[place..place + 1]} pedal"
    tab.scroll_by(css(".pedalboard"), 0.0, 2000.0)
    tab.hover(pedal)
    before = slots(tab)
    x = before[place].width / 2.0

    path = [dice.below(3), 0, 2, dice.below(3)]
    for step, notch in path {
      y = notch_y(before[place], notch)
      if is_by_mouse {
        tab.point_at(pedal, x, y)
        if step == 0 { tab.pointer_down() }
      } else if step == 0 {
        tab.finger_down(pedal, x, y)
      } else {
        tab.finger_move(pedal, x, y)
      }

      expect (name, slots(tab)) == (name, before)
    }

    if is_by_mouse { tab.pointer_up() } else { tab.finger_up() }
    expect (name, slots(tab), tab.value(pedal)) == (name, before, "{path[3]}")
  }
}

test "the pedals stay put under two fingers, even as a key brings back a card with more to say" {
  set_time_limit(2m)
  tab = open_touch_screen(320, 800)
  ask(tab, "Csus2")
  tab.click("Keep")
  tab.press("1")
  wait(4s)
  tab.finger_down("D pedal", 15.0, 19.0)
  tab.finger_down("A pedal", 15.0, 95.0, finger: 2)
  before = slots(tab)
  tab.finger_up()
  tab.press("5")
  expect tuning_name(tab) == "Csus2" and slots(tab) == before
  tab.finger_up(finger: 2)
}

test "at 320 wide the words fit, and the next chord gives back the room that a drag kept" {
  set_time_limit(2m)
  tab = open_touch_screen(320, 800)
  ask(tab, "Gb harmonic minor")
  expect not tab.overflows_horizontally(css("html, .panel, .instruction"))
  ask(tab, "C major scale")
  least = tab.bounding_box(css("#pedals")).height
  ask(tab, "Csus2")
  tab.tap("D pedal")
  tab.tap("B pedal")
  expect tab.bounding_box(css("#pedals")).height > least
  ask(tab, "C major scale")
  expect tab.bounding_box(css("#pedals")).height == least
}
