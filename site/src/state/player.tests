import random
import test_tabs { BrowserTab, becomes_true, css, wait }
import ../agreement { are_feet_at_rest, expect_agreement, promised_glissando }
import ../playing { Silent, heard, open_harp }
import ../sound/speaker { Speaker }

with test_tabs, Speaker = Silent {}

type Deed =
  | ask_for_a_fit
  | ask_for_a_misfit
  | push_a_pedal
  | glissando
  | damp_all
  | replay
  | recall_a_card
  | play_or_stop
  | edit_the_sketch

// These fall before a pedal is pushed, just after it, in a later step, and in the sweep that
// follows.
const pauses = [50ms, 250ms, 450ms, 1500ms]

fn carry_out(tab: BrowserTab, deed: Deed) {
  match deed {
    :ask_for_a_fit => tab.click("E♭dim7")
    :ask_for_a_misfit => tab.click(css(".chord", showing: "E♭aug"))
    :push_a_pedal => tab.press("m")
    :glissando => tab.press(",")
    :damp_all => tab.press("escape")
    :replay => if tab.is_enabled("Replay footwork") { tab.click("Replay footwork") }
    :recall_a_card => tab.press("4")
    :play_or_stop => tab.click(css(".play"))
    :edit_the_sketch => {
      tab.click("Keep in sketch")
      tab.store(:unsent, "sketch", none)
    }
  }
}

fn expect_to_sound_as_shown(tab: BrowserTab) {
  before = heard().size
  tab.press(".")
  wait(2s)
  expect are_feet_at_rest(tab) and heard()[before..] == promised_glissando(tab)
  expect_agreement(tab)
}

test "whatever interrupts the feet, they come to rest on the chord that's named" {
  set_time_limit(2m)
  tab = open_harp()
  carry_out(tab, each(Deed.ask_for_a_misfit, Deed.play_or_stop))
  wait(250ms)
  expect not are_feet_at_rest(tab)
  carry_out(tab, each(Deed.all))
  expect becomes_true(2s, () => are_feet_at_rest(tab))
  expect_agreement(tab)
}

// These have fixed seeds, since the gate's 200 generated sessions would take many minutes.
test "through a session, the pedals, the marks and the sound agree with the chord that's named" {
  set_time_limit(2m)
  var dice = random.new(each(0..12))
  tab = open_harp()
  for _ in 0..12 {
    carry_out(tab, Deed.all[dice.below(Deed.all.size)])
    expect_agreement(tab)
    wait(pauses[dice.below(pauses.size)])
    expect_agreement(tab)
  }

  expect_to_sound_as_shown(tab)
}
