import test_tabs { css, open_tab }
import ./agreement { expect_agreement }
import ./playing { Silent, ask, open_harp, ringing, sweep_middle_octave }

test "the harp plays through the browser's own audio" with test_tabs {
  tab = open_tab("/")
  sweep_middle_octave(tab)
  sweep_middle_octave(tab)
  expect ringing(tab) == "C D E F G A B"
  tab.press("b")
  expect ringing(tab) == "C D E F♯ G A B"
  tab.press("escape")
  expect ringing(tab) == ""
}

test "the page and its chords' names fit a phone, a tablet and a laptop"
    with test_tabs, Speaker = Silent {} {
  set_time_limit(2m)
  tab = open_harp()
  ask(tab, "Eb harmonic minor")
  for width in [360, 768, 920, 1280] {
    tab.resize(width, 800)
    expect not tab.overflows_horizontally(css("html"))
    expect not tab.overflows_horizontally(css(".panel, .chord, .instruction"))
  }
}

test "random use breaks nothing, and leaves the harp agreeing with the chord that's named"
    with test_tabs, Speaker = Silent {} {
  set_time_limit(2m)
  tab = open_harp()
  for _ in 0..20 {
    tab.run_random_steps(3)
    expect_agreement(tab)
  }
}
