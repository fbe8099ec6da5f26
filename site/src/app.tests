import test_tabs { open_tab }
import ./playing { ringing, sweep_middle_octave }

test "the harp plays through the browser's own audio" with test_tabs {
  tab = open_tab("/")
  sweep_middle_octave(tab)
  sweep_middle_octave(tab)
  expect ringing(tab) == "C D E F G A B"
}
