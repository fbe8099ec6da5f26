import ./helpers { chord, setting }

test "the fuller setting is the nearest that adds the missing note" {
  from = setting("D♯ C♭ E♭ F♯ G♭")
  nearest = for_chord(chord("B9"), from)
  expect nearest.left_out().map(tone => tone.label) == ["C♯"]
  expect nearest.fuller(from)?.setting == setting("D♭ C♭ E♭ F♯ G♭")
}

test "pedals that were set by hand have nothing to muffle, lack or offer" (by_hand: Setting) {
  own = Tuning { setting: by_hand }
  expect own.to_muffle() == [] and own.left_out() == []
  expect own.options(by_hand) == [] and own.fuller(by_hand) is none
}
