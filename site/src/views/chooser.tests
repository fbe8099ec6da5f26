import test_tabs { css, role, wait }
import ../playing {
  Silent, all_natural, ask, heard, marked, open_harp, pedals_shown, point, ringing,
  sweep_middle_octave, tuning_name, verdict,
}
import ../sound/speaker { Speaker }

with test_tabs, Speaker = Silent {}

test "asking for a chord sets the pedals, and sweeps nothing but that chord" {
  tab = open_harp()
  tab.click("E♭9")
  wait(4s)
  expect verdict(tab) == "Every string belongs to E♭9. It takes 5 pedal moves."
  expect tab.texts(css(".spelling")) == ["E♭ G B♭ D♭ F"]
  expect pedals_shown(tab) == "D♭ C♯ B♭ E♭ F♮ G♮ A♯" and marked(tab) == ""
  expect heard().size == 40 and heard()[..8] == [37, 37, 39, 41, 43, 46, 46, 49]
}

test "moves are counted from where the pedals are" {
  tab = open_harp()
  ask(tab, "Eb9")
  ask(tab, "Ebm9")
  expect verdict(tab) == "Every string belongs to E♭m9. It takes 1 pedal move."
  tab.click("E♭m9")
  expect verdict(tab) == "Every string belongs to E♭m9. No pedal has to move."
}

test "the buttons show which chords fit" {
  tab = open_harp()
  tab.click(role(:tab, "C"))

  // Cm7 just misses, since its F strings can only give E, F or F♯.
  expect tab.texts(css(".chord.fits:not(.scale)")).join(" ") == "Cm7♭5 Cdim7 C6/9 C9 C7♭9 Cm11 C13"
}

test "if nothing fits, the strings to muffle are marked and silent, until they're let ring" {
  tab = open_harp()
  ask(tab, "C")
  expect verdict(tab) == "No setting fits, so muffle the D and A strings. It takes 2 pedal moves."
  expect marked(tab) == "DA".repeat(6) + "D"
  expect heard()[..6] == [36, 40, 40, 43, 48, 48]

  tab.click("Muffle them")
  before = heard().size
  sweep_middle_octave(tab)
  expect heard()[before..] == [60, 62, 64, 64, 67, 69, 72]
  expect marked(tab) == "DA".repeat(6) + "D" and ringing(tab).contains("D")
  tab.click("Muffle them")
  expect not ringing(tab).contains("D")
}

test "a note that the nearest setting leaves out is named" {
  tab = open_harp()
  ask(tab, "B7")
  ask(tab, "B9")
  expect verdict(tab) == "Every string belongs to B9. No pedal has to move. No string sounds C♯."
}

test "moving a pedal by hand lifts the marks, but a key that moves nothing doesn't" {
  tab = open_harp()
  ask(tab, "C")
  tab.press("a")
  expect tuning_name(tab) == "C major" and marked(tab) != ""
  tab.press("m")
  expect tuning_name(tab) == "C9" and marked(tab) == ""
  tab.press("x")
  expect tuning_name(tab) == "Your own scale"
}

test "a name that isn't a chord gets a hint, and typing it moves no pedal" {
  tab = open_harp()
  tab.type("Chord name", "qwerty")
  expect tab.is_visible("Try a name such as Eb9, F#m7 or Bdim7.")
  tab.press("enter")
  wait(2s)
  expect pedals_shown(tab) == all_natural and heard() == []
}

test "a name whose flat is parted from its letter offers no chord" {
  tab = open_harp()
  tab.type("Chord name", "Gb(9)")
  expect tab.count(role(:option)) == 1
  tab.type("Chord name", "G(b9)")
  expect tab.count(role(:option)) == 0
  tab.press("enter")
  wait(2s)
  expect pedals_shown(tab) == all_natural
}

test "footwork that's interrupted is finished at once" {
  (key, expected) = each(
    ("escape", "D♯ C♮ B♯ E♭ F♯ G♭ A♮"),
    (",", "D♯ C♮ B♯ E♭ F♯ G♭ A♮"),
    ("h", "D♯ C♮ B♯ E♭ F♯ G♮ A♮"),
  )

  tab = open_harp()
  ask(tab, "Cdim7", then_wait: 250ms)
  tab.press(key)
  expect pedals_shown(tab) == expected
  wait(3s)
  expect pedals_shown(tab) == expected
}

test "a second chord starts from wherever the feet had got to" {
  tab = open_harp()
  ask(tab, "Cdim7", then_wait: 250ms)
  expect pedals_shown(tab) == "D♯ C♮ B♮ E♭ F♮ G♮ A♮"
  tab.click("C major scale")
  wait(4s)
  expect verdict(tab) == "Every string belongs to C major scale. It takes 2 pedal moves."
  expect pedals_shown(tab) == all_natural and heard().size == 40
}

test "the page leaves the sweeping to someone who has already begun" {
  tab = open_harp()
  tab.click("E♭dim7")
  point(tab, 388.0)
  tab.pointer_down()
  wait(3s)
  expect heard() == [60]
}

test "a new chord is muffled, even if the last one was let ring" {
  tab = open_harp()
  ask(tab, "C")
  tab.click("Muffle them")
  expect not tab.is_checked("Muffle them")
  ask(tab, "Cm7")
  expect tab.is_checked("Muffle them") and tab.count(css(".string.muffled")) == 7
}

test "replaying the footwork muffles a chord that was let ring" {
  tab = open_harp()
  ask(tab, "G")
  expect verdict(tab) == "No setting fits, so muffle the E, F and A strings. It takes 1 pedal move."
  expect pedals_shown(tab) == "D♮ C♭ B♮ E♮ F♮ G♮ A♮"
  tab.click("Muffle them")
  expect not tab.is_checked("Muffle them")
  tab.click("Replay footwork")
  expect tab.is_checked("Muffle them")
}

test "a typed root keeps its spelling, and selects the listed root of the same pitch" {
  tab = open_harp()
  ask(tab, "C#m7")
  expect tuning_name(tab) == "C♯m7" and tab.texts(css(".spelling")) == ["C♯ E G♯ B"]
  expect verdict(tab) == "Every string belongs to C♯m7. It takes 5 pedal moves."
  expect pedals_shown(tab) == "D♭ C♭ B♮ E♮ F♭ G♯ A♭"
  expect tab.texts(css("[role=tab][aria-selected=true]")) == ["D♭"]
  expect tab.texts(css(".chord[aria-pressed=true]")) == []
  ask(tab, "Dbm7")
  expect tab.texts(css(".chord[aria-pressed=true]")) == ["D♭m7"]
}
