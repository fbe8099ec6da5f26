import ./helpers { setting }

const c_major: List<PitchClass> = [0, 4, 7]
const c_diminished_seventh: List<PitchClass> = [0, 3, 6, 9]
const c_major_seventh: List<PitchClass> = [0, 4, 7, 11]
const b_ninth: List<PitchClass> = [11, 3, 6, 9, 1]

test "a diminished seventh fits, by doubling three of its notes" {
  chosen = choose(c_diminished_seventh, Setting {})
  expect chosen.label() == "D♯ C B♯ E♭ F♯ G♭ A"
  expect to_muffle(chosen, c_diminished_seventh) == []
}

test "no setting fits C major, so D and A are muffled and their pedals stay put" {
  chosen = choose(c_major, setting("D♯ A♭"))
  expect chosen.label() == "D♯ C B♯ E F♭ G A♭"
  expect to_muffle(chosen, c_major) == [:d, :a]
}

test "a tie goes to the setting that sounds more of the chord" {
  // B♮ is nearer than B♯, but with the C pedal flat it would leave the chord with no root.
  expect choose(c_major_seventh, setting("C♭ B♭ F♭")).label() == "D C♭ B♯ E F♭ G A"
}

test "any other tie goes to the nearer notches" {
  // E♯ with F♭ would give the same two notes.
  expect choose([0, 2, 4, 5, 7, 9, 11], setting("E♭ F♯ B♭ C♯")) == Setting {}
}

test "fewer moves win even over a fuller chord, and what's left out is reported" {
  from = setting("D♯ C♭ E♭ F♯ G♭")
  expect choose(b_ninth, from) == from
  expect left_out(from, b_ninth) == [1]
  expect options(b_ninth, from).map(to => from.moves_to(to)) == [0, 1, 1, 2]
}

test "a chord of no notes muffles everything, and one of all twelve moves nothing" {
  expect to_muffle(choose([], Setting {}), []).size == 7
  everything: List<PitchClass> = [0, 1, 2, 3, 4, 5, 6, 7, 8, 9, 10, 11]
  expect options(everything, Setting {}).size == 2187
  expect choose(everything, setting("B♯")) == setting("B♯")
}

test "a pedal moves just when it's outside the chord and can get in" (
  chord: List<PitchClass>,
  from: Setting,
) {
  chosen = choose(chord, from)
  for place, natural in [0, 2, 4, 5, 7, 9, 11] {
    is_in = [11, 0, 1].map(shift => chord.has((natural + shift) % 12))
    has_to_move = is_in.has(true) and not is_in[Int(from.notches[place])]
    expect (chosen.notches[place] != from.notches[place]) == has_to_move
  }
}
