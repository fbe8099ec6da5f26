import ./helpers { setting }

expect setting("B♭ F♯").label() == "D C B♭ E F♯ G A"

test "pitch classes wrap around at C" {
  expect Note { letter: :c, notch: :flat }.pitch_class() == 11
  expect Note { letter: :b, notch: :sharp }.pitch_class() == 0
}

test "from flat to sharp is one move, over two notches" {
  expect setting("G♭ A♭").moves_to(setting("G♯ A♭")) == 1
  expect setting("G♭ A♭").travel_to(setting("G♯ A♭")) == 2
}
