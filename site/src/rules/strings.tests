import ./helpers { setting }

test "the strings run from C1 to G7, on the white keys" {
  expect pitch(0, Setting {}) == 24
  expect pitch(46, Setting {}) == 103
  expect List.filled_by(8, i => pitch(21 + i, Setting {})) == [60, 62, 64, 65, 67, 69, 71, 72]
}

test "B♯ doubles the C above it, and C♭ the B below it" {
  expect pitch(20, setting("B♯")) == 60
  expect pitch(21, setting("C♭")) == 59
}
