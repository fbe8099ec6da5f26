import ./helpers { chord, setting }

test "every kind has the notes that a theory book gives it" {
  expect Kind.all.map(kind => Chord { root: roots[0], kind }.spelling()) == [
    "C E G", "C E♭ G", "C E♭ G♭", "C E G♯", "C D G", "C F G", "C E G A", "C E♭ G A",
    "C E G B♭", "C E G B", "C E♭ G B♭", "C E♭ G♭ B♭", "C E♭ G♭ B♭♭", "C E♭ G B", "C F G B♭",
    "C E G♯ B♭", "C E G D", "C E G A D", "C E G B♭ D", "C E G B D", "C E♭ G B♭ D", "C E G B♭ D♭",
    "C E♭ G B♭ D F", "C E G B♭ D A", "C D E F G A B", "C D E♭ F G A♭ B", "C D E♭ F G A B",
    "C D E F♯ G♯ B♭",
  ]
}

// The claims in tuning.stet take a chord's notes as given, so this tries every chord that there is.
test "every kind has the same intervals above every root" {
  root = Note { letter: each(Letter.all), notch: each(Notch.all) }
  intervals = Kind.all.map(kind => {
    Chord { root, kind }.pitch_classes()
      .map(tone => "{(tone + 12 - root.pitch_class()) % 12}")
      .join(" ")
  })

  expect intervals == [
    "0 4 7", "0 3 7", "0 3 6", "0 4 8", "0 2 7", "0 5 7", "0 4 7 9", "0 3 7 9", "0 4 7 10",
    "0 4 7 11", "0 3 7 10", "0 3 6 10", "0 3 6 9", "0 3 7 11", "0 5 7 10", "0 4 8 10", "0 4 7 2",
    "0 4 7 9 2", "0 4 7 10 2", "0 4 7 11 2", "0 3 7 10 2", "0 4 7 10 1", "0 3 7 10 2 5",
    "0 4 7 10 2 9", "0 2 4 5 7 9 11", "0 2 3 5 7 8 11", "0 2 3 5 7 9 11", "0 2 4 6 8 10",
  ]
}

test "a chord is spelled from its own root" {
  expect chord("F#9").spelling() == "F♯ A♯ C♯ E G♯"
  expect chord("Gb7").spelling() == "G♭ B♭ D♭ F♭"
  expect chord("B#aug").spelling() == "B♯ D♯♯ F♯♯♯"
  expect chord("Cb7").pitch_classes() == [11, 3, 6, 9]
}

expect roots.map(root => root.pitch_class()) == [0, 1, 2, 3, 4, 5, 6, 7, 8, 9, 10, 11]

test "a setting is named by what it sounds" {
  expect sounded_by(Setting {}) == [chord("C major scale")]
  expect sounded_by(setting("C♯ D♭ F♯ G♭ A♯ B♭")) == [chord("F#7")]
  expect sounded_by(setting("C♯ D♭ E♯ G♯ A♭ B♭")) == [chord("Db6"), chord("Bbm7")]
  expect sounded_by(setting("D♭ G♯")) == []
}
