import ./helpers { chord, setting }

test "every kind has the notes that a theory book gives it" {
  expect Kind.all.map(kind => Chord { root: roots[0], kind }.spelling()) == [
    "C E G", "C E♭ G", "C E♭ G♭", "C E G♯", "C D G", "C F G", "C E G A", "C E♭ G A",
    "C E G B♭", "C E G B", "C E♭ G B♭", "C E♭ G♭ B♭", "C E♭ G♭ B♭♭", "C E♭ G B", "C F G B♭",
    "C E G♯ B♭", "C E G D", "C E G A D", "C E G B♭ D", "C E G B D", "C E♭ G B♭ D", "C E G B♭ D♭",
    "C E♭ G B♭ D F", "C E G B♭ D A", "C D E F G A B", "C D E♭ F G A♭ B", "C D E♭ F G A B",
    "C D E F♯ G♯ B♭",
  ]
}

// The claims in tuning.stet take a chord's notes as given, so this tries every chord that there is.
test "every kind has the same intervals above every root" {
  root = Note { letter: each(Letter.all), notch: each(Notch.all) }
  intervals = Kind.all.map(kind => {
    Chord { root, kind }.pitch_classes()
      .map(tone => "{(tone + 12 - root.pitch_class()) % 12}")
      .join(" ")
  })

  expect intervals == [
    "0 4 7", "0 3 7", "0 3 6", "0 4 8", "0 2 7", "0 5 7", "0 4 7 9", "0 3 7 9", "0 4 7 10",
    "0 4 7 11", "0 3 7 10", "0 3 6 10", "0 3 6 9", "0 3 7 11", "0 5 7 10", "0 4 8 10", "0 4 7 2",
    "0 4 7 9 2", "0 4 7 10 2", "0 4 7 11 2", "0 3 7 10 2", "0 4 7 10 1", "0 3 7 10 2 5",
    "0 4 7 10 2 9", "0 2 4 5 7 9 11", "0 2 3 5 7 8 11", "0 2 3 5 7 9 11", "0 2 4 6 8 10",
  ]
}

test "a chord is spelled from its own root" {
  expect chord("F#9").spelling() == "F♯ A♯ C♯ E G♯"
  expect chord("Gb7").spelling() == "G♭ B♭ D♭ F♭"
  expect chord("B#aug").spelling() == "B♯ D♯♯ F♯♯♯"
  expect chord("Cb7").pitch_classes() == [11, 3, 6, 9]
}

expect roots.map(root => root.pitch_class()) == [0, 1, 2, 3, 4, 5, 6, 7, 8, 9, 10, 11]

test "every chord can be asked for by the name that it's shown with" {
  root = Note { letter: each(Letter.all), notch: each(Notch.all) }
  for kind in Kind.all {
    wanted = Chord { root, kind }
    expect chord(wanted.label()) == wanted
  }
}

test "names can be typed in the usual ways" {
  typed = ["bb", "b", "bbm7b5", "CM7", "Cm7", "CMAJ7", " f# °7 ", "Eø", "G7(b9)", "c major", "Dsus"]
  expect typed.map(name => chord(name).label()).join(" ")
    == "B♭ major B major B♭m7♭5 Cmaj7 Cm7 Cmaj7 F♯dim7 Em7♭5 G7♭9 C major Dsus4"
}

test "a space, a parenthesis or a natural sign matters only between a letter and its sign" {
  filler = each(" ", "(", ")", "♮", " (♮")
  for root in ["G", "Gb", "G♭", "f#", "F♯", "b", "bb"] {
    for suffix in Kind.all.flat_map(spellings) + ["", "M7", "b9", "#9", "7♭9"] {
      name = "{root}{suffix}"
      signs = name.chars.list().map(sign => "{sign}")
      for at in 1..=signs.size {
        typed = "{signs[..at].join("")}{filler}{signs[at..].join("")}"
        if at == 1 and signs.size > 1 and ["b", "♭", "#", "♯"].has(signs[1]) {
          expect (typed, named(typed), matching(typed)) == (typed, none, [])
        } else {
          expect (typed, named(typed), matching(typed)) == (typed, named(name), matching(name))
        }
      }
    }
  }
}

test "a major chord that the page doesn't have isn't taken for a minor one" {
  expect matching(each("CM11", "CM7b5")) == []
}

test "a capital M offers only chords with a major third, unless it begins a word" {
  for spelling in Kind.all.flat_map(spellings) {
    ending = spelling.strip_prefix("m") else continue
    if ["maj", "min", "mel"].any(word => spelling.starts_with(word)) {
      expect matching("C{spelling.upper_ascii()}") == matching("C{spelling}")
    } else {
      expect matching("CM{ending}").all(offered => offered.pitch_classes().has(4))
    }
  }
}

test "half a name offers its endings" {
  expect matching("Ebdi").map(found => found.label()) == ["E♭dim", "E♭dim7"]
}

test "what isn't a chord matches nothing" {
  expect matching(each("", " ", "H7", "7", "Cxyz", "é", "♭", "C/E")) == []
}

test "any text can be typed" (typed: Text) { _ = matching(typed) }

test "a setting is named by what it sounds" {
  expect sounded_by(Setting {}) == [chord("C major scale")]
  expect sounded_by(setting("C♯ D♭ F♯ G♭ A♯ B♭")) == [chord("F#7")]
  expect sounded_by(setting("C♯ D♭ E♯ G♯ A♭ B♭")) == [chord("Db6"), chord("Bbm7")]
  expect sounded_by(setting("D♭ G♯")) == []
}
