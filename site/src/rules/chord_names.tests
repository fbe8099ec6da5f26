import ./helpers { chord }

test "every chord can be asked for by the name that it's shown with" {
  root = Note { letter: each(Letter.all), notch: each(Notch.all) }
  for kind in Kind.all {
    wanted = Chord { root, kind }
    expect chord(wanted.label()) == wanted
  }
}

test "names can be typed in the usual ways" {
  typed = ["bb", "b", "bbm7b5", "CM7", "Cm7", "CMAJ7", " f# °7 ", "Eø", "G7(b9)", "c major", "Dsus"]
  expect typed.map(name => chord(name).label()).join(" ")
    == "B♭ major B major B♭m7♭5 Cmaj7 Cm7 Cmaj7 F♯dim7 Em7♭5 G7♭9 C major Dsus4"
}

test "a space, a parenthesis or a natural sign matters only between a letter and its sign" {
  filler = each(" ", "(", ")", "♮", " (♮")
  for root in ["G", "Gb", "G♭", "f#", "F♯", "b", "bb"] {
    for suffix in Kind.all.flat_map(typed_suffixes) + ["", "M7", "b9", "#9", "7♭9"] {
      name = "{root}{suffix}"
      signs = name.chars.list().map(sign => "{sign}")
      for at in 1..=signs.size {
        typed = "{signs[..at].join("")}{filler}{signs[at..].join("")}"
        if at == 1 and signs.size > 1 and ["b", "♭", "#", "♯"].has(signs[1]) {
          expect (typed, named(typed), matching(typed)) == (typed, none, [])
        } else {
          expect (typed, named(typed), matching(typed)) == (typed, named(name), matching(name))
        }
      }
    }
  }
}

test "a major chord that the page doesn't have isn't taken for a minor one" {
  expect matching(each("CM11", "CM7b5")) == []
}

test "a capital M offers only chords with a major third, unless it begins a word" {
  for suffix in Kind.all.flat_map(typed_suffixes) {
    ending = suffix.strip_prefix("m") else continue
    if ["maj", "min", "mel"].any(word => suffix.starts_with(word)) {
      expect matching("C{suffix.upper_ascii()}") == matching("C{suffix}")
    } else {
      expect matching("CM{ending}").all(offered => offered.pitch_classes().has(4))
    }
  }
}

test "half a name offers its endings" {
  expect matching("Ebdi").map(found => found.label()) == ["E♭dim", "E♭dim7"]
}

test "what isn't a chord matches nothing" {
  expect matching(each("", " ", "H7", "7", "Cxyz", "é", "♭", "C/E")) == []
}

test "any text can be typed" (typed: Text) { _ = matching(typed) }
