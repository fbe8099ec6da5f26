import ./chords { Kind }

fn labels(line: Str) -> Text { read(line).map(chord => chord.label()).join(", ") }

test "chords are separated by commas, bar lines, or spaces before a capital A to G" {
  expect labels("| Dm7 G7 | Cmaj7 |") == "Dm7, G7, Cmaj7"
  expect labels("C,am||bb7 ,  F♯ m7 (b5)\tE\u{a0}B") == "C major, Am, B♭7, F♯m7♭5, E major, B major"
  expect labels("C major scale F# Major Scale Cdim7") == "C major scale, F♯ major scale, Cdim7"
  expect labels("CM CM7 Cm7 Csus C-") == "C major, Cmaj7, Cm7, Csus4, Cm"
}

test "a line without chords has none" { expect read(each("", "  ", "| , |")) == [] }

test "the first name that isn't known in full is refused, as it was typed" {
  expect read("Dm7 G7#9 Cm1") fails UnknownName { name: "G7#9" }
  expect read("Dm7 Cm1") fails UnknownName { name: "Cm1" }
  expect read("C major sc | D") fails UnknownName { name: "C major sc" }
  expect read("dm7 g7") fails UnknownName { name: "dm7 g7" }
  expect read("C H7") fails UnknownName { name: "C H7" }
  expect read("C, é") fails UnknownName { name: "é" }
  expect read("CM11") fails UnknownName { name: "CM11" }
}

test "every name that the chord field knows means the same in a line" {
  kind = each(Kind.all)
  for suffix in [kind.suffix] + kind.aliases.words().list() {
    expect read("Bb{suffix}") == chords.matching("Bb{suffix}")[..1]
    expect read("Bb{suffix}")[0].kind == kind
  }
}

test "a line of the names that the page shows reads back" (written: List<Chord>) {
  separator = each(" ", ",", " | ")
  expect read(written.map(chord => chord.label()).join(separator)) == written
}

test "any text can be typed" (line: Text) {
  _ = read(line) catch unknown {
    expect unknown.name != ""
    []
  }
}
