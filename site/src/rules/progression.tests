import ./chords { Kind }

fn labels(line: Str) -> Text { read(line).map(chord => chord.label()).join(", ") }

test "chords are separated by commas, bar lines, or spaces before a capital A to G" {
  expect labels("| Dm7 G7 | Cmaj7 |") == "Dm7, G7, Cmaj7"
  expect labels("C,am||bb7 ,  F♯ m7 (b5)\tE\u{a0}B") == "C major, Am, B♭7, F♯m7♭5, E major, B major"
  expect labels("C major scale F# Major Scale Cdim7") == "C major scale, F♯ major scale, Cdim7"
  expect labels("CM CM7 Cm7 Csus C-") == "C major, Cmaj7, Cm7, Csus4, Cm"
}

test "a line without chords has none" { expect read(each("", "  ", "| , |")) == [] }

test "the first name that isn't known in full is refused, as it was typed" {
  expect read("Dm7 G7#9 Cm1") fails UnknownName { name: "G7#9" }
  expect read("Dm7 Cm1") fails UnknownName { name: "Cm1" }
  expect read("C major sc | D") fails UnknownName { name: "C major sc" }
  expect read("dm7 g7") fails UnknownName { name: "dm7 g7" }
  expect read("C H7") fails UnknownName { name: "C H7" }
  expect read("C, é") fails UnknownName { name: "é" }
  expect read("CM11") fails UnknownName { name: "CM11" }
}

test "every name that the chord field knows means the same in a line" {
  kind = each(Kind.all)
  for suffix in [kind.suffix] + kind.aliases.words().list() {
    expect read("Bb{suffix}") == chord_names.matching("Bb{suffix}")[..1]
    expect read("Bb{suffix}")[0].kind == kind
  }
}

test "a line of the names that the page shows reads back" (written: List<Chord>) {
  separator = each(" ", ",", " | ")
  expect read(written.map(chord => chord.label()).join(separator)) == written
}

test "any text can be typed" (line: Text) {
  _ = read(line) catch unknown {
    expect unknown.name != ""
    []
  }
}

test "no way of separating chords changes one, however it's spelled" (written: List<(Chord, u8)>) {
  separator = each(" ", ",", "|", " - ", " – ", " — ", " -|", ",-,", "\u{a0}-\t", " - - ")
  names = written.map(((chord, choice)) => {
    suffixes = [chord.kind.suffix] + chord.kind.aliases.words().list()
    "{chord.root.label()}{suffixes[Int(choice) % suffixes.size]}"
  })

  expect read("{separator}{names.join(separator)}{separator}") == written.map(pair => pair.0)
}

// One character of each sort that the rule for a line mentions, and one that it doesn't.
table Typed | sign: Char {
  root      | 'C'
  digit     | '7'
  hyphen    | '-'
  en_dash   | '–'
  em_dash   | '—'
  space     | ' '
  no_break  | '\u{a0}'
  tab       | '\t'
  comma     | ','
  bar       | '|'
}

fn Typed.is_space(self) -> Bool { self is :space | :no_break | :tab }

// The rule for splitting a line, taken from its words one character at a time.
fn names_by_the_rule(line: [Typed]) -> List<Text> {
  var names = List<Text>(), name = ""
  for at, typed in line {
    sides = [line.get(at - 1), line.get(at + 1)]
    is_lone_dash = typed is :hyphen | :en_dash | :em_dash
      and sides.all(side => side is none | some(:space | :no_break | :tab | :comma | :bar))
    is_before_root = typed.is_space() and line.get(at + 1) is some(:root)
    if typed is :comma | :bar or is_lone_dash or is_before_root {
      names.push(replace(edit name, ""))
    } else {
      name.push_char(if typed.is_space() { ' ' } else { typed.sign })
    }
  }

  (names + [name]).map(found => Text(found.trim())).filter(found => found != "")
}

fn expect_split_by_the_rule(line: [Typed]) {
  text = line.map(typed => "{typed.sign}").join("")
  expect (text, names_in(text)) == (text, names_by_the_rule(line))
}

test "every line of up to four characters is split as the rule says" {
  var lines: List<List<Typed>> = [[]]
  for _ in 0..4 {
    lines = lines.flat_map(line => Typed.all.map(typed => line + [typed]))
    for line in lines { expect_split_by_the_rule(line) }
  }
}

test "a longer line is split as the rule says" (line: List<Typed>) {
  expect_split_by_the_rule(line)
}
