import ./progression

fn names_after(line: Str, direction: Direction) -> Text {
  transposed(progression.read(line), direction).map(chord => chord.label()).join(", ")
}

expect transposed([], :up) == []

test "every root moves by the number of letters that leaves the fewest flats and sharps" {
  expect names_after("C Am F G", :down) == "B major, G♯m, E major, F♯ major"
  expect names_after("Fmaj7 Dm7 Bdim7 C6/9", :up) == "G♭maj7, E♭m7, Cdim7, D♭6/9"

  // Each card counts, even if it repeats another.
  expect names_after("C E B Eb Eb Eb", :up)
    == "C♯ major, E♯ major, B♯ major, E major, E major, E major"
}

test "in a tie, the first root is spelled from the list" {
  expect names_after("C Am F G", :up) == "D♭ major, B♭m, G♭ major, A♭ major"
  expect names_after("B#7 E#7", :up) == "D♭7, G♭7"
}

test "a number of letters that would need a double flat or sharp is passed over" {
  expect names_after("C Ab Bb", :up) == "C♯ major, A major, B major"
  expect names_after("G G#dim7 Am7", :down) == "G♭ major, Gdim7, A♭m7"
  expect names_after("F7 C#7", :up) == "G♭7, D7"
}

test "if every number needs a double, the first root and any double are spelled from the list" {
  expect names_after("C C#dim7 Ab Bb", :up) == "D♭ major, Ddim7, A major, C♭ major"
}

// The model below goes by README.md's rule for spelling, and works on names such as "D♭".
fn model_pitch(name: Str) -> Int {
  natural = "C D EF G A B".find(name[0]) else panic("that isn't a letter")
  natural + (if name.ends_with("♯") { 1 } else if name.ends_with("♭") { -1 } else { 0 })
}

fn model_roots(names: [Text], semitones: Int) -> List<Text> {
  listed = "C D♭ D E♭ E F F♯ G A♭ A B♭ B".split(' ').list()
  wanted = names.map(name => (model_pitch(name) + semitones + 12) % 12)

  // There's a way for each number of letters, with a "?" wherever it would need a double.
  ways = List.filled_by(7, letters => List.filled_by(names.size, place => {
    at = (Int(names[place][0]) - 'A' + letters) % 7
    spellings = ["♭", "", "♯"].map(sign => "{"ABCDEFG"[at..at + 1]}{sign}")
    Text(spellings.first_where(name => (model_pitch(name) + 12) % 12 == wanted[place]) else "?")
  }))

  from_the_list = ways.first_where(way => way[0] == listed[wanted[0]]) else panic("one way is")
  plain = ways.filter(way => not way.has("?"))
  fewest = plain.map(model_signs).min() else return List.filled_by(names.size, place => {
    if from_the_list[place] == "?" { Text(listed[wanted[place]]) } else { from_the_list[place] }
  })

  best = plain.filter(way => model_signs(way) == fewest)
  if best.size == 1 { best[0] } else { from_the_list }
}

fn model_signs(names: List<Text>) -> Int { names.count(name => name.size > 1) }

fn expect_spelled_by_the_rule(roots: [Note]) {
  names = roots.map(root => root.label())
  for (direction, semitones) in [(Direction.down, -1), (Direction.up, 1)] {
    moved = transposed(roots.map(root => Chord { root, kind: :minor }), direction)
    expect (names, moved.map(chord => chord.root.label())) == (names, model_roots(names, semitones))
  }
}

test "any one, two or three roots are spelled as the rule says" {
  notes = Letter.all.flat_map(letter => Notch.all.map(notch => Note { letter, notch }))
  first = each(notes)
  expect_spelled_by_the_rule([first])
  for second in notes {
    expect_spelled_by_the_rule([first, second])
    for third in notes { expect_spelled_by_the_rule([first, second, third]) }
  }
}

test "more roots are spelled as the rule says" (first: Note, others: List<Note>) {
  expect_spelled_by_the_rule([first] + others)
}
