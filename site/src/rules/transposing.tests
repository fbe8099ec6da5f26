import ./progression

fn names_after(line: Str, direction: Direction) -> Text {
  transposed(progression.read(line), direction).map(chord => chord.label()).join(", ")
}

expect transposed([], :up) == []

test "every root moves by as many letters as the first" {
  expect names_after("C Am F G", :up) == "D♭ major, B♭m, G♭ major, A♭ major"
  expect names_after("C Am F G", :down) == "B major, G♯m, E major, F♯ major"
  expect names_after("Fmaj7 Dm7 Bdim7 C6/9", :up) == "F♯maj7, D♯m7, B♯dim7, C♯6/9"
  expect names_after("B#7 E#7", :up) == "D♭7, G♭7"
}

test "a root that would need a double flat or sharp is spelled from the list" {
  expect names_after("C Ab Bb", :up) == "D♭ major, A major, C♭ major"
  expect names_after("G G#dim7 Am7", :down) == "F♯ major, Gdim7, G♯m7"
  expect names_after("F7 C#7", :up) == "F♯7, D7"
}

// The model below goes by the ticket's words, and works on names such as "D♭".
fn model_pitch(name: Str) -> Int {
  natural = "C D EF G A B".find(name[0]) else panic("that isn't a letter")
  natural + (if name.ends_with("♯") { 1 } else if name.ends_with("♭") { -1 } else { 0 })
}

fn model_roots(first: Str, other: Str, semitones: Int) -> List<Text> {
  listed = "C D♭ D E♭ E F F♯ G A♭ A B♭ B".split(' ').list()
  new_first = listed[(model_pitch(first) + semitones + 12) % 12]
  wanted = (model_pitch(other) + semitones + 12) % 12
  at = (Int(other[0]) - 'A' + Int(new_first[0]) - Int(first[0]) + 7) % 7
  spellings = ["♭", "", "♯"].map(sign => "{"ABCDEFG"[at..at + 1]}{sign}")
  [
    new_first,
    spellings.first_where(name => (model_pitch(name) + 12) % 12 == wanted) else listed[wanted],
  ]
}

test "any root after any first root is spelled as the ticket says" {
  (direction, semitones) = each((Direction.down, -1), (Direction.up, 1))
  notes = Letter.all.flat_map(letter => Notch.all.map(notch => Note { letter, notch }))
  for first in notes {
    for other in notes {
      pair = [Chord { root: first, kind: :major }, Chord { root: other, kind: :minor }]
      expect transposed(pair, direction).map(chord => chord.root.label())
        == model_roots(first.label(), other.label(), semitones)
    }
  }
}
