// Moves a progression's chords by a semitone, and spells their new roots.
import ./chords { Chord }
import ./pedals { Letter, Notch, Note, PitchClass }

pub table Direction | semitones: Int {
  down              | -1
  up                | 1
}

pub fn transposed(progression: [Chord], direction: Direction) -> List<Chord> {
  claim result.size == progression.size
  claim every place, was in progression { is_transposed(result[place], was, direction) }

  // If some number of letters needs no double flat or sharp, then every root moves by one number,
  // and no such number would leave fewer flats and sharps.
  claim every letters in 0..7 {
    if needs_no_double(progression, direction, letters) {
      are_moved_alike(result, progression)
        and result.count(chord => chord.root.notch != :natural)
          <= signs_left(progression, direction, letters)
    }
  }

  if progression.is_empty() { return [] }
  all_moved(progression, direction, letters_to_move(progression, direction))
}

// Says whether this is the same kind of chord, on a root that's a semitone away in that direction.
pub spec fn is_transposed(chord: Chord, was: Chord, direction: Direction) -> Bool {
  rise = (chord.root.pitch_class() - was.root.pitch_class()).floor_mod(12)
  chord.kind == was.kind and rise == if direction == :up { 1 } else { 11 }
}

// How many flats or sharps a root would need, if it moved by a semitone and by this many letters.
spec fn signs_needed(root: Note, direction: Direction, letters: Int) -> Int {
  natural = Letter.all[(Int(root.letter) + letters).floor_mod(7)].semitones
  above = (root.pitch_class() + direction.semitones - natural).floor_mod(12)
  min(above, 12 - above)
}

spec fn needs_no_double(progression: [Chord], direction: Direction, letters: Int) -> Bool {
  every chord in progression { signs_needed(chord.root, direction, letters) <= 1 }
}

spec fn signs_left(progression: [Chord], direction: Direction, letters: Int) -> Int {
  progression.count(chord => signs_needed(chord.root, direction, letters) == 1)
}

spec fn are_moved_alike(progression: [Chord], before: [Chord]) -> Bool {
  any letters in 0..7 {
    every place, was in before {
      Int(progression[place].root.letter) == (Int(was.root.letter) + letters).floor_mod(7)
    }
  }
}

// A tie goes to the number that gives the first root its listed spelling. So does a progression
// that needs a double flat or sharp whatever the number.
fn letters_to_move(progression: [Chord], direction: Direction) -> Int {
  require not progression.is_empty()
  claim 0 <= result < 7
  claim every letters in 0..7 {
    if needs_no_double(progression, direction, letters) {
      needs_no_double(progression, direction, result)
        and signs_left(progression, direction, result)
          <= signs_left(progression, direction, letters)
    }
  }

  first = progression[0].root
  listed = listed_root(pitch_after(first, direction))
  as_listed = (Int(listed.letter) - Int(first.letter)).floor_mod(7)
  usable = [0, 1, 2, 3, 4, 5, 6].filter(letters => {
    progression.all(chord => moved(chord.root, direction, letters) is not none)
  })

  usable.min_by(letters => (sign_count(progression, direction, letters), letters != as_listed))
    else as_listed
}

fn sign_count(progression: [Chord], direction: Direction, letters: Int) -> Int {
  claim result == signs_left(progression, direction, letters)

  progression.count(chord => moved(chord.root, direction, letters)?.notch is some(:flat | :sharp))
}

fn all_moved(progression: [Chord], direction: Direction, letters: Int) -> List<Chord> {
  require 0 <= letters < 7
  claim result.size == progression.size
  claim every place, was in progression { is_transposed(result[place], was, direction) }
  claim if needs_no_double(progression, direction, letters) { are_moved_alike(result, progression) }
  claim if needs_no_double(progression, direction, letters) {
    result.count(chord => chord.root.notch != :natural)
      == signs_left(progression, direction, letters)
  }

  progression.map(chord => Chord {
    ..chord,
    root: moved(chord.root, direction, letters)
      else listed_root(pitch_after(chord.root, direction)),
  })
}

// The root that's this many letters on. It's none if that would need a double flat or sharp.
fn moved(root: Note, direction: Direction, letters: Int) -> Note? {
  claim (result is none) == (signs_needed(root, direction, letters) > 1)
  claim if result is some(note) {
    (note.notch != :natural) == (signs_needed(root, direction, letters) == 1)
  }

  pitch_class = pitch_after(root, direction)
  letter = Letter.all[(Int(root.letter) + letters).floor_mod(7)]
  notch = try Notch.all.first_where(notch => Note { letter, notch }.pitch_class() == pitch_class)
  Note { letter, notch }
}

fn pitch_after(root: Note, direction: Direction) -> PitchClass {
  (root.pitch_class() + direction.semitones).floor_mod(12)
}

// The spelling under "Ask for a chord".
fn listed_root(pitch_class: PitchClass) -> Note { chords.roots[pitch_class] }
