// Moves a progression's chords by a semitone, and spells their new roots.
import ./chords { Chord }
import ./pedals { Letter, Notch, Note, PitchClass }

pub table Direction | semitones: Int {
  down              | -1
  up                | 1
}

pub fn transposed(progression: [Chord], direction: Direction) -> List<Chord> {
  claim result.size == progression.size
  claim every place, was in progression { is_transposed(result[place], was, direction) }

  // If some number of letters needs no double flat or sharp, then every root moves by one number,
  // and no such number would leave fewer flats and sharps.
  claim every letters in 0..7 {
    if progression.all(was => signs_needed(was.root, direction, letters) <= 1) {
      are_moved_alike(result, progression)
        and result.count(chord => chord.root.notch != :natural)
          <= progression.count(was => signs_needed(was.root, direction, letters) == 1)
    }
  }

  first = progression.first() else return []
  new_root = listed_root(pitch_after(first.root, direction))
  letters = Int(new_root.letter) - Int(first.root.letter)
  progression.map(chord => Chord { ..chord, root: moved(chord.root, direction, letters) })
}

// Says whether this is the same kind of chord, on a root that's a semitone away in that direction.
pub spec fn is_transposed(chord: Chord, was: Chord, direction: Direction) -> Bool {
  rise = (chord.root.pitch_class() - was.root.pitch_class()).floor_mod(12)
  chord.kind == was.kind and rise == if direction == :up { 1 } else { 11 }
}

// How many flats or sharps a root would need, if it moved by a semitone and by this many letters.
spec fn signs_needed(root: Note, direction: Direction, letters: Int) -> Int {
  natural = Letter.all[(Int(root.letter) + letters).floor_mod(7)].semitones
  above = (root.pitch_class() + direction.semitones - natural).floor_mod(12)
  min(above, 12 - above)
}

spec fn are_moved_alike(progression: [Chord], before: [Chord]) -> Bool {
  any letters in 0..7 {
    every place, was in before {
      Int(progression[place].root.letter) == (Int(was.root.letter) + letters).floor_mod(7)
    }
  }
}

fn moved(root: Note, direction: Direction, letters: Int) -> Note {
  pitch_class = pitch_after(root, direction)
  letter = Letter.all[(Int(root.letter) + letters).floor_mod(7)]
  notch = Notch.all.first_where(notch => Note { letter, notch }.pitch_class() == pitch_class)
    else return listed_root(pitch_class)
  Note { letter, notch }
}

fn pitch_after(root: Note, direction: Direction) -> PitchClass {
  (root.pitch_class() + direction.semitones).floor_mod(12)
}

// The spelling under "Ask for a chord".
fn listed_root(pitch_class: PitchClass) -> Note { chords.roots[pitch_class] }
