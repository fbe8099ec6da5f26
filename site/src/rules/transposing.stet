// Moves a progression's chords by a semitone, and spells their new roots.
import ./chords { Chord }
import ./pedals { Letter, Notch, Note, PitchClass }

pub table Direction | semitones: Int {
  down              | -1
  up                | 1
}

pub fn transposed(progression: [Chord], direction: Direction) -> List<Chord> {
  claim result.size == progression.size
  claim every place, was in progression { is_transposed(result[place], was, direction) }

  first = progression.first() else return []
  new_root = listed_root(pitch_after(first.root, direction))
  letters = Int(new_root.letter) - Int(first.root.letter)
  progression.map(chord => Chord { ..chord, root: moved(chord.root, direction, letters) })
}

// Says whether this is the same kind of chord, on a root that's a semitone away in that direction.
pub spec fn is_transposed(chord: Chord, was: Chord, direction: Direction) -> Bool {
  rise = (chord.root.pitch_class() - was.root.pitch_class()).floor_mod(12)
  chord.kind == was.kind and rise == if direction == :up { 1 } else { 11 }
}

fn moved(root: Note, direction: Direction, letters: Int) -> Note {
  pitch_class = pitch_after(root, direction)
  letter = Letter.all[(Int(root.letter) + letters).floor_mod(7)]
  notch = Notch.all.first_where(notch => Note { letter, notch }.pitch_class() == pitch_class)
    else return listed_root(pitch_class)
  Note { letter, notch }
}

fn pitch_after(root: Note, direction: Direction) -> PitchClass {
  (root.pitch_class() + direction.semitones).floor_mod(12)
}

// The spelling under "Ask for a chord".
fn listed_root(pitch_class: PitchClass) -> Note { chords.roots[pitch_class] }
