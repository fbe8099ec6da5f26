// Finds the pedal settings for a chord, which is given here as just its pitch classes.
import ./pedals { Letter, Notch, Note, PitchClass, Setting }

fn belongs(note: Note, chord: [PitchClass]) -> Bool { chord.has(note.pitch_class()) }

// A setting fits a chord if every string belongs to it.
pub spec fn fits(setting: Setting, chord: [PitchClass]) -> Bool {
  every letter: Letter { belongs(setting.note(letter), chord) }
}

// The letters whose strings would sound a note from outside the chord.
pub fn to_muffle(setting: Setting, chord: [PitchClass]) -> List<Letter> {
  claim every letter: Letter {
    result.has(letter) == not belongs(setting.note(letter), chord)
  }

  Letter.all.filter(letter => not belongs(setting.note(letter), chord))
}

// The notes of the chord that no string sounds. Even a setting that fits may leave some out.
pub fn left_out(setting: Setting, chord: [PitchClass]) -> List<PitchClass> {
  chord.filter(tone => not Letter.all.any(letter => setting.note(letter).pitch_class() == tone))
}

// A pedal has to give a note of the chord. If none of its notches does, its strings will be
// muffled, so it stays where it is.
fn is_allowed(note: Note, chord: [PitchClass], from: Setting) -> Bool {
  can_belong = Notch.all.any(notch => belongs(Note { letter: note.letter, notch }, chord))
  if can_belong { belongs(note, chord) } else { note.notch == from.notch(note.letter) }
}

fn is_option(setting: Setting, chord: [PitchClass], from: Setting) -> Bool {
  claim result == every letter: Letter { is_allowed(setting.note(letter), chord, from) }

  Letter.all.all(letter => is_allowed(setting.note(letter), chord, from))
}

// Lists the settings that fit the chord or, if none does, those that muffle the fewest strings. The
// fewest moves come first. Ties go to the fuller chord, and then to the shorter way for the feet.
pub fn options(chord: [PitchClass], from: Setting) -> List<Setting> {
  claim every setting: Setting { result.has(setting) == is_option(setting, chord, from) }
  claim every setting in result { from.moves_to(result[0]) <= from.moves_to(setting) }

  pedals.all_settings()
    .filter(setting => is_option(setting, chord, from))
    .sorted_by(to => (from.moves_to(to), left_out(to, chord).size, from.travel_to(to)))
}

pub fn choose(chord: [PitchClass], from: Setting) -> Setting {
  // If any setting fits, so does the chosen one, and none that fits takes fewer moves.
  claim every other: Setting {
    if fits(other, chord) {
      fits(result, chord) and from.moves_to(result) <= from.moves_to(other)
    }
  }

  // A letter is left to be muffled only if no setting could save it, and its pedal isn't moved.
  claim every letter: Letter {
    if not belongs(result.note(letter), chord) {
      result.notch(letter) == from.notch(letter)
        and every other: Setting { not belongs(other.note(letter), chord) }
    }
  }

  options(chord, from)[0]
}
