// Finds the pedal settings for a chord, which is given here as just its pitch classes.
import ./pedals { Letter, Notch, Note, PitchClass, Setting }
import ./strings { StringNumber }

fn belongs(note: Note, chord: [PitchClass]) -> Bool { chord.has(note.pitch_class()) }

// A setting fits a chord if every string belongs to it.
pub spec fn fits(setting: Setting, chord: [PitchClass]) -> Bool {
  every letter: Letter { belongs(setting.note(letter), chord) }
}

fn can_belong(letter: Letter, chord: [PitchClass]) -> Bool {
  claim result == any setting: Setting { belongs(setting.note(letter), chord) }

  prove every notch: Notch {
    Setting {}.moved_to(Note { letter, notch }).note(letter) == Note { letter, notch }
  }

  Notch.all.any(notch => belongs(Note { letter, notch }, chord))
}

// Says whether any setting fits, without searching for it.
pub fn can_fit(chord: [PitchClass]) -> Bool {
  claim every from: Setting { result == fits(choose(chord, from), chord) }

  Letter.all.all(letter => can_belong(letter, chord))
}

// The letters whose strings would sound a note from outside the chord.
pub fn to_muffle(setting: Setting, chord: [PitchClass]) -> List<Letter> {
  claim every letter: Letter {
    result.has(letter) == not belongs(setting.note(letter), chord)
  }

  Letter.all.filter(letter => not belongs(setting.note(letter), chord))
}

// The notes of the chord that no string sounds. Even a setting that fits may leave some out.
pub fn left_out(setting: Setting, chord: [PitchClass]) -> List<PitchClass> {
  claim result == chord.filter(tone => not is_sounded(tone, setting))

  chord.filter(tone => not Letter.all.any(letter => setting.note(letter).pitch_class() == tone))
}

pub spec fn is_sounded(tone: PitchClass, setting: Setting) -> Bool {
  claim result == Letter.all.any(letter => setting.note(letter).pitch_class() == tone)

  any string: StringNumber { strings.pitch(string, setting) % 12 == tone }
}

// A pedal has to give a note of the chord. If none of its notches does, its strings will be
// muffled, so it stays where it is.
pub fn is_allowed(note: Note, chord: [PitchClass], from: Setting) -> Bool {
  if can_belong(note.letter, chord) {
    belongs(note, chord)
  } else {
    note.notch == from.notch(note.letter)
  }
}

// Says whether a note is in the chord, or else its letter has to be muffled wherever its pedal is.
pub fn is_usable(note: Note, chord: [PitchClass]) -> Bool {
  belongs(note, chord) or not can_belong(note.letter, chord)
}

pub fn is_option(setting: Setting, chord: [PitchClass], from: Setting) -> Bool {
  claim result == every letter: Letter { is_allowed(setting.note(letter), chord, from) }

  Letter.all.all(letter => is_allowed(setting.note(letter), chord, from))
}

// Fewer moves are better. Ties go to the fuller chord, and then to the shorter way for the feet.
pub spec fn is_no_worse(one: Setting, other: Setting, chord: [PitchClass], from: Setting) -> Bool {
  if from.moves_to(one) != from.moves_to(other) {
    from.moves_to(one) < from.moves_to(other)
  } else if left_out(one, chord).size != left_out(other, chord).size {
    left_out(one, chord).size < left_out(other, chord).size
  } else {
    from.travel_to(one) <= from.travel_to(other)
  }
}

// Lists the settings that fit the chord or, if none does, those that muffle the fewest strings. The
// best comes first.
pub fn options(chord: [PitchClass], from: Setting) -> List<Setting> {
  claim every setting: Setting { result.has(setting) == is_option(setting, chord, from) }
  claim every setting in result { from.moves_to(result[0]) <= from.moves_to(setting) }
  claim every later in 0..result.size {
    every earlier in 0..later { is_no_worse(result[earlier], result[later], chord, from) }
  }

  pedals.all_settings()
    .filter(setting => is_option(setting, chord, from))
    .sorted_by(to => (from.moves_to(to), left_out(to, chord).size, from.travel_to(to)))
}

pub fn choose(chord: [PitchClass], from: Setting) -> Setting {
  // If any setting fits, so does the chosen one, and none that fits takes fewer moves.
  claim every other: Setting {
    if fits(other, chord) {
      fits(result, chord) and from.moves_to(result) <= from.moves_to(other)
    }
  }

  // A letter is left to be muffled only if no setting could save it, and its pedal isn't moved.
  claim every letter: Letter {
    if not belongs(result.note(letter), chord) {
      result.notch(letter) == from.notch(letter)
        and every other: Setting { not belongs(other.note(letter), chord) }
    }
  }

  claim is_option(result, chord, from)
  claim every other: Setting {
    if is_option(other, chord, from) { is_no_worse(result, other, chord, from) }
  }

  // The only recursion is seven calls deep, with one for each pedal.
  claim never panics except ["deep recursion"]

  prove is_option(some_option(chord, from), chord, from)
  options(chord, from)[0]
}

// This shows that there's always something to choose, since each pedal has an allowed notch.
spec fn some_option(chord: [PitchClass], from: Setting) -> Setting {
  from
    .moved_to(some_allowed_note(:c, chord, from))
    .moved_to(some_allowed_note(:d, chord, from))
    .moved_to(some_allowed_note(:e, chord, from))
    .moved_to(some_allowed_note(:f, chord, from))
    .moved_to(some_allowed_note(:g, chord, from))
    .moved_to(some_allowed_note(:a, chord, from))
    .moved_to(some_allowed_note(:b, chord, from))
}

spec fn some_allowed_note(letter: Letter, chord: [PitchClass], from: Setting) -> Note {
  notch = Notch.all.first_where(notch => belongs(Note { letter, notch }, chord))
  Note { letter, notch: notch else from.notch(letter) }
}

// No wrong note is left to ring, in any octave, and no right one is muffled.
pub proof fn just_the_chord_rings(chord: [PitchClass], setting: Setting, string: StringNumber) {
  claim to_muffle(setting, chord).has(strings.letter_of(string))
    != chord.has(strings.pitch(string, setting) % 12)
}
