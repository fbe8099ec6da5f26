// A setting, with the chord that it's meant for.
import json { Json }
import ./chords { Chord, Tone }
import ./fitting
import ./pedals { Letter, Notch, Setting }
import ./strings { StringNumber }

// `chord` is none if the pedals were set by hand.
pub data Tuning is Json { setting: Setting, chord: Chord? = none }

// The search goes by letters, but the claims here go by the pitches that the 47 strings sound.
pub spec fn belongs(string: StringNumber, setting: Setting, chord: Chord) -> Bool {
  chord.pitch_classes().has(strings.pitch(string, setting) % 12)
}

spec fn fits(setting: Setting, chord: Chord) -> Bool {
  every string: StringNumber { belongs(string, setting, chord) }
}

// A string may be outside the chord only if no setting could bring it in, and then it isn't
// retuned.
spec fn is_allowed(string: StringNumber, setting: Setting, chord: Chord, from: Setting) -> Bool {
  if belongs(string, setting, chord) { return true }
  strings.pitch(string, setting) == strings.pitch(string, from)
    and every other: Setting { not belongs(string, other, chord) }
}

spec fn is_option(setting: Setting, chord: Chord, from: Setting) -> Bool {
  every string: StringNumber { is_allowed(string, setting, chord, from) }
}

// The two ways of judging a setting agree, since each letter has a string in the lowest octave.
proof fn letters_speak_for_strings(setting: Setting, chord: Chord, from: Setting) {
  claim fits(setting, chord) == fitting.fits(setting, chord.pitch_classes())
  claim is_option(setting, chord, from) == fitting.is_option(setting, chord.pitch_classes(), from)

  prove every letter: Letter {
    belongs(Int(letter), setting, chord)
      == chord.pitch_classes().has(setting.note(letter).pitch_class())
  }

  prove every string: StringNumber {
    is_allowed(string, setting, chord, from)
      == fitting.is_allowed(setting.note(strings.letter_of(string)), chord.pitch_classes(), from)
  }
}

pub fn for_chord(chord: Chord, from: Setting) -> Tuning {
  claim result.chord == chord and is_option(result.setting, chord, from)

  // If any setting fits, so does the chosen one, and none that fits takes fewer moves.
  claim every other: Setting {
    if fits(other, chord) {
      fits(result.setting, chord) and from.moves_to(result.setting) <= from.moves_to(other)
    }
  }

  claim every other: Setting {
    if is_option(other, chord, from) {
      fitting.is_no_worse(result.setting, other, chord.pitch_classes(), from)
    }
  }

  prove every other: Setting {
    fits(other, chord) == fitting.fits(other, chord.pitch_classes())
      and is_option(other, chord, from) == fitting.is_option(other, chord.pitch_classes(), from)
  } by {
    letters_speak_for_strings(other, chord, from)
  }

  Tuning { setting: fitting.choose(chord.pitch_classes(), from), chord }
}

pub fn Tuning.to_muffle(self) -> List<Letter> {
  claim if @chord is none { result.is_empty() }
  claim if @chord is some(asked) {
    every string: StringNumber {
      result.has(strings.letter_of(string)) == not belongs(string, @setting, asked)
    }
  }

  chord = @chord else return []
  fitting.to_muffle(@setting, chord.pitch_classes())
}

pub fn Tuning.left_out(self) -> List<Tone> {
  claim if @chord is none { result.is_empty() }
  claim if @chord is some(asked) {
    result == asked.tones().filter(tone => not fitting.is_sounded(tone.pitch_class, @setting))
  }

  chord = @chord else return []
  missing = fitting.left_out(@setting, chord.pitch_classes())
  chord.tones().filter(tone => missing.has(tone.pitch_class))
}

// Every way to tune to the same chord, with the fewest moves first.
pub fn Tuning.options(self, from: Setting) -> List<Tuning> {
  claim if @chord is none { result.is_empty() }
  claim if @chord is some(asked) {
    every option: Tuning {
      result.has(option) == (option.chord == asked and is_option(option.setting, asked, from))
    }
  }

  claim if @chord is some(asked) {
    every later in 0..result.size {
      every earlier in 0..later {
        fitting.is_no_worse(
          result[earlier].setting,
          result[later].setting,
          asked.pitch_classes(),
          from,
        )
      }
    }
  }

  chord = @chord else return []
  prove every other: Setting {
    is_option(other, chord, from) == fitting.is_option(other, chord.pitch_classes(), from)
  } by {
    letters_speak_for_strings(other, chord, from)
  }

  fitting.options(chord.pitch_classes(), from).map(setting => Tuning { setting, chord })
}

// The nearest of the options that sound the most of the chord, if that's more than this one does.
pub fn Tuning.fuller(self, from: Setting) -> Tuning? {
  claim (result is none)
    == every option in @options(from) { option.left_out().size >= @left_out().size }
  claim if result is some(offer) {
    @options(from).has(offer) and offer.left_out().size < @left_out().size
  }

  // Any other option leaves out more, or leaves out as much and is no nearer.
  claim if result is some(offer) {
    every option in @options(from) {
      (offer.left_out().size, from.moves_to(offer.setting))
        <= (option.left_out().size, from.moves_to(option.setting))
    }
  }

  missing = @left_out().size
  if missing == 0 { return none }
  fullest = try @options(from).min_by(option => option.left_out().size)
  if fullest.left_out().size < missing { fullest } else { none }
}

// Says whether each string that's outside the chord would be outside it in every setting.
pub spec fn Tuning.suits_its_chord(self) -> Bool {
  asked = @chord else return true
  is_option(@setting, asked, @setting)
}

// No tuning that the search gives is ever taken for a damaged one.
pub proof fn options_suit_their_chord(setting: Setting, chord: Chord, from: Setting) {
  claim if is_option(setting, chord, from) { Tuning { setting, chord }.suits_its_chord() }
}

// A damaged card may muffle strings that a pedal could save, and the page would then say falsely
// that no setting fits. So it keeps its pedals, and loses its chord.
pub fn Tuning.mended(self) -> Tuning {
  claim result == if @suits_its_chord() { self } else { Tuning { setting: @setting } }

  chord = @chord else return self
  proof letters_speak_for_strings(@setting, chord, @setting)
  if fitting.is_option(@setting, chord.pitch_classes(), @setting) {
    self
  } else {
    Tuning { setting: @setting }
  }
}

// The chord that was asked for, or else one that the pedals happen to make.
pub fn Tuning.heard_as(self) -> Chord? {
  claim if @chord is not none { result == @chord }

  // Pedals that were set by hand are only given a chord's name if they sound just its notes.
  claim if @chord is none and result is some(named) { named.is_sounded_by(@setting) }
  claim if result is none { chords.sounded_by(@setting).is_empty() }

  if @chord is none { chords.sounded_by(@setting).first() } else { @chord }
}

pub fn Tuning.label(self) -> Text { @heard_as()?.label() else "Your own scale" }
