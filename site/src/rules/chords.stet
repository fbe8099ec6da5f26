// The chords and scales that can be asked for, with their names and their notes.
import json { Json }
import ./fitting
import ./pedals { Letter, Notch, Note, PitchClass, Setting }

// `formula` has the degrees of the major scale that a kind takes, as a theory book writes them.
// `aliases` are other ways to type its suffix.
pub table Kind    | suffix: Str       | formula: Str      | aliases: Str {
  major           | " major"          | "1 3 5"           | "maj"
  minor           | "m"               | "1 b3 5"          | "min minor -"
  diminished      | "dim"             | "1 b3 b5"         | "o diminished"
  augmented       | "aug"             | "1 3 #5"          | "+ augmented"
  suspended_2     | "sus2"            | "1 2 5"           | ""
  suspended_4     | "sus4"            | "1 4 5"           | "sus"
  sixth           | "6"               | "1 3 5 6"         | "maj6"
  minor_6         | "m6"              | "1 b3 5 6"        | "min6 -6"
  dominant_7      | "7"               | "1 3 5 b7"        | "dom7"
  major_7         | "maj7"            | "1 3 5 7"         | "major7"
  minor_7         | "m7"              | "1 b3 5 b7"       | "min7 minor7 -7"
  half_diminished | "m7♭5"            | "1 b3 b5 b7"      | "ø ø7 min7b5"
  diminished_7    | "dim7"            | "1 b3 b5 bb7"     | "o7 diminished7"
  minor_major_7   | "mMaj7"           | "1 b3 5 7"        | "mm7 minmaj7"
  suspended_7     | "7sus4"           | "1 4 5 b7"        | "7sus"
  augmented_7     | "7♯5"             | "1 3 #5 b7"       | "aug7 +7"
  added_9         | "add9"            | "1 3 5 9"         | "add2"
  six_nine        | "6/9"             | "1 3 5 6 9"       | "69 pentatonic"
  dominant_9      | "9"               | "1 3 5 b7 9"      | "dom9"
  major_9         | "maj9"            | "1 3 5 7 9"       | "major9"
  minor_9         | "m9"              | "1 b3 5 b7 9"     | "min9 minor9 -9"
  flat_9          | "7♭9"             | "1 3 5 b7 b9"     | ""
  minor_11        | "m11"             | "1 b3 5 b7 9 11"  | "min11 -11"
  dominant_13     | "13"              | "1 3 5 b7 9 13"   | "dom13"
  major_scale     | " major scale"    | "1 2 3 4 5 6 7"   | "ionian"
  harmonic_minor  | " harmonic minor" | "1 2 b3 4 5 b6 7" | ""
  melodic_minor   | " melodic minor"  | "1 2 b3 4 5 6 7"  | ""
  whole_tone      | " whole tone"     | "1 2 3 #4 #5 b7"  | "whole-tone"
}

pub fn Kind.is_scale(self) -> Bool {
  self is :major_scale | :harmonic_minor | :melodic_minor | :whole_tone
}

pub data Chord is Json { root: Note, kind: Kind }

// One root for each pitch class, in its commonest spelling.
pub const roots: List<Note> = [
  Note { letter: :c, notch: :natural },
  Note { letter: :d, notch: :flat },
  Note { letter: :d, notch: :natural },
  Note { letter: :e, notch: :flat },
  Note { letter: :e, notch: :natural },
  Note { letter: :f, notch: :natural },
  Note { letter: :f, notch: :sharp },
  Note { letter: :g, notch: :natural },
  Note { letter: :a, notch: :flat },
  Note { letter: :a, notch: :natural },
  Note { letter: :b, notch: :flat },
  Note { letter: :b, notch: :natural },
]

pub fn Chord.label(self) -> Text { "{@root.label()}{@kind.suffix}" }

// A note of a chord. Unlike a string's, its label may have a double flat or sharp.
pub data Tone { pitch_class: PitchClass, label: Text }

pub fn Chord.tones(self) -> List<Tone> {
  @kind.formula.split(' ').list().map(degree => tone_above(@root, degree))
}

pub fn Chord.pitch_classes(self) -> List<PitchClass> { @tones().map(tone => tone.pitch_class) }

// The chord's notes, such as "C E♭ G".
pub fn Chord.spelling(self) -> Text { @tones().map(tone => tone.label).join(" ") }

fn tone_above(root: Note, degree: Str) -> Tone {
  number = degree.replace("b", "").replace("#", "").to_int() else panic("a formula is misspelled")
  altered_by = degree.bytes.count(c => c == '#') - degree.bytes.count(c => c == 'b')
  interval = Letter.all[(number - 1) % 7].semitones + altered_by
  pitch_class = (root.pitch_class() + interval).floor_mod(12)

  letter = Letter.all[(Int(root.letter) + number - 1) % 7]
  shift = (pitch_class - letter.semitones + 6).floor_mod(12) - 6
  signs = if shift < 0 { "♭".repeat(-shift) } else { "♯".repeat(shift) }
  Tone { pitch_class, label: "{letter.label}{signs}" }
}

pub spec fn Chord.is_sounded_by(self, setting: Setting) -> Bool {
  every tone: PitchClass {
    @pitch_classes().has(tone) == fitting.is_sounded(tone, setting)
  }
}

// The chords that have exactly the notes that this setting sounds.
pub fn sounded_by(setting: Setting) -> List<Chord> {
  claim every chord in result { chord.is_sounded_by(setting) }
  claim every kind in Kind.all {
    every root in roots {
      if (Chord { root, kind }).is_sounded_by(setting) { result.has(Chord { root, kind }) }
    }
  }

  known = Kind.all.flat_map(kind => roots.map(root => Chord { root, kind }))
  prove every kind in Kind.all {
    every root in roots { known.has(Chord { root, kind }) }
  }

  known.filter(chord => sounds_just(chord, setting))
}

fn sounds_just(chord: Chord, setting: Setting) -> Bool {
  claim result == chord.is_sounded_by(setting)

  sounded = Letter.all.map(letter => setting.note(letter).pitch_class())
  prove every tone: PitchClass { sounded.has(tone) == fitting.is_sounded(tone, setting) }
  wanted = chord.pitch_classes()
  wanted.all(tone => sounded.has(tone)) and sounded.all(tone => wanted.has(tone))
}
