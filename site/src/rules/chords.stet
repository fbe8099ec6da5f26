// The chords and scales that can be asked for, with their names and their notes.
import json { Json }
import ./fitting
import ./pedals { Letter, Notch, Note, PitchClass, Setting }

// `formula` has the degrees of the major scale that a kind takes, as a theory book writes them.
// `aliases` are other ways to type its suffix.
pub table Kind    | suffix: Str       | formula: Str      | aliases: Str {
  major           | " major"          | "1 3 5"           | "maj"
  minor           | "m"               | "1 b3 5"          | "min minor -"
  diminished      | "dim"             | "1 b3 b5"         | "o diminished"
  augmented       | "aug"             | "1 3 #5"          | "+ augmented"
  suspended_2     | "sus2"            | "1 2 5"           | ""
  suspended_4     | "sus4"            | "1 4 5"           | "sus"
  sixth           | "6"               | "1 3 5 6"         | "maj6"
  minor_6         | "m6"              | "1 b3 5 6"        | "min6 -6"
  dominant_7      | "7"               | "1 3 5 b7"        | "dom7"
  major_7         | "maj7"            | "1 3 5 7"         | "major7"
  minor_7         | "m7"              | "1 b3 5 b7"       | "min7 minor7 -7"
  half_diminished | "m7♭5"            | "1 b3 b5 b7"      | "ø ø7 min7b5"
  diminished_7    | "dim7"            | "1 b3 b5 bb7"     | "o7 diminished7"
  minor_major_7   | "mMaj7"           | "1 b3 5 7"        | "mm7 minmaj7"
  suspended_7     | "7sus4"           | "1 4 5 b7"        | "7sus"
  augmented_7     | "7♯5"             | "1 3 #5 b7"       | "aug7 +7"
  added_9         | "add9"            | "1 3 5 9"         | "add2"
  six_nine        | "6/9"             | "1 3 5 6 9"       | "69 pentatonic"
  dominant_9      | "9"               | "1 3 5 b7 9"      | "dom9"
  major_9         | "maj9"            | "1 3 5 7 9"       | "major9"
  minor_9         | "m9"              | "1 b3 5 b7 9"     | "min9 minor9 -9"
  flat_9          | "7♭9"             | "1 3 5 b7 b9"     | ""
  minor_11        | "m11"             | "1 b3 5 b7 9 11"  | "min11 -11"
  dominant_13     | "13"              | "1 3 5 b7 9 13"   | "dom13"
  major_scale     | " major scale"    | "1 2 3 4 5 6 7"   | "ionian"
  harmonic_minor  | " harmonic minor" | "1 2 b3 4 5 b6 7" | ""
  melodic_minor   | " melodic minor"  | "1 2 b3 4 5 6 7"  | ""
  whole_tone      | " whole tone"     | "1 2 3 #4 #5 b7"  | "whole-tone"
}

pub fn Kind.is_scale(self) -> Bool {
  self is :major_scale | :harmonic_minor | :melodic_minor | :whole_tone
}

pub data Chord is Json { root: Note, kind: Kind }

// One root for each pitch class, in its commonest spelling.
pub const roots: List<Note> = "C Db D Eb E F F# G Ab A Bb B".split(' ')
  .list()
  .map(name => { (read_root(name) else panic("a root is misspelled")).0 })

pub fn Chord.label(self) -> Text { "{@root.label()}{@kind.suffix}" }

// A note of a chord. Unlike a string's, its label may have a double flat or sharp.
pub data Tone { pitch_class: PitchClass, label: Text }

pub fn Chord.tones(self) -> List<Tone> {
  @kind.formula.split(' ').list().map(degree => tone_above(@root, degree))
}

pub fn Chord.pitch_classes(self) -> List<PitchClass> { @tones().map(tone => tone.pitch_class) }

pub fn Chord.spelling(self) -> Text { @tones().map(tone => tone.label).join(" ") }

fn tone_above(root: Note, degree: Str) -> Tone {
  number = degree.replace("b", "").replace("#", "").to_int() else panic("a formula is misspelled")
  altered_by = degree.bytes.count(c => c == '#') - degree.bytes.count(c => c == 'b')
  interval = Letter.all[(number - 1) % 7].semitones + altered_by
  pitch_class = (root.pitch_class() + interval).floor_mod(12)

  letter = Letter.all[(Int(root.letter) + number - 1) % 7]
  shift = (pitch_class - letter.semitones + 6).floor_mod(12) - 6
  signs = if shift < 0 { "♭".repeat(-shift) } else { "♯".repeat(shift) }
  Tone { pitch_class, label: "{letter.label}{signs}" }
}

pub spec fn Chord.is_sounded_by(self, setting: Setting) -> Bool {
  every tone: PitchClass {
    @pitch_classes().has(tone) == fitting.is_sounded(tone, setting)
  }
}

// The chords that have exactly the notes that this setting sounds.
pub fn sounded_by(setting: Setting) -> List<Chord> {
  claim every chord in result { chord.is_sounded_by(setting) }
  claim every kind in Kind.all {
    every root in roots {
      if (Chord { root, kind }).is_sounded_by(setting) { result.has(Chord { root, kind }) }
    }
  }

  known = Kind.all.flat_map(kind => roots.map(root => Chord { root, kind }))
  prove every kind in Kind.all {
    every root in roots { known.has(Chord { root, kind }) }
  }

  known.filter(chord => sounds_just(chord, setting))
}

fn sounds_just(chord: Chord, setting: Setting) -> Bool {
  claim result == chord.is_sounded_by(setting)

  sounded = Letter.all.map(letter => setting.note(letter).pitch_class())
  prove every tone: PitchClass { sounded.has(tone) == fitting.is_sounded(tone, setting) }
  wanted = chord.pitch_classes()
  wanted.all(tone => sounded.has(tone)) and sounded.all(tone => wanted.has(tone))
}

// Says whether this is the name's letter, with any flat or sharp that comes straight after that.
spec fn begins_with_root(name: Str, root: Note) -> Bool {
  name.first_bytes(1).lower_ascii() == root.letter.name
    and (root.notch == :flat) == (name[1..].starts_with("b") or name[1..].starts_with("♭"))
    and (root.notch == :sharp) == (name[1..].starts_with("#") or name[1..].starts_with("♯"))
}

// The chords whose names begin with what was typed. One that matches in full comes first.
pub fn matching(typed: Str) -> List<Chord> {
  claim every chord in result { begins_with_root(typed.trim(), chord.root) }

  (root, suffix) = read_name(typed) else return []
  Kind.all
    .filter(kind => spellings(kind).any(spelling => spelling.starts_with(suffix)))
    .sorted_by(kind => not spellings(kind).has(suffix))
    .map(kind => Chord { root, kind })
}

// The chord that has just this name. A bare root is major.
pub fn named(typed: Str) -> Chord? {
  claim if result is some(chord) { begins_with_root(typed.trim(), chord.root) }

  (root, suffix) = try read_name(typed)
  if suffix == "" { return Chord { root, kind: :major } }
  Chord { root, kind: try Kind.all.first_where(kind => spellings(kind).has(suffix)) }
}

// Gives a name's root, and its suffix in the form that `spellings` has.
fn read_name(typed: Str) -> (Note, Text)? {
  claim if result is some((read, _)) { begins_with_root(typed.trim(), read) }

  (root, rest) = try read_root(typed.trim())

  // Capitals don't matter, except that an M means major if it doesn't begin a word, as in CM7.
  lower = rest.lower_ascii()
  is_major = rest.starts_with("M") and lower.first_bytes(2) is not "ma" | "me" | "mi"
  (root, if is_major { "maj{lower[1..]}" } else { lower })
}

fn spellings(kind: Kind) -> List<Text> {
  var found: List<Text> = [in_plain_signs(kind.suffix).lower_ascii()]
  for alias in kind.aliases.words() { found.push(alias) }
  found
}

fn in_plain_signs(name: Str) -> Text {
  var plain: Text = name
  for (sign, typed) in [
    ("♭", "b"), ("♯", "#"), ("°", "o"), ("♮", ""), (" ", ""), ("(", ""), (")", ""),
  ] {
    plain = plain.replace(sign, typed)
  }

  plain
}

// Splits a name such as "F#m7" into its root and the rest. In "G(b9)", the flat isn't the root's.
fn read_root(name: Str) -> (Note, Text)? {
  letter = try Letter.from_name(name.first_bytes(1).lower_ascii())
  rest = name[1..]
  (notch, suffix) = if (rest.strip_prefix("b") else rest.strip_prefix("♭")) is some(after) {
    (Notch.flat, after)
  } else if (rest.strip_prefix("#") else rest.strip_prefix("♯")) is some(after) {
    (Notch.sharp, after)
  } else {
    (Notch.natural, rest)
  }

  (Note { letter, notch }, in_plain_signs(suffix))
}
