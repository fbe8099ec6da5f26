// The harp's 47 strings, and the pitch that the pedals give to each.
import ./pedals { Letter, Note, Setting }

pub const string_count = 47

// Strings are counted from the lowest, C1, to the highest, G7.
pub type StringNumber = Int where 0 <= it < string_count

pub const all: List<StringNumber> = List.filled_by(string_count, string => string)

pub fn letter_of(string: StringNumber) -> Letter { Letter.all[string % 7] }

pub fn octave_of(string: StringNumber) -> Int { string / 7 + 1 }

// A pitch is in semitones, numbered as in MIDI, where middle C is 60.
pub fn pitch(string: StringNumber, setting: Setting) -> Int {
  // So whatever holds for a letter's note holds for its strings in every octave.
  claim result % 12 == setting.note(letter_of(string)).pitch_class()

  letter = letter_of(string)
  12 * (octave_of(string) + 1) + letter.semitones + setting.notch(letter).shift
}

// A pedal shifts every string of its letter by the same whole number of semitones, and leaves the
// other strings alone.
pub proof fn a_pedal_shifts_its_letter(setting: Setting, move: Note, string: StringNumber) {
  spec shift = move.notch.shift - setting.notch(move.letter).shift
  claim pitch(string, setting.moved_to(move)) - pitch(string, setting)
    == if letter_of(string) == move.letter { shift } else { 0 }
}

// No setting can put the harp out of tune with itself.
pub proof fn octaves_stay_pure(setting: Setting, low: StringNumber, high: StringNumber) {
  claim if high == low + 7 { pitch(high, setting) == pitch(low, setting) + 12 }
}
