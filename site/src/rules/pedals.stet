// The seven pedals, and the note that each one gives to its letter.
import json { Json }

pub table Foot | label: Str {
  left         | "Left foot"
  right        | "Right foot"
}

// `semitones` is how far the letter's natural note is above C.
pub table Letter | label: Str | semitones: Int | foot: Foot {
  c              | "C"        | 0              | :left
  d              | "D"        | 2              | :left
  e              | "E"        | 4              | :right
  f              | "F"        | 5              | :right
  g              | "G"        | 7              | :right
  a              | "A"        | 9              | :right
  b              | "B"        | 11             | :left
}

// A pedal's notches, from the top down. Pressing a pedal shortens its strings.
pub table Notch | sign: Str | shift: Int {
  flat          | "♭"       | -1
  natural       | "♮"       | 0
  sharp         | "♯"       | 1
}

// This is how the pedals stand, from the player's left to their right.
pub const pedal_order: List<Letter> = [:d, :c, :b, :e, :f, :g, :a]

// Each letter has one pedal, with three on the left and four on the right.
claim every letter: Letter { pedal_order.count(other => other == letter) == 1 }
claim every place in 0..7 { (pedal_order[place].foot == :left) == (place < 3) }

// A pitch without its octave, in semitones above C.
pub type PitchClass = Int where 0 <= it < 12

// A note as it's spelled. E♯ and F are different notes with the same pitch class.
pub data Note is Json { letter: Letter, notch: Notch }

pub fn Note.pitch_class(self) -> PitchClass { (@letter.semitones + @notch.shift).floor_mod(12) }

pub fn Note.label(self) -> Text {
  if @notch == :natural { @letter.label } else { @signed_label() }
}

// A pedal change is always written with its sign, even if that's a natural.
pub fn Note.signed_label(self) -> Text { "{@letter.label}{@notch.sign}" }

// Where all seven pedals are, in the order of the letters from C.
pub data Setting is Json { notches: [Notch; 7] = [Notch.natural; 7] }

pub fn Setting.notch(self, letter: Letter) -> Notch { @notches[Int(letter)] }

pub fn Setting.note(self, letter: Letter) -> Note { Note { letter, notch: @notch(letter) } }

// Returns the setting after one pedal has been moved to give this note.
pub fn Setting.moved_to(self, note: Note) -> Setting {
  claim every letter: Letter {
    result.notch(letter) == if letter == note.letter { note.notch } else { @notch(letter) }
  }

  var notches = @notches
  notches[Int(note.letter)] = note.notch
  Setting { notches }
}

// A move takes one pedal to another notch. From flat to sharp is one push, and so one move.
pub fn Setting.moves_to(self, other: Setting) -> Int {
  claim 0 <= result <= 7 and (result == 0) == (self == other)

  Letter.all.count(letter => @notch(letter) != other.notch(letter))
}

// Putting a wrong pedal right saves exactly one move, and no other push saves any. So the count is
// that of the shortest way there.
pub proof fn a_push_is_one_move(from: Setting, to: Setting, push: Note) {
  spec was_right = from.notch(push.letter) == to.notch(push.letter)
  spec is_right = push.notch == to.notch(push.letter)
  claim from.moves_to(to) - from.moved_to(push).moves_to(to)
    == if was_right == is_right { 0 } else if is_right { 1 } else { -1 }
}

// How many notches the pedals pass in all.
pub fn Setting.travel_to(self, other: Setting) -> Int {
  // Each move passes one notch, or two if it's between flat and sharp.
  claim result
    == @moves_to(other) + Letter.all.count(letter => {
      (@notch(letter), other.notch(letter)) is (:flat, :sharp) | (:sharp, :flat)
    })

  Letter.all.sum(letter => (@notch(letter).shift - other.notch(letter).shift).abs())
}

// The notes in the pedals' order, as a harp part lists them.
pub fn Setting.label(self) -> Text { pedal_order.map(letter => @note(letter).label()).join(" ") }

// There are only 2,187 settings, so a search can try them all.
pub fn all_settings() -> List<Setting> {
  claim every setting: Setting { result.has(setting) }

  settings_where(_ => true)
}

// The settings whose seven notes are all wanted. This is much quicker than sifting all of them.
pub fn settings_where(is_wanted: pure fn(Note) -> Bool) -> List<Setting> {
  claim every setting: Setting {
    result.has(setting) == every letter: Letter { is_wanted(setting.note(letter)) }
  }

  settings_of_first(7, is_wanted)
}

// Every way to set the first `count` letters to wanted notes, with the others natural.
fn settings_of_first(count: Int, is_wanted: pure fn(Note) -> Bool) -> List<Setting> {
  require 0 <= count <= 7
  claim every setting: Setting {
    result.has(setting) == setting.is_set_up_to(count, is_wanted)
  }

  if count == 0 { return [Setting {}] }
  letter = Letter.all[count - 1]
  earlier = settings_of_first(count - 1, is_wanted)
  found = [Notch.natural, Notch.flat, Notch.sharp]
    .map(notch => Note { letter, notch })
    .filter(note => is_wanted(note))
    .flat_map(note => earlier.map(setting => setting.moved_to(note)))

  prove every setting in earlier {
    every notch: Notch {
      if is_wanted(Note { letter, notch }) {
        setting.moved_to(Note { letter, notch }).is_set_up_to(count, is_wanted)
      }
    }
  }

  prove every setting in found { setting.is_set_up_to(count, is_wanted) }
  prove every setting: Setting {
    if setting.is_set_up_to(count, is_wanted) { found.has(setting) }
  } by {
    if setting.is_set_up_to(count, is_wanted) {
      spec plain = setting.moved_to(Note { letter, notch: :natural })
      prove earlier.has(plain)

      // So each setting is an earlier one, with at most this pedal moved.
      prove plain.moved_to(setting.note(letter)) == setting
    }
  }

  found
}

spec fn Setting.is_set_up_to(self, count: Int, is_wanted: pure fn(Note) -> Bool) -> Bool {
  every letter: Letter {
    if Int(letter) < count { is_wanted(@note(letter)) } else { @notch(letter) == :natural }
  }
}
