// What the rules' tests share: ways to write a setting and a chord as a harpist would.
import ./chord_names
import ./chords { Chord }
import ./pedals { Letter, Notch, Note, Setting }

// Reads notes such as "B♭ F♯". The pedals that aren't named are natural.
pub fn setting(notes: Str) -> Setting {
  var found = Setting {}
  for letter in Letter.all {
    for notch in Notch.all {
      note = Note { letter, notch }
      if notes.contains(note.signed_label()) { found = found.moved_to(note) }
    }
  }

  found
}

pub fn chord(name: Str) -> Chord { chord_names.matching(name)[0] }
