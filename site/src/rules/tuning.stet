// A setting, with the chord that it's meant for.
import json { Json }
import ./chords { Chord, Tone }
import ./fitting
import ./pedals { Letter, Setting }

// `chord` is none if the pedals were set by hand.
pub data Tuning is Json { setting: Setting, chord: Chord? = none }

pub fn for_chord(chord: Chord, from: Setting) -> Tuning {
  Tuning { setting: fitting.choose(chord.pitch_classes(), from), chord }
}

pub fn Tuning.to_muffle(self) -> List<Letter> {
  chord = @chord else return []
  fitting.to_muffle(@setting, chord.pitch_classes())
}

pub fn Tuning.left_out(self) -> List<Tone> {
  chord = @chord else return []
  missing = fitting.left_out(@setting, chord.pitch_classes())
  chord.tones().filter(tone => missing.has(tone.pitch_class))
}

// Every way to tune to the same chord, with the fewest moves first.
pub fn Tuning.options(self, from: Setting) -> List<Tuning> {
  chord = @chord else return []
  fitting.options(chord.pitch_classes(), from).map(setting => Tuning { setting, chord })
}

// The nearest of the options that sound the most of the chord, if that's more than this one does.
pub fn Tuning.fuller(self, from: Setting) -> Tuning? {
  missing = @left_out().size
  if missing == 0 { return none }
  fullest = try @options(from).min_by(option => option.left_out().size)
  if fullest.left_out().size < missing { fullest } else { none }
}

// The chord that was asked for, or else one that the pedals happen to make.
pub fn Tuning.heard_as(self) -> Chord? {
  if @chord is none { chords.sounded_by(@setting).first() } else { @chord }
}

pub fn Tuning.label(self) -> Text { @heard_as()?.label() else "Your own scale" }
